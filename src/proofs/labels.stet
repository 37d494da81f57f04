// The rules about a finished cell's label, through any number of averages. Nothing here is built
// into the program.
import ../averages { Window, average_of }
import ../cells { Cell }
import ../meaning { averaged_at, cell_of, filled_at }
import ../query { Column }
import ../readings { Reading }

pub spec fn strength(cell: Cell) -> Int {
  match cell {
    :unknown => 0
    :filled(_) => 1
    :measured(_) => 2
  }
}

// No average papers over a gap, or passes a filled point off as measured. Nor is a label any
// weaker than it has to be: it's that of the weakest point that the averages cover.
pub proof fn a_cell_has_the_weakest_label(
  column: Column,
  readings: [Reading],
  step: Int,
  number: Int,
) {
  spec first = number - column.windows.sum(window => window.before)
  spec last = number + column.windows.sum(window => window.after)
  spec label = strength(cell_of(column, readings, step, number))
  claim every point in first..=last { label <= strength(filled_at(column, readings, point * step)) }
  claim any point in first..=last { label == strength(filled_at(column, readings, point * step)) }

  averages_have_the_weakest_label(column.windows, column, readings, step, number)
}

proof fn averages_have_the_weakest_label(
  windows: [Window],
  column: Column,
  readings: [Reading],
  step: Int,
  number: Int,
) {
  decreases windows.size

  spec first = number - windows.sum(window => window.before)
  spec last = number + windows.sum(window => window.after)
  spec label = strength(averaged_at(windows, column, readings, step, number))
  claim every point in first..=last { label <= strength(filled_at(column, readings, point * step)) }
  claim any point in first..=last { label == strength(filled_at(column, readings, point * step)) }

  if windows.last() is some(window) {
    earlier = windows[..windows.size - 1]
    start = number - window.before
    cells = range_list(start, number + window.after + 1)
      .map(other => averaged_at(earlier, column, readings, step, other))
    an_average_has_the_weakest_label(cells)
    prove every point in first..=last {
      label <= strength(filled_at(column, readings, point * step))
    } by {
      spec other = min(max(point, start), number + window.after)
      prove cells[other - start] == averaged_at(earlier, column, readings, step, other)
      averages_have_the_weakest_label(earlier, column, readings, step, other)
    }

    if cells.find_where(cell => strength(cell) == label) is some(at) {
      averages_have_the_weakest_label(earlier, column, readings, step, start + at)
    }
  }
}

proof fn an_average_has_the_weakest_label(cells: [Cell]) {
  require cells.size > 0
  claim every cell in cells { strength(average_of(cells)) <= strength(cell) }
  claim any cell in cells { strength(average_of(cells)) == strength(cell) }
}
