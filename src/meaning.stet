// What a query means, in terms of a series' readings. There are no plans, tables or batches here,
// and nothing here is built into the program.
import ./averages { Window, average_of }
import ./cells { Cell }
import ./filling { Neighbors, cell_for }
import ./query { Column, Filter, PlainQuery, Sheet, SummaryQuery }
import ./readings { Reading, is_in_order }

// All of a store's readings, by series.
pub type Stored = Map<Text, List<Reading>>

pub spec fn series_of(stored: Stored, column: Column) -> [Reading] {
  stored.get(column.series) else []
}

// The readings that a column is filled from.
pub spec fn kept(column: Column, readings: [Reading]) -> [Reading] {
  readings.filter(reading => column.keeps(reading.value))
}

// The neighbors of a time among all of a series' readings.
pub spec fn nearest(readings: [Reading], time: Int) -> Neighbors {
  Neighbors {
    before: readings.last_where(reading => reading.time <= time),
    after: readings.first_where(reading => reading.time > time),
  }
}

// A column's cell at some time, before any averages.
pub spec fn filled_at(column: Column, readings: [Reading], time: Int) -> Cell {
  cell_for(column.fill, time, nearest(kept(column, readings), time))
}

// Its cell at point `number` of the grid, after each of these averages in turn.
pub spec fn averaged_at(
  windows: [Window],
  column: Column,
  readings: [Reading],
  step: Int,
  number: Int,
) -> Cell {
  decreases windows.size

  last = windows.last() else return filled_at(column, readings, number * step)
  average_of(
    range_list(number - last.before, number + last.after + 1)
      .map(other => averaged_at(windows[..windows.size - 1], column, readings, step, other))
  )
}

// Its finished cell. This depends on the point, and not on the period that it's asked for in.
pub spec fn cell_of(column: Column, readings: [Reading], step: Int, number: Int) -> Cell {
  averaged_at(column.windows, column, readings, step, number)
}

// The finished cell of each of a sheet's columns.
pub spec fn row_of(sheet: Sheet, stored: Stored, number: Int) -> [Cell] {
  sheet.columns.map(column => cell_of(column, series_of(stored, column), sheet.points.step, number))
}

// Whether a point's finished cells pass every one of these filters, which an unknown one never
// does.
spec fn passes_all(filters: [Filter], sheet: Sheet, stored: Stored, number: Int) -> Bool {
  every filter in filters {
    row_of(sheet, stored, number).get(filter.column) is some(cell)
      and filter.condition.accepts_cell(cell)
  }
}

// A plain query shows a row if it passes every --where.
pub spec fn is_shown(asked: PlainQuery, stored: Stored, number: Int) -> Bool {
  passes_all(asked.wheres, asked.sheet, stored, number)
}

// Whether both queries show this row or neither does, and it has the same cells if they do.
pub spec fn agree_at(a: PlainQuery, b: PlainQuery, stored: Stored, number: Int) -> Bool {
  is_shown(a, stored, number) == is_shown(b, stored, number)
    and if is_shown(a, stored, number) {
      row_of(a.sheet, stored, number) == row_of(b.sheet, stored, number)
    }
}

// Whether two queries show the same rows, whatever is in the store.
pub spec fn mean_the_same(a: PlainQuery, b: PlainQuery) -> Bool {
  a.sheet.points == b.sheet.points and every stored: Stored {
    if every _, readings in stored { is_in_order(readings) } {
      every number: Int { agree_at(a, b, stored, number) }
    }
  }
}

// Whether every --while accepts a value here.
pub spec fn is_known_to_pass(asked: SummaryQuery, stored: Stored, number: Int) -> Bool {
  passes_all(asked.whiles, asked.sheet, stored, number)
}

// Whether a --while refuses a value here. A gap isn't a value, so it can't be known to fail.
pub spec fn is_known_to_fail(asked: SummaryQuery, stored: Stored, number: Int) -> Bool {
  any filter in asked.whiles {
    row_of(asked.sheet, stored, number).get(filter.column) is some(cell)
      and cell.value() is some(value)
      and not filter.condition.accepts(value)
  }
}

// The points from `first` up to `end` that a summary goes by.
pub spec fn remaining(asked: SummaryQuery, stored: Stored, first: Int, end: Int) -> [Int] {
  decreases end - first
  claim every number: Int {
    result.has(number) == (first <= number < end and not is_known_to_fail(asked, stored, number))
  }

  if end <= first { return [] }
  earlier = remaining(asked, stored, first, end - 1)
  if is_known_to_fail(asked, stored, end - 1) { earlier } else { earlier + [end - 1] }
}

// A column's cell at one of those points, as a summary takes it. If the filters can't tell whether
// the point belongs, it's a gap in every column.
pub spec fn summarized_cell(asked: SummaryQuery, stored: Stored, number: Int, column: Int) -> Cell {
  if not is_known_to_pass(asked, stored, number) { return :unknown }
  row_of(asked.sheet, stored, number).get(column) else :unknown
}
