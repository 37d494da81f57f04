// Works backward through a column's operators to find the data that it needs, and then forward to
// turn that data into cells.
import ./averages { Window, averaged, total_spread }
import ./cells { Cell }
import ./conditions { Condition }
import ./filling { Fill, Neighbors, cell_for }
import ./grid { Points, Times }
import ./meaning { mean_the_same }
import ./proofs/guarantees { added_conditions_alter_no_row }
import ./query { Column, Filter, PlainQuery }

// The points that have to be filled, and the times at which readings can affect them.
pub data Needs { points: Points, times: Times }

// Copies each --where into its column's scan where that can't change the result, so that the scan
// can skip tables. The filter stays on the rows too, where it drops those that became unknown.
// A --while can't be copied like this, since a summary would count each dropped reading as a gap.
pub fn optimize(asked: PlainQuery) -> PlainQuery {
  claim mean_the_same(asked, result)

  claim result.sheet.points == asked.sheet.points and result.wheres == asked.wheres
  claim result.sheet.columns.size == asked.sheet.columns.size
  claim every at, column in asked.sheet.columns {
    if column.fill is not :exact or column.windows.size > 0 { result.sheet.columns[at] == column }
  }

  // A column only gains conditions, and only those of its own filters.
  claim every at, column in asked.sheet.columns {
    keep = result.sheet.columns[at].keep
    result.sheet.columns[at] == Column { ..column, keep }
      and column.keep.is_prefix_of(keep)
      and every condition in keep {
        column.keep.has(condition) or asked.wheres.has(Filter { column: at, condition })
      }
  }

  var optimized = asked
  for filter in asked.wheres {
    optimized.sheet.columns[filter.column] =
      push_down(optimized.sheet.columns[filter.column], filter.condition)
  }

  proof added_conditions_alter_no_row(asked, optimized)
  optimized
}

// Dropping a reading ahead of a fill would open a gap, which would then be filled from other
// readings. Ahead of an average, it would make the whole window unknown.
fn push_down(column: Column, condition: Condition) -> Column {
  if column.is_raw() { Column { ..column, keep: column.keep + [condition] } } else { column }
}

// Returns the points that go into these averages, if `wanted` are to come out of the last one.
pub fn points_needed(windows: [Window], wanted: Points) -> Points {
  claim result.step == wanted.step
  claim result.first == wanted.first - windows.sum(window => window.before)
  claim result.count == wanted.count + total_spread(windows)

  var points = wanted
  for window in reverse windows {
    points.first -= window.before
    points.count += window.spread()
  }

  points
}

// The ends of the times that `needs` returns, in exact arithmetic.
pub spec fn earliest_needed(column: Column, wanted: Points) -> Int {
  (wanted.first - column.windows.sum(window => window.before)) * wanted.step - column.fill.reach().0
}

pub spec fn latest_needed(column: Column, wanted: Points) -> Int {
  last = wanted.first + wanted.count - 1 + column.windows.sum(window => window.after)
  last * wanted.step + column.fill.reach().1
}

pub fn needs(column: Column, wanted: Points) -> Needs {
  claim result.times.earliest == earliest_needed(column, wanted)
  claim result.times.latest == latest_needed(column, wanted)

  points = points_needed(column.windows, wanted)
  (back, ahead) = column.fill.reach()
  Needs {
    points,
    times: Times {
      earliest: points.time_at(0) - back,
      latest: points.time_at(points.count - 1) + ahead,
    },
  }
}

// The cells that are left after each of these averages in turn.
pub spec fn smoothed(windows: [Window], cells: [Cell]) -> [Cell] {
  claim result.size == max(cells.size - total_spread(windows), 0)

  last = windows.last() else return cells
  averaged(last, smoothed(windows[..windows.size - 1], cells))
}

pub spec fn filled(fill: Fill, points: Points, neighbors: [Neighbors]) -> [Cell] {
  range_list(0, neighbors.size)
    .map(at => cell_for(fill, (points.first + at) * points.step, neighbors[at]))
}

pub spec fn evaluated(column: Column, needed: Points, neighbors: [Neighbors]) -> [Cell] {
  smoothed(column.windows, filled(column.fill, needed, neighbors))
}

// Returns a column's cells, given the neighbors of each point that it needs.
pub fn evaluate(column: Column, needed: Points, neighbors: [Neighbors]) -> List<Cell> {
  require neighbors.size == needed.count
  claim result == evaluated(column, needed, neighbors)

  var cells = List<Cell>()
  for at, around in neighbors {
    invariant cells == filled(column.fill, needed, neighbors)[..at]

    cells.push(column.fill.cell_at(needed.time_at(at), around))
  }

  for done, window in column.windows {
    invariant cells == smoothed(column.windows[..done], filled(column.fill, needed, neighbors))

    cells = window.averages(cells)
  }

  cells
}
