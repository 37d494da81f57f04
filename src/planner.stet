// Works backward through a column's operators to find the data that it needs, and then forward to
// turn that data into cells.
import ./averages { Window }
import ./cells { Cell }
import ./filling { Fill, Neighbors }
import ./grid { Points, Times }
import ./query { Column }

// The points that have to be filled, and the times at which readings can affect them.
pub data Needs { points: Points, times: Times }

// Returns the points that go into these averages, if `wanted` are to come out of the last one.
pub fn points_needed(windows: [Window], wanted: Points) -> Points {
  claim result.step == wanted.step
  claim result.first == wanted.first - windows.sum(window => window.before)
  claim result.count == wanted.count + windows.sum(window => window.before + window.after)

  var points = wanted
  for window in reverse windows {
    points.first -= window.before
    points.count += window.before + window.after
  }

  points
}

pub fn needs(column: Column, wanted: Points) -> Needs {
  points = points_needed(column.windows, wanted)
  (back, ahead) = column.fill.reach()
  Needs {
    points,
    times: Times {
      earliest: points.time_at(0) - back,
      latest: points.time_at(points.count - 1) + ahead,
    },
  }
}

// Returns a column's cells, given the neighbors of each point that it needs.
pub fn evaluate(column: Column, needed: Points, neighbors: [Neighbors]) -> List<Cell> {
  require neighbors.size == needed.count

  var cells =
    List.filled_by(needed.count, at => column.fill.cell_at(needed.time_at(at), neighbors[at]))
  for window in column.windows { cells = window.averages(cells) }
  cells
}
