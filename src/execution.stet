// Runs a query a batch of points at a time, so that its memory doesn't grow with its period. Each
// batch is planned as a period of its own, which gives the same cells as one long period would.
import zone { Zone }
import ./cells { Cell }
import ./grid { Points }
import ./guarantees { a_plan_gives_each_point_its_cell }
import ./meaning { cell_of }
import ./notation { Mistake, format_time, format_value }
import ./planner
import ./query { Column, Filter, Query }
import ./readings { Reading, Time }
import ./scan
import ./store { Snapshot }

const points_per_batch = 32_768

// A mistyped name would otherwise look like a sensor that was never read.
pub fn check_series(snapshot: Snapshot, asked: Query) {
  for column in asked.columns {
    if not snapshot.catalog.series.has(column.series) {
      fail Mistake { message: "the store has no series named {column.series}" }
    }
  }
}

// Passes the result to `write` as pieces of CSV.
pub fn run<E>(
  snapshot: Snapshot,
  asked: Query,
  local: Zone? = none,
  least_batch: Size = points_per_batch,
  write: fn([u8]) fails E,
) {
  require least_batch > 0

  check_series(snapshot, asked)
  write("{asked.header().join(",")}\n")

  // Batches overlap by their averages' windows, and this keeps that to half of the work.
  var batch_size = least_batch
  for column in asked.columns {
    batch_size = max(batch_size, column.windows.sum(window => window.before + window.after))
  }

  var done = 0
  while done < asked.points.count {
    batch = asked.points.part(done, min(batch_size, asked.points.count - done))
    columns = asked.columns.map(column => cells_of(snapshot, column, batch))
    write(format_rows(batch, columns, asked.filters, local))
    done += batch.count
  }
}

fn cells_of(snapshot: Snapshot, column: Column, points: Points) -> List<Cell> {
  claim if succeeds { result.size == points.count }
  claim every readings: List<Reading> {
    if succeeds and snapshot.holds(column.series, readings) {
      every at, cell in result {
        cell == cell_of(column, readings, points.step, points.first + at)
      }
    }
  }

  needs = planner.needs(column, points)
  found = scan.find_neighbors(snapshot, column, needs)
  cells = planner.evaluate(column, needs.points, found)
  prove every readings: List<Reading> {
    if snapshot.holds(column.series, readings) {
      every at, cell in cells {
        cell == cell_of(column, readings, points.step, points.first + at)
      }
    }
  } by {
    a_plan_gives_each_point_its_cell(column, readings, points, found)
  }

  cells
}

fn format_rows(points: Points, columns: [List<Cell>], filters: [Filter], local: Zone?) -> Text {
  var rows = ""
  for at in 0..points.count {
    if not filters.all(filter => filter.condition.accepts_cell(columns[filter.column][at])) {
      continue
    }

    time = Time.of(points.time_at(at)) else panic("a point is in the period")
    rows.add(format_time(time, local))
    for cells in columns {
      rows.push(',')
      if cells[at].value() is some(value) { rows.add(format_value(value)) }
      rows.push(',')
      rows.add(cells[at].label())
    }

    rows.push('\n')
  }

  rows
}
