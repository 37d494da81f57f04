// Runs a query a batch of points at a time, so that its memory doesn't grow with its period. Each
// batch is planned as a period of its own, which gives the same cells as one long period would.
import zone { Zone }
import ./cells { Cell }
import ./grid { Points }
import ./guarantees { a_plan_gives_each_point_its_cell }
import ./meaning { Stored, cell_of, is_shown, row_of, series_of }
import ./notation { Mistake, format_time, format_value }
import ./planner { earliest_needed, latest_needed }
import ./query { Column, Filter, PlainQuery, Sheet }
import ./readings { Reading, Time }
import ./scan
import ./store { Snapshot }
import ./tables { Summary }

pub const points_per_batch = 32_768

// The cells of each column at some of a sheet's points.
pub data Batch { points: Points, columns: List<List<Cell>> }

// Whether each point has the cells that the sheet means.
pub spec fn Batch.answers(self, sheet: Sheet, stored: Stored) -> Bool {
  @points.step == sheet.points.step
    and @columns.size == sheet.columns.size
    and every index, cells in @columns {
      cells.size == @points.count
        and every at, cell in cells { cell == row_of(sheet, stored, @points.first + at)[index] }
    }
}

pub spec fn holds_all(snapshot: Snapshot, sheet: Sheet, stored: Stored) -> Bool {
  every column in sheet.columns { snapshot.holds(column.series, series_of(stored, column)) }
}

pub spec fn is_within_reach(summary: Summary, column: Column, points: Points) -> Bool {
  earliest_needed(column, points) <= summary.last and summary.first <= latest_needed(column, points)
}

// Whether the batches that have been written so far end just before this point.
spec fn is_written_up_to(sheet: Sheet, number: Int) -> Bool {
  (write_batch never called and number == sheet.points.first)
    or (last write_batch(batch, _, _, _) returned _
      and number == batch.points.first + batch.points.count)
}

// A mistyped name would otherwise look like a sensor that was never read.
pub fn check_series(snapshot: Snapshot, sheet: Sheet) {
  for column in sheet.columns {
    if not snapshot.catalog.series.has(column.series) {
      fail Mistake { message: "the store has no series named {column.series}" }
    }
  }
}

// Passes the result to `write` as pieces of CSV.
pub fn run<E>(
  snapshot: Snapshot,
  asked: PlainQuery,
  local: Zone? = none,
  least_batch: Size = points_per_batch,
  write: fn([u8]) fails E,
) {
  require least_batch > 0

  // The batches join up to the whole period, with no point left out or repeated.
  claim before write_batch(batch, _, _, _) { is_written_up_to(asked.sheet, batch.points.first) }
  claim before write_batch(batch, _, _, _) {
    batch.points.first + batch.points.count <= asked.sheet.points.first + asked.sheet.points.count
  }

  claim if succeeds {
    is_written_up_to(asked.sheet, asked.sheet.points.first + asked.sheet.points.count)
  }

  // It only opens a table that has times which one of the columns needs.
  claim before Snapshot.read(_, summary) {
    asked.sheet.points.count > 0
      and any column in asked.sheet.columns { is_within_reach(summary, column, asked.sheet.points) }
  }

  // Whatever is written is right, even if the query goes on to fail.
  claim before write_batch(batch, shown, _, _) {
    every stored: Stored {
      if holds_all(snapshot, asked.sheet, stored) {
        batch.answers(asked.sheet, stored)
          and shown.size == batch.points.count
          and every at in 0..shown.size {
            shown[at] == is_shown(asked, stored, batch.points.first + at)
          }
      }
    }
  }

  check_series(snapshot, asked.sheet)
  write("{asked.header().join(",")}\n")

  batch_size = batch_size_for(asked.sheet, least_batch)
  var done = 0
  while done < asked.sheet.points.count {
    invariant is_written_up_to(asked.sheet, asked.sheet.points.first + done)

    points = asked.sheet.points.part(done, min(batch_size, asked.sheet.points.count - done))
    batch = batch_at(snapshot, asked.sheet, points)
    shown = List.filled_by(points.count, at => batch.passes(at, asked.wheres))
    write_batch(batch, shown, local, piece => write(piece))
    done += points.count
  }
}

// Batches overlap by their averages' windows, and this keeps that to half of the work.
pub fn batch_size_for(sheet: Sheet, least: Size) -> Int {
  claim result >= least

  var size = least
  for column in sheet.columns {
    size = max(size, column.windows.sum(window => window.before + window.after))
  }

  size
}

pub fn batch_at(snapshot: Snapshot, sheet: Sheet, points: Points) -> Batch {
  proved require points.step == sheet.points.step
  claim if succeeds { result.points == points }
  claim every stored: Stored {
    if succeeds and holds_all(snapshot, sheet, stored) { result.answers(sheet, stored) }
  }

  var columns = List<List<Cell>>()
  for done, column in sheet.columns {
    invariant columns.size == done and every cells in columns { cells.size == points.count }
    invariant every stored: Stored {
      if holds_all(snapshot, sheet, stored) {
        every index, cells in columns {
          every at, cell in cells {
            cell == cell_of(
              sheet.columns[index],
              series_of(stored, sheet.columns[index]),
              points.step,
              points.first + at,
            )
          }
        }
      }
    }

    columns.push(cells_of(snapshot, column, points))
  }

  Batch { points, columns }
}

// Whether the batch's point at this index passes all of these filters.
fn Batch.passes(self, at: Int, wheres: [Filter]) -> Bool {
  claim result == every filter in wheres {
    @columns.get(filter.column)?.get(at) is some(cell) and filter.condition.accepts_cell(cell)
  }

  wheres.all(filter => filter.condition.accepts_cell(@columns[filter.column][at]))
}

fn cells_of(snapshot: Snapshot, column: Column, points: Points) -> List<Cell> {
  claim before Snapshot.read(_, summary) { is_within_reach(summary, column, points) }
  claim if succeeds { result.size == points.count }
  claim every readings: List<Reading> {
    if succeeds and snapshot.holds(column.series, readings) {
      every at, cell in result {
        cell == cell_of(column, readings, points.step, points.first + at)
      }
    }
  }

  needs = planner.needs(column, points)
  found = scan.find_neighbors(snapshot, column, needs)
  cells = planner.evaluate(column, needs.points, found)
  prove every readings: List<Reading> {
    if snapshot.holds(column.series, readings) {
      every at, cell in cells {
        cell == cell_of(column, readings, points.step, points.first + at)
      }
    }
  } by {
    a_plan_gives_each_point_its_cell(column, readings, points, found)
  }

  cells
}

fn write_batch<E>(batch: Batch, shown: [Bool], local: Zone?, write: fn([u8]) fails E) {
  var rows = ""
  for at in 0..batch.points.count {
    if not shown[at] { continue }
    time = Time.of(batch.points.time_at(at)) else panic("a point is in the period")
    rows.add(format_time(time, local))
    for cells in batch.columns {
      rows.push(',')
      if cells[at].value() is some(value) { rows.add(format_value(value)) }
      rows.push(',')
      rows.add(cells[at].label())
    }

    rows.push('\n')
  }

  write(rows)
}
