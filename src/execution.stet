// Runs a query a batch of points at a time, so that its memory doesn't grow with its period. Each
// batch is planned as a period of its own, which gives the same cells as one long period would.
import zone { Zone }
import ./cells { Cell }
import ./grid { Points }
import ./guarantees { a_plan_gives_each_point_its_cell }
import ./meaning { Stored, cell_of, is_known_to_fail, is_shown, row_of, series_of }
import ./notation { Mistake, format_time, format_value }
import ./planner { earliest_needed, latest_needed }
import ./query { Column, Filter, Query }
import ./readings { Reading, Time }
import ./scan
import ./store { Snapshot }
import ./tables { Summary }

pub const points_per_batch = 32_768

// What a query's filters make of a point. It's undecided if no value fails, but one is unknown.
pub type Verdict = passed | failed | undecided

// The cells of each column at some of a query's points, and the verdict on each of those points.
pub data Batch { points: Points, columns: List<List<Cell>>, verdicts: List<Verdict> }

// Whether each point has the row and the verdict that the query means.
pub spec fn Batch.answers(self, asked: Query, stored: Stored) -> Bool {
  @points.step == asked.points.step
    and @columns.size == asked.columns.size
    and @verdicts.size == @points.count
    and (every at, verdict in @verdicts {
      (verdict is :passed) == is_shown(asked, stored, @points.first + at)
        and (verdict is :failed) == is_known_to_fail(asked, stored, @points.first + at)
    })
    and every index, cells in @columns {
      cells.size == @points.count
        and every at, cell in cells { cell == row_of(asked, stored, @points.first + at)[index] }
    }
}

pub spec fn holds_all(snapshot: Snapshot, asked: Query, stored: Stored) -> Bool {
  every column in asked.columns { snapshot.holds(column.series, series_of(stored, column)) }
}

pub spec fn is_within_reach(summary: Summary, column: Column, points: Points) -> Bool {
  earliest_needed(column, points) <= summary.last and summary.first <= latest_needed(column, points)
}

// Whether the batches that have been written so far end just before this point.
spec fn is_written_up_to(asked: Query, number: Int) -> Bool {
  (write_batch never called and number == asked.points.first)
    or (last write_batch(batch, _, _) returned _
      and number == batch.points.first + batch.points.count)
}

// A mistyped name would otherwise look like a sensor that was never read.
pub fn check_series(snapshot: Snapshot, asked: Query) {
  for column in asked.columns {
    if not snapshot.catalog.series.has(column.series) {
      fail Mistake { message: "the store has no series named {column.series}" }
    }
  }
}

// Passes the result to `write` as pieces of CSV.
pub fn run<E>(
  snapshot: Snapshot,
  asked: Query,
  local: Zone? = none,
  least_batch: Size = points_per_batch,
  write: fn([u8]) fails E,
) {
  require least_batch > 0

  // The batches join up to the whole period, with no point left out or repeated.
  claim before write_batch(batch, _, _) { is_written_up_to(asked, batch.points.first) }
  claim before write_batch(batch, _, _) {
    batch.points.first + batch.points.count <= asked.points.first + asked.points.count
  }

  claim if succeeds {
    is_written_up_to(asked, asked.points.first + asked.points.count)
  }

  // It only opens a table that has times which one of the columns needs.
  claim before Snapshot.read(_, summary) {
    asked.points.count > 0
      and any column in asked.columns { is_within_reach(summary, column, asked.points) }
  }

  // Whatever is written is right, even if the query goes on to fail.
  claim before write_batch(batch, _, _) {
    every stored: Stored {
      if holds_all(snapshot, asked, stored) { batch.answers(asked, stored) }
    }
  }

  check_series(snapshot, asked)
  write("{asked.header().join(",")}\n")

  batch_size = batch_size_for(asked, least_batch)
  var done = 0
  while done < asked.points.count {
    invariant is_written_up_to(asked, asked.points.first + done)

    points = asked.points.part(done, min(batch_size, asked.points.count - done))
    write_batch(batch_at(snapshot, asked, points), local, piece => write(piece))
    done += points.count
  }
}

// Batches overlap by their averages' windows, and this keeps that to half of the work.
pub fn batch_size_for(asked: Query, least: Size) -> Int {
  claim result >= least

  var size = least
  for column in asked.columns {
    size = max(size, column.windows.sum(window => window.before + window.after))
  }

  size
}

pub fn batch_at(snapshot: Snapshot, asked: Query, points: Points) -> Batch {
  proved require points.step == asked.points.step
  claim if succeeds { result.points == points }
  claim if succeeds and asked.filters.size == 0 {
    every verdict in result.verdicts { verdict is :passed }
  }

  claim every stored: Stored {
    if succeeds and holds_all(snapshot, asked, stored) { result.answers(asked, stored) }
  }

  var columns = List<List<Cell>>()
  for done, column in asked.columns {
    invariant columns.size == done and every cells in columns { cells.size == points.count }
    invariant every stored: Stored {
      if holds_all(snapshot, asked, stored) {
        every index, cells in columns {
          every at, cell in cells {
            cell == cell_of(
              asked.columns[index],
              series_of(stored, asked.columns[index]),
              points.step,
              points.first + at,
            )
          }
        }
      }
    }

    columns.push(cells_of(snapshot, column, points))
  }

  verdicts = List.filled_by(points.count, at => verdict_at(asked.filters, columns, at))
  Batch { points, columns, verdicts }
}

fn verdict_at(filters: [Filter], columns: [List<Cell>], at: Int) -> Verdict {
  claim (result is :passed) == every filter in filters {
    columns.get(filter.column)?.get(at) is some(cell) and filter.condition.accepts_cell(cell)
  }

  claim (result is :failed) == any filter in filters {
    columns.get(filter.column)?.get(at)?.value() is some(value)
      and not filter.condition.accepts(value)
  }

  var verdict = Verdict.passed
  for filter in filters {
    if columns[filter.column][at].value() is some(value) {
      if not filter.condition.accepts(value) { return :failed }
    } else {
      verdict = :undecided
    }
  }

  verdict
}

fn cells_of(snapshot: Snapshot, column: Column, points: Points) -> List<Cell> {
  claim before Snapshot.read(_, summary) { is_within_reach(summary, column, points) }
  claim if succeeds { result.size == points.count }
  claim every readings: List<Reading> {
    if succeeds and snapshot.holds(column.series, readings) {
      every at, cell in result {
        cell == cell_of(column, readings, points.step, points.first + at)
      }
    }
  }

  needs = planner.needs(column, points)
  found = scan.find_neighbors(snapshot, column, needs)
  cells = planner.evaluate(column, needs.points, found)
  prove every readings: List<Reading> {
    if snapshot.holds(column.series, readings) {
      every at, cell in cells {
        cell == cell_of(column, readings, points.step, points.first + at)
      }
    }
  } by {
    a_plan_gives_each_point_its_cell(column, readings, points, found)
  }

  cells
}

fn write_batch<E>(batch: Batch, local: Zone?, write: fn([u8]) fails E) {
  var rows = ""
  for at, verdict in batch.verdicts {
    if verdict is not :passed { continue }
    time = Time.of(batch.points.time_at(at)) else panic("a point is in the period")
    rows.add(format_time(time, local))
    for cells in batch.columns {
      rows.push(',')
      if cells[at].value() is some(value) { rows.add(format_value(value)) }
      rows.push(',')
      rows.add(cells[at].label())
    }

    rows.push('\n')
  }

  write(rows)
}
