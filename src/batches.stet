// Works out a sheet's cells a batch of points at a time, so that memory doesn't grow with the
// period. Each batch is planned as a period of its own, which gives the same cells as one long
// period would.
import ./cells { Cell }
import ./grid { Points }
import ./meaning { Stored, cell_of, row_of, series_of }
import ./notation { Mistake }
import ./planner { earliest_needed, latest_needed }
import ./proofs/guarantees { a_plan_gives_each_point_its_cell }
import ./query { Column, Sheet }
import ./readings { Reading }
import ./scan
import ./store { Snapshot }
import ./tables { TableInfo }

pub const points_per_batch = 32_768

// The cells of each column at some of a sheet's points.
pub data Batch { points: Points, columns: List<List<Cell>> }

// Whether each point has the cells that the sheet means.
pub spec fn Batch.answers(self, sheet: Sheet, stored: Stored) -> Bool {
  @points.step == sheet.points.step
    and @columns.size == sheet.columns.size
    and every index, cells in @columns {
      cells.size == @points.count
        and every at, cell in cells { cell == row_of(sheet, stored, @points.first + at)[index] }
    }
}

pub spec fn holds_all(snapshot: Snapshot, sheet: Sheet, stored: Stored) -> Bool {
  every column in sheet.columns { snapshot.holds(column.series, series_of(stored, column)) }
}

pub spec fn is_within_reach(info: TableInfo, column: Column, points: Points) -> Bool {
  earliest_needed(column, points) <= info.last and info.first <= latest_needed(column, points)
}

// A mistyped name would otherwise look like a sensor that was never read.
pub fn check_series(snapshot: Snapshot, sheet: Sheet) {
  for column in sheet.columns {
    if not snapshot.catalog.series.has(column.series) {
      fail Mistake { message: "the store has no series named {column.series}" }
    }
  }
}

// Returns the batch that starts at the sheet's point with this number. It has at least `least`
// points, unless the sheet ends sooner.
pub fn batch_from(snapshot: Snapshot, sheet: Sheet, number: Int, least: Size) -> Batch {
  proved require least > 0
    and sheet.points.first <= number < sheet.points.first + sheet.points.count
  claim if succeeds {
    result.points.first == number
      and number < number + result.points.count <= sheet.points.first + sheet.points.count
  }

  claim before Snapshot.read(_, info) {
    any column in sheet.columns { is_within_reach(info, column, sheet.points) }
  }

  claim every stored: Stored {
    if succeeds and holds_all(snapshot, sheet, stored) { result.answers(sheet, stored) }
  }

  done = number - sheet.points.first
  points = sheet.points.part(done, min(batch_size_for(sheet, least), sheet.points.count - done))
  batch_at(snapshot, sheet, points)
}

// Batches overlap by their averages' windows, and this keeps that to half of the work.
fn batch_size_for(sheet: Sheet, least: Size) -> Int {
  claim result >= least

  var size = least
  for column in sheet.columns { size = max(size, column.spread()) }

  size
}

fn batch_at(snapshot: Snapshot, sheet: Sheet, points: Points) -> Batch {
  proved require points.step == sheet.points.step
  claim if succeeds { result.points == points }
  claim every stored: Stored {
    if succeeds and holds_all(snapshot, sheet, stored) { result.answers(sheet, stored) }
  }

  var columns = List<List<Cell>>()
  for done, column in sheet.columns {
    invariant columns.size == done and every cells in columns { cells.size == points.count }
    invariant every stored: Stored {
      if holds_all(snapshot, sheet, stored) {
        every index, cells in columns {
          every at, cell in cells {
            cell == cell_of(
              sheet.columns[index],
              series_of(stored, sheet.columns[index]),
              points.step,
              points.first + at,
            )
          }
        }
      }
    }

    columns.push(cells_of(snapshot, column, points))
  }

  Batch { points, columns }
}

fn cells_of(snapshot: Snapshot, column: Column, points: Points) -> List<Cell> {
  claim before Snapshot.read(_, info) { is_within_reach(info, column, points) }
  claim if succeeds { result.size == points.count }
  claim every readings: List<Reading> {
    if succeeds and snapshot.holds(column.series, readings) {
      every at, cell in result {
        cell == cell_of(column, readings, points.step, points.first + at)
      }
    }
  }

  needs = planner.needs(column, points)
  found = scan.find_neighbors(snapshot, column, needs)
  cells = planner.evaluate(column, needs.points, found)
  prove every readings: List<Reading> {
    if snapshot.holds(column.series, readings) {
      every at, cell in cells {
        cell == cell_of(column, readings, points.step, points.first + at)
      }
    }
  } by {
    a_plan_gives_each_point_its_cell(column, readings, points, found)
  }

  cells
}

// Holds on to the latest batch, for a caller that takes a sheet's points in runs of its own.
pub type BatchCache { least: Size, pub readonly latest: Batch? = none }
  claim @least > 0

pub fn BatchCache.new(least: Size) -> BatchCache {
  proved require least > 0
  claim every sheet: Sheet {
    every stored: Stored { result.answers(sheet, stored) }
  }

  BatchCache { least }
}

pub spec fn BatchCache.answers(self, sheet: Sheet, stored: Stored) -> Bool {
  batch = @latest else return true
  batch.answers(sheet, stored)
}

// Makes sure that the latest batch has the sheet's point with this number.
pub fn BatchCache.move_to(edit self, snapshot: Snapshot, sheet: Sheet, number: Int) {
  proved require sheet.points.first <= number < sheet.points.first + sheet.points.count
  claim if succeeds {
    @latest is some(batch)
      and batch.points.first <= number < batch.points.first + batch.points.count
  }

  claim every stored: Stored {
    if succeeds and holds_all(snapshot, sheet, stored) and (old self).answers(sheet, stored) {
      @answers(sheet, stored)
    }
  }

  if @latest is some(batch) and batch.points.first <= number < batch.points.end() { return }

  // A batch can be as large as an average's window, so the old one is dropped first.
  @latest = none
  @latest = batch_from(snapshot, sheet, number, @least)
}
