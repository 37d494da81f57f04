// Runs a query that has a row for each point.
import zone { Zone }
import ./batches { Batch, batch_from, check_series, holds_all, is_within_reach, points_per_batch }
import ./meaning { Stored, is_shown }
import ./notation { format_time, format_value }
import ./query { Filter, PlainQuery, Sheet }
import ./readings { Time }
import ./store { Snapshot }

// Whether the batches that have been written so far end just before this point.
spec fn is_written_up_to(sheet: Sheet, number: Int) -> Bool {
  (write_batch never called and number == sheet.points.first)
    or (last write_batch(batch, _, _, _) returned _
      and number == batch.points.first + batch.points.count)
}

// Passes the result to `write` as pieces of CSV.
pub fn run<E>(
  snapshot: Snapshot,
  asked: PlainQuery,
  local: Zone? = none,
  least_batch: Size = points_per_batch,
  write: fn([u8]) fails E,
) {
  require least_batch > 0

  // The batches join up to the whole period, with no point left out or repeated.
  claim before write_batch(batch, _, _, _) { is_written_up_to(asked.sheet, batch.points.first) }
  claim before write_batch(batch, _, _, _) {
    batch.points.first + batch.points.count <= asked.sheet.points.first + asked.sheet.points.count
  }

  claim if succeeds {
    is_written_up_to(asked.sheet, asked.sheet.points.first + asked.sheet.points.count)
  }

  // It only opens a table that has times which one of the columns needs.
  claim before Snapshot.read(_, info) {
    asked.sheet.points.count > 0
      and any column in asked.sheet.columns { is_within_reach(info, column, asked.sheet.points) }
  }

  // Whatever is written is right, even if the query goes on to fail.
  claim before write_batch(batch, shown, _, _) {
    every stored: Stored {
      if holds_all(snapshot, asked.sheet, stored) {
        batch.answers(asked.sheet, stored)
          and shown.size == batch.points.count
          and every at in 0..shown.size {
            shown[at] == is_shown(asked, stored, batch.points.first + at)
          }
      }
    }
  }

  check_series(snapshot, asked.sheet)
  write("{asked.header().join(",")}\n")

  var number = asked.sheet.points.first
  while number < asked.sheet.points.end() {
    invariant is_written_up_to(asked.sheet, number)

    batch = batch_from(snapshot, asked.sheet, number, least_batch)
    shown = List.filled_by(batch.points.count, at => passes_at(asked.wheres, batch, at))
    write_batch(batch, shown, local, piece => write(piece))
    number = batch.points.end()
  }
}

fn passes_at(wheres: [Filter], batch: Batch, at: Int) -> Bool {
  claim result == every filter in wheres {
    batch.columns.get(filter.column)?.get(at) is some(cell) and filter.condition.accepts_cell(cell)
  }

  wheres.all(filter => filter.condition.accepts_cell(batch.columns[filter.column][at]))
}

fn write_batch<E>(batch: Batch, shown: [Bool], local: Zone?, write: fn([u8]) fails E) {
  var rows = ""
  for at in 0..batch.points.count {
    if not shown[at] { continue }
    time = Time.of(batch.points.time_at(at)) else panic("a point is in the period")
    rows.add(format_time(time, local))
    for cells in batch.columns {
      rows.push(',')
      if cells[at].value() is some(value) { rows.add(format_value(value)) }
      rows.push(',')
      rows.add(cells[at].label())
    }

    rows.push('\n')
  }

  write(rows)
}
