// Runs a query that has a row for each span. Its cells come in the same batches as any query's,
// whatever the spans are, so a long span takes no more memory and short ones read no more tables.
part proofs/summarizing

import zone { Zone }
import ./cells { Cell }
import ./execution {
  Batch, batch_at, batch_size_for, check_series, holds_all, is_within_reach, points_per_batch,
}
import ./grid { points_between }
import ./meaning {
  Stored, is_known_to_fail, is_shown, mean_the_same, remaining, row_of, summarized_cell,
}
import ./notation { format_time, format_value }
import ./planner { earliest_needed, latest_needed }
import ./query { Count, Filter, Grouping, Query }
import ./readings { Time, is_in_order }
import ./store { Snapshot }
import ./tallies { Figures, Percent, Tally }

// The span from `start` up to `end`, with a tally of each column and a number for each count.
// It leaves out the points at which a known value fails one of the query's filters.
data Row { start: Int, end: Int, points: Size, tallies: List<Tally>, passed: List<Size> }

// Whether it has tallied just these points, once each.
spec fn Row.has_tallied(self, asked: Query, stored: Stored, numbers: [Int]) -> Bool {
  @points == numbers.size
    and @tallies.size == asked.columns.size
    and every index, tally in @tallies {
      tally.cells.size == @points and every at, cell in tally.cells {
        cell == summarized_cell(asked, stored, numbers[at], index)
      }
    }
}

// Whether it has tallied all of its span's points but those that are known to fail, and no others.
spec fn Row.answers(self, asked: Query, stored: Stored) -> Bool {
  step = asked.points.step
  @has_tallied(asked, stored, remaining(asked, stored, @start.ceil_div(step), @end.ceil_div(step)))
}

// Whether each count is the number of its column's cells that pass.
spec fn Row.has_counted(self, counts: [Count]) -> Bool {
  @passed.size == counts.size and every index, count in counts {
    @tallies.get(count.filter.column) is some(tally)
      and @passed[index] == tally.cells.count(cell => count.filter.condition.accepts_cell(cell))
  }
}

// Whether the rows that have been written so far end just before this time.
spec fn is_written_up_to(grouping: Grouping, time: Int) -> Bool {
  (write_row never called and time == grouping.spans.start)
    or (last write_row(row, _, _, _) returned _ and time == row.end)
}

// Passes the result to `write` as pieces of CSV.
pub fn run<E>(
  snapshot: Snapshot,
  asked: Query,
  grouping: Grouping,
  local: Zone? = none,
  least_batch: Size = points_per_batch,
  write: fn([u8]) fails E,
) {
  require least_batch > 0
  proved require asked.is_grouped_by(grouping, local)

  // The rows join up, with no time left out or repeated. Only a filter can leave out a point.
  claim before write_row(row, _, _, _) {
    is_written_up_to(grouping, row.start)
      and grouping.spans.start <= row.start < row.end <= grouping.spans.end
      and grouping.spans.unit.is_span(row.start, row.end, local)
      and if asked.filters.size == 0 {
        row.points == row.end.ceil_div(asked.points.step) - row.start.ceil_div(asked.points.step)
      }
  }

  claim if succeeds { is_written_up_to(grouping, grouping.spans.end) }

  // It only opens a table that has times which one of the columns needs.
  claim before Snapshot.read(_, summary) {
    asked.points.count > 0
      and any column in asked.columns { is_within_reach(summary, column, asked.points) }
  }

  // Whatever is written is whole and right, even if the query goes on to fail.
  claim before write_row(row, _, _, _) { row.has_counted(grouping.counts) }
  claim before write_row(row, _, _, _) {
    every stored: Stored {
      if holds_all(snapshot, asked, stored) { row.answers(asked, stored) }
    }
  }

  check_series(snapshot, asked)
  write("{asked.header().join(",")}\n")

  batch_size = batch_size_for(asked, least_batch)
  var batch = empty_batch(asked), start = grouping.spans.start
  while start < grouping.spans.end {
    invariant is_written_up_to(grouping, start)
    invariant grouping.spans.start <= start <= grouping.spans.end
    invariant grouping.spans.unit.starts_at(start, local)
    invariant if asked.filters.size == 0 { not batch.verdicts.has(:failed) }
    invariant every stored: Stored {
      if holds_all(snapshot, asked, stored) { batch.answers(asked, stored) }
    }

    end = grouping.spans.unit.next_start(start, local)
    points = points_between(start, end, asked.points.step)
    var row = Row.new(start, end, asked.columns.size, grouping.counts)
    for number in points.first..points.first + points.count {
      // The row has the remaining points before this one, in its tallies and in its counts.
      invariant row.start == start and row.end == end
      invariant if asked.filters.size == 0 {
        not batch.verdicts.has(:failed) and row.points == number - points.first
      }

      invariant row.tallies.size == asked.columns.size and row.has_counted(grouping.counts)
      invariant every stored: Stored {
        if holds_all(snapshot, asked, stored) {
          batch.answers(asked, stored)
            and row.has_tallied(asked, stored, remaining(asked, stored, points.first, number))
        }
      }

      if not (0 <= number - batch.points.first < batch.points.count) {
        // A batch can be as large as an average's window, so the old one is dropped first.
        batch = empty_batch(asked)
        done = number - asked.points.first
        next = asked.points.part(done, min(batch_size, asked.points.count - done))
        prove next.count > 0 and next.step == asked.points.step
        prove every column in asked.columns {
          earliest_needed(column, asked.points) <= earliest_needed(column, next)
            and latest_needed(column, next) <= latest_needed(column, asked.points)
        }

        batch = batch_at(snapshot, asked, next)
      }

      at = number - batch.points.first
      if batch.verdicts[at] is not :failed { row.add(batch, at, grouping.counts) }
    }

    write_row(row, grouping, local, piece => write(piece))
    start = end
  }
}

fn empty_batch(asked: Query) -> Batch {
  Batch { points: asked.points.part(0, 0), columns: asked.columns.map(_ => []), verdicts: [] }
}

fn Row.new(start: Int, end: Int, columns: Size, counts: [Count]) -> Row {
  Row {
    start,
    end,
    points: 0,
    tallies: List.filled(columns, Tally.new()),
    passed: List.filled(counts.size, 0),
  }
}

// Adds the batch's point at this index.
fn Row.add(edit self, batch: Batch, at: Int, counts: [Count]) {
  proved require @has_counted(counts)
  claim @start == old @start and @end == old @end and @points == old @points + 1
  claim @tallies.size == (old @tallies).size and @has_counted(counts)
  claim every index, tally in @tallies {
    tally.cells == (old @tallies)[index].cells + [cell_to_tally(batch, index, at)]
  }

  claim every asked: Query {
    every stored: Stored {
      first = @start.ceil_div(asked.points.step)
      number = batch.points.first + at
      if (old self).has_tallied(asked, stored, remaining(asked, stored, first, number))
          and batch.answers(asked, stored)
          and first <= number
          and batch.verdicts.get(at) is some(:passed | :undecided) {
        @has_tallied(asked, stored, remaining(asked, stored, first, number + 1))
      }
    }
  }

  @points += 1
  for index, edit tally in @tallies { tally.add(cell_to_tally(batch, index, at)) }
  for index, count in counts {
    cell = cell_to_tally(batch, count.filter.column, at)
    @passed[index] += Int(count.filter.condition.accepts_cell(cell))
  }
}

// A point that may or may not belong in the summary is a gap in every column.
fn cell_to_tally(batch: Batch, column: Int, at: Int) -> Cell {
  if batch.verdicts[at] is :undecided { :unknown } else { batch.columns[column][at] }
}

fn write_row<E>(row: Row, grouping: Grouping, local: Zone?, write: fn([u8]) fails E) {
  var line = format_time(Time.of(row.start) else panic("a span starts in the period"), local)
  line.add(",{row.points}")
  for tally in row.tallies {
    figures = tally.figures(grouping.need)
    if figures is some(known) {
      for value in [known.lowest, known.mean, known.highest] { line.add(",{format_value(value)}") }
    } else {
      line.add(",,,")
    }

    line.add(",{label_of(figures)},{tally.unknown}")
  }

  for index, count in grouping.counts {
    figures = row.tallies[count.filter.column].figures(grouping.need)
    line.push(',')
    if figures is not none { line.add_int(row.passed[index]) }
    line.add(",{label_of(figures)}")
  }

  line.push('\n')
  write(line)
}

fn label_of(figures: Figures?) -> Str {
  known = figures else return "unknown"
  if known.is_measured { "measured" } else { "filled" }
}
