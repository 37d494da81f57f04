// Runs a query that has a row for each span. Its cells come in the same batches as any query's,
// whatever the spans are, so a long span takes no more memory and short ones read no more tables.
part proofs/summarizing

import zone { Zone }
import ./batches { Batch, BatchCache, check_series, holds_all, is_within_reach, points_per_batch }
import ./cells { Cell }
import ./grid { points_between }
import ./meaning { Stored, is_known_to_fail, is_known_to_pass, remaining, row_of, summarized_cell }
import ./notation { format_time, format_value }
import ./query { Count, Filter, SummaryQuery }
import ./readings { Time }
import ./store { Snapshot }
import ./tallies { Figures, Percent, Tally }

// The span from `start` up to `end`, with a tally of each column and a number for each count.
// It leaves out the points at which a known value fails a --while.
data Row { start: Int, end: Int, points: Size, tallies: List<Tally>, passed: List<Size> }

// Whether it has tallied just these points, once each.
spec fn Row.has_tallied(self, asked: SummaryQuery, stored: Stored, numbers: [Int]) -> Bool {
  @points == numbers.size
    and @tallies.size == asked.sheet.columns.size
    and every index, tally in @tallies {
      tally.cells.size == @points and every at, cell in tally.cells {
        cell == summarized_cell(asked, stored, numbers[at], index)
      }
    }
}

// Whether it has tallied all of its span's points but those that are known to fail, and no others.
spec fn Row.answers(self, asked: SummaryQuery, stored: Stored) -> Bool {
  step = asked.sheet.points.step
  @has_tallied(asked, stored, remaining(asked, stored, @start.ceil_div(step), @end.ceil_div(step)))
}

// The same, as far as the point before this one.
spec fn Row.answers_up_to(self, asked: SummaryQuery, stored: Stored, number: Int) -> Bool {
  first = @start.ceil_div(asked.sheet.points.step)
  first <= number and @has_tallied(asked, stored, remaining(asked, stored, first, number))
}

// Whether each count is the number of its column's cells that pass.
spec fn Row.has_counted(self, counts: [Count]) -> Bool {
  @passed.size == counts.size and every index, count in counts {
    @tallies.get(count.filter.column) is some(tally)
      and @passed[index] == tally.cells.count(cell => count.filter.condition.accepts_cell(cell))
  }
}

// Whether the rows that have been written so far end just before this time.
spec fn is_written_up_to(asked: SummaryQuery, time: Int) -> Bool {
  (write_row never called and time == asked.spans.start)
    or (last write_row(row, _, _, _) returned _ and time == row.end)
}

// Passes the result to `write` as pieces of CSV.
pub fn run<E>(
  snapshot: Snapshot,
  asked: SummaryQuery,
  local: Zone? = none,
  least_batch: Size = points_per_batch,
  write: fn([u8]) fails E,
) {
  require least_batch > 0
  proved require asked.is_sound(local)

  // The rows join up, with no time left out or repeated. Only a filter can leave out a point.
  claim before write_row(row, _, _, _) {
    is_written_up_to(asked, row.start)
      and asked.spans.start <= row.start < row.end <= asked.spans.end
      and asked.spans.unit.is_span(row.start, row.end, local)
      and if asked.whiles.size == 0 {
        row.points
          == row.end.ceil_div(asked.sheet.points.step) - row.start.ceil_div(asked.sheet.points.step)
      }
  }

  claim if succeeds { is_written_up_to(asked, asked.spans.end) }

  // It only opens a table that has times which one of the columns needs.
  claim before Snapshot.read(_, info) {
    asked.sheet.points.count > 0
      and any column in asked.sheet.columns { is_within_reach(info, column, asked.sheet.points) }
  }

  // Whatever is written is whole and right, even if the query goes on to fail.
  claim before write_row(row, _, _, _) { row.has_counted(asked.counts) }
  claim before write_row(row, _, _, _) {
    every stored: Stored {
      if holds_all(snapshot, asked.sheet, stored) { row.answers(asked, stored) }
    }
  }

  check_series(snapshot, asked.sheet)
  write("{asked.header().join(",")}\n")

  var cache = BatchCache.new(least_batch), start = asked.spans.start
  while start < asked.spans.end {
    invariant is_written_up_to(asked, start)
    invariant asked.spans.start <= start <= asked.spans.end
    invariant asked.spans.unit.starts_at(start, local)
    invariant every stored: Stored {
      if holds_all(snapshot, asked.sheet, stored) { cache.answers(asked.sheet, stored) }
    }

    end = asked.spans.unit.next_start(start, local)
    row = tally_span(snapshot, asked, start, end, edit cache)
    write_row(row, asked, local, piece => write(piece))
    start = end
  }
}

// A span can reach across many batches, and a batch across many spans.
fn tally_span(
  snapshot: Snapshot,
  asked: SummaryQuery,
  start: Int,
  end: Int,
  edit cache: BatchCache,
) -> Row {
  spec all = asked.sheet.points
  proved require every count in asked.counts { count.filter.column < asked.sheet.columns.size }
  proved require all.first <= start.ceil_div(all.step)
    and end.ceil_div(all.step) <= all.first + all.count
  claim if succeeds {
    result.start == start and result.end == end and result.has_counted(asked.counts)
  }

  claim if succeeds and asked.whiles.size == 0 {
    result.points == end.ceil_div(all.step) - start.ceil_div(all.step)
  }

  claim every stored: Stored {
    if succeeds
        and holds_all(snapshot, asked.sheet, stored)
        and (old cache).answers(asked.sheet, stored) {
      cache.answers(asked.sheet, stored) and result.answers(asked, stored)
    }
  }

  points = points_between(start, end, asked.sheet.points.step)
  var row = Row.new(start, end, asked), number = points.first
  while number < points.end() {
    invariant points.first <= number <= points.first + points.count
    invariant if asked.whiles.size == 0 { row.points == number - points.first }
    invariant every stored: Stored {
      if holds_all(snapshot, asked.sheet, stored) and (old cache).answers(asked.sheet, stored) {
        cache.answers(asked.sheet, stored) and row.answers_up_to(asked, stored, number)
      }
    }

    cache.move_to(snapshot, asked.sheet, number)
    batch = cache.latest else panic("the cache has moved to a batch")
    stop = min(points.end(), batch.points.end())
    row.add_points(asked, batch, number, stop)
    number = stop
  }

  row
}

fn Row.new(start: Int, end: Int, asked: SummaryQuery) -> Row {
  Row {
    start,
    end,
    points: 0,
    tallies: List.filled(asked.sheet.columns.size, Tally.new()),
    passed: List.filled(asked.counts.size, 0),
  }
}

// Adds the batch's points from number `first` up to `stop`.
fn Row.add_points(edit self, asked: SummaryQuery, batch: Batch, first: Int, stop: Int) {
  proved require @has_counted(asked.counts)
  proved require batch.points.first <= first <= stop <= batch.points.first + batch.points.count
  claim @start == old @start and @end == old @end and @has_counted(asked.counts)
  claim if asked.whiles.size == 0 { @points == old @points + stop - first }
  claim every stored: Stored {
    if batch.answers(asked.sheet, stored) and (old self).answers_up_to(asked, stored, first) {
      @answers_up_to(asked, stored, stop)
    }
  }

  for number in first..stop { @add_point(asked, batch, number) }
}

// Adds the batch's point with this number, unless it fails a --while.
fn Row.add_point(edit self, asked: SummaryQuery, batch: Batch, number: Int) {
  proved require @has_counted(asked.counts)
  proved require batch.points.first <= number < batch.points.first + batch.points.count
  claim @start == old @start and @end == old @end and @has_counted(asked.counts)
  claim if asked.whiles.size == 0 { @points == old @points + 1 }
  claim every stored: Stored {
    if batch.answers(asked.sheet, stored) and (old self).answers_up_to(asked, stored, number) {
      @answers_up_to(asked, stored, number + 1)
    }
  }

  at = number - batch.points.first
  verdict = verdict_at(asked.whiles, batch, at)
  if verdict is :failed { return }
  @points += 1
  for index, edit tally in @tallies { tally.add(cell_to_tally(batch.columns[index][at], verdict)) }
  for index, count in asked.counts {
    cell = cell_to_tally(batch.columns[count.filter.column][at], verdict)
    @passed[index] += Int(count.filter.condition.accepts_cell(cell))
  }
}

// What --while makes of a point. It's undecided if no value fails, but one is unknown.
type Verdict = passed | failed | undecided

fn verdict_at(whiles: [Filter], batch: Batch, at: Int) -> Verdict {
  claim (result is :passed) == every filter in whiles {
    batch.columns.get(filter.column)?.get(at) is some(cell) and filter.condition.accepts_cell(cell)
  }

  claim (result is :failed) == any filter in whiles {
    batch.columns.get(filter.column)?.get(at)?.value() is some(value)
      and not filter.condition.accepts(value)
  }

  var verdict = Verdict.passed
  for filter in whiles {
    if batch.columns[filter.column][at].value() is some(value) {
      if not filter.condition.accepts(value) { return :failed }
    } else {
      verdict = :undecided
    }
  }

  verdict
}

// A point that may or may not belong in the summary is a gap in every column.
fn cell_to_tally(cell: Cell, verdict: Verdict) -> Cell {
  if verdict is :undecided { :unknown } else { cell }
}

fn write_row<E>(row: Row, asked: SummaryQuery, local: Zone?, write: fn([u8]) fails E) {
  var line = format_time(Time.of(row.start) else panic("a span starts in the period"), local)
  line.add(",{row.points}")
  for tally in row.tallies {
    figures = tally.figures(asked.need)
    if figures is some(known) {
      for value in [known.lowest, known.mean, known.highest] { line.add(",{format_value(value)}") }
    } else {
      line.add(",,,")
    }

    line.add(",{label_of(figures)},{tally.unknown}")
  }

  for index, count in asked.counts {
    figures = row.tallies[count.filter.column].figures(asked.need)
    line.push(',')
    if figures is not none { line.add_int(row.passed[index]) }
    line.add(",{label_of(figures)}")
  }

  line.push('\n')
  write(line)
}

fn label_of(figures: Figures?) -> Str {
  known = figures else return "unknown"
  if known.is_measured { "measured" } else { "filled" }
}
