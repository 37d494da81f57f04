// Runs a query that has a row for each span. Its cells come in the same batches as any query's,
// whatever the spans are, so a long span takes no more memory and short ones read no more tables.
import zone { Zone }
import ./execution { Batch, batch_at, batch_size_for, check_series, points_per_batch }
import ./grid { points_between }
import ./notation { format_time, format_value }
import ./query { Count, Grouping, Query }
import ./readings { Time }
import ./store { Snapshot }
import ./tallies { Figures, Tally }

// The span from `start` up to `end`, with a tally of each column and a number for each count.
data Row { start: Int, end: Int, points: Size, tallies: List<Tally>, passed: List<Size> }

// Passes the result to `write` as pieces of CSV.
pub fn run<E>(
  snapshot: Snapshot,
  asked: Query,
  grouping: Grouping,
  local: Zone? = none,
  least_batch: Size = points_per_batch,
  write: fn([u8]) fails E,
) {
  require least_batch > 0

  check_series(snapshot, asked)
  write("{asked.header().join(",")}\n")

  var reader = Reader {
    snapshot,
    asked,
    batch_size: batch_size_for(asked, least_batch),
    batch: empty_batch(asked),
  }

  var start = grouping.spans.start
  while start < grouping.spans.end {
    row = reader.row_for(start, grouping.spans.unit.next_start(start, local), grouping.counts)
    write_row(row, grouping, local, piece => write(piece))
    start = row.end
  }
}

// Holds the latest batch of a query's points, which the next span may need more of.
type Reader { snapshot: read Snapshot, asked: read Query, batch_size: Int, batch: Batch }

fn empty_batch(asked: Query) -> Batch {
  Batch { points: asked.points.part(0, 0), columns: asked.columns.map(_ => []), shown: [] }
}

fn Reader.row_for(edit self, start: Int, end: Int, counts: [Count]) -> Row {
  points = points_between(start, end, @asked.points.step)
  var tallies = @asked.columns.map(_ => Tally.new())
  var passed: List<Size> = counts.map(_ => 0)
  for number in points.first..points.first + points.count {
    at = @load(number)
    for index, edit tally in tallies { tally.add(@batch.columns[index][at]) }
    for index, count in counts {
      if count.filter.condition.accepts_cell(@batch.columns[count.filter.column][at]) {
        passed[index] += 1
      }
    }
  }

  Row { start, end, points: points.count, tallies, passed }
}

// Makes sure that the batch has this point, and returns its index there.
fn Reader.load(edit self, number: Int) -> Int {
  if not (0 <= number - @batch.points.first < @batch.points.count) {
    // A batch can be as large as an average's window, so the old one is dropped first.
    @batch = empty_batch(@asked)
    done = number - @asked.points.first
    points = @asked.points.part(done, min(@batch_size, @asked.points.count - done))
    @batch = batch_at(@snapshot, @asked, points)
  }

  number - @batch.points.first
}

fn write_row<E>(row: Row, grouping: Grouping, local: Zone?, write: fn([u8]) fails E) {
  var line = format_time(Time.of(row.start) else panic("a span starts in the period"), local)
  line.add(",{row.points}")
  for tally in row.tallies {
    figures = tally.figures(grouping.need)
    if figures is some(known) {
      for value in [known.lowest, known.mean, known.highest] { line.add(",{format_value(value)}") }
    } else {
      line.add(",,,")
    }

    line.add(",{label_of(figures)},{tally.unknown}")
  }

  for index, count in grouping.counts {
    figures = row.tallies[count.filter.column].figures(grouping.need)
    line.push(',')
    if figures is not none { line.add_int(row.passed[index]) }
    line.add(",{label_of(figures)}")
  }

  line.push('\n')
  write(line)
}

fn label_of(figures: Figures?) -> Str {
  known = figures else return "unknown"
  if known.is_measured { "measured" } else { "filled" }
}
