// Compares whole queries with a model that has no planner, tables or batches. It's written from the
// README's words, in seconds, and mustn't call the code's filling or averaging.
import system { FakeDisk }
import ./notation { Mistake }
import ./parsing { Request, parse_query }
import ./planner
import ./readings { Reading }
import ./sample_stores { Damage, damage_table, store_of }
import ./store { StoreError }

with Fs, Disk, FileInfo, FileControl = FakeDisk.new()

type Second = Int where -20 <= it <= 20
type ModelLength = Int where 1 <= it <= 12
type BatchSize = Int where 1 <= it <= 12
type Step = Int where 1 <= it <= 4
type Level = Int where -5 <= it <= 5
type Logged = List<(Second, Level)>
type ModelFill = exact | hold(ModelLength) | linear(ModelLength)
data ModelAverage { length: ModelLength, is_centered: Bool }
type ModelAverages = List<ModelAverage> where it.size <= 2
data ModelColumn { keep: ModelCondition?, fill: ModelFill, averages: ModelAverages }

type Symbol = Int where 0 <= it < 6
data ModelCondition { symbol: Symbol, level: Level }
data ModelFilter { is_on_a: Bool, condition: ModelCondition }
type ModelFilters = List<ModelFilter> where it.size <= 2

const symbols = ["<", "<=", "=", "!=", ">=", ">"]

fn ModelCondition.text(self) -> Text { "{symbols[@symbol]} {@level}" }

fn ModelCondition.is_met_by(self, millionths: Int) -> Bool {
  symbol = symbols[@symbol]
  if millionths == @level * 1_000_000 { return symbol.has('=') and symbol != "!=" }
  symbol == "!=" or symbol.has(if millionths < @level * 1_000_000 { '<' } else { '>' })
}

// A cell that isn't unknown.
data Known { millionths: Int, is_measured: Bool }

fn nearest_whole(numerator: Int, denominator: Int) -> Int {
  low = numerator.floor_div(denominator)
  if 2 * (numerator - low * denominator) >= denominator { low + 1 } else { low }
}

fn model_fill(logged: Map<Int, Int>, fill: ModelFill, second: Int) -> Known? {
  if logged.get(second) is some(level) {
    return Known { millionths: level * 1_000_000, is_measured: true }
  }

  before = try logged.keys().filter(time => time < second).max()
  start = (try logged.get(before)) * 1_000_000
  match fill {
    :exact => none
    :hold(limit) => if second - before > limit {
      none
    } else {
      Known { millionths: start, is_measured: false }
    }
    :linear(limit) => {
      after = try logged.keys().filter(time => time > second).min()
      if after - before > limit { return none }
      weighted = start * (after - second) + (try logged.get(after)) * 1_000_000 * (second - before)
      Known { millionths: nearest_whole(weighted, after - before), is_measured: false }
    }
  }
}

fn ModelAverage.covers(self, offset: Int) -> Bool {
  if @is_centered { 2 * offset.abs() <= @length } else { -@length < offset <= 0 }
}

fn model_cell(
  logged: Map<Int, Int>,
  fill: ModelFill,
  averages: [ModelAverage],
  step: Step,
  second: Int,
) -> Known? {
  average = averages.last() else return model_fill(logged, fill, second)
  var window = List<Known>()
  for other in second - 12..=second + 12 {
    if average.covers(other - second) and other % step == 0 {
      window.push(try model_cell(logged, fill, averages[..averages.size - 1], step, other))
    }
  }

  Known {
    millionths: nearest_whole(window.sum(known => known.millionths), window.size),
    is_measured: window.all(known => known.is_measured),
  }
}

fn time_text(second: Int) -> Text { format_time(second * 1_000_000) }

fn cell_text(cell: Known?) -> Text {
  known = cell else return ",unknown"
  "{format_value(known.millionths)},{if known.is_measured { "measured" } else { "filled" }}"
}

fn ModelColumn.kept(self, take logged: Map<Int, Int>) -> Map<Int, Int> {
  if @keep is some(condition) {
    logged.retain((_, level) => condition.is_met_by(level * 1_000_000))
  }

  logged
}

// The column without those of its averages that have just one point.
fn ModelColumn.allowed_at(self, step: Step) -> ModelColumn {
  ModelColumn { ..self, averages: @averages.filter(average => average.covers(-step)) }
}

fn ModelColumn.text(self, name: Str) -> Text {
  var text = "{name} = air"
  if @keep is some(condition) { text.add(" | keep {condition.text()}") }
  if @fill is :hold(limit) { text.add(" | hold {limit}s") }
  if @fill is :linear(limit) { text.add(" | linear {limit}s") }
  for average in @averages {
    text.add(" | avg {average.length}s{if average.is_centered { " centered" } else { "" }}")
  }

  text
}

// A few readings are always there, so that short generated lists still leave gaps to fill.
fn with_usual_readings(logged: Logged) -> Logged {
  usual: Logged = [(-12, 3), (-7, -2), (-4, 5), (0, 0), (1, 4), (2, 1), (8, -5), (11, 2)]
  usual + logged
}

fn readings_of(logged: Logged) -> List<Reading> {
  logged.map(((second, level)) => Reading { time: second * 1_000_000, value: level * 1_000_000 })
}

fn plain_query(request: Request) -> PlainQuery {
  :plain(asked) = parse_query(request) else panic("it has no --by")
  asked
}

fn result_of(snapshot: Snapshot, request: Request, batch: Size) -> List<Text> {
  var output = List<u8>()
  run(snapshot, planner.optimize(plain_query(request)), none, batch, piece => output.extend(piece))
  output.utf8_lossy().lines().map(line => "{line}")
}

test "every period matches the model" (
  extra: Logged,
  drawn: (ModelColumn, ModelColumn),
  filters: ModelFilters,
  step: Step,
  ends: (Second, Second),
  batch: BatchSize,
) {
  (a, b) = (drawn.0.allowed_at(step), drawn.1.allowed_at(step))
  logged = with_usual_readings(extra)
  snapshot = store_of(readings_of(logged))
  var latest = Map<Int, Int>()
  for (second, level) in logged { latest[second] = level }

  for (from, to) in [(-25, 25), (Int(min(ends.0, ends.1)), Int(max(ends.0, ends.1)))] {
    var expected: List<Text> = ["time,a,a_label,b,b_label"]
    for second in from..to {
      if second % step != 0 { continue }
      first = model_cell(a.kept(latest), a.fill, a.averages, step, second)
      other = model_cell(b.kept(latest), b.fill, b.averages, step, second)
      is_kept = filters.all(filter => {
        cell = if filter.is_on_a { first } else { other }
        cell is some(known) and filter.condition.is_met_by(known.millionths)
      })

      if not is_kept { continue }
      expected.push("{time_text(second)},{cell_text(first)},{cell_text(other)}")
    }

    request = Request {
      from: time_text(from),
      to: time_text(to),
      every: "{step}s",
      wheres: filters.map(
        filter => "{if filter.is_on_a { "a" } else { "b" }} {filter.condition.text()}"
      ),
      columns: [a.text("a"), b.text("b")],
    }

    expect result_of(snapshot, request, batch) == expected
  }
}

fn request_for(column: ModelColumn, step: Step, from: Int, to: Int) -> Request {
  Request {
    from: time_text(from),
    to: time_text(to),
    every: "{step}s",
    columns: [column.text("a")],
  }
}

test "a column is refused just if one of its averages has one point" (
  column: ModelColumn,
  step: Step,
) {
  request = request_for(column, step, -25, 25)
  if column.allowed_at(step) == column {
    expect plain_query(request).sheet.columns[0].windows.size == column.averages.size
  } else {
    expect parse_query(request) fails Mistake { .. }
  }
}

test "a damaged table never alters a row, and only an error cuts the rows short" (
  extra: Logged,
  drawn: ModelColumn,
  step: Step,
  batch: BatchSize,
  damage: Damage,
  position: u8,
) {
  snapshot = store_of(readings_of(with_usual_readings(extra)))
  request = request_for(drawn.allowed_at(step), step, -25, 25)
  whole = result_of(snapshot, request, batch)
  infos = snapshot.catalog.series["air"]
  victim = infos[Int(position) % infos.size]
  damage_table(victim, damage)

  var output = List<u8>()
  run(
    snapshot,
    plain_query(request),
    none,
    batch,
    piece => output.extend(piece),
  ) catch StoreError(e) {
    expect e == :damaged("tables/{victim.file_name()}")
    expect output.ends_with("\n") and "{whole.join("\n")}\n".starts_with(output.utf8_lossy())
    return
  }

  expect output.utf8_lossy() == "{whole.join("\n")}\n"
}

// The reach is worked out from the README's words, and not by the planner.
test "damage beyond a query's reach doesn't disturb it" (
  extra: Logged,
  drawn: ModelColumn,
  step: Step,
  point: Level,
  batch: BatchSize,
) {
  column = drawn.allowed_at(step)
  var earliest = Int(point) * step, latest = earliest
  request = request_for(column, step, earliest, latest + 1)
  for average in column.averages {
    half = average.length / 2 / step * step
    earliest -= if average.is_centered { half } else { (average.length - 1) / step * step }
    latest += if average.is_centered { half } else { 0 }
  }

  if column.fill is :hold(limit) { earliest -= limit }
  if column.fill is :linear(limit) {
    (earliest, latest) = (earliest - limit + 1, latest + limit - 1)
  }

  snapshot = store_of(readings_of(with_usual_readings(extra)))
  whole = result_of(snapshot, request, batch)
  for info in snapshot.catalog.series["air"] {
    if info.last < earliest * 1_000_000 or latest * 1_000_000 < info.first {
      damage_table(info, :removed)
    }
  }

  expect result_of(snapshot, request, batch) == whole
}
