// Compares summaries with a model that works from the rows that the same query prints without --by,
// as a spreadsheet would. It's written from the README's words, and mustn't call spans or tallies.
import system { FakeDisk }
import ./conditions { Comparison }
import ./execution
import ./notation { parse_value, parse_zone }
import ./parsing { Request, parse_query }
import ./readings { Reading }
import ./sample_stores { damage_table, store_of }
import ./spans { Unit }
import ./store { StoreError }
import ./tallies { Percent }

with Fs, Disk, FileInfo, FileControl = FakeDisk.new()

// Half hours since 2021-10-31T12:00Z. Poland's clocks went back that morning, and the next day was
// both a Monday and the first of a month.
type Tick = Int where -60 <= it <= 60
type Level = Int where -5 <= it <= 5
type Logged = List<(Tick, Level)>
type Step = Int where 1 <= it <= 5
type BatchSize = Int where 1 <= it <= 60
type Shape = Int where 0 <= it < 5

const tick = 1_800_000_000

const shapes = [
  "",
  "| hold 2h",
  "| hold 90d",
  "| keep != 0 | linear 5h",
  "| linear 9h | avg 5h centered",
]

data While { is_on_a: Bool, comparison: Comparison, level: Level }

// Any more would seldom leave a point.
type Whiles = List<While> where 1 <= it.size <= 3

data Asked { unit: Unit, step: Step, need: Percent, a: Shape, b: Shape, level: Level }

fn While.option(self) -> Text {
  "{if @is_on_a { "a" } else { "b" }} {@comparison.symbol} {@level}"
}

fn time_of(ticks: Int) -> Int { 1_635_681_600_000_000 + ticks * tick }

// The usual readings make some hours wholly measured, and leave gaps of several lengths.
fn with_usual_readings(extra: Logged) -> List<Reading> {
  var logged: Logged = [(-60, 1), (-41, -4), (-30, 0), (3, 5), (9, -1), (21, 2), (22, 3), (40, -5)]
  for at in -26..-16 { logged.push((at, at % 4)) }
  (logged + extra).map(((at, level)) => Reading { time: time_of(at), value: level * 1_000_000 })
}

fn Asked.plain(self, from: Int, to: Int) -> Request {
  Request {
    from: format_time(time_of(from)),
    to: format_time(time_of(to)),
    every: "{30 * @step}m",
    columns: ["a = air {shapes[@a]}", "b = air {shapes[@b]}"],
  }
}

// Adds to `output` as it goes, so that a failure leaves what was printed.
fn Asked.summarize(
  self,
  snapshot: Snapshot,
  from: Int,
  to: Int,
  batch: Size,
  edit output: Text,
  whiles: [While] = [],
) {
  local: Zone? = parse_zone("Europe/Warsaw")
  request = Request {
    ..@plain(from, to),
    unit: @unit.name,
    whiles: whiles.map(filter => filter.option()),
    need: "{@need}%",
    counts: ["high = b > {@level}", "other = a != {@level}"],
  }

  :summary(parsed) = parse_query(request, local) else panic("it has --by")
  run(snapshot, parsed, local, batch, piece => output.add(piece.utf8_lossy()))
}

fn is_start(unit: Unit, place: Zone, ticks: Int) -> Bool {
  (pattern, shown) = match unit {
    :hour => ("%M", "00")
    :day => ("%H:%M", "00:00")
    :week => ("%a %H:%M", "Mon 00:00")
    :month => ("%d %H:%M", "01 00:00")
  }

  place.format(pattern, Moment.epoch() + 1us * time_of(ticks)) == shown
}

// The first start that's no earlier than this.
fn model_start(unit: Unit, place: Zone, earliest: Int) -> Int {
  var ticks = earliest
  while not is_start(unit, place, ticks) { ticks += 1 }
  ticks
}

data ModelColumn { values: List<Int>, label: Text, fields: Text }

fn model_column(rows: [List<Text>], field: Int, need: Int) -> ModelColumn {
  var values = List<Int>()
  for row in rows {
    if row[field + 1] != "unknown" { values.push(parse_value(row[field])) }
  }

  unknown = rows.size - values.size
  if rows.is_empty() or values.size * 100 / rows.size < need {
    return ModelColumn { values, label: "unknown", fields: ",,,unknown,{unknown}" }
  }

  values.sort()
  total = values.sum()
  mean = total.floor_div(values.size) + Int(2 * total.floor_mod(values.size) >= values.size)
  figures = [values[0], mean, values[values.size - 1]][..].map(value => format_value(value))
  label = if rows.all(row => row[field + 1] == "measured") { "measured" } else { "filled" }
  ModelColumn { values, label, fields: "{figures.join(",")},{label},{unknown}" }
}

fn ModelColumn.count(self, passes: fn(Int) -> Bool) -> Text {
  if @label == "unknown" { ",unknown" } else { "{@values.count(value => passes(value))},{@label}" }
}

// Returns none if the value that it tests is unknown.
fn While.passes(self, row: [Text]) -> Bool? {
  field = if @is_on_a { 1 } else { 3 }
  if row[field + 1] == "unknown" { return none }
  (value, bound) = (parse_value(row[field]), @level * 1_000_000)
  if value < bound { return @comparison is :below | :at_most | :unequal }
  if value > bound { return @comparison is :above | :at_least | :unequal }
  @comparison is :equal | :at_most | :at_least
}

fn Asked.model_row(
  self,
  snapshot: Snapshot,
  place: Zone,
  start: Int,
  end: Int,
  whiles: [While],
) -> Text {
  :plain(parsed) = parse_query(@plain(start, end)) else panic("it has no --by")
  var output = ""
  execution.run(snapshot, parsed, write: piece => output.add(piece.utf8_lossy()))
  var rows = output.lines()[1..].map(line => line.split(',').map(field => "{field}"))
  for filter in whiles { rows = rows.filter(row => filter.passes(row) != false) }
  for edit row in rows {
    if whiles.any(filter => filter.passes(row) is none) {
      row = [row[0], "", "unknown", "", "unknown"]
    }
  }

  (a, b) = (model_column(rows, 1, @need), model_column(rows, 3, @need))
  bound = @level * 1_000_000
  counts = "{b.count(value => value > bound)},{a.count(value => value != bound)}"
  "{format_time(time_of(start), place)},{rows.size},{a.fields},{b.fields},{counts}"
}

// The model works out each row by itself, so a row can't depend on its period.
fn compare_with_model(
  extra: Logged,
  asked: Asked,
  ends: (Tick, Tick),
  batch: BatchSize,
  whiles: [While],
) {
  snapshot = store_of(with_usual_readings(extra))
  place = parse_zone("Europe/Warsaw")
  for (from, to) in [(-30, 25), (Int(min(ends.0, ends.1)), Int(max(ends.0, ends.1)))] {
    var expected = List<Text>(), start = model_start(asked.unit, place, from)
    while start < to {
      end = model_start(asked.unit, place, start + 1)
      expected.push(asked.model_row(snapshot, place, start, end, whiles))
      start = end
    }

    var output = ""
    asked.summarize(snapshot, from, to, batch, edit output, whiles)
    expect output.lines()[1..].map(line => "{line}") == expected
  }
}

test "every summary matches the model" (
  extra: Logged,
  asked: Asked,
  ends: (Tick, Tick),
  batch: BatchSize,
) {
  compare_with_model(extra, asked, ends, batch, [])
}

test "every summary with --while matches the model, in either order" (
  extra: Logged,
  asked: Asked,
  ends: (Tick, Tick),
  batch: BatchSize,
  whiles: Whiles,
) {
  compare_with_model(extra, asked, ends, batch, whiles)
  var forward = "", backward = ""
  snapshot = store.open("farm")
  asked.summarize(snapshot, -30, 25, batch, edit forward, whiles)
  asked.summarize(snapshot, -30, 25, batch, edit backward, whiles.reversed())
  expect forward == backward
}

test "a span that damage cuts short has no row, and the rows before it are right" (
  extra: Logged,
  asked: Asked,
  batch: BatchSize,
  position: u8,
  drawn: Whiles,
) {
  // A table that can't be read mustn't pass for points that failed a --while.
  whiles = drawn[..each(0, drawn.size)]
  snapshot = store_of(with_usual_readings(extra))
  var whole = "", output = ""
  asked.summarize(snapshot, -80, 60, batch, edit whole, whiles)
  infos = snapshot.catalog.series["air"]
  victim = infos[Int(position) % infos.size]
  damage_table(victim, :removed)

  asked.summarize(snapshot, -80, 60, batch, edit output, whiles) catch StoreError(e) {
    expect e == :damaged("tables/{victim.file_name()}")
    expect output.ends_with("\n") and whole.starts_with(output) and output != whole
    return
  }

  expect output == whole
}

test "damage outside the spans doesn't disturb a summary that fills nothing" (
  extra: Logged,
  given: Asked,
  ends: (Tick, Tick),
  batch: BatchSize,
) {
  asked = Asked { ..given, a: 0, b: 0 }
  (from, to) = (min(ends.0, ends.1), max(ends.0, ends.1))
  place = parse_zone("Europe/Warsaw")
  start = time_of(model_start(asked.unit, place, from))
  end = time_of(model_start(asked.unit, place, to))
  snapshot = store_of(with_usual_readings(extra))
  var whole = "", output = ""
  asked.summarize(snapshot, from, to, batch, edit whole)
  for info in snapshot.catalog.series["air"] {
    if start == end or info.last < start or end <= info.first { damage_table(info, :removed) }
  }

  asked.summarize(snapshot, from, to, batch, edit output)
  expect output == whole
}
