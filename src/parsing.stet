// Turns the words of a command line into a query.
import cli
import zone { Zone }
import ./averages { Window, spread_of, total_spread }
import ./conditions { Comparison, Condition }
import ./filling { Fill }
import ./grid { points_between }
import ./notation { Mistake, parse_length, parse_name, parse_time, parse_value }
import ./query { Column, Count, Filter, PlainQuery, Query, Sheet, SummaryQuery }
import ./readings { Length, Time }
import ./spans { Unit, spans_between }
import ./tallies { Percent }

// A query as the user wrote it.
pub data Request {
  from: Text,               // the start of the period, such as 2027-01-07T06:00:00+01:00
  to: Text,                 // its end, which isn't included
  every: Text,              // the grid's step, such as 5m
  wheres: List<Text> = [],  // print only the rows that meet this, such as 'rh > 90'
  unit: Text? = none,       // print a summary of each hour, day, week or month
  whiles: List<Text> = [],  // summarize only the points that meet this, such as 'vent >= 50'
  need: Text? = none,       // the share of a summary's points that must be known, if not 100%
  counts: List<Text> = [],  // count a summary's points that meet this, such as 'wet = rh > 90'
  columns: Columns,         // such as 'rh = humidity | linear 15m | avg 30m' or 'vent | hold 6h'
}

pub type Columns = List<Text> where it.size > 0

pub Request is cli.Cli {
  from as "--from TIME"
  to as "--to TIME"
  every as "--every LENGTH"
  wheres as "--where FILTER"
  unit as "--by SPAN"
  whiles as "--while FILTER"
  need as "--need PERCENT"
  counts as "--count COUNT"
  columns as "COLUMN"
}

// Whether the points that each column needs fit in a Size.
spec fn is_countable(sheet: Sheet) -> Bool {
  every column in sheet.columns { sheet.points.count + total_spread(column.windows) <= 1 << 56 }
}

pub fn parse_query(request: Request, local: Zone? = none) -> Query {
  claim if succeeds { is_countable(result.sheet()) }

  // No single point can pass for an average.
  claim if succeeds {
    every column in result.sheet().columns {
      every window in column.windows { spread_of(window) > 0 }
    }
  }

  claim if succeeds and result is :summary(asked) { asked.is_sound(local) }

  from = parse_time(request.from, local)
  to = parse_time(request.to, local)
  if to < from { fail Mistake { message: "--to is earlier than --from" } }
  step = parse_length(request.every)
  columns = request.columns.map(text => parse_column(text, step) catch e { fail quoting(text, e) })
  if request.unit is some(unit_name) {
    :summary(parse_summary(request, unit_name, columns, from, to, step, local))
  } else {
    :plain(parse_plain(request, columns, from, to, step))
  }
}

fn parse_plain(
  request: Request,
  take columns: List<Column>,
  from: Time,
  to: Time,
  step: Length,
) -> PlainQuery {
  claim if succeeds {
    result.sheet.columns == columns and is_countable(result.sheet)
  }

  wheres = parse_filters(request.wheres, columns)
  if not request.whiles.is_empty() { fail only_with_by("--while") }
  if request.need is not none { fail only_with_by("--need") }
  if not request.counts.is_empty() { fail only_with_by("--count") }

  asked = PlainQuery { sheet: sheet_between(from, to, step, columns), wheres }
  check_header(asked.header())
  asked
}

fn parse_summary(
  request: Request,
  unit_name: Str,
  take columns: List<Column>,
  from: Time,
  to: Time,
  step: Length,
  local: Zone?,
) -> SummaryQuery {
  claim if succeeds { result.is_sound(local) }
  claim if succeeds {
    result.sheet.columns == columns and is_countable(result.sheet)
  }

  whiles = parse_filters(request.whiles, columns)
  unit = Unit.from_name(unit_name)
    else fail Mistake { message: "--by takes hour, day, week or month, and not '{unit_name}'" }
  if not request.wheres.is_empty() {
    fail Mistake {
      message: "--where can't be used with --by. To summarize only some points, use --while",
    }
  }

  counts = request.counts.map(text => parse_count(text, columns) catch e { fail quoting(text, e) })
  need = parse_need(request.need else "100%")
  spans = spans_between(from, to, unit, local)
  sheet = sheet_between(spans.start, spans.end, step, columns)

  asked = SummaryQuery { sheet, spans, whiles, need, counts }
  check_header(asked.header())
  asked
}

fn quoting(text: Str, mistake: Mistake) -> Mistake {
  Mistake { message: "in '{text}': {mistake.message}" }
}

fn only_with_by(option: Str) -> Mistake {
  Mistake { message: "{option} can only be used with --by" }
}

fn sheet_between(start: Int, end: Int, step: Length, take columns: List<Column>) -> Sheet {
  claim if succeeds { result.columns == columns and is_countable(result) }
  claim if succeeds {
    result.points.step == step
      and result.points.first == start.ceil_div(step)
      and result.points.first + result.points.count == end.ceil_div(step)
  }

  count = end.ceil_div(step) - start.ceil_div(step)
  for column in columns { check_point_count(count + column.spread()) }

  Sheet { points: points_between(start, end, step), columns }
}

fn check_header(names: [Text]) {
  var seen = Set<Text>()
  for name in names {
    if seen.has(name) {
      fail Mistake { message: "two columns are named {name}. To rename one, begin it with NAME =" }
    }

    seen.add(name)
  }
}

fn parse_need(text: Str) -> Percent {
  if text.strip_suffix("%")?.parse_digits(10) is some(number) and Percent.of(number) is some(need) {
    return need
  }

  fail Mistake { message: "--need takes a whole percentage from 1% to 100%, and not '{text}'" }
}

// Reads `NAME = FILTER`. Without a name, any `=` is part of the filter's comparison.
fn parse_count(text: Str, columns: [Column]) -> Count {
  claim if succeeds { result.filter.column < columns.size }

  (name, rest) = text.cut('=')
  if rest is some(filter) and filter.find_in(comparison_chars) is not none {
    return Count { name: parse_name(name.trim()), filter: parse_filter(filter, columns) }
  }

  fail Mistake { message: "a count needs a name and a comparison, such as wet = rh > 90" }
}

// Reads `[NAME =] SERIES | OPERATOR | ...`.
fn parse_column(text: Str, step: Length) -> Column {
  claim if succeeds {
    every window in result.windows { spread_of(window) > 0 }
  }

  parts = text.split('|').list()
  (name, series) = parts[0].cut('=')
  var column = Column {
    name: parse_name(name.trim()),
    series: parse_name((series else name).trim()),
  }

  var reach = 0
  for operator in parts[1..] {
    match operator.words().list() {
      ["keep", ..] => add_keep(edit column, parse_condition(operator.trim().trim_prefix("keep")))
      ["hold", limit] => set_fill(edit column, :hold(parse_length(limit)))
      ["linear", limit] => set_fill(edit column, :linear(parse_length(limit)))
      ["avg", length] =>
        column.windows.push(trailing_window(parse_window_length(length, step), step))
      ["avg", length, "centered"] =>
        column.windows.push(centered_window(parse_window_length(length, step), step))
      else => fail Mistake {
        message: "'{operator.trim()}' isn't one of keep > N, hold LIMIT, linear LIMIT or avg LENGTH [centered]",
      }
    }
  }

  if column.windows.any(window => window.spread() == 0) {
    fail Mistake {
      message: "an avg would cover just one point of the grid. Use a smaller --every, or summarize with --by in its place",
    }
  }

  // This keeps every time in the plan within an Int.
  for window in column.windows {
    reach += window.spread() * step
    if reach > 0 and Length.of(reach) is none {
      fail Mistake { message: "the averages cover more than 10,000 years" }
    }
  }

  column
}

fn parse_window_length(text: Str, step: Length) -> Length {
  length = parse_length(text)
  check_point_count(length / step)
  length
}

// It takes over 2,000 years at a step of a microsecond to fail this.
fn check_point_count(count: Int) {
  if Size.of(count) is none {
    fail Mistake { message: "that's too many points. Use a longer step for --every" }
  }
}

fn parse_filters(texts: [Text], columns: [Column]) -> List<Filter> {
  texts.map(text => parse_filter(text, columns) catch e { fail quoting(text, e) })
}

// Reads `NAME COMPARISON NUMBER`.
fn parse_filter(text: Str, columns: [Column]) -> Filter {
  at = text.find_in(comparison_chars) else text.size
  condition = parse_condition(text[at..])
  name = text[..at].trim()
  column = columns.find_where(each => each.name == name)
    else fail Mistake { message: "the query has no column named '{name}'" }
  Filter { column, condition }
}

const comparison_chars = ascii_set("<>=!")

fn parse_condition(text: Str) -> Condition {
  for comparison in Comparison.all {
    if text.trim().strip_prefix(comparison.symbol) is some(number) {
      return Condition { comparison, bound: parse_value(number.trim()) }
    }
  }

  fail Mistake { message: "expected <, <=, =, !=, >= or >, and then a number" }
}

// A `keep` applies to the readings, so accepting a later one would move it ahead of the filling.
fn add_keep(edit column: Column, condition: Condition) {
  claim fails == not (old column).is_raw()

  if not column.is_raw() {
    fail Mistake {
      message: "keep drops readings, so it has to come first. To filter the results, use --where",
    }
  }

  column.keep.push(condition)
}

fn set_fill(edit column: Column, fill: Fill) {
  if column.fill is not :exact { fail Mistake { message: "a column can only be filled once" } }
  if not column.windows.is_empty() { fail Mistake { message: "filling has to come before avg" } }
  column.fill = fill
}

// The points that are less than `length` before a point, and that point.
fn trailing_window(length: Length, step: Length) -> Window {
  claim result.after == 0 and result.before * step < length <= (result.before + 1) * step

  Window { before: (length - 1) / step, after: 0 }
}

// The points that are no more than half of `length` from a point.
fn centered_window(length: Length, step: Length) -> Window {
  claim result.before == result.after
  claim 2 * result.after * step <= length < 2 * (result.after + 1) * step

  half = length / (2 * step)
  Window { before: half, after: half }
}
