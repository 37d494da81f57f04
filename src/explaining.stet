// Describes a query's plan in the order that the planner works: from the output back to the tables.
import zone { Zone }
import ./batches { check_series }
import ./conditions { Condition }
import ./filling { Fill }
import ./grid { Points }
import ./notation { format_length, format_time, format_value }
import ./planner
import ./query { Column, Filter, PlainQuery, Sheet, SummaryQuery }
import ./readings { Time }
import ./scan
import ./store { Snapshot }

const moved = "also applied in the scan, as nothing is filled or averaged"
const not_moved = "stays after the filling and averaging"

pub fn explain_plain(snapshot: Snapshot, planned: PlainQuery, local: Zone?) -> Text {
  check_series(snapshot, planned.sheet)
  if planned.sheet.points.count == 0 { return "the period has no points, so nothing is read\n" }
  explain_sheet(snapshot, planned.sheet, planned.wheres, local, (column, condition) => {
    "where {describe_condition(condition)}: {if column.is_raw() { moved } else { not_moved }}"
  })
}

pub fn explain_summary(snapshot: Snapshot, asked: SummaryQuery, local: Zone?) -> Text {
  check_series(snapshot, asked.sheet)
  if asked.spans.start == asked.spans.end {
    return "no {asked.spans.unit.name} starts in the period, so nothing is read\n"
  }

  heading = explain_spans(asked, local)
  if asked.sheet.points.count == 0 {
    return "{heading}the spans have no points, so nothing is read\n"
  }

  heading + explain_sheet(snapshot, asked.sheet, asked.whiles, local, (_, condition) => {
    "while {describe_condition(condition)}: {not_moved}"
  })
}

fn explain_spans(asked: SummaryQuery, local: Zone?) -> Text {
  spans = asked.spans
  times = describe_times(spans.start, spans.end, local)
  var text = "by {spans.unit.name}: {spans.count(local).with_noun("span", "spans")} {times}\n"
  for filter in asked.whiles { text.add("  while {describe_filter(filter, asked.sheet)}\n") }
  text.add("  need {asked.need}% of a span's points\n")
  for count in asked.counts {
    text.add("  count {count.name} = {describe_filter(count.filter, asked.sheet)}\n")
  }

  text
}

// Each column starts with a line from `explain_filter` for each of the filters that test it.
fn explain_sheet(
  snapshot: Snapshot,
  sheet: Sheet,
  filters: [Filter],
  local: Zone?,
  explain_filter: fn(Column, Condition) -> Text,
) -> Text {
  var text = "every {format_length(sheet.points.step)}: {describe_points(sheet.points, local)}\n"
  for at, column in sheet.columns {
    text.add("{column.name}\n")
    for filter in filters {
      if filter.column == at { text.add("  {explain_filter(column, filter.condition)}\n") }
    }

    text.add(explain_column(snapshot, column, sheet.points, local))
  }

  text
}

fn explain_column(snapshot: Snapshot, column: Column, wanted: Points, local: Zone?) -> Text {
  var text = ""
  for at, window in reverse column.windows {
    points = describe_points(planner.points_needed(column.windows[at..], wanted), local)
    text.add("  avg of {window.before} before and {window.after} after: needs {points}\n")
  }

  times = planner.needs(column, wanted).times
  reach = describe_times(times.earliest, times.latest, local)
  text.add("  {describe_fill(column.fill)}: needs readings {reach}\n")
  for condition in reverse column.keep { text.add("  keep {describe_condition(condition)}\n") }

  opened = scan.candidates(snapshot, column, times).size
  stored = snapshot.catalog.series.get(column.series)?.size else panic("the series was looked up")
  text.add("  scan {column.series}: at most {opened} of {stored.with_noun("table", "tables")}\n")
  text
}

fn describe_fill(fill: Fill) -> Text {
  match fill {
    :exact => "no filling"
    :hold(limit) => "hold {format_length(limit)}"
    :linear(limit) => "linear {format_length(limit)}"
  }
}

fn describe_filter(filter: Filter, sheet: Sheet) -> Text {
  "{sheet.columns[filter.column].name} {describe_condition(filter.condition)}"
}

fn describe_condition(condition: Condition) -> Text {
  "{condition.comparison.symbol} {format_value(condition.bound)}"
}

fn describe_points(points: Points, local: Zone?) -> Text {
  times = describe_times(points.time_at(0), points.time_at(points.count - 1), local)
  "{points.count.with_noun("point", "points")} {times}"
}

// A plan can reach past the times that a reading can have.
fn describe_times(earliest: Int, latest: Int, local: Zone?) -> Text {
  from = Time.of(earliest).map(at => format_time(at, local)) else "before the year 0"
  to = Time.of(latest).map(at => format_time(at, local)) else "after the year 9999"
  "from {from} to {to}"
}
