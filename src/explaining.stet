// Describes a query's plan in the order that the planner works: from the output back to the tables.
import zone { Zone }
import ./conditions { Condition }
import ./execution
import ./filling { Fill }
import ./grid { Points }
import ./notation { format_span, format_time, format_value }
import ./planner
import ./query { Column, Filter, Grouping, Query }
import ./readings { Time }
import ./scan
import ./store { Snapshot }

pub fn explain(snapshot: Snapshot, planned: Query, local: Zone?) -> Text {
  execution.check_series(snapshot, planned)
  points = planned.points
  var text = ""
  if planned.grouping is some(grouping) {
    if grouping.spans.start == grouping.spans.end {
      return "no {grouping.spans.unit.name} starts in the period, so nothing is read\n"
    }

    text.add(explain_grouping(grouping, planned, local))
    if points.count == 0 {
      return "{text}the spans have no points, so nothing is read\n"
    }
  }

  if points.count == 0 { return "the period has no points, so nothing is read\n" }

  text.add("every {format_span(points.step)}: {describe_points(points, local)}\n")
  option = if planned.grouping is none { "where" } else { "while" }
  for at, column in planned.columns {
    text.add("{column.name}\n")
    for filter in planned.filters {
      if filter.column != at { continue }
      place = if planned.grouping is none and column.is_raw() {
        "also applied in the scan, as nothing is filled or averaged"
      } else {
        "stays after the filling and averaging"
      }

      text.add("  {option} {describe_condition(filter.condition)}: {place}\n")
    }

    text.add(explain_column(snapshot, column, points, local))
  }

  text
}

fn explain_grouping(grouping: Grouping, planned: Query, local: Zone?) -> Text {
  spans = grouping.spans
  times = describe_times(spans.start, spans.end, local)
  var text = "by {spans.unit.name}: {spans.count(local).with_noun("span", "spans")} {times}\n"
  for filter in planned.filters { text.add("  while {describe_filter(filter, planned)}\n") }
  text.add("  need {grouping.need}% of a span's points\n")
  for count in grouping.counts {
    text.add("  count {count.name} = {describe_filter(count.filter, planned)}\n")
  }

  text
}

fn explain_column(snapshot: Snapshot, column: Column, wanted: Points, local: Zone?) -> Text {
  var text = ""
  for at, window in reverse column.windows {
    points = describe_points(planner.points_needed(column.windows[at..], wanted), local)
    text.add("  avg of {window.before} before and {window.after} after: needs {points}\n")
  }

  times = planner.needs(column, wanted).times
  reach = describe_times(times.earliest, times.latest, local)
  text.add("  {describe_fill(column.fill)}: needs readings {reach}\n")
  for condition in reverse column.keep { text.add("  keep {describe_condition(condition)}\n") }

  opened = scan.candidates(snapshot, column, times).size
  stored = snapshot.catalog.series.get(column.series)?.size else panic("the series was looked up")
  text.add("  scan {column.series}: at most {opened} of {stored.with_noun("table", "tables")}\n")
  text
}

fn describe_fill(fill: Fill) -> Text {
  match fill {
    :exact => "no filling"
    :hold(limit) => "hold {format_span(limit)}"
    :linear(limit) => "linear {format_span(limit)}"
  }
}

fn describe_filter(filter: Filter, planned: Query) -> Text {
  "{planned.columns[filter.column].name} {describe_condition(filter.condition)}"
}

fn describe_condition(condition: Condition) -> Text {
  "{condition.comparison.symbol} {format_value(condition.bound)}"
}

fn describe_points(points: Points, local: Zone?) -> Text {
  times = describe_times(points.time_at(0), points.time_at(points.count - 1), local)
  "{points.count.with_noun("point", "points")} {times}"
}

// A plan can reach past the times that a reading can have.
fn describe_times(earliest: Int, latest: Int, local: Zone?) -> Text {
  from = Time.of(earliest).map(at => format_time(at, local)) else "before the year 0"
  to = Time.of(latest).map(at => format_time(at, local)) else "after the year 9999"
  "from {from} to {to}"
}
