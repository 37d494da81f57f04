// What a user asks for.
import zone { Zone }
import ./averages { Window }
import ./conditions { Condition }
import ./filling { Fill }
import ./grid { Points }
import ./readings { Value }
import ./spans { Spans }
import ./tallies { Percent }

// A series' readings that meet all of `keep`, put on the grid by `fill`, and then averaged over
// each window in turn.
pub data Column {
  name: Text,
  series: Text,
  keep: List<Condition> = [],
  fill: Fill = :exact,
  windows: List<Window> = [],
}

pub fn Column.keeps(self, value: Value) -> Bool { @keep.all(condition => condition.accepts(value)) }

// Whether the column's cells are just its readings, with nothing filled or averaged.
pub fn Column.is_raw(self) -> Bool { @fill is :exact and @windows.is_empty() }

// Keeps the points at which the finished cell of the column at this index meets the condition.
pub data Filter { column: Size, condition: Condition }

// Counts the points of a span that pass the filter.
pub data Count { name: Text, filter: Filter }

// Asks for a row for each span, with figures for the columns that have `need` of its points known.
pub data Grouping { spans: Spans, need: Percent, counts: List<Count> }

pub data Query {
  points: Points,
  columns: List<Column>,
  filters: List<Filter> = [],  // These are from --while if there's a grouping, and else --where.
  grouping: Grouping? = none,
}

// Whether the query has just the points of whole spans, and counts its own columns.
pub spec fn Query.is_grouped_by(self, grouping: Grouping, local: Zone?) -> Bool {
  grouping.spans.are_whole(local)
    and @points.first == grouping.spans.start.ceil_div(@points.step)
    and @points.first + @points.count == grouping.spans.end.ceil_div(@points.step)
    and every count in grouping.counts { count.filter.column < @columns.size }
}

// The names of the output's columns.
pub fn Query.header(self) -> List<Text> {
  var names: List<Text> = ["time"]
  grouping = @grouping else {
    for column in @columns { names.append([column.name, "{column.name}_label"]) }
    return names
  }

  names.push("points")
  for column in @columns {
    for field in ["min", "mean", "max", "label", "unknown"] { names.push("{column.name}_{field}") }
  }

  for count in grouping.counts { names.append([count.name, "{count.name}_label"]) }
  names
}
