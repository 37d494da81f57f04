// What a user asks for.
import zone { Zone }
import ./averages { Window }
import ./conditions { Condition }
import ./filling { Fill }
import ./grid { Points }
import ./readings { Value }
import ./spans { Spans }
import ./tallies { Percent }

// A series' readings that meet all of `keep`, put on the grid by `fill`, and then averaged over
// each window in turn.
pub data Column {
  name: Text,
  series: Text,
  keep: List<Condition> = [],
  fill: Fill = :exact,
  windows: List<Window> = [],
}

pub fn Column.keeps(self, value: Value) -> Bool { @keep.all(condition => condition.accepts(value)) }

// Whether the column's cells are just its readings, with nothing filled or averaged.
pub fn Column.is_raw(self) -> Bool { @fill is :exact and @windows.is_empty() }

// How many more points go into the column's averages than come out of them.
pub fn Column.spread(self) -> Int { @windows.sum(window => window.spread()) }

// The cells that a query works from, which are those of each column at each point.
pub data Sheet { points: Points, columns: List<Column> }

// A test of the finished cell of the column at this index.
pub data Filter { column: Size, condition: Condition }

// Counts the points of a span that pass the filter.
pub data Count { name: Text, filter: Filter }

// Asks for a row for each point that passes all of `wheres`.
pub data PlainQuery { sheet: Sheet, wheres: List<Filter> }

// Asks for a row for each span, with figures for the columns that have `need` of its points known.
// It leaves out the points at which a known value fails one of `whiles`.
pub data SummaryQuery {
  sheet: Sheet,
  spans: Spans,
  whiles: List<Filter>,
  need: Percent,
  counts: List<Count>,
}

pub type Query = plain(PlainQuery) | summary(SummaryQuery)

pub spec fn Query.sheet(self) -> Sheet {
  match self {
    :plain(asked) => asked.sheet
    :summary(asked) => asked.sheet
  }
}

// Whether the query has just the points of whole spans, and counts its own columns.
pub spec fn SummaryQuery.is_sound(self, local: Zone?) -> Bool {
  points = @sheet.points
  @spans.are_whole(local)
    and points.first == @spans.start.ceil_div(points.step)
    and points.first + points.count == @spans.end.ceil_div(points.step)
    and every count in @counts { count.filter.column < @sheet.columns.size }
}

// The names of the output's fields.
pub fn PlainQuery.header(self) -> List<Text> {
  var names: List<Text> = ["time"]
  for column in @sheet.columns { names.append([column.name, "{column.name}_label"]) }
  names
}

pub fn SummaryQuery.header(self) -> List<Text> {
  var names: List<Text> = ["time", "points"]
  for column in @sheet.columns {
    for field in ["min", "mean", "max", "label", "unknown"] { names.push("{column.name}_{field}") }
  }

  for count in @counts { names.append([count.name, "{count.name}_label"]) }
  names
}
