// What a user asks for.
import ./averages { Window }
import ./conditions { Condition }
import ./filling { Fill }
import ./grid { Points }
import ./readings { Value }

// A series' readings that meet all of `keep`, put on the grid by `fill`, and then averaged over
// each window in turn.
pub data Column {
  name: Text,
  series: Text,
  keep: List<Condition> = [],
  fill: Fill = :exact,
  windows: List<Window> = [],
}

pub fn Column.keeps(self, value: Value) -> Bool { @keep.all(condition => condition.accepts(value)) }

// Whether the column's cells are just its readings, with nothing filled or averaged.
pub fn Column.is_raw(self) -> Bool { @fill is :exact and @windows.is_empty() }

// Keeps the rows in which the finished cell of the column at this index meets the condition.
pub data Filter { column: Size, condition: Condition }

pub data Query { points: Points, columns: List<Column>, filters: List<Filter> = [] }

// The names of the output's columns.
pub fn Query.header(self) -> List<Text> {
  var names: List<Text> = ["time"]
  for column in @columns { names.append([column.name, "{column.name}_label"]) }
  names
}
