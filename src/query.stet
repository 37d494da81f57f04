// What a user asks for.
import ./averages { Window }
import ./conditions { Condition }
import ./filling { Fill }
import ./grid { Points }

// A series that's put on the grid by `fill`, and then averaged over each window in turn.
pub data Column { name: Text, series: Text, fill: Fill = :exact, windows: List<Window> = [] }

// Keeps the rows in which the finished cell of the column at this index meets the condition.
pub data Filter { column: Size, condition: Condition }

pub data Query { points: Points, columns: List<Column>, filters: List<Filter> = [] }

// The names of the output's columns.
pub fn Query.header(self) -> List<Text> {
  var names: List<Text> = ["time"]
  for column in @columns { names.append([column.name, "{column.name}_label"]) }
  names
}
