// What a user asks for.
import ./averages { Window }
import ./filling { Fill }

// A series that's put on the grid by `fill`, and then averaged over each window in turn.
pub data Column { name: Text, series: Text, fill: Fill = :exact, windows: List<Window> = [] }
