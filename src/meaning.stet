// What a query means, in terms of a series' readings. There are no plans, tables or batches here,
// and nothing here is built into the program.
import ./cells { Cell }
import ./filling { Neighbors, cell_for }
import ./query { Column }
import ./readings { Reading }

// The readings that a column is filled from.
pub spec fn kept(column: Column, readings: [Reading]) -> [Reading] {
  readings.filter(reading => column.keeps(reading.value))
}

// The neighbors of a time among all of a series' readings.
pub spec fn nearest(readings: [Reading], time: Int) -> Neighbors {
  Neighbors {
    before: readings.last_where(reading => reading.time <= time),
    after: readings.first_where(reading => reading.time > time),
  }
}

// A column's cell at some time, before any averages.
pub spec fn filled_at(column: Column, readings: [Reading], time: Int) -> Cell {
  cell_for(column.fill, time, nearest(kept(column, readings), time))
}
