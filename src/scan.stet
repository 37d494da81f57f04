// Seeks the readings on each side of each grid point. It holds one table at a time, and opens only
// those that the seeking leads to, however long the allowed gap is.
import ./filling { Neighbors }
import ./grid { Times }
import ./planner { Needs }
import ./query { Column }
import ./readings { Reading }
import ./store { Snapshot }
import ./tables { Summary }

// Returns the tables that may have a reading for this column at these times.
pub fn candidates(snapshot: Snapshot, column: Column, times: Times) -> List<Summary> {
  summaries = snapshot.catalog.series.get(column.series) else panic("the series was looked up")
  start = summaries.partition_point(summary => summary.last < times.earliest)
  count = summaries[start..].partition_point(summary => summary.first <= times.latest)
  summaries[start..start + count]
}

// Returns the neighbors of each needed point, as far as they lie within the needed times.
pub fn find_neighbors(snapshot: Snapshot, column: Column, needs: Needs) -> List<Neighbors> {
  var seeker = Seeker { snapshot, summaries: candidates(snapshot, column, needs.times) }
  var found = List<Neighbors>()
  for at in 0..needs.points.count {
    time = needs.points.time_at(at)
    if found.last() is some(previous) and previous.surround(time) {
      found.push(previous)
    } else {
      found.push(seeker.seek(time).within(needs.times))
    }
  }

  found
}

type Seeker {
  snapshot: read Snapshot,
  summaries: List<Summary>,
  loaded: Int? = none,  // Which of the summaries `readings` came from.
  readings: List<Reading> = [],
}

fn Seeker.seek(edit self, time: Int) -> Neighbors {
  started = @summaries.partition_point(summary => summary.first <= time)
  var found = if started > 0 { @seek_in(started - 1, time) } else { Neighbors {} }
  if found.after is none and started < @summaries.size {
    found.after = @seek_in(started, time).after
  }

  found
}

fn Seeker.seek_in(edit self, index: Int, time: Int) -> Neighbors {
  if @loaded != index {
    @readings = @snapshot.read(@summaries[index])
    @loaded = index
  }

  count = @readings.partition_point(reading => reading.time <= time)
  Neighbors { before: @readings.get(count - 1), after: @readings.get(count) }
}
