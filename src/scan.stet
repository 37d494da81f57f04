// Seeks the readings on each side of each grid point. It holds one table at a time, and opens only
// those that the seeking leads to, however long the allowed gap is.
import ./filling { Neighbors }
import ./grid { Times }
import ./planner { Needs }
import ./query { Column }
import ./readings { Reading }
import ./store { Snapshot }
import ./tables { Summary }

// Returns the tables that may have a reading for this column at these times.
pub fn candidates(snapshot: Snapshot, column: Column, times: Times) -> List<Summary> {
  summaries = snapshot.catalog.series.get(column.series) else panic("the series was looked up")
  start = summaries.partition_point(summary => summary.last < times.earliest)
  count = summaries[start..].partition_point(summary => summary.first <= times.latest)
  summaries[start..start + count].filter(summary => {
    column.keep.all(condition => condition.may_accept_between(summary.lowest, summary.highest))
  })
}

// Returns the neighbors of each needed point, as far as they lie within the needed times.
pub fn find_neighbors(snapshot: Snapshot, column: Column, needs: Needs) -> List<Neighbors> {
  var seeker = Seeker { snapshot, column, summaries: candidates(snapshot, column, needs.times) }
  var found = List<Neighbors>()

  // A window that could never fit in memory fails here at once, and not after using it all.
  found.reserve(needs.points.count)
  for at in 0..needs.points.count {
    time = needs.points.time_at(at)
    if found.last() is some(previous) and previous.surround(time) {
      found.push(previous)
    } else {
      found.push(seeker.seek(time).within(needs.times))
    }
  }

  found
}

type Seeker {
  snapshot: read Snapshot,
  column: read Column,
  summaries: List<Summary>,
  loaded: Int? = none,  // Which of the summaries `readings` came from.
  readings: List<Reading> = [],
}

// It goes on to further tables only if the nearer ones have no reading that the column keeps.
fn Seeker.seek(edit self, time: Int) -> Neighbors {
  started = @summaries.partition_point(summary => summary.first <= time)
  var found = if started > 0 { @seek_in(started - 1, time) } else { Neighbors {} }
  for index in reverse 0..started - 1 {
    if found.before is not none { break }
    found.before = @seek_in(index, time).before
  }

  for index in started..@summaries.size {
    if found.after is not none { break }
    found.after = @seek_in(index, time).after
  }

  found
}

fn Seeker.seek_in(edit self, index: Int, time: Int) -> Neighbors {
  if @loaded != index {
    @readings = @snapshot.read(@summaries[index])
    @readings.retain(reading => @column.keeps(reading.value))
    @loaded = index
  }

  count = @readings.partition_point(reading => reading.time <= time)
  Neighbors { before: @readings.get(count - 1), after: @readings.get(count) }
}
