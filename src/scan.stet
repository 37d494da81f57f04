// Seeks the readings on each side of each grid point. It holds one table at a time, and opens only
// those that the seeking leads to, however long the allowed gap is.
part proofs/scan

import ./catalog { are_in_order }
import ./filling { Neighbors }
import ./grid { Points, Times }
import ./meaning { kept, nearest }
import ./planner { Needs }
import ./query { Column }
import ./readings { Reading, is_in_order }
import ./store { Snapshot, were_read }
import ./tables { Summary }

// Whether `found` has the neighbors of each point, as far as they lie within the planned times.
pub spec fn is_scan(found: [Neighbors], readings: [Reading], points: Points, times: Times) -> Bool {
  found.size == points.count and every at, neighbors in found {
    neighbors == nearest(readings, (points.first + at) * points.step).within(times)
  }
}

spec fn is_wanted(reading: Reading, column: Column, times: Times) -> Bool {
  column.keeps(reading.value) and times.earliest <= reading.time <= times.latest
}

// Returns the tables that may have a reading for this column at these times.
pub fn candidates(snapshot: Snapshot, column: Column, times: Times) -> List<Summary> {
  claim are_in_order(result)
  claim snapshot.catalog.series.get(column.series) is some(all)
    and every summary in result { all.has(summary) }

  claim every summary in result { summary.overlaps(times) }

  // No table is passed over that could have such a reading.
  claim snapshot.catalog.series.get(column.series) is some(all) and every summary in all {
    every reading: Reading {
      if is_wanted(reading, column, times)
          and summary.spans(reading.time)
          and summary.lowest <= reading.value <= summary.highest {
        result.has(summary)
      }
    }
  }

  summaries = snapshot.catalog.series.get(column.series) else panic("the series was looked up")
  start = summaries.partition_point(summary => summary.last < times.earliest)
  count = summaries[start..].partition_point(summary => summary.first <= times.latest)
  summaries[start..start + count].filter(summary => {
    column.keep.all(condition => condition.may_accept_between(summary.lowest, summary.highest))
  })
}

// Returns the neighbors of each needed point, as far as they lie within the needed times.
pub fn find_neighbors(snapshot: Snapshot, column: Column, needs: Needs) -> List<Neighbors> {
  proved require needs.times.earliest <= needs.points.first * needs.points.step
  proved require (needs.points.first + needs.points.count - 1) * needs.points.step
    <= needs.times.latest
  claim before Snapshot.read(_, summary) { summary.overlaps(needs.times) }
  claim if succeeds { result.size == needs.points.count }

  // It finds what a search of every reading would, whichever tables it skips.
  claim every readings: List<Reading> {
    if succeeds and snapshot.holds(column.series, readings) {
      is_scan(result, kept(column, readings), needs.points, needs.times)
    }
  }

  var seeker = Seeker { snapshot, column, summaries: candidates(snapshot, column, needs.times) }
  spec summaries = seeker.summaries
  var found = List<Neighbors>()

  // A window that could never fit in memory fails here at once, and not after using it all.
  found.reserve(needs.points.count)
  for at in 0..needs.points.count {
    invariant found.size == at
    invariant every readings: List<Reading> {
      if snapshot.holds(column.series, readings) { seeker.is_cache_of(readings) }
    }

    invariant every readings: List<Reading> {
      if snapshot.holds(column.series, readings) {
        every i, neighbors in found {
          neighbors
            == nearest(kept(column, readings), (needs.points.first + i) * needs.points.step)
              .within(needs.times)
        }
      }
    }

    time = needs.points.time_at(at)
    if found.last() is some(previous) and previous.surround(time) {
      found.push(previous)
    } else {
      around = seeker.seek(time)
      prove every readings: List<Reading> {
        if snapshot.holds(column.series, readings) {
          around.within(needs.times) == nearest(kept(column, readings), time).within(needs.times)
        }
      } by {
        a_seek_finds_the_nearest(around, column, summaries, readings, needs.times, time)
      }

      found.push(around.within(needs.times))
    }
  }

  found
}

type Seeker {
  snapshot: read Snapshot,
  column: read Column,
  summaries: List<Summary>,
  loaded: Int? = none,  // Which of the summaries `readings` came from.
  readings: List<Reading> = [],
}
  claim are_in_order(@summaries)
  claim is_in_order(@readings)

// It goes on to further tables only if the nearer ones have no reading that the column keeps.
fn Seeker.seek(edit self, time: Int) -> Neighbors {
  claim before Snapshot.read(_, summary) { (old @summaries).has(summary) }
  claim @column == old @column and @summaries == old @summaries
  claim every series: List<Reading> {
    if succeeds and were_read(series, @summaries) and (old self).is_cache_of(series) {
      @is_cache_of(series) and is_seek(result, @column, @summaries, series, time)
    }
  }

  started = @summaries.partition_point(summary => summary.first <= time)
  var found = if started > 0 { @seek_in(started - 1, time) } else { Neighbors {} }
  for index in reverse 0..started - 1 {
    invariant every series: List<Reading> {
      if were_read(series, @summaries) and (old self).is_cache_of(series) {
        @is_cache_of(series)
          and is_kept_in(found.before, @column, series)
          and is_kept_in(found.after, @column, series)
          and (every i in max(index, 0)..started {
            has_none_later(found.before, @column, @summaries[i], series, time)
          })
          and (if found.before is some(before) {
            0 <= index < @summaries.size and @summaries[index].first <= before.time
          })
          and (if found.after is some(after) {
            started > 0 and after.time <= @summaries[started - 1].last
          })
          and if started > 0 {
            has_none_earlier(found.after, @column, @summaries[started - 1], series, time)
          }
      }
    }

    if found.before is not none { break }
    found.before = @seek_in(index, time).before
  }

  for index in started..@summaries.size {
    invariant found.surround(time)
    invariant every series: List<Reading> {
      if were_read(series, @summaries) and (old self).is_cache_of(series) {
        @is_cache_of(series)
          and is_kept_in(found.before, @column, series)
          and is_kept_in(found.after, @column, series)
          and (every summary in @summaries {
            has_none_later(found.before, @column, summary, series, time)
          })
          and (every i in 0..index {
            has_none_earlier(found.after, @column, @summaries[i], series, time)
          })
          and (if found.after is some(after) {
            index > 0 and after.time <= @summaries[index - 1].last
          })
      }
    }

    if found.after is not none { break }
    found.after = @seek_in(index, time).after
  }

  found
}

fn Seeker.seek_in(edit self, index: Int, time: Int) -> Neighbors {
  proved require 0 <= index < @summaries.size
  spec summary = (old @summaries)[index]
  claim @column == old @column and @summaries == old @summaries
  claim if succeeds { result.surround(time) }
  claim every series: List<Reading> {
    if succeeds and were_read(series, @summaries) and (old self).is_cache_of(series) {
      @is_cache_of(series)
        and is_kept_in(result.before, @column, series)
        and is_kept_in(result.after, @column, series)
        and (if result.before is some(before) { summary.spans(before.time) })
        and (if result.after is some(after) { summary.spans(after.time) })
        and has_none_later(result.before, @column, summary, series, time)
        and has_none_earlier(result.after, @column, summary, series, time)
    }
  }

  if @loaded != index {
    @readings = @snapshot.read(@summaries[index])
    @readings.retain(reading => @column.keeps(reading.value))
    @loaded = index
  }

  count = @readings.partition_point(reading => reading.time <= time)
  Neighbors { before: @readings.get(count - 1), after: @readings.get(count) }
}
