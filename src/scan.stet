// Seeks the readings on each side of each grid point. It holds one table at a time, and opens only
// those that the seeking leads to, however long the allowed gap is.
part proofs/scan

import ./catalog { are_in_order }
import ./filling { Neighbors }
import ./grid { Points, Times }
import ./meaning { kept, nearest }
import ./planner { Needs }
import ./query { Column }
import ./readings { Reading, is_in_order }
import ./store { Snapshot, were_read }
import ./tables { TableInfo }

// Whether `found` has the neighbors of each point, as far as they lie within the planned times.
pub spec fn is_scan(found: [Neighbors], readings: [Reading], points: Points, times: Times) -> Bool {
  found.size == points.count and every at, neighbors in found {
    neighbors == nearest(readings, (points.first + at) * points.step).within(times)
  }
}

spec fn is_wanted(reading: Reading, column: Column, times: Times) -> Bool {
  column.keeps(reading.value) and times.earliest <= reading.time <= times.latest
}

// Returns the tables that may have a reading for this column at these times.
pub fn candidates(snapshot: Snapshot, column: Column, times: Times) -> List<TableInfo> {
  claim are_in_order(result)
  claim snapshot.catalog.series.get(column.series) is some(all)
    and every info in result { all.has(info) }

  claim every info in result { info.overlaps(times) }

  // No table is passed over that could have such a reading.
  claim snapshot.catalog.series.get(column.series) is some(all) and every info in all {
    every reading: Reading {
      if is_wanted(reading, column, times)
          and info.covers(reading.time)
          and info.lowest <= reading.value <= info.highest {
        result.has(info)
      }
    }
  }

  infos = snapshot.catalog.series.get(column.series) else panic("the series was looked up")
  start = infos.partition_point(info => info.last < times.earliest)
  count = infos[start..].partition_point(info => info.first <= times.latest)
  infos[start..start + count].filter(info => {
    column.keep.all(condition => condition.may_accept_between(info.lowest, info.highest))
  })
}

// Returns the neighbors of each needed point, as far as they lie within the needed times.
pub fn find_neighbors(snapshot: Snapshot, column: Column, needs: Needs) -> List<Neighbors> {
  proved require needs.times.earliest <= needs.points.first * needs.points.step
  proved require (needs.points.first + needs.points.count - 1) * needs.points.step
    <= needs.times.latest
  claim before Snapshot.read(_, info) { info.overlaps(needs.times) }
  claim if succeeds { result.size == needs.points.count }

  // It finds what a search of every reading would, whichever tables it skips.
  claim every readings: List<Reading> {
    if succeeds and snapshot.holds(column.series, readings) {
      is_scan(result, kept(column, readings), needs.points, needs.times)
    }
  }

  var seeker = Seeker { snapshot, column, infos: candidates(snapshot, column, needs.times) }
  spec infos = seeker.infos
  var found = List<Neighbors>()

  // A window that could never fit in memory fails here at once, and not after using it all.
  found.reserve(needs.points.count)
  for at in 0..needs.points.count {
    invariant found.size == at
    invariant every readings: List<Reading> {
      if snapshot.holds(column.series, readings) { seeker.is_cache_of(readings) }
    }

    invariant every readings: List<Reading> {
      if snapshot.holds(column.series, readings) {
        every i, neighbors in found {
          neighbors
            == nearest(kept(column, readings), (needs.points.first + i) * needs.points.step)
              .within(needs.times)
        }
      }
    }

    time = needs.points.time_at(at)
    if found.last() is some(previous) and previous.surround(time) {
      found.push(previous)
    } else {
      around = seeker.seek(time)
      prove every readings: List<Reading> {
        if snapshot.holds(column.series, readings) {
          around.within(needs.times) == nearest(kept(column, readings), time).within(needs.times)
        }
      } by {
        a_seek_finds_the_nearest(around, column, infos, readings, needs.times, time)
      }

      found.push(around.within(needs.times))
    }
  }

  found
}

type Seeker {
  snapshot: read Snapshot,
  column: read Column,
  infos: List<TableInfo>,
  loaded: Int? = none,  // Which of those tables `readings` came from.
  readings: List<Reading> = [],
}
  claim are_in_order(@infos)
  claim is_in_order(@readings)

// It goes on to further tables only if the nearer ones have no reading that the column keeps.
fn Seeker.seek(edit self, time: Int) -> Neighbors {
  claim before Snapshot.read(_, info) { (old @infos).has(info) }
  claim @column == old @column and @infos == old @infos
  claim every series: List<Reading> {
    if succeeds and were_read(series, @infos) and (old self).is_cache_of(series) {
      @is_cache_of(series) and is_seek(result, @column, @infos, series, time)
    }
  }

  started = @infos.partition_point(info => info.first <= time)
  var found = if started > 0 { @seek_in(started - 1, time) } else { Neighbors {} }
  for index in reverse 0..started - 1 {
    invariant every series: List<Reading> {
      if were_read(series, @infos) and (old self).is_cache_of(series) {
        @is_cache_of(series)
          and is_kept_in(found.before, @column, series)
          and is_kept_in(found.after, @column, series)
          and (every i in max(index, 0)..started {
            has_none_later(found.before, @column, @infos[i], series, time)
          })
          and (if found.before is some(before) {
            0 <= index < @infos.size and @infos[index].first <= before.time
          })
          and (if found.after is some(after) {
            started > 0 and after.time <= @infos[started - 1].last
          })
          and if started > 0 {
            has_none_earlier(found.after, @column, @infos[started - 1], series, time)
          }
      }
    }

    if found.before is not none { break }
    found.before = @seek_in(index, time).before
  }

  for index in started..@infos.size {
    invariant found.surround(time)
    invariant every series: List<Reading> {
      if were_read(series, @infos) and (old self).is_cache_of(series) {
        @is_cache_of(series)
          and is_kept_in(found.before, @column, series)
          and is_kept_in(found.after, @column, series)
          and (every info in @infos { has_none_later(found.before, @column, info, series, time) })
          and (every i in 0..index {
            has_none_earlier(found.after, @column, @infos[i], series, time)
          })
          and (if found.after is some(after) { index > 0 and after.time <= @infos[index - 1].last })
      }
    }

    if found.after is not none { break }
    found.after = @seek_in(index, time).after
  }

  found
}

fn Seeker.seek_in(edit self, index: Int, time: Int) -> Neighbors {
  proved require 0 <= index < @infos.size
  spec info = (old @infos)[index]
  claim @column == old @column and @infos == old @infos
  claim if succeeds { result.surround(time) }
  claim every series: List<Reading> {
    if succeeds and were_read(series, @infos) and (old self).is_cache_of(series) {
      @is_cache_of(series)
        and is_kept_in(result.before, @column, series)
        and is_kept_in(result.after, @column, series)
        and (if result.before is some(before) { info.covers(before.time) })
        and (if result.after is some(after) { info.covers(after.time) })
        and has_none_later(result.before, @column, info, series, time)
        and has_none_earlier(result.after, @column, info, series, time)
    }
  }

  if @loaded != index {
    @readings = @snapshot.read(@infos[index])
    @readings.retain(reading => @column.keeps(reading.value))
    @loaded = index
  }

  count = @readings.partition_point(reading => reading.time <= time)
  Neighbors { before: @readings.get(count - 1), after: @readings.get(count) }
}
