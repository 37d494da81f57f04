// The terms in which the seeker is proved. `series` is all of the series' readings.
part of scan

// Whether the table that's loaded has just the kept readings of the series in its times.
spec fn Seeker.is_cache_of(self, series: [Reading]) -> Bool {
  index = @loaded else return true
  @infos.get(index) is some(info) and is_kept_table(@readings, @column, info, series)
}

spec fn is_kept_table(
  table: [Reading],
  column: Column,
  info: TableInfo,
  series: [Reading],
) -> Bool {
  (every reading in table {
    series.has(reading) and column.keeps(reading.value) and info.covers(reading.time)
  })
    and every reading in series {
      if column.keeps(reading.value) and info.covers(reading.time) { table.has(reading) }
    }
}

spec fn is_kept_in(found: Reading?, column: Column, series: [Reading]) -> Bool {
  reading = found else return true
  series.has(reading) and column.keeps(reading.value)
}

// Whether no kept reading in this table is between `before` and the time.
spec fn has_none_later(
  before: Reading?,
  column: Column,
  info: TableInfo,
  series: [Reading],
  time: Int,
) -> Bool {
  every reading in series {
    if column.keeps(reading.value) and info.covers(reading.time) and reading.time <= time {
      before is some(found) and reading.time <= found.time
    }
  }
}

// The same, between the time and `after`.
spec fn has_none_earlier(
  after: Reading?,
  column: Column,
  info: TableInfo,
  series: [Reading],
  time: Int,
) -> Bool {
  every reading in series {
    if column.keeps(reading.value) and info.covers(reading.time) and time < reading.time {
      after is some(found) and found.time <= reading.time
    }
  }
}

// Whether these are kept readings on each side of the time, and none in these tables is nearer.
spec fn is_seek(
  found: Neighbors,
  column: Column,
  infos: [TableInfo],
  series: [Reading],
  time: Int,
) -> Bool {
  found.surround(time)
    and is_kept_in(found.before, column, series)
    and is_kept_in(found.after, column, series)
    and (every info in infos { has_none_later(found.before, column, info, series, time) })
    and every info in infos { has_none_earlier(found.after, column, info, series, time) }
}

// Within the planned times, it makes no difference that the other tables were left out.
proof fn a_seek_finds_the_nearest(
  found: Neighbors,
  column: Column,
  infos: [TableInfo],
  series: [Reading],
  times: Times,
  time: Int,
) {
  require is_in_order(series), times.earliest <= time <= times.latest
  require is_seek(found, column, infos, series, time)
  require every reading in series {
    if is_wanted(reading, column, times) {
      any info in infos { info.covers(reading.time) }
    }
  }

  claim found.within(times) == nearest(kept(column, series), time).within(times)
}
