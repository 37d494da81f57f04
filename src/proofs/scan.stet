// The terms in which the seeker is proved. `series` is all of the series' readings.
part of scan

// Whether the table that's loaded has just the kept readings of the series in its times.
spec fn Seeker.is_cache_of(self, series: [Reading]) -> Bool {
  index = @loaded else return true
  @summaries.get(index) is some(summary) and is_kept_table(@readings, @column, summary, series)
}

spec fn is_kept_table(
  table: [Reading],
  column: Column,
  summary: Summary,
  series: [Reading],
) -> Bool {
  (every reading in table {
    series.has(reading) and column.keeps(reading.value) and summary.spans(reading.time)
  })
    and every reading in series {
      if column.keeps(reading.value) and summary.spans(reading.time) { table.has(reading) }
    }
}

spec fn is_kept_in(found: Reading?, column: Column, series: [Reading]) -> Bool {
  reading = found else return true
  series.has(reading) and column.keeps(reading.value)
}

// Whether no kept reading in this table is between `before` and the time.
spec fn has_none_later(
  before: Reading?,
  column: Column,
  summary: Summary,
  series: [Reading],
  time: Int,
) -> Bool {
  every reading in series {
    if column.keeps(reading.value) and summary.spans(reading.time) and reading.time <= time {
      before is some(found) and reading.time <= found.time
    }
  }
}

// The same, between the time and `after`.
spec fn has_none_earlier(
  after: Reading?,
  column: Column,
  summary: Summary,
  series: [Reading],
  time: Int,
) -> Bool {
  every reading in series {
    if column.keeps(reading.value) and summary.spans(reading.time) and time < reading.time {
      after is some(found) and found.time <= reading.time
    }
  }
}

// Whether these are kept readings on each side of the time, and none in these tables is nearer.
spec fn is_seek(
  found: Neighbors,
  column: Column,
  summaries: [Summary],
  series: [Reading],
  time: Int,
) -> Bool {
  found.surround(time)
    and is_kept_in(found.before, column, series)
    and is_kept_in(found.after, column, series)
    and (every summary in summaries { has_none_later(found.before, column, summary, series, time) })
    and every summary in summaries { has_none_earlier(found.after, column, summary, series, time) }
}

// Within the planned times, it makes no difference that the other tables were left out.
proof fn a_seek_finds_the_nearest(
  found: Neighbors,
  column: Column,
  summaries: [Summary],
  series: [Reading],
  times: Times,
  time: Int,
) {
  require is_in_order(series), times.earliest <= time <= times.latest
  require is_seek(found, column, summaries, series, time)
  require every reading in series {
    if is_wanted(reading, column, times) {
      any summary in summaries { summary.spans(reading.time) }
    }
  }

  claim found.within(times) == nearest(kept(column, series), time).within(times)
}
