type FewTimes = Int where 0 <= it < 12

fn readings_of(pairs: [(FewTimes, Value)]) -> List<Reading> {
  pairs.map(((time, value)) => Reading { time, value })
}

fn last_at_each_time(readings: [Reading]) -> List<Reading> {
  var latest = List<Reading>()
  for time in 0..12 {
    if readings.last_where(reading => reading.time == time) is some(found) { latest.push(found) }
  }

  latest
}

test "the reading that's listed last wins" (pairs: List<(FewTimes, Value)>) {
  var readings = readings_of(pairs)
  put_in_order(edit readings)
  expect readings == last_at_each_time(readings_of(pairs))
}

test "a merge keeps every time, and prefers the fresh reading" (
  stored_pairs: List<(FewTimes, Value)>,
  fresh_pairs: List<(FewTimes, Value)>,
) {
  stored = last_at_each_time(readings_of(stored_pairs))
  fresh = last_at_each_time(readings_of(fresh_pairs))
  expect merge(stored, fresh) == last_at_each_time(stored + fresh)
}
