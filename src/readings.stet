// Readings, and lists of them that are in time order. Times and values are whole numbers, so that
// no result depends on the order of a sum.

// Microseconds since the start of 1970 in UTC, in the years 0 to 9999 that RFC 3339 can write.
pub type Time = Int where -62_167_219_200_000_000 <= it < 253_402_300_800_000_000

// A length of time in microseconds. None is longer than the 10,000 years that a Time can cover.
pub type Length = Int where 0 < it <= 315_569_520_000_000_000

// Millionths of the sensor's unit. The difference between two of them fits in an Int.
pub type Value = Int where -1_000_000_000_000_000_000 <= it <= 1_000_000_000_000_000_000

pub data Reading { time: Time, value: Value }

// In time order, with no time repeated.
pub spec fn is_in_order(readings: [Reading]) -> Bool {
  every i in 0..readings.size {
    every j in i + 1..readings.size { readings[i].time < readings[j].time }
  }
}

// The reading at this time that's listed last.
pub spec fn latest_at(readings: [Reading], time: Int) -> Reading? {
  readings.last_where(reading => reading.time == time)
}

// Sorts readings by time. Of several with the same time, it keeps the one that was listed last.
pub fn put_in_order(edit readings: List<Reading>) {
  claim is_in_order(readings)

  // No time is lost, none is made up, and the later of two rows wins.
  claim every given in old readings { readings.any(reading => reading.time == given.time) }
  claim every reading in readings { latest_at(old readings, reading.time) == reading }

  readings.sort_by_int(reading => reading.time)
  spec sorted = readings
  var kept = 0
  for at in 0..readings.size {
    invariant every i in at..readings.size { readings[i] == sorted[i] }
    invariant every i in 0..kept {
      if at < sorted.size { readings[i].time < sorted[at].time }
    }

    invariant every i in 0..at {
      (at < sorted.size and sorted[at].time == sorted[i].time)
        or any j in 0..kept { readings[j].time == sorted[i].time }
    }

    if at + 1 < readings.size and readings[at + 1].time == readings[at].time { continue }
    readings[kept] = readings[at]
    kept += 1
  }

  readings.truncate(kept)
}

// Merges two lists that are in order. A fresh reading replaces a stored one with the same time.
pub fn merge(stored: [Reading], fresh: [Reading]) -> List<Reading> {
  claim if is_in_order(stored) and is_in_order(fresh) { is_in_order(result) }

  // No reading is lost, unless a fresh one has its time, and none is made up.
  claim every reading in fresh { result.has(reading) }
  claim every reading in stored {
    result.has(reading) or fresh.any(other => other.time == reading.time)
  }

  claim every reading in result { stored.has(reading) or fresh.has(reading) }

  var merged = List<Reading>(), at = 0
  for reading in fresh {
    while at < stored.size and stored[at].time <= reading.time {
      if stored[at].time < reading.time { merged.push(stored[at]) }
      at += 1
    }

    merged.push(reading)
  }

  merged.extend(stored[at..])
  merged
}
