// A table is a file with a run of one series' readings, and is never changed once it's written.
// Each reading is stored as two varints: the change in time, and the change in value.
part proofs/tables

import crc
import leb128
import ./grid { Times }
import ./readings { Reading, Time, Value, is_in_order }

// What the catalog knows about a table. It's enough to tell whether a query needs the file.
pub data TableInfo {
  id: Size,
  count: Size,
  first: Time,
  last: Time,
  lowest: Value,
  highest: Value,
  checksum: u32,  // This is kept outside the file, so that one table can't pass for another.
}

pub spec fn TableInfo.describes(self, readings: [Reading]) -> Bool {
  readings.size > 0
    and @count == readings.size
    and @first == readings[0].time
    and @last == readings[readings.size - 1].time
    and readings.any(reading => reading.value == @lowest)
    and readings.any(reading => reading.value == @highest)
    and every reading in readings { @lowest <= reading.value <= @highest }
}

pub spec fn TableInfo.covers(self, time: Int) -> Bool { @first <= time <= @last }

// Whether any of these readings is within the table's times.
pub fn TableInfo.covers_any(self, readings: [Reading]) -> Bool {
  proved require is_in_order(readings)
  claim result == any reading in readings { @covers(reading.time) }

  at = readings.partition_point(reading => reading.time < @first)
  at < readings.size and readings[at].time <= @last
}

pub spec fn TableInfo.overlaps(self, times: Times) -> Bool {
  times.earliest <= @last and @first <= times.latest
}

pub fn TableInfo.file_name(self) -> Text { "{@id.zero_pad(8)}.table" }

pub fn is_file_name(name: Str) -> Bool {
  name.strip_suffix(".table") is some(id) and id.parse_digits(10) is not none
}

// The bytes of one reading, after the one before it.
spec fn entry(readings: [Reading], at: Int) -> [u8] {
  reading = readings.get(at) else return []
  previous = readings.get(at - 1) else Reading { time: 0, value: 0 }
  leb128.encoding(leb128.zigzag(reading.time - previous.time))
    + leb128.encoding(leb128.zigzag(reading.value - previous.value))
}

// The bytes of the first `count` readings.
spec fn entries(readings: [Reading], count: Int) -> [u8] {
  if count <= 0 { [] } else { entries(readings, count - 1) + entry(readings, count - 1) }
}

// Whether this is what `encode` makes of the readings.
pub spec fn is_table_of(readings: [Reading], info: TableInfo, contents: [u8]) -> Bool {
  is_in_order(readings)
    and contents == entries(readings, readings.size)
    and info.describes(readings)
    and info.checksum == crc.crc32c_of(0, contents)
}

pub fn encode(id: Size, readings: [Reading]) -> (TableInfo, List<u8>) {
  require readings.size > 0
  proved require is_in_order(readings)
  claim result.0.id == id and is_table_of(readings, result.0, result.1)

  var contents = List<u8>(), previous = Reading { time: 0, value: 0 }
  for at, reading in readings {
    invariant contents == entries(readings, at)
    invariant previous == (readings.get(at - 1) else Reading { time: 0, value: 0 })

    leb128.put_zigzag(edit contents, reading.time - previous.time)
    leb128.put_zigzag(edit contents, reading.value - previous.value)
    previous = reading
  }

  (info_of(id, readings, crc.crc32c(0, contents)), contents)
}

// Returns none unless this is the table that `info` describes.
pub fn decode(info: TableInfo, contents: [u8]) -> List<Reading>? {
  claim if result is some(decoded) { is_in_order(decoded) and info.describes(decoded) }

  // Whatever `encode` wrote reads back.
  claim every written: List<Reading> {
    if is_table_of(written, info, contents) { result == written }
  }

  checksum = crc.crc32c(0, contents)
  if checksum != info.checksum { return none }
  var readings = List<Reading>(), previous = Reading { time: 0, value: 0 }, at = 0
  while at < contents.size {
    invariant previous == (readings.last() else Reading { time: 0, value: 0 })
    invariant every written: List<Reading> {
      if is_table_of(written, info, contents) {
        readings.is_prefix_of(written) and at == entries(written, readings.size).size
      }
    }

    prove every written: List<Reading> {
      if is_table_of(written, info, contents) {
        readings.size < written.size
          and is_next(
            contents,
            at,
            previous,
            written[readings.size],
            entries(written, readings.size + 1).size,
          )
      }
    } by {
      next_entry(written, readings.size, previous)
    }

    time = try Time.of(try add_change(previous.time, contents, edit at))
    value = try Value.of(try add_change(previous.value, contents, edit at))
    if readings.size > 0 and time <= previous.time { return none }
    previous = Reading { time, value }
    readings.push(previous)
  }

  prove every written: List<Reading> {
    if is_table_of(written, info, contents) { readings == written }
  } by {
    if readings.size < written.size { next_entry(written, readings.size, previous) }
  }

  if readings.is_empty() or info_of(info.id, readings, checksum) != info { return none }
  readings
}

inline fn add_change(previous: Int, contents: [u8], edit at: Int) -> Int? {
  previous.checked_add(leb128.from_zigzag(try leb128.read(contents, edit at)))
}

fn info_of(id: Size, readings: [Reading], checksum: u32) -> TableInfo {
  require readings.size > 0
  claim result.id == id and result.describes(readings)

  var lowest = readings[0].value, highest = readings[0].value
  for reading in readings {
    lowest = min(lowest, reading.value)
    highest = max(highest, reading.value)
  }

  TableInfo {
    id,
    count: readings.size,
    first: readings[0].time,
    last: readings[readings.size - 1].time,
    lowest,
    highest,
    checksum,
  }
}
