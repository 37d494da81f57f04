// The steps that show that a table reads back.
part of tables

// Whether the bytes from `at` to `end` are read as the changes from `previous` to `reading`.
spec fn is_next(contents: [u8], at: Int, previous: Reading, reading: Reading, end: Int) -> Bool {
  if not (0 <= at < contents.size) { return false }
  middle = at + leb128.end(contents[at..], 0)
  at < middle < end <= contents.size
    and middle + leb128.end(contents[middle..], 0) == end
    and leb128.first(contents[at..]) == leb128.zigzag(reading.time - previous.time)
    and leb128.first(contents[middle..]) == leb128.zigzag(reading.value - previous.value)
}

proof fn entries_grow(readings: [Reading], count: Int, more: Int) {
  require count <= more
  claim entries(readings, count).is_prefix_of(entries(readings, more))
}

proof fn next_entry(readings: [Reading], done: Int, previous: Reading) {
  spec contents = entries(readings, readings.size)
  spec at = entries(readings, done).size

  require 0 <= done < readings.size
  require previous == (readings.get(done - 1) else Reading { time: 0, value: 0 })

  claim is_next(contents, at, previous, readings[done], entries(readings, done + 1).size)

  spec time = leb128.zigzag(readings[done].time - previous.time)
  spec value = leb128.zigzag(readings[done].value - previous.value)
  spec middle = at + leb128.encoding(time).size
  entries_grow(readings, done + 1, readings.size)

  // An entry is two varints, and each reads back whatever follows it.
  prove entries(readings, done + 1)
    == entries(readings, done) + leb128.encoding(time) + leb128.encoding(value)
  leb128.reads_back(contents[at..], time)
  leb128.reads_back(contents[middle..], value)
}
