import ./readings { put_in_order }

test "a table reads back" (first: Reading, others: List<Reading>) {
  var written = others + [first]
  put_in_order(edit written)
  (summary, contents) = encode(1, written)
  expect decode(summary, contents) == written
}

const sample: List<Reading> = [Reading { time: 1, value: -1 }, Reading { time: 65, value: 2 }]

// Tables that are already on disk depend on these bytes.
test "the format doesn't change" {
  (summary, contents) = encode(7, sample)
  expect contents == [2, 1, 128, 1, 6]
  expect summary.file_name() == "00000007.table"
}

test "a flipped bit or a lost end is noticed" {
  (summary, contents) = encode(7, sample)
  at = each(0..5)
  var damaged = copy contents
  damaged[at] ^= u8(1) << each(0..8)
  expect decode(summary, damaged) is none
  expect decode(summary, contents[..at]) is none
}

test "nonsense with a good checksum is refused" (contents: List<u8>) {
  (summary, _) = encode(7, sample)
  decoded = decode(Summary { ..summary, checksum: crc.crc32c(0, contents) }, contents)
  expect decoded is none or decoded == sample
}
