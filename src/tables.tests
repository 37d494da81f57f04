import ./readings { put_in_order }

test "a table reads back" (first: Reading, others: List<Reading>) {
  var written = others + [first]
  put_in_order(edit written)
  (info, contents) = encode(1, written)
  expect decode(info, contents) == written
}

const sample: List<Reading> = [Reading { time: 1, value: -1 }, Reading { time: 65, value: 2 }]

// Tables that are already on disk depend on these bytes.
test "the format doesn't change" {
  (info, contents) = encode(7, sample)
  expect contents == [2, 1, 128, 1, 6]
  expect info.file_name() == "00000007.table"
}

test "a flipped bit or a lost end is noticed" {
  (info, contents) = encode(7, sample)
  at = each(0..5)
  var damaged = copy contents
  damaged[at] ^= u8(1) << each(0..8)
  expect decode(info, damaged) is none
  expect decode(info, contents[..at]) is none
}

test "nonsense with a good checksum is refused" (contents: List<u8>) {
  (info, _) = encode(7, sample)
  decoded = decode(TableInfo { ..info, checksum: crc.crc32c(0, contents) }, contents)
  expect decoded is none or decoded == sample
}
