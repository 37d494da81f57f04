// The catalog says which tables make up each series. Replacing it is what commits a change.
import bytes { Bytes }
import crc
import ./readings { Time, Value }
import ./tables { Summary }

// A series' tables are in time order and never overlap, so each time belongs to at most one.
pub data Catalog { next_id: Size = 1, series: Map<Text, List<Summary>> = Map() }

Catalog is Bytes { is_saved = true }

pub data Total { count: Int, first: Time, last: Time, lowest: Value, highest: Value }

pub fn Catalog.total_of(self, name: Str) -> Total? {
  summaries = try @series.get(name)
  Total {
    count: summaries.sum(summary => summary.count),
    first: try summaries.first()?.first,
    last: try summaries.last()?.last,
    lowest: try summaries.map(summary => summary.lowest).min(),
    highest: try summaries.map(summary => summary.highest).max(),
  }
}

const signature = "gapfill 1\n"

pub fn Catalog.encode(self) -> List<u8> {
  var contents = concat([signature, bytes.encode(self)])
  contents.put_le32(crc.crc32c(0, contents))
  contents
}

// Returns none if the file is damaged.
pub fn decode(contents: [u8]) -> Catalog? {
  end = contents.size - 4
  checksum = try contents.le32(end)
  if checksum != crc.crc32c(0, contents[..end]) { return none }
  bytes.try_decode<Catalog>(try contents[..end].strip_prefix(signature))
}

test "a catalog reads back" (catalog: Catalog) { expect decode(catalog.encode()) == catalog }

test "a changed byte or a lost end is noticed" (catalog: Catalog, position: u16, change: u8) {
  var contents = catalog.encode()
  at = Int(position) % contents.size
  expect decode(contents[..at]) is none
  contents[at] ^= change
  expect (decode(contents) is none) == (change != 0)
}
