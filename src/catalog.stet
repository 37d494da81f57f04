// The catalog says which tables make up each series. Replacing it is what commits a change.
import bytes { Bytes }
import crc
import ./readings { Time, Value }
import ./tables { TableInfo }

pub data Catalog { next_id: Size = 1, series: Map<Text, List<TableInfo>> = Map() }

Catalog is Bytes { is_saved = true }

// The tables are in time order and never overlap, so each time belongs to at most one.
pub spec fn are_in_order(infos: [TableInfo]) -> Bool {
  (every info in infos { info.first <= info.last }) and every i in 0..infos.size {
    every j in i + 1..infos.size { infos[i].last < infos[j].first }
  }
}

// What the store relies on in each series' list. If the tables were out of order, a seek would
// miss readings and call that a gap. If an id weren't below `next_id`, a later table would be
// written over that one.
pub spec fn is_sound_series(infos: [TableInfo], next_id: Int) -> Bool {
  infos.size > 0 and are_in_order(infos) and every info in infos { info.id < next_id }
}

pub spec fn Catalog.is_sound(self) -> Bool {
  every _, infos in @series { is_sound_series(infos, @next_id) }
}

pub spec fn Catalog.lists(self, file_name: Str) -> Bool {
  any _, infos in @series {
    any info in infos { info.file_name() == file_name }
  }
}

// A checksum only shows that a catalog is the one that was written, and not that it was right.
pub fn Catalog.passes_inspection(self) -> Bool {
  claim result == @is_sound()

  @series.all((_, infos) => series_passes(infos, @next_id))
}

fn series_passes(infos: [TableInfo], next_id: Size) -> Bool {
  claim result == is_sound_series(infos, next_id)

  for at, info in infos {
    if info.id >= next_id or info.first > info.last { return false }
    if at > 0 and infos[at - 1].last >= info.first { return false }
  }

  not infos.is_empty()
}

pub data Total { count: Int, first: Time, last: Time, lowest: Value, highest: Value }

pub fn Catalog.total_of(self, name: Str) -> Total? {
  infos = try @series.get(name)
  Total {
    count: infos.sum(info => info.count),
    first: try infos.first()?.first,
    last: try infos.last()?.last,
    lowest: try infos.map(info => info.lowest).min(),
    highest: try infos.map(info => info.highest).max(),
  }
}

const signature = "gapfill 1\n"

pub fn Catalog.encode(self) -> List<u8> {
  var contents = concat([signature, bytes.encode(self)])
  contents.put_le32(crc.crc32c(0, contents))
  contents
}

// Returns none if the file is damaged.
pub fn decode(contents: [u8]) -> Catalog? {
  end = contents.size - 4
  checksum = try contents.le32(end)
  if checksum != crc.crc32c(0, contents[..end]) { return none }
  bytes.try_decode<Catalog>(try contents[..end].strip_prefix(signature))
}

test "a catalog reads back" (catalog: Catalog) { expect decode(catalog.encode()) == catalog }

test "a changed byte or a lost end is noticed" (catalog: Catalog, position: u16, change: u8) {
  var contents = catalog.encode()
  at = Int(position) % contents.size
  expect decode(contents[..at]) is none
  contents[at] ^= change
  expect (decode(contents) is none) == (change != 0)
}
