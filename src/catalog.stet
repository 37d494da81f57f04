// The catalog says which tables make up each series. Replacing it is what commits a change.
import bytes { Bytes }
import crc
import ./readings { Time, Value }
import ./tables { Summary }

pub data Catalog { next_id: Size = 1, series: Map<Text, List<Summary>> = Map() }

Catalog is Bytes { is_saved = true }

// The tables are in time order and never overlap, so each time belongs to at most one.
pub spec fn are_in_order(summaries: [Summary]) -> Bool {
  (every summary in summaries { summary.first <= summary.last }) and every i in 0..summaries.size {
    every j in i + 1..summaries.size { summaries[i].last < summaries[j].first }
  }
}

// What the store relies on in each series' list. If the tables were out of order, a seek would
// miss readings and call that a gap. If an id weren't below `next_id`, a later table would be
// written over that one.
pub spec fn is_sound_series(summaries: [Summary], next_id: Int) -> Bool {
  summaries.size > 0
    and are_in_order(summaries)
    and every summary in summaries { summary.id < next_id }
}

pub spec fn Catalog.is_sound(self) -> Bool {
  every _, summaries in @series { is_sound_series(summaries, @next_id) }
}

pub spec fn Catalog.lists(self, file_name: Str) -> Bool {
  any _, summaries in @series {
    any summary in summaries { summary.file_name() == file_name }
  }
}

// A checksum only shows that a catalog is the one that was written, and not that it was right.
pub fn Catalog.passes_inspection(self) -> Bool {
  claim result == @is_sound()

  @series.all((_, summaries) => series_passes(summaries, @next_id))
}

fn series_passes(summaries: [Summary], next_id: Size) -> Bool {
  claim result == is_sound_series(summaries, next_id)

  for at, summary in summaries {
    if summary.id >= next_id or summary.first > summary.last { return false }
    if at > 0 and summaries[at - 1].last >= summary.first { return false }
  }

  not summaries.is_empty()
}

pub data Total { count: Int, first: Time, last: Time, lowest: Value, highest: Value }

pub fn Catalog.total_of(self, name: Str) -> Total? {
  summaries = try @series.get(name)
  Total {
    count: summaries.sum(summary => summary.count),
    first: try summaries.first()?.first,
    last: try summaries.last()?.last,
    lowest: try summaries.map(summary => summary.lowest).min(),
    highest: try summaries.map(summary => summary.highest).max(),
  }
}

const signature = "gapfill 1\n"

pub fn Catalog.encode(self) -> List<u8> {
  var contents = concat([signature, bytes.encode(self)])
  contents.put_le32(crc.crc32c(0, contents))
  contents
}

// Returns none if the file is damaged.
pub fn decode(contents: [u8]) -> Catalog? {
  end = contents.size - 4
  checksum = try contents.le32(end)
  if checksum != crc.crc32c(0, contents[..end]) { return none }
  bytes.try_decode<Catalog>(try contents[..end].strip_prefix(signature))
}

test "a catalog reads back" (catalog: Catalog) { expect decode(catalog.encode()) == catalog }

test "a changed byte or a lost end is noticed" (catalog: Catalog, position: u16, change: u8) {
  var contents = catalog.encode()
  at = Int(position) % contents.size
  expect decode(contents[..at]) is none
  contents[at] ^= change
  expect (decode(contents) is none) == (change != 0)
}
