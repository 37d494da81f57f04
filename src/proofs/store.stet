// The terms in which the store's claims are made. Nothing here is built into the program.
part of store

// Whether these are all of a series' readings, as far as the catalog and the tables that have been
// read can show. A proof can't know what a file holds, so claims about queries suppose this.
pub spec fn Snapshot.holds(self, series: Str, readings: [Reading]) -> Bool {
  @catalog.series.get(series) is some(infos)
    and is_in_order(readings)
    and are_covered(readings, infos)
    and were_read(readings, infos)
}

// Each reading is within the times and the values of one of these tables.
spec fn are_covered(readings: [Reading], infos: [TableInfo]) -> Bool {
  every reading in readings {
    any info in infos {
      info.covers(reading.time) and info.lowest <= reading.value <= info.highest
    }
  }
}

// Whenever one of these tables was read, it had just those of the readings that fall in its times.
pub spec fn were_read(readings: [Reading], infos: [TableInfo]) -> Bool {
  every Snapshot.read(_, info) returned table {
    not infos.has(info) or table == readings.filter(reading => info.covers(reading.time))
  }
}

// Whether the reading has been put into a new table, which is one of these.
spec fn was_written(reading: Reading, infos: [TableInfo]) -> Bool {
  any tables.encode(_, readings) returned table { infos.has(table.0) and readings.has(reading) }
}

// Whether the table is still listed, or else each of its readings was replaced or written again.
spec fn was_carried_over(info: TableInfo, fresh: [Reading], infos: [TableInfo]) -> Bool {
  infos.has(info) or any read_table(_, opened) returned table {
    opened == info and every reading in table {
      was_written(reading, infos) or fresh.any(other => other.time == reading.time)
    }
  }
}

// Whether a series' new tables have the last of the given readings at each time, and all the old
// ones at other times.
spec fn loses_nothing(stored: [TableInfo], given: [Reading], infos: [TableInfo]) -> Bool {
  (every reading in given {
    latest_at(given, reading.time) != reading or was_written(reading, infos)
  }) and every info in stored { was_carried_over(info, given, infos) }
}

// Whether one of these readings is within the times of one of these tables that couldn't be read.
spec fn meets_damage(fresh: [Reading], stored: [TableInfo]) -> Bool {
  any read_table(_, info) failed _ {
    stored.has(info) and any reading in fresh { info.covers(reading.time) }
  }
}

// Whether `fresh` has the last of the given readings at each time, in order, and no others.
spec fn is_ordering_of(fresh: [Reading], given: [Reading]) -> Bool {
  is_in_order(fresh)
    and (every reading in given { fresh.any(other => other.time == reading.time) })
    and every reading in fresh { latest_at(given, reading.time) == reading }
}

spec fn tables_of(contents: Catalog, name: Str) -> [TableInfo] { contents.series.get(name) else [] }

spec fn are_all_made_among(names: [Text]) -> Bool {
  every tables.encode(_, _) returned table { names.has(table.0.file_name()) }
}

// Whether a catalog that was read after any failed save, and then synced, doesn't list this file.
spec fn is_durably_unlisted(name: Str) -> Bool {
  last read_catalog(_) returned current
    and not current.lists(name)
    and (after save_catalog(_, _) failed _ { read_catalog returned _ })
    and after read_catalog(_) returned _ { io.Folder.sync returned _ }
}
