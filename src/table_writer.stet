// Works out a change's new tables, and writes their files. It's `commit` that makes them durable.
part of store

// Writes the tables for these ordered readings, lists them in `contents`, and returns their names.
fn write_tables(
  table_folder: io.Folder,
  edit contents: Catalog,
  incoming: NewReadings,
  capacity: Size,
) -> List<Text> {
  proved require contents.is_sound() and every _, fresh in incoming { is_in_order(fresh) }
  claim if succeeds { contents.is_sound() and are_all_made_among(result) }
  claim if succeeds {
    every name: Text {
      loses_nothing(
        tables_of(old contents, name),
        incoming.get(name) else [],
        tables_of(contents, name),
      )
    }
  }

  spec was = contents
  var writer = TableWriter { folder: table_folder, capacity, next_id: contents.next_id }
  for name, fresh in incoming {
    invariant every _, infos in contents.series { is_sound_series(infos, writer.next_id) }
    invariant are_all_made_among(writer.written)
    invariant every other: Text {
      if _rest.has(other) or not incoming.has(other) {
        contents.series.get(other) == was.series.get(other)
      } else {
        loses_nothing(tables_of(was, other), incoming[other], tables_of(contents, other))
      }
    }

    if fresh.is_empty() { continue }
    edit infos = contents.series.get_or_insert(name, [])
    infos = writer.add_to_series(infos, fresh)
  }

  contents.next_id = writer.next_id
  writer.written
}

type TableWriter { folder: read io.Folder, capacity: Size, next_id: Size, written: List<Text> = [] }

// Rewrites the tables that these ordered readings fall in, and returns the series' new list.
fn TableWriter.add_to_series(edit self, stored: [TableInfo], fresh: [Reading]) -> List<TableInfo> {
  proved require fresh.size > 0 and is_in_order(fresh)
  proved require stored.is_empty() or is_sound_series(stored, @next_id)
  claim @next_id >= old @next_id
  claim if succeeds {
    (old @written).is_prefix_of(@written) and are_all_made_among(@written)
  }

  claim if succeeds { is_sound_series(result, @next_id) }
  claim if succeeds {
    every reading in fresh { was_written(reading, result) }
  }

  claim if succeeds {
    every info in stored { was_carried_over(info, fresh, result) }
  }

  // Damage only keeps out readings that fall in the damaged table's times.
  claim if fails StoreError(_) { meets_damage(fresh, stored) }

  if stored.is_empty() { return @write(fresh) }
  var infos = List<TableInfo>(), rest = fresh
  for at, info in stored {
    invariant rest.size <= fresh.size and rest == fresh[fresh.size - rest.size..]
    invariant at < stored.size or rest.size == 0
    invariant (old @written).is_prefix_of(@written) and are_all_made_among(@written)
    invariant every i in 0..fresh.size - rest.size { was_written(fresh[i], infos) }
    invariant every i in 0..at { was_carried_over(stored[i], fresh, infos) }
    invariant if at < stored.size {
      every done in infos { done.last < stored[at].first }
    }

    invariant if 0 < at < stored.size {
      every reading in rest { stored[at].first <= reading.time }
    }

    // A table takes every reading that comes before the next table.
    count = if stored.get(at + 1) is some(next) {
      rest.partition_point(reading => reading.time < next.first)
    } else {
      rest.size
    }

    if count == 0 {
      infos.push(info)
    } else {
      parts = @add_to_table(info, rest[..count])
      prove every done in infos {
        every part in parts { done.last < part.first }
      }

      infos.append(parts)
      rest = rest[count..]
    }
  }

  infos
}

// Returns the tables that take this one's place. If it's damaged, it's still one of them.
fn TableWriter.add_to_table(edit self, info: TableInfo, fresh: [Reading]) -> List<TableInfo> {
  proved require fresh.size > 0 and is_in_order(fresh)
  proved require info.first <= info.last and info.id < @next_id
  claim @next_id >= old @next_id
  claim if succeeds {
    (old @written).is_prefix_of(@written) and are_all_made_among(@written)
  }

  claim if succeeds { is_sound_series(result, @next_id) }
  claim if succeeds {
    every part in result {
      min(info.first, fresh[0].time) <= part.first
        and part.last <= max(info.last, fresh[fresh.size - 1].time)
    }
  }

  claim if succeeds {
    every reading in fresh { was_written(reading, result) }
  }

  claim if succeeds { was_carried_over(info, fresh, result) }
  claim if fails StoreError(_) { meets_damage(fresh, [info]) }

  if read_if_needed(@folder, info, fresh) is some(needed) { return @write(merge(needed, fresh)) }

  // The readings are all outside its times, so joining them to it only saves making small tables.
  stored = read_table(@folder, info) catch StoreError(_) {
    count = fresh.partition_point(reading => reading.time < info.first)
    earlier = @write(fresh[..count])
    later = @write(fresh[count..])
    return earlier + [info] + later
  }

  @write(merge(stored, fresh))
}

// Splits the readings evenly. Filling each table in turn would leave a tiny one behind whenever a
// late reading lands in a full table.
fn TableWriter.write(edit self, readings: [Reading]) -> List<TableInfo> {
  proved require is_in_order(readings)
  claim @next_id >= old @next_id
  claim if succeeds {
    (old @written).is_prefix_of(@written) and are_all_made_among(@written)
  }

  claim if succeeds {
    if readings.size == 0 { result.size == 0 } else { is_sound_series(result, @next_id) }
  }

  claim if succeeds and readings.size > 0 {
    every info in result {
      readings[0].time <= info.first and info.last <= readings[readings.size - 1].time
    }
  }

  claim if succeeds {
    every reading in readings { was_written(reading, result) }
  }

  var infos = List<TableInfo>(), rest = readings
  for tables_left in reverse 1..=readings.size.ceil_div(@capacity) {
    invariant rest.size <= readings.size and rest == readings[readings.size - rest.size..]
    invariant (old @written).is_prefix_of(@written) and are_all_made_among(@written)
    invariant every done in infos {
      done.id < @next_id
        and readings[0].time <= done.first
        and rest.size < readings.size
        and done.last <= readings[readings.size - rest.size - 1].time
    }

    count = rest.size.ceil_div(tables_left)
    (info, contents) = tables.encode(@next_id, rest[..count])
    @folder.save(info.file_name(), contents, durable: false)
    @written.push(info.file_name())
    @next_id += 1
    infos.push(info)
    rest = rest[count..]
  }

  infos
}
