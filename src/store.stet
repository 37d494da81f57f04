// Keeps readings in a folder, as a file named catalog and the tables in tables/.
//
// A change writes new tables, syncs them, replaces the catalog, and only then removes the tables
// that it replaced. So a crash at any point leaves either the old catalog or the new one, with all
// of its tables. Writers take turns by locking the folder. Readers share a lock on tables/, which
// only holds off the removals, so a slow query never holds up a logger. A change that finds the
// disk full also removes the unused tables, which could otherwise keep every later change out.
//
// A damaged table stays in the catalog as it was, so that it's still reported and a good copy of it
// still fits. Readings on either side of its times go into other tables.
import file_trees
import io
import ./catalog { Catalog, are_in_order, is_sound_series }
import ./readings { Reading, is_in_order, latest_at, merge, put_in_order }
import ./tables { Summary }

// A larger table costs more to rewrite for one new reading, and a smaller one makes more files.
const readings_per_table = 16_384

pub type StoreError = not_a_store | not_empty | damaged(file: Text)

pub fn StoreError.message(self) -> Text {
  match self {
    :not_a_store => "there's no store in that folder. To make one, run gapfill init"
    :not_empty => "that folder has files in tables/, but no catalog"
    :damaged(file) => "the store's {file} is damaged or missing"
  }
}

// The readings to add to each series, in any order.
pub type Batch = Map<Text, List<Reading>>

// The store as it was when it was opened, whatever is added later.
pub type Snapshot { pub readonly catalog: Catalog, table_folder: io.Folder, _lock: io.Lock }
  claim @catalog.is_sound()

// Makes an empty store, unless there's one already.
pub fn create(path: Path) {
  claim before save_catalog(_, _) { last io.Folder.exists(_, "catalog") returned false }

  folder = io.Folder.open_or_create(path)
  _turn = folder.lock()
  if folder.exists("catalog") {
    _ = read_catalog(folder)
    return folder.sync()  // An earlier run may have been stopped just before this.
  }

  // These could be tables whose catalog was lost, and the next change would remove them.
  folder.make_folders("tables")
  if not folder.list_names("tables").is_empty() { fail StoreError.not_empty }
  save_catalog(folder, Catalog {})
}

pub fn open(path: Path) -> Snapshot {
  folder = io.Folder.open_to_read(path) catch io.Error { reason: :missing, .. } {
    fail StoreError.not_a_store
  }

  table_folder = open_table_folder(folder)
  lock = table_folder.lock(shared: true)  // This comes first, or the catalog's tables could go.
  Snapshot { catalog: read_catalog(folder), table_folder, _lock: lock }
}

pub fn Snapshot.read(self, summary: Summary) -> List<Reading> {
  claim if succeeds { is_in_order(result) and summary.describes(result) }

  read_table(@table_folder, summary)
}

// Whether these are all of a series' readings, as far as the catalog and the tables that have been
// read can show. A proof can't know what a file holds, so claims about queries suppose this.
pub spec fn Snapshot.holds(self, series: Str, readings: [Reading]) -> Bool {
  @catalog.series.get(series) is some(summaries)
    and is_in_order(readings)
    and are_summarized(readings, summaries)
    and were_read(readings, summaries)
}

// Each reading is within the times and the values of one of these tables.
spec fn are_summarized(readings: [Reading], summaries: [Summary]) -> Bool {
  every reading in readings {
    any summary in summaries {
      summary.spans(reading.time) and summary.lowest <= reading.value <= summary.highest
    }
  }
}

// Whenever one of these tables was read, it had just those of the readings that fall in its times.
pub spec fn were_read(readings: [Reading], summaries: [Summary]) -> Bool {
  every Snapshot.read(_, summary) returned table {
    not summaries.has(summary) or table == readings.filter(reading => summary.spans(reading.time))
  }
}

// Whether the reading has been put into a new table, which is one of these.
spec fn was_written(reading: Reading, summaries: [Summary]) -> Bool {
  any tables.encode(_, readings) returned table { summaries.has(table.0) and readings.has(reading) }
}

// Whether the table is still listed, or else each of its readings was replaced or written again.
spec fn was_carried_over(summary: Summary, fresh: [Reading], summaries: [Summary]) -> Bool {
  summaries.has(summary) or any read_table(_, opened) returned table {
    opened == summary and every reading in table {
      was_written(reading, summaries) or fresh.any(other => other.time == reading.time)
    }
  }
}

// Whether a series' new tables have the last of the given readings at each time, and all the old
// ones at other times.
spec fn loses_nothing(stored: [Summary], given: [Reading], summaries: [Summary]) -> Bool {
  (every reading in given {
    latest_at(given, reading.time) != reading or was_written(reading, summaries)
  }) and every summary in stored { was_carried_over(summary, given, summaries) }
}

// Whether one of these readings is within the times of one of these tables that couldn't be read.
spec fn meets_damage(fresh: [Reading], stored: [Summary]) -> Bool {
  any read_table(_, summary) failed _ {
    stored.has(summary) and any reading in fresh { summary.spans(reading.time) }
  }
}

// Whether `fresh` has the last of the given readings at each time, in order, and no others.
spec fn is_ordering_of(fresh: [Reading], given: [Reading]) -> Bool {
  is_in_order(fresh)
    and (every reading in given { fresh.any(other => other.time == reading.time) })
    and every reading in fresh { latest_at(given, reading.time) == reading }
}

spec fn tables_of(contents: Catalog, name: Str) -> [Summary] { contents.series.get(name) else [] }

spec fn are_all_made_among(names: [Text]) -> Bool {
  every tables.encode(_, _) returned table { names.has(table.0.file_name()) }
}

// Whether a catalog that was read after any failed save, and then synced, doesn't list this file.
spec fn is_durably_unlisted(name: Str) -> Bool {
  last read_catalog(_) returned current
    and not current.lists(name)
    and (after save_catalog(_, _) failed _ { read_catalog returned _ })
    and after read_catalog(_) returned _ { io.Folder.sync returned _ }
}

// Adds the whole batch or none of it. It's durable once this returns.
pub fn add(path: Path, take batch: Batch, capacity: Size = readings_per_table) {
  require capacity > 0
  claim if succeeds { save_catalog returned _ }
  claim before save_catalog(_, _) { io.Folder.sync_all returned _ and io.Folder.sync returned _ }

  // That sync names every table that it has made.
  claim before save_catalog(_, _) {
    last io.Folder.sync_all(_, names) returned _ and are_all_made_among(names)
  }

  // It removes no table that the catalog lists. That's the new one, if it was saved.
  claim before io.Folder.remove(_, name, _) {
    (last save_catalog(_, saved) returned _ and not saved.lists(name))
      or (not save_catalog returned _ and is_durably_unlisted(name))
  }

  // The new catalog has all that was given, and all that was stored and isn't replaced.
  claim before save_catalog(_, saved) {
    last read_catalog(_) returned was and every name: Text {
      loses_nothing(tables_of(was, name), batch.get(name) else [], tables_of(saved, name))
    }
  }

  folder = io.Folder.open_to_edit(path) catch io.Error { reason: :missing, .. } {
    fail StoreError.not_a_store
  }

  _turn = folder.lock()
  table_folder = open_table_folder(folder)
  contents = commit(folder, table_folder, batch, capacity) catch io.Error(e) {
    if e.reason is :full {
      free_space(folder, table_folder) catch io.Error(f) { warn_of_unused(f) }
    }

    fail e
  }

  // The readings are safe by now, and the next change removes whatever this one leaves.
  remove_unused(table_folder, contents) catch e { warn_of_unused(e) }
}

// Writes the batch's tables and then the catalog, which it returns.
inline fn commit(
  folder: io.Folder,
  table_folder: io.Folder,
  take batch: Batch,
  capacity: Size,
) -> Catalog {
  var contents = read_catalog(folder)
  spec was = contents
  spec given = batch
  for name, edit fresh in batch {
    invariant every other: Text {
      batch.has(other) == given.has(other)
        and if given.has(other) {
          if _rest.has(other) {
            batch[other] == given[other]
          } else {
            is_ordering_of(batch[other], given[other])
          }
        }
    }

    put_in_order(edit fresh)

    // If damage keeps the batch out, this fails before any table has been written.
    for summary in contents.series.get(name) else [] {
      if summary.spans_any(fresh) { _ = read_table(table_folder, summary) }
    }
  }

  var writer = TableWriter { folder: table_folder, capacity, next_id: contents.next_id }
  for name, fresh in batch {
    invariant every _, summaries in contents.series { is_sound_series(summaries, writer.next_id) }
    invariant are_all_made_among(writer.written)
    invariant every other: Text {
      if _rest.has(other) or not given.has(other) {
        contents.series.get(other) == was.series.get(other)
      } else {
        loses_nothing(tables_of(was, other), given[other], tables_of(contents, other))
      }
    }

    if fresh.is_empty() { continue }
    edit summaries = contents.series.get_or_insert(name, [])
    summaries = writer.add_to_series(summaries, fresh)
  }

  table_folder.sync_all(writer.written)
  table_folder.sync()
  contents.next_id = writer.next_id
  save_catalog(folder, contents)
  contents
}

// A change that failed or was killed may have replaced the catalog without syncing it. So this
// reads it afresh, and makes sure that a power cut can't bring back one that lists other tables.
fn free_space(folder: io.Folder, table_folder: io.Folder) {
  contents = read_catalog(folder)
  folder.sync()
  remove_unused(table_folder, contents)
}

fn warn_of_unused(e: io.Error) {
  if e.reason is not :busy { Log.line("gapfill: old tables weren't removed: {e}") }
}

type TableWriter { folder: read io.Folder, capacity: Size, next_id: Size, written: List<Text> = [] }

// Rewrites the tables that these ordered readings fall in, and returns the series' new list.
fn TableWriter.add_to_series(edit self, stored: [Summary], fresh: [Reading]) -> List<Summary> {
  proved require fresh.size > 0 and is_in_order(fresh)
  proved require stored.is_empty() or is_sound_series(stored, @next_id)
  claim @next_id >= old @next_id
  claim if succeeds {
    (old @written).is_prefix_of(@written) and are_all_made_among(@written)
  }

  claim if succeeds { is_sound_series(result, @next_id) }
  claim if succeeds {
    every reading in fresh { was_written(reading, result) }
  }

  claim if succeeds {
    every summary in stored { was_carried_over(summary, fresh, result) }
  }

  // Damage only keeps out readings that fall in the damaged table's times.
  claim if fails StoreError(_) { meets_damage(fresh, stored) }

  if stored.is_empty() { return @write(fresh) }
  var summaries = List<Summary>(), rest = fresh
  for at, summary in stored {
    invariant rest.size <= fresh.size and rest == fresh[fresh.size - rest.size..]
    invariant at < stored.size or rest.size == 0
    invariant (old @written).is_prefix_of(@written) and are_all_made_among(@written)
    invariant every i in 0..fresh.size - rest.size { was_written(fresh[i], summaries) }
    invariant every i in 0..at { was_carried_over(stored[i], fresh, summaries) }
    invariant if at < stored.size {
      every done in summaries { done.last < stored[at].first }
    }

    invariant if 0 < at < stored.size {
      every reading in rest { stored[at].first <= reading.time }
    }

    // A table takes every reading that comes before the next table.
    count = if stored.get(at + 1) is some(next) {
      rest.partition_point(reading => reading.time < next.first)
    } else {
      rest.size
    }

    if count == 0 {
      summaries.push(summary)
    } else {
      parts = @add_to_table(summary, rest[..count])
      prove every done in summaries {
        every part in parts { done.last < part.first }
      }

      summaries.append(parts)
      rest = rest[count..]
    }
  }

  summaries
}

// Returns the tables that take this one's place. If it's damaged, it's still one of them.
fn TableWriter.add_to_table(edit self, summary: Summary, fresh: [Reading]) -> List<Summary> {
  proved require fresh.size > 0 and is_in_order(fresh)
  proved require summary.first <= summary.last and summary.id < @next_id
  claim @next_id >= old @next_id
  claim if succeeds {
    (old @written).is_prefix_of(@written) and are_all_made_among(@written)
  }

  claim if succeeds { is_sound_series(result, @next_id) }
  claim if succeeds {
    every part in result {
      min(summary.first, fresh[0].time) <= part.first
        and part.last <= max(summary.last, fresh[fresh.size - 1].time)
    }
  }

  claim if succeeds {
    every reading in fresh { was_written(reading, result) }
  }

  claim if succeeds { was_carried_over(summary, fresh, result) }
  claim if fails StoreError(_) { meets_damage(fresh, [summary]) }

  stored = read_table(@folder, summary) catch StoreError(e) {
    if summary.spans_any(fresh) { fail e }
    count = fresh.partition_point(reading => reading.time < summary.first)
    earlier = @write(fresh[..count])
    later = @write(fresh[count..])
    return earlier + [summary] + later
  }

  @write(merge(stored, fresh))
}

// Splits the readings evenly. Filling each table in turn would leave a tiny one behind whenever a
// late reading lands in a full table.
fn TableWriter.write(edit self, readings: [Reading]) -> List<Summary> {
  proved require is_in_order(readings)
  claim @next_id >= old @next_id
  claim if succeeds {
    (old @written).is_prefix_of(@written) and are_all_made_among(@written)
  }

  claim if succeeds {
    if readings.size == 0 { result.size == 0 } else { is_sound_series(result, @next_id) }
  }

  claim if succeeds and readings.size > 0 {
    every summary in result {
      readings[0].time <= summary.first and summary.last <= readings[readings.size - 1].time
    }
  }

  claim if succeeds {
    every reading in readings { was_written(reading, result) }
  }

  var summaries = List<Summary>(), rest = readings
  for tables_left in reverse 1..=readings.size.ceil_div(@capacity) {
    invariant rest.size <= readings.size and rest == readings[readings.size - rest.size..]
    invariant (old @written).is_prefix_of(@written) and are_all_made_among(@written)
    invariant every done in summaries {
      done.id < @next_id
        and readings[0].time <= done.first
        and rest.size < readings.size
        and done.last <= readings[readings.size - rest.size - 1].time
    }

    count = rest.size.ceil_div(tables_left)
    (summary, contents) = tables.encode(@next_id, rest[..count])
    @folder.save(summary.file_name(), contents, durable: false)
    @written.push(summary.file_name())
    @next_id += 1
    summaries.push(summary)
    rest = rest[count..]
  }

  summaries
}

// Fails with :busy if a snapshot is open, since that may still need them.
fn remove_unused(table_folder: io.Folder, contents: Catalog) {
  claim before io.Folder.remove(_, name, _) { not contents.lists(name) }

  _no_readers = table_folder.lock(wait: 0s)
  var used = Set<Text>()
  for _, summaries in contents.series {
    invariant every name, listed in contents.series {
      _rest.has(name) or every summary in listed { used.has(summary.file_name()) }
    }

    names = summaries.map(summary => summary.file_name())
    prove every at, summary in summaries { names[at] == summary.file_name() }
    used.extend(names)
    prove every at in 0..names.size { used.has(names[at]) }
  }

  for name in table_folder.list_names() {
    if not used.has(name) and (tables.is_file_name(name) or file_trees.is_unfinished(name)) {
      table_folder.remove(name, durable: false)
    }
  }
}

// A store gets tables/, then its catalog, and then tables. So a missing part has been lost if the
// next one is there. But readers don't wait for writers, so both may just have been made.
fn open_table_folder(folder: io.Folder) -> io.Folder {
  folder.subfolder("tables") catch io.Error { reason: :missing, .. } {
    is_lost = folder.exists("catalog") and not folder.exists("tables")
    fail if is_lost { StoreError.damaged("tables") } else { StoreError.not_a_store }
  }
}

fn read_catalog(folder: io.Folder) -> Catalog {
  claim if succeeds { result.is_sound() }

  contents = folder.read("catalog") catch io.Error { reason: :missing, .. } {
    // As in `open_table_folder`, it has to look again after seeing the next part.
    is_lost = not folder.list_names("tables").is_empty() and not folder.exists("catalog")
    fail if is_lost { StoreError.damaged("catalog") } else { StoreError.not_a_store }
  }

  if catalog.decode(contents) is some(decoded) and decoded.passes_inspection() { return decoded }
  fail StoreError.damaged("catalog")
}

fn save_catalog(folder: io.Folder, contents: Catalog) {
  proved require contents.is_sound()

  folder.save("catalog", contents.encode())
}

fn read_table(table_folder: io.Folder, summary: Summary) -> List<Reading> {
  claim if succeeds { is_in_order(result) and summary.describes(result) }

  name = summary.file_name()
  contents = table_folder.read(name) catch io.Error { reason: :missing, .. } {
    fail StoreError.damaged("tables/{name}")
  }

  tables.decode(summary, contents) else fail StoreError.damaged("tables/{name}")
}
