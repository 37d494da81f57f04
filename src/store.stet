// Keeps readings in a folder, as a file named catalog and the tables in tables/.
//
// A change writes new tables, syncs them, replaces the catalog, and only then removes the tables
// that it replaced. So a crash at any point leaves either the old catalog or the new one, with all
// of its tables. Writers take turns by locking the folder. Readers share a lock on tables/, which
// only holds off the removals, so a slow query never holds up a logger. A change that finds the
// disk full also removes the unused tables, which could otherwise keep every later change out.
//
// A damaged table stays in the catalog as it was, so that it's still reported and a good copy of it
// still fits. Readings on either side of its times go into other tables.
part table_writer, proofs/store

import file_trees
import io
import ./catalog { Catalog, is_sound_series }
import ./readings { Reading, is_in_order, latest_at, merge, put_in_order }
import ./tables { TableInfo }

// A larger table costs more to rewrite for one new reading, and a smaller one makes more files.
const readings_per_table = 16_384

pub type StoreError = not_a_store | not_empty | damaged(file: Text)

pub fn StoreError.message(self) -> Text {
  match self {
    :not_a_store => "there's no store in that folder. To make one, run gapfill init"
    :not_empty => "that folder has files in tables/, but no catalog"
    :damaged(file) => "the store's {file} is damaged or missing"
  }
}

// The readings to add to each series, in any order.
pub type NewReadings = Map<Text, List<Reading>>

// The store as it was when it was opened, whatever is added later.
pub type Snapshot { pub readonly catalog: Catalog, table_folder: io.Folder, _lock: io.Lock }
  claim @catalog.is_sound()

// Makes an empty store, unless there's one already.
pub fn create(path: Path) {
  claim before save_catalog(_, _) { last io.Folder.exists(_, "catalog") returned false }

  folder = io.Folder.open_or_create(path)
  _turn = folder.lock()
  if folder.exists("catalog") {
    _ = read_catalog(folder)
    return folder.sync()  // An earlier run may have been stopped just before this.
  }

  // These could be tables whose catalog was lost, and the next change would remove them.
  folder.make_folders("tables")
  if not folder.list_names("tables").is_empty() { fail StoreError.not_empty }
  save_catalog(folder, Catalog {})
}

pub fn open(path: Path) -> Snapshot {
  folder = io.Folder.open_to_read(path) catch io.Error { reason: :missing, .. } {
    fail StoreError.not_a_store
  }

  table_folder = open_table_folder(folder)
  lock = table_folder.lock(shared: true)  // This comes first, or the catalog's tables could go.
  Snapshot { catalog: read_catalog(folder), table_folder, _lock: lock }
}

pub fn Snapshot.read(self, info: TableInfo) -> List<Reading> {
  claim if succeeds { is_in_order(result) and info.describes(result) }

  read_table(@table_folder, info)
}

// Adds all of these readings or none of them. They're durable once this returns.
pub fn add(path: Path, take incoming: NewReadings, capacity: Size = readings_per_table) {
  require capacity > 0
  claim if succeeds { save_catalog returned _ }
  claim before save_catalog(_, _) { io.Folder.sync_all returned _ and io.Folder.sync returned _ }

  // That sync names every table that it has made.
  claim before save_catalog(_, _) {
    last io.Folder.sync_all(_, names) returned _ and are_all_made_among(names)
  }

  // It looks for damage before it makes any table.
  claim before tables.encode(_, _) { check_for_damage returned _ }

  // It removes no table that the catalog lists. That's the new one, if it was saved.
  claim before io.Folder.remove(_, name, _) {
    (last save_catalog(_, saved) returned _ and not saved.lists(name))
      or (not save_catalog returned _ and is_durably_unlisted(name))
  }

  // The new catalog has all that was given, and all that was stored and isn't replaced.
  claim before save_catalog(_, saved) {
    last read_catalog(_) returned was and every name: Text {
      loses_nothing(tables_of(was, name), incoming.get(name) else [], tables_of(saved, name))
    }
  }

  folder = io.Folder.open_to_edit(path) catch io.Error { reason: :missing, .. } {
    fail StoreError.not_a_store
  }

  _turn = folder.lock()
  table_folder = open_table_folder(folder)
  contents = commit(folder, table_folder, incoming, capacity) catch io.Error(e) {
    if e.reason is :full {
      free_space(folder, table_folder) catch io.Error(f) { warn_of_unused(f) }
    }

    fail e
  }

  // The readings are safe by now, and the next change removes whatever this one leaves.
  remove_unused(table_folder, contents) catch e { warn_of_unused(e) }
}

// Takes a change's steps in the order that makes it safe, and returns the new catalog.
inline fn commit(
  folder: io.Folder,
  table_folder: io.Folder,
  take incoming: NewReadings,
  capacity: Size,
) -> Catalog {
  var contents = read_catalog(folder)
  put_each_in_order(edit incoming)
  check_for_damage(table_folder, contents, incoming)
  written = write_tables(table_folder, edit contents, incoming, capacity)
  table_folder.sync_all(written)
  table_folder.sync()
  save_catalog(folder, contents)
  contents
}

fn put_each_in_order(edit incoming: NewReadings) {
  claim every name: Text {
    incoming.has(name) == (old incoming).has(name)
      and if incoming.has(name) { is_ordering_of(incoming[name], (old incoming)[name]) }
  }

  for _, edit fresh in incoming { put_in_order(edit fresh) }
}

// Tries each table that the change can't do without, so that a refusal comes before any writing.
fn check_for_damage(table_folder: io.Folder, contents: Catalog, incoming: NewReadings) {
  proved require every _, fresh in incoming { is_in_order(fresh) }
  claim if fails StoreError(_) {
    any name, fresh in incoming { meets_damage(fresh, tables_of(contents, name)) }
  }

  for name, fresh in incoming {
    for info in contents.series.get(name) else [] { _ = read_if_needed(table_folder, info, fresh) }
  }
}

// Reads a table if one of these readings is within its times. This alone decides whether damage
// refuses a change, since readings that are outside those times can go into tables beside it.
fn read_if_needed(table_folder: io.Folder, info: TableInfo, fresh: [Reading]) -> List<Reading>? {
  proved require is_in_order(fresh)
  claim if fails StoreError(_) { meets_damage(fresh, [info]) }
  claim if succeeds {
    (result is not none) == any reading in fresh { info.covers(reading.time) }
  }

  if info.covers_any(fresh) { read_table(table_folder, info) } else { none }
}

// A change that failed or was killed may have replaced the catalog without syncing it. So this
// reads it afresh, and makes sure that a power cut can't bring back one that lists other tables.
fn free_space(folder: io.Folder, table_folder: io.Folder) {
  contents = read_catalog(folder)
  folder.sync()
  remove_unused(table_folder, contents)
}

fn warn_of_unused(e: io.Error) {
  if e.reason is not :busy { Log.line("gapfill: old tables weren't removed: {e}") }
}

// Fails with :busy if a snapshot is open, since that may still need them.
fn remove_unused(table_folder: io.Folder, contents: Catalog) {
  claim before io.Folder.remove(_, name, _) { not contents.lists(name) }

  _no_readers = table_folder.lock(wait: 0s)
  var used = Set<Text>()
  for _, infos in contents.series {
    invariant every name, listed in contents.series {
      _rest.has(name) or every info in listed { used.has(info.file_name()) }
    }

    names = infos.map(info => info.file_name())
    prove every at, info in infos { names[at] == info.file_name() }
    used.extend(names)
    prove every at in 0..names.size { used.has(names[at]) }
  }

  for name in table_folder.list_names() {
    if not used.has(name) and (tables.is_file_name(name) or file_trees.is_unfinished(name)) {
      table_folder.remove(name, durable: false)
    }
  }
}

// A store gets tables/, then its catalog, and then tables. So a missing part has been lost if the
// next one is there. But readers don't wait for writers, so both may just have been made.
fn open_table_folder(folder: io.Folder) -> io.Folder {
  folder.subfolder("tables") catch io.Error { reason: :missing, .. } {
    is_lost = folder.exists("catalog") and not folder.exists("tables")
    fail if is_lost { StoreError.damaged("tables") } else { StoreError.not_a_store }
  }
}

fn read_catalog(folder: io.Folder) -> Catalog {
  claim if succeeds { result.is_sound() }

  contents = folder.read("catalog") catch io.Error { reason: :missing, .. } {
    // As in `open_table_folder`, it has to look again after seeing the next part.
    is_lost = not folder.list_names("tables").is_empty() and not folder.exists("catalog")
    fail if is_lost { StoreError.damaged("catalog") } else { StoreError.not_a_store }
  }

  if catalog.decode(contents) is some(decoded) and decoded.passes_inspection() { return decoded }
  fail StoreError.damaged("catalog")
}

fn save_catalog(folder: io.Folder, contents: Catalog) {
  proved require contents.is_sound()

  folder.save("catalog", contents.encode())
}

fn read_table(table_folder: io.Folder, info: TableInfo) -> List<Reading> {
  claim if succeeds { is_in_order(result) and info.describes(result) }

  name = info.file_name()
  contents = table_folder.read(name) catch io.Error { reason: :missing, .. } {
    fail StoreError.damaged("tables/{name}")
  }

  tables.decode(info, contents) else fail StoreError.damaged("tables/{name}")
}
