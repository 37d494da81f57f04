// Helpers for tests that make a store named farm on a fake disk, or damage its tables.
import io
import ./readings { Reading }
import ./store { Snapshot }
import ./tables { TableInfo }

// Makes a store whose one series is named air. Its tables are tiny, so that there are many.
pub fn store_of(take readings: List<Reading>, capacity: Size = 3) -> Snapshot {
  store.create("farm")
  store.add("farm", Map.of_pairs([("air", readings)]), capacity)
  store.open("farm")
}

pub type Damage = removed | emptied | last_byte_changed | every_byte_changed

pub fn path_of(info: TableInfo) -> Path { "farm/tables/{info.file_name()}" }

pub fn damage_table(info: TableInfo, damage: Damage) {
  path = path_of(info)
  var contents = io.read(path)
  match damage {
    :removed => return io.remove(path)
    :emptied => contents.clear()
    :last_byte_changed => contents[contents.size - 1] ^= 1
    :every_byte_changed => for edit byte in contents { byte ^= 1 }
  }

  io.save(path, contents)
}
