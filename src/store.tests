import system { FakeDisk }
import tasks
import ./readings { Value }
import ./sample_stores { Damage, damage_table, path_of }

with Fs, Disk, FileInfo, FileControl = FakeDisk.new()

type Sensor = air | compost
type FewTimes = Int where 0 <= it < 30

fn readings_of(entries: [(Sensor, FewTimes, Value)]) -> NewReadings {
  var incoming: NewReadings = Map()
  for (sensor, time, value) in entries {
    incoming.get_or_insert(sensor.name, []).push(Reading { time, value })
  }

  incoming
}

fn Snapshot.all_of(self, sensor: Sensor) -> List<Reading> {
  infos = @catalog.series.get(sensor.name) else return []
  infos.flat_map(info => @read(info))
}

test "the store agrees with a plain map" (files: List<List<(Sensor, FewTimes, Value)>>) {
  create("farm")
  var model = Map<(Sensor, Int), Value>()
  for entries in files {
    add("farm", readings_of(entries), capacity: 4)
    for (sensor, time, value) in entries { model[(sensor, time)] = value }
  }

  snapshot = open("farm")
  for sensor in Sensor.all {
    var expected = List<Reading>()
    for time in 0..30 {
      if model.get((sensor, time)) is some(value) { expected.push(Reading { time, value }) }
    }

    expect snapshot.all_of(sensor) == expected
  }

  // No table is left over, too large, or needlessly small.
  lists = snapshot.catalog.series.values()
  expect io.list_names("farm/tables").size == lists.sum(list => list.size)
  expect lists.all(
    list => list.all(each => each.count <= 4 and (each.count >= 2 or list.size == 1))
  )
}

test "a snapshot keeps its tables, and doesn't hold up a writer" {
  create("farm")
  add("farm", readings_of([(:air, 1, 10)]))
  if true {
    snapshot = open("farm")
    add("farm", readings_of([(:air, 1, 20)]))
    expect snapshot.all_of(:air) == [Reading { time: 1, value: 10 }]
  }

  add("farm", readings_of([(:compost, 1, 30)]))
  expect io.list_names("farm/tables") == ["00000002.table", "00000003.table"]
}

test "tables aren't given up when their catalog is lost" {
  create("farm")
  add("farm", readings_of([(:air, 1, 10)]))
  io.remove("farm/catalog")
  expect add("farm", readings_of([(:air, 2, 20)])) fails StoreError.damaged("catalog")
  expect create("farm") fails StoreError.not_empty
  expect io.list_names("farm/tables") == ["00000001.table"]
}

test "a power cut leaves all of a file or none, and all of one that was acknowledged" {
  create("farm")
  add("farm", readings_of([(:air, 1, 10), (:air, 5, 50), (:air, 9, 90)]), capacity: 2)
  Disk.power_loss_after = each(0..24)
  var is_acknowledged = true
  add("farm", readings_of([(:air, 3, 30), (:compost, 1, 11)]), capacity: 2) catch _ {
    is_acknowledged = false
  }

  Disk.restart(each(0..10))
  snapshot = open("farm")
  values = (snapshot.all_of(:air) + snapshot.all_of(:compost)).map(reading => reading.value)
  expect values == [10, 30, 50, 90, 11] or (values == [10, 50, 90] and not is_acknowledged)
}

test "a lost folder of tables is damage" {
  create("farm")
  io.remove("farm/tables")
  expect add("farm", readings_of([(:air, 1, 10)])) fails StoreError.damaged("tables")
}

test "a series with no readings isn't listed" {
  create("farm")
  add("farm", Map.of_pairs([("air", List<Reading>())]))
  expect open("farm").catalog.series.is_empty()
}

// A slow init could otherwise save its empty catalog over the other logger's readings.
test "loggers that each make the store and then add to it lose nothing" {
  simulate(only: [], () => {
    _ = tasks.map(Sensor.all, sensor => {
      create("farm")
      add("farm", readings_of([(sensor, 1, 10)]))
    })
  })

  snapshot = open("farm")
  expect Sensor.all.all(sensor => snapshot.all_of(sensor) == [Reading { time: 1, value: 10 }])
}

test "a file that's too large for the disk doesn't keep a small one out" {
  create("farm")
  add("farm", readings_of([(:air, 0, 10)]), capacity: 2)
  Fs.free_bytes = 200
  large = List.filled_by(1000, time => Reading { time, value: 10 })
  expect add("farm", Map.of_pairs([("compost", large)]), capacity: 2) fails io.Error {
    reason: :full,
    ..,
  }

  add("farm", readings_of([(:air, 1, 20)]), capacity: 2)
  expect open("farm").all_of(:air).map(reading => reading.value) == [10, 20]
}

type FewBytes = Int where 0 <= it < 300
type FewChanges = Int where 0 <= it < 30
type Mishap = low_space(FewBytes) | failed_change(FewChanges) | power_cut(FewChanges) | slow_reader

fn add_despite(mishap: Mishap, take incoming: NewReadings) {
  _reader = if mishap is :slow_reader { some(open("farm")) } else { none }
  match mishap {
    :low_space(bytes) => Fs.free_bytes = bytes
    :failed_change(after) => Fs.failing_changes = [after]
    :power_cut(after) => Disk.power_loss_after = after
    :slow_reader => {}
  }

  add("farm", incoming, capacity: 2) catch io.Error(_) {}
  if mishap is :power_cut(after) { Disk.restart(after) }
  Disk.power_loss_after = -1
  Fs.failing_changes = []
  Fs.free_bytes = 1_000_000
}

fn all_readings() -> List<List<Reading>> {
  snapshot = open("farm")
  Sensor.all.map(sensor => snapshot.all_of(sensor))
}

test "whatever came before, an add that finds the disk full frees every unused file and no other" (
  history: List<(Mishap, List<(Sensor, FewTimes, Value)>)>,
  room: FewBytes,
  seed: u8,
) {
  create("farm")
  for (mishap, entries) in history { add_despite(mishap, readings_of(entries)) }
  before = all_readings()

  Fs.free_bytes = room
  large = List.filled_by(200, time => Reading { time, value: 10 })
  expect add("farm", Map.of_pairs([("air", large)]), capacity: 20) fails io.Error {
    reason: :full,
    ..,
  }

  listed = open("farm").catalog.series.values().flat_map(list => list.map(each => each.file_name()))
  expect io.list_names("farm/tables") == listed.sorted()
  expect all_readings() == before

  // The catalog that a power cut leaves has to be the one whose tables were kept.
  Disk.restart(seed)
  expect all_readings() == before
}

test "a file that's refused for one series leaves no table of another behind" {
  create("farm")
  add("farm", readings_of([(:air, 1, 10), (:compost, 1, 20)]))
  io.remove("farm/tables/00000002.table")
  expect add("farm", readings_of([(:air, 2, 11), (:compost, 1, 21)])) fails StoreError.damaged(
    "tables/00000002.table"
  )
  expect io.list_names("farm/tables") == ["00000001.table"]
}

type Entries = List<(Sensor, FewTimes, Value)> where 1 <= it.size <= 4
type Event = add(Entries) | damage(Sensor, u8, Damage)
data DamagedTable { sensor: Sensor, info: TableInfo, good_copy: List<u8> }

fn all_files() -> Map<Text, List<u8>> {
  var files = Map.of(io.list_names("farm/tables"), name => (name, io.read("farm/tables/{name}")))
  files["catalog"] = io.read("farm/catalog")
  files
}

test "damage keeps out only the files with a reading in its times, and can be mended" (
  events: List<Event>,
) {
  // Each series starts with three tables, which have room before, inside, between and after them.
  var accepted = List<(Sensor, FewTimes, Value)>(), damaged = List<DamagedTable>()
  for time in [4, 6, 13, 15, 22, 24] { accepted.append([(:air, time, 1), (:compost, time, 2)]) }
  create("farm")
  add("farm", readings_of(accepted), capacity: 2)

  for event in events {
    match event {
      :damage(sensor, position, damage) => {
        current = open("farm")
        infos = current.catalog.series[sensor.name]
        victim = infos[Int(position) % infos.size]
        if damaged.any(table => table.info == victim) { continue }
        damaged.push(DamagedTable { sensor, info: victim, good_copy: io.read(path_of(victim)) })
        damage_table(victim, damage)
      }
      :add(entries) => {
        is_refused = damaged.any(table => entries.any(((sensor, time, _)) => {
          sensor == table.sensor and table.info.first <= time <= table.info.last
        }))

        if is_refused {
          before = all_files()
          expect add("farm", readings_of(entries), capacity: 2) fails StoreError.damaged(_)
          expect all_files() == before
        } else {
          add("farm", readings_of(entries), capacity: 2)
          accepted.extend(entries)
        }
      }
    }
  }

  snapshot = open("farm")
  for table in damaged {
    expect snapshot.catalog.series[table.sensor.name].has(table.info)
    expect snapshot.read(table.info) fails StoreError.damaged(_)
    io.save(path_of(table.info), table.good_copy)
  }

  for sensor in Sensor.all {
    var latest = Map<Int, Reading>()
    for (logger, time, value) in accepted {
      if logger == sensor { latest[time] = Reading { time, value } }
    }

    expect snapshot.all_of(sensor) == latest.values().sorted_by(reading => reading.time)
  }
}
