// What each command does with a damaged store.
import server/scenarios { CommandResult, read_file_bytes, remove_file, run_command, write_file }
import ../catalog
import ../main { printed, refused, with_store }
import ../tables
import ./samples { correction, half_hour, morning }

type Flaw = swapped | overlapping | backward | no_tables | id_not_issued

// Runs a test's commands beside a store that has lost the vent's table, and a file with vent
// readings on both sides of it.
pub fn with_lost_vent(scene: fn()) {
  with_store(morning, () => {
    remove_file("farm/tables/00000002.table")
    write_file("around.csv", "{correction}\n2027-01-07T04:00Z,vent,5\n2027-01-07T07:00Z,vent,7\n")
    scene()
  })
}

pub fn vent_at(hour: Str) -> Text {
  "query farm --from 2027-01-07T{hour}:00Z --to 2027-01-07T{hour}:01Z --every 1m vent"
}

test "damage is reported, and never built on" with scenarios {
  with_store(morning, () => {
    vent = read_file_bytes("farm/tables/00000002.table") else panic("vent has the second table")
    write_file("farm/tables/00000001.table", vent)
    remove_file("farm/tables/00000002.table")
    expect run_command("check farm") == refused(
      3,
      [
        "the store's tables/00000001.table is damaged or missing: it has humidity from 2027-01-07T05:58:00Z to 2027-01-07T06:40:00Z",
        "the store's tables/00000002.table is damaged or missing: it has vent from 2027-01-07T05:00:00Z to 2027-01-07T06:12:00Z",
      ].join("\ngapfill: "),
    )
    expect run_command("add farm correction.csv")
      == refused(3, "the store's tables/00000001.table is damaged or missing")
    expect run_command("query farm {half_hour} vent") == CommandResult {
      ..refused(3, "the store's tables/00000002.table is damaged or missing"),
      stdout: "time,vent,vent_label\n",
    }

    write_file("farm/catalog", "")
    expect run_command("list farm") == refused(3, "the store's catalog is damaged or missing")
  })
}

// Each of these catalogs has a good checksum, as it would if a faulty release had written it.
test "a catalog that can't be right is damage" with scenarios {
  with_store(morning, () => {
    var contents = catalog.decode(read_file_bytes("farm/catalog") else [])
      else panic("the catalog was just written")
    (vent, humidity) = (contents.series["vent"][0], contents.series["humidity"][0])
    after_vent = tables.TableInfo { ..humidity, first: vent.last + 1 }
    contents.series["vent"] = match each(Flaw.all) {
      :swapped => [after_vent, vent]
      :overlapping => [vent, tables.TableInfo { ..humidity, first: vent.last }]
      :backward => [tables.TableInfo { ..vent, first: vent.last + 1 }]
      :no_tables => []
      :id_not_issued => [tables.TableInfo { ..vent, id: contents.next_id }]
    }

    write_file("farm/catalog", contents.encode())
    command = each("check farm", "list farm", "query farm {half_hour} vent", "add farm later.csv")
    expect run_command(command) == refused(3, "the store's catalog is damaged or missing")
  })
}

test "a lost table doesn't stop its series' logging, and a copy of it mends the store"
    with scenarios {
  with_store(morning, () => {
    vent = read_file_bytes("farm/tables/00000002.table") else panic("vent has the second table")
    remove_file("farm/tables/00000002.table")
    rows = "2030-01-01T00:00Z,humidity,70\n2030-01-01T00:00Z,vent,30\n"
    expect run_command("add farm", input: "time,series,value\n{rows}")
      == printed(["added 2 readings"])
    new_year = "--from 2030-01-01T00:00Z --to 2030-01-01T01:00Z --every 1h"
    expect run_command("query farm {new_year} humidity 'vent | hold 5y'") == printed([
      "time,humidity,humidity_label,vent,vent_label",
      "2030-01-01T00:00:00Z,70,measured,30,measured",
    ])

    lost = "the store's tables/00000002.table is damaged or missing"
    across =
      "query farm --from 2029-12-31T23:00Z --to 2030-01-01T01:00Z --every 1h 'vent | hold 5y'"
    expect run_command(across)
      == CommandResult { ..refused(3, lost), stdout: "time,vent,vent_label\n" }
    expect run_command("check farm")
      == refused(3, "{lost}: it has vent from 2027-01-07T05:00:00Z to 2027-01-07T06:12:00Z")

    write_file("farm/tables/00000002.table", vent)
    expect run_command("check farm") == printed(["ok"])
    expect run_command(across) == printed([
      "time,vent,vent_label",
      "2029-12-31T23:00:00Z,60,filled",
      "2030-01-01T00:00:00Z,30,measured",
    ])
  })
}

test "readings are added on both sides of a lost table" with scenarios {
  with_lost_vent(() => {
    expect run_command("add farm around.csv") == printed(["added 4 readings"])
    (hour, value) = each(("04", 5), ("07", 7))
    expect run_command(vent_at(hour))
      == printed(["time,vent,vent_label", "2027-01-07T{hour}:00:00Z,{value},measured"])
  })
}
