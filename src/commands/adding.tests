// Making a store and adding files to it.
import server/scenarios { CommandResult, read_file_bytes, run_command, write_file }
import ../main { printed, refused, with_store }
import ./samples { correction, morning, patchy, warsaw }

test "readings are added and corrected, and a second init keeps them" with scenarios {
  with_store(morning, () => {
    expect run_command("add farm", input: correction) == printed(["added 2 readings"])
    expect run_command("init farm") == CommandResult {}
    expect run_command("check farm") == printed(["ok"])
    expect run_command("list farm") == printed([
      "series,readings,first,last,lowest,highest",
      "co2,1,2027-01-07T06:11:00Z,2027-01-07T06:11:00Z,900,900",
      "humidity,4,2027-01-07T05:58:00Z,2027-01-07T06:40:00Z,80,93",
      "vent,2,2027-01-07T05:00:00Z,2027-01-07T06:12:00Z,20,60",
    ])
  })
}

test "the later of two rows wins, both are counted, and case matters in a name" with scenarios {
  with_store(morning, () => {
    rows = "2027-01-07T06:00:00Z,Vent,2\n2027-01-07T07:00:00+01:00,Vent,1"
    expect run_command("add farm", input: "time,series,value\n{rows}")
      == printed(["added 2 readings"])
    expect run_command("list farm") == printed([
      "series,readings,first,last,lowest,highest",
      "Vent,1,2027-01-07T06:00:00Z,2027-01-07T06:00:00Z,1,1",
      "humidity,4,2027-01-07T05:58:00Z,2027-01-07T06:40:00Z,80,92",
      "vent,2,2027-01-07T05:00:00Z,2027-01-07T06:12:00Z,20,60",
    ])
  })
}

test "a mistyped folder doesn't become a store" with scenarios {
  with_store(morning, () => {
    expect run_command("add {each("fram", ".")} later.csv")
      == refused(2, "there's no store in that folder. To make one, run gapfill init")
  })
}

test "a file with one bad line adds nothing" with scenarios {
  with_store(morning, () => {
    before = run_command("list farm")
    expect run_command("add farm", input: "{correction}\n2027-01-07T06:12:00Z,co2,high")
      == refused(1, "line 4: 'high' isn't a number")
    expect run_command("list farm") == before
  })
}

test "a row that's cut short in its time doesn't replace another reading" with scenarios {
  with_store(patchy, () => {
    before = read_file_bytes("farm/catalog")
    cut = "series,value,time\nrh,70,2027-01-07T06:30\nrh,95,2027-01-07T06"
    write_file("cut.csv", cut)
    expect run_command("add {warsaw} {each("cut.csv", "-")}", input: cut) == refused(
      1,
      "line 3: the last row may have been cut short, so it needs a line break after it",
    )
    expect read_file_bytes("farm/catalog") == before
    expect run_command("add {warsaw}", input: "{cut}:45\n") == printed(["added 2 readings"])
  })
}

test "a thousands mark isn't read as a decimal mark" with scenarios {
  with_store(patchy, () => {
    before = read_file_bytes("farm/catalog")
    co2 = "time;series;value\n2027-01-07 06:00;co2;980\n2027-01-07 06:15;co2;1.200\n"
    expect run_command("add {warsaw}", input: co2) == refused(
      1,
      "line 3: the point in 1.200 could be a thousands mark. Use a decimal comma, or drop the mark",
    )
    expect read_file_bytes("farm/catalog") == before
  })
}
