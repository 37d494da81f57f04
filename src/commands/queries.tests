// Queries that have a row for each point, and how they are explained.
import server/scenarios { run_command }
import ../main { printed, refused, with_store }
import ./samples { half_hour, morning, patchy, warsaw }

test "a query fills its edges from readings outside the period" with scenarios {
  with_store(morning, () => {
    columns = "'humidity | linear 10m' 'mean = humidity | hold 30m | avg 10m' 'vent | hold 65m'"
    expect run_command("query farm {half_hour} {columns}") == printed([
      "time,humidity,humidity_label,mean,mean_label,vent,vent_label",
      "2027-01-07T06:00:00Z,87,filled,,unknown,20,filled",
      "2027-01-07T06:05:00Z,89.5,filled,87,filled,20,filled",
      "2027-01-07T06:10:00Z,92,measured,90,filled,,unknown",
      "2027-01-07T06:15:00Z,,unknown,92,filled,60,filled",
      "2027-01-07T06:20:00Z,,unknown,92,filled,60,filled",
      "2027-01-07T06:25:00Z,,unknown,92,filled,60,filled",
    ])
  })
}

// Filtering first would drop the 86 and the 88, and leave nothing to interpolate from.
test "a filter sees the filled values" with scenarios {
  with_store(morning, () => {
    expect run_command("query farm {half_hour} 'rh = humidity | linear 10m' --where 'rh>89'")
      == printed([
        "time,rh,rh_label",
        "2027-01-07T06:05:00Z,89.5,filled",
        "2027-01-07T06:10:00Z,92,measured",
      ])
  })
}

test "an average that only just reaches a second point is accepted" with scenarios {
  with_store(patchy, () => {
    period = "--from 2027-01-07T06:00 --to 2027-01-07T07:00 --every 15m"
    columns = "rh co2 'back = rh | avg 16m' 'mid = rh | avg 30m centered'"
    expect run_command("query {warsaw} {period} {columns}") == printed([
      "time,rh,rh_label,co2,co2_label,back,back_label,mid,mid_label",
      "2027-01-07T06:00:00+01:00,80,measured,17.5,measured,,unknown,,unknown",
      "2027-01-07T06:15:00+01:00,95,measured,0.125,measured,87.5,measured,90.666667,measured",
      "2027-01-07T06:30:00+01:00,97,measured,1200.125,measured,96,measured,97,measured",
      "2027-01-07T06:45:00+01:00,99,measured,1.2,measured,98,measured,94.666667,measured",
    ])
  })
}

test "the grid stays regular through the night when the clocks go back" with scenarios {
  with_store(morning, () => {
    night = "time;series;value\n2026-10-25 01:00;wilgotność;80,5\n2026-10-25 03:00;wilgotność;83,5"
    expect run_command("add farm", input: night)
      == refused(1, "line 2: 2026-10-25 01:00 needs an offset such as Z or +01:00, or else --zone")
    expect run_command("add farm --zone Europe/Warsaw", input: night)
      == printed(["added 2 readings"])
    period = "--zone Europe/Warsaw --from 2026-10-25T01:30 --to 2026-10-25T04:00 --every 1h"
    expect run_command("query farm {period} 'rh = wilgotność | linear 3h'") == printed([
      "time,rh,rh_label",
      "2026-10-25T02:00:00+02:00,81.5,filled",
      "2026-10-25T02:00:00+01:00,82.5,filled",
      "2026-10-25T03:00:00+01:00,83.5,measured",
    ])
  })
}

test "a daily grid is aligned to UTC, whatever the zone" with scenarios {
  with_store(morning, () => {
    request =
      "farm --zone Europe/Warsaw --from 2027-01-07 --to 2027-01-09 --every 1d 'vent | hold 1d'"
    expect run_command("query {request}") == printed([
      "time,vent,vent_label",
      "2027-01-07T01:00:00+01:00,,unknown",
      "2027-01-08T01:00:00+01:00,60,filled",
    ])
    expect run_command("explain {request}").stdout.contains(
      "  hold 24h0m0s: needs readings from 2027-01-06T01:00:00+01:00 to 2027-01-08T01:00:00+01:00\n"
    )
  })
}

test "a period with no points prints just the header" with scenarios {
  with_store(morning, () => {
    request = "farm --from 2027-01-07T06:01Z --to 2027-01-07T06:04Z --every 5m 'vent | hold 6h'"
    expect run_command("query {request}") == printed(["time,vent,vent_label"])
    expect run_command("explain {request}")
      == printed(["the period has no points, so nothing is read"])
  })
}

test "explain works backward from the output" with scenarios {
  with_store(morning, () => {
    columns = "'rh = humidity | keep > 0 | linear 10m | avg 15m | avg 10m centered' vent"
    filters = "--where 'rh > 89' --where 'vent > 60'"
    expect run_command("explain farm {half_hour} {columns} {filters}") == printed([
      "every 5m0s: 6 points from 2027-01-07T06:00:00Z to 2027-01-07T06:25:00Z",
      "rh",
      "  where > 89: stays after the filling and averaging",
      "  avg of 1 before and 1 after: needs 8 points from 2027-01-07T05:55:00Z to 2027-01-07T06:30:00Z",
      "  avg of 2 before and 0 after: needs 10 points from 2027-01-07T05:45:00Z to 2027-01-07T06:30:00Z",
      "  linear 10m0s: needs readings from 2027-01-07T05:35:00.000001Z to 2027-01-07T06:39:59.999999Z",
      "  keep > 0",
      "  scan humidity: at most 1 of 1 table",
      "vent",
      "  where > 60: also applied in the scan, as nothing is filled or averaged",
      "  no filling: needs readings from 2027-01-07T06:00:00Z to 2027-01-07T06:25:00Z",
      "  keep > 60",
      "  scan vent: at most 0 of 1 table",
    ])
  })
}

test "a plan can reach past both ends of the calendar" with scenarios {
  with_store(morning, () => {
    period = "--from 0000-01-01T00:00Z --to 9999-12-31T00:00Z --every 3000y"
    column = "'humidity | linear 10000y | avg 9000y centered'"
    expect run_command("explain farm {period} {column}").stdout
      .contains("needs readings from before the year 0 to after the year 9999")
    expect run_command("query farm {period} {column}").stdout.count("unknown") == 3
  })
}

test "a query needs a period and a column" with scenarios {
  with_store(morning, () => {
    expect run_command(each("query farm vent", "query farm {half_hour}")).exit_code == 2
  })
}

test "a mistyped series is an error, and not a gap" with scenarios {
  with_store(morning, () => {
    expect run_command("query farm {half_hour} humdity")
      == refused(1, "the store has no series named humdity")
  })
}

test "an average of one point is refused" with scenarios {
  with_store(patchy, () => {
    period = "--from 2027-01-07T07:00 --to 2027-01-07T09:00 --every 1h {each("", "--by hour")}"
    column = "rh | hold 1h | {each("avg 1h", "avg 119m centered", "avg 3h | avg 1m")}"
    expect run_command("{each("query", "explain")} {warsaw} {period} '{column}'") == refused(
      1,
      "in '{column}': an avg would cover just one point of the grid. Use a smaller --every, or summarize with --by in its place",
    )
  })
}

// There's no store named shed. With a real one, a damaged copy of these arguments that's just
// within the limit would set off a query of trillions of points.
test "a query with more points than can be counted is refused" with scenarios {
  with_store(morning, () => {
    too_many = "that's too many points. Use a longer step for --every"
    (from, column, message) = each(
      ("0000", "vent", too_many),
      ("1000", "vent | avg 2000y", too_many),
      ("2026", "vent | avg 2000y | avg 2000y centered", too_many),
      ("2026", "vent | avg 9000y", "in 'vent | avg 9000y': {too_many}"),
      ("2026", "vent | avg 9000y centered", "in 'vent | avg 9000y centered': {too_many}"),
    )
    period = "--from {from}-01-01T00:00Z --to 2500-01-01T00:00Z --every 1us"
    expect run_command("{each("query", "explain")} shed {period} '{column}'") == refused(1, message)
  })
}
