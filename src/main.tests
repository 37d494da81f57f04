// Runs the real main on a simulated machine. The tests in commands/ use these helpers too.
import server/scenarios { CommandResult, run_command, write_file }
import ./commands/samples {
  Sample, airing, cellar, correction, later, log, morning, patchy, vent_fields, warsaw, wet,
}

// Runs a test's commands beside a store named farm, which has the sample's readings.
pub fn with_store(sample: Sample, scene: fn()) {
  files = [("correction.csv", correction), ("later.csv", later)]
  scenarios.run(main, autostart: false, files: files.map(x => (x.0, x.1.bytes)), () => {
    expect run_command("init farm") == CommandResult {}
    expect run_command("add farm {sample.options}", input: sample.csv)
      == printed(["added {sample.readings} readings"])
    scene()
  })
}

pub fn printed(lines: [Str]) -> CommandResult { CommandResult { stdout: lines.join("\n") + "\n" } }

pub fn refused(exit_code: Int, message: Str) -> CommandResult {
  CommandResult { exit_code, stderr: "gapfill: {message}\n" }
}

const rh = "'rh = humidity | keep > 0 | linear 30m'"
const wet_fields = "time,points,rh_min,rh_mean,rh_max,rh_label,rh_unknown,wet,wet_label"

test "a gap blanks a span's figures and its counts" with scenarios {
  with_store(log, () => {
    period = "--from 2027-01-07T06:00 --to 2027-01-07T09:00 --every 15m --by hour"
    expect run_command("query {warsaw} {period} {wet} {rh}") == printed([
      wet_fields,
      "2027-01-07T06:00:00+01:00,4,88,90.5,93,measured,0,2,measured",
      "2027-01-07T07:00:00+01:00,4,,,,unknown,1,,unknown",
      "2027-01-07T08:00:00+01:00,4,,,,unknown,1,,unknown",
    ])
  })
}

test "--need allows a gap, and then the span is filled" with scenarios {
  with_store(log, () => {
    period = "--from 2027-01-07T06:20 --to 2027-01-07T08:01 --every 15m --by hour"
    expect run_command("query {warsaw} {period} --need 75% {wet} {rh}") == printed([
      wet_fields,
      "2027-01-07T07:00:00+01:00,4,89,92,95,filled,1,2,filled",
      "2027-01-07T08:00:00+01:00,4,86,89,92,filled,1,1,filled",
    ])
  })
}

test "a day can have 25 hours, and each column has its own label" with scenarios {
  with_store(log, () => {
    period = "--from 2026-10-24 --to 2026-10-27 --every 1h --by day"
    columns = "--count 'open = vent >= 50' 'vent | hold 30d' {rh}"
    expect run_command("query {warsaw} {period} {columns}") == printed([
      "{vent_fields},rh_min,rh_mean,rh_max,rh_label,rh_unknown,open,open_label",
      "2026-10-24T00:00:00+02:00,24,20,20,20,filled,0,,,,unknown,24,0,filled",
      "2026-10-25T00:00:00+02:00,25,20,53.6,60,filled,0,,,,unknown,25,21,filled",
      "2026-10-26T00:00:00+01:00,24,10,22.5,60,filled,0,,,,unknown,24,6,filled",
    ])
  })
}

test "a span with no points has a row, and the repeated hour has two" with scenarios {
  with_store(log, () => {
    period = "--from 2026-10-25T01:00 --to 2026-10-25T04:00 --every 2h --by hour"
    expect run_command("query {warsaw} {period} 'vent | hold 30d'") == printed([
      vent_fields,
      "2026-10-25T01:00:00+02:00,0,,,,unknown,0",
      "2026-10-25T02:00:00+02:00,1,20,20,20,filled,0",
      "2026-10-25T02:00:00+01:00,0,,,,unknown,0",
      "2026-10-25T03:00:00+01:00,1,60,60,60,filled,0",
    ])
  })
}

test "a week that starts in the period is covered whole" with scenarios {
  with_store(log, () => {
    period = "--from 2026-10-15 --to 2026-10-27 --every 1h --by week"
    expect run_command("query {warsaw} {period} --need 50% 'vent | hold 30d'") == printed([
      vent_fields,
      "2026-10-19T00:00:00+02:00,169,20,26.315789,60,filled,36",
      "2026-10-26T00:00:00+01:00,168,10,11.785714,60,filled,0",
    ])
  })
}

test "a period in which no span starts prints just the header" with scenarios {
  with_store(log, () => {
    period = "--from 2026-10-02 --to 2026-11-01 --every 1h --by month"
    expect run_command("query {warsaw} {period} vent") == printed([vent_fields])
  })
}

test "a span can end after the year 9999" with scenarios {
  with_store(log, () => {
    period = "--from 9999-12-31T00:00Z --to 9999-12-31T23:30Z --every 1h --by month"
    expect run_command("query {warsaw} {period} 'vent | hold 9000y'")
      == printed([vent_fields, "9999-12-31T23:00:00Z,744,10,10,10,filled,0"])
  })
}

test "explain shows the spans, and what covers them" with scenarios {
  with_store(log, () => {
    period = "--from 2027-01-07T06:20 --to 2027-01-07T08:01 --every 15m --by hour"
    expect run_command("explain {warsaw} {period} --need 75% {wet} {rh}") == printed([
      "by hour: 2 spans from 2027-01-07T07:00:00+01:00 to 2027-01-07T09:00:00+01:00",
      "  need 75% of a span's points",
      "  count wet = rh > 90",
      "every 15m0s: 8 points from 2027-01-07T07:00:00+01:00 to 2027-01-07T08:45:00+01:00",
      "rh",
      "  linear 30m0s: needs readings from 2027-01-07T06:30:00.000001+01:00 to 2027-01-07T09:14:59.999999+01:00",
      "  keep > 0",
      "  scan humidity: at most 1 of 1 table",
    ])
  })
}

test "explain says when a summary reads nothing" with scenarios {
  with_store(log, () => {
    request = "{warsaw} --from 2027-01-07T06:00 --to 2027-01-07T06:01 --every 1d vent"
    expect run_command("explain {request} --by day")
      == printed(["no day starts in the period, so nothing is read"])
    expect run_command("explain {request} --by hour") == printed([
      "by hour: 1 span from 2027-01-07T06:00:00+01:00 to 2027-01-07T07:00:00+01:00",
      "  need 100% of a span's points",
      "the spans have no points, so nothing is read",
    ])
  })
}

const one_day = "--from 2027-01-07 --to 2027-01-08 --every 15m"

test "a summary that's wrongly asked for is refused" with scenarios {
  with_store(log, () => {
    use_while = "--where can't be used with --by. To summarize only some points, use --while"
    (options, message) = each(
      ("--by year", "--by takes hour, day, week or month, and not 'year'"),
      ("--by day --need 0%", "--need takes a whole percentage from 1% to 100%, and not '0%'"),
      ("--need 100%", "--need can only be used with --by"),
      ("--count 'wet = rh > 90'", "--count can only be used with --by"),
      (
        "--by day --count 'wet = co2 > 9'",
        "in 'wet = co2 > 9': the query has no column named 'co2'",
      ),
      ("--by day --where 'rh > 90'", use_while),
      ("--by day --while 'rh > 80' --where 'rh > 90'", use_while),
      ("--while 'rh > 90'", "--while can only be used with --by"),
      ("--while 'rh > 80' --where 'rh > 90'", "--while can only be used with --by"),
      ("--by day --while rh", "in 'rh': expected <, <=, =, !=, >= or >, and then a number"),
      ("--by day --while 'rh > x'", "in 'rh > x': 'x' isn't a number"),
      ("--by day --while 'vent > 9'", "in 'vent > 9': the query has no column named 'vent'"),
      ("--by day {wet} --while 'wet > 0'", "in 'wet > 0': the query has no column named 'wet'"),
      ("--by day rh=vent", "two columns are named rh_min. To rename one, begin it with NAME ="),
    )
    expect run_command("{each("query", "explain")} {warsaw} {one_day} {options} {rh}")
      == refused(1, message)
  })
}

const two_hours = "{warsaw} --from 2027-01-07T06:00 --to 2027-01-07T08:00 --every 15m --by hour"
const three_hours = "{warsaw} --from 2027-01-07T06:00 --to 2027-01-07T09:00 --every 15m --by hour"
const while_open = "--while 'vent >= 50'"
const rh_and_vent = "'rh = humidity | linear 30m' 'vent | hold 6h'"

test "--while leaves points out of every field, and a span with none left has a row"
    with scenarios {
  with_store(airing, () => {
    expect run_command("query {three_hours} {while_open} {wet} {rh_and_vent}") == printed([
      "time,points,rh_min,rh_mean,rh_max,rh_label,rh_unknown,vent_min,vent_mean,vent_max,vent_label,vent_unknown,wet,wet_label",
      "2027-01-07T06:00:00+01:00,3,90,91.333333,93,measured,0,60,60,60,filled,0,2,measured",
      "2027-01-07T07:00:00+01:00,3,89,92,95,filled,0,50,56.666667,60,filled,0,2,filled",
      "2027-01-07T08:00:00+01:00,0,,,,unknown,0,,,,unknown,0,,unknown",
    ])
  })
}

test "a point has to pass every --while, in either order" with scenarios {
  with_store(airing, () => {
    whiles = each("{while_open} --while 'rh < 93'", "--while 'rh < 93' {while_open}")
    expect run_command("query {two_hours} {whiles} {rh_and_vent}") == printed([
      "time,points,rh_min,rh_mean,rh_max,rh_label,rh_unknown,vent_min,vent_mean,vent_max,vent_label,vent_unknown",
      "2027-01-07T06:00:00+01:00,2,90,90.5,91,measured,0,60,60,60,filled,0",
      "2027-01-07T07:00:00+01:00,2,89,90.5,92,filled,0,60,60,60,filled,0",
    ])
  })
}

test "--need is a share of the points that remain" with scenarios {
  with_store(airing, () => {
    request = "{two_hours} {while_open} 'temp = temperature' 'vent | hold 6h'"
    expect run_command("query {request} --need 66%") == printed([
      "time,points,temp_min,temp_mean,temp_max,temp_label,temp_unknown,vent_min,vent_mean,vent_max,vent_label,vent_unknown",
      "2027-01-07T06:00:00+01:00,3,17.5,18,18.5,filled,1,60,60,60,filled,0",
      "2027-01-07T07:00:00+01:00,3,17,17.5,18,measured,0,50,56.666667,60,filled,0",
    ])
    expect run_command("query {request} --need 75%") == printed([
      "time,points,temp_min,temp_mean,temp_max,temp_label,temp_unknown,vent_min,vent_mean,vent_max,vent_label,vent_unknown",
      "2027-01-07T06:00:00+01:00,3,,,,unknown,1,60,60,60,filled,0",
      "2027-01-07T07:00:00+01:00,3,17,17.5,18,measured,0,50,56.666667,60,filled,0",
    ])
  })
}

test "--while comes after the filling and averaging" with scenarios {
  with_store(airing, () => {
    column = "'rh = humidity | linear 30m | avg 30m'"
    expect run_command("query {three_hours} --while 'rh > 90' {column}") == printed([
      "time,points,rh_min,rh_mean,rh_max,rh_label,rh_unknown",
      "2027-01-07T06:00:00+01:00,2,91.5,91.75,92,measured,0",
      "2027-01-07T07:00:00+01:00,3,90.5,92.833333,94.5,filled,0",
      "2027-01-07T08:00:00+01:00,0,,,,unknown,0",
    ])
  })
}

// The vent is only known at 06:15, 06:30, 07:30 and 07:45.
test "an unknown value neither passes nor fails a --while, even one with !=" with scenarios {
  with_store(airing, () => {
    expect run_command("query {two_hours} --while 'vent != 20' 'vent | hold 20m'") == printed([
      vent_fields,
      "2027-01-07T06:00:00+01:00,4,,,,unknown,2",
      "2027-01-07T07:00:00+01:00,3,,,,unknown,2",
    ])
  })
}

test "a --while that every point passes changes nothing, even beside gaps" with scenarios {
  with_store(airing, () => {
    request = "{three_hours} --need 75% {wet} {rh_and_vent} temperature"
    unfiltered = run_command("query {request}")
    expect unfiltered.stdout.lines().size == 4
    expect run_command("query {request} --while 'vent >= 20'") == unfiltered
  })
}

test "explain shows each --while, and where it's applied" with scenarios {
  with_store(airing, () => {
    request = "{two_hours} {while_open} --while 'temp>19' 'temp = temperature' 'vent | hold 6h'"
    expect run_command("explain {request}") == printed([
      "by hour: 2 spans from 2027-01-07T06:00:00+01:00 to 2027-01-07T08:00:00+01:00",
      "  while vent >= 50",
      "  while temp > 19",
      "  need 100% of a span's points",
      "every 15m0s: 8 points from 2027-01-07T06:00:00+01:00 to 2027-01-07T07:45:00+01:00",
      "temp",
      "  while > 19: stays after the filling and averaging",
      "  no filling: needs readings from 2027-01-07T06:00:00+01:00 to 2027-01-07T07:45:00+01:00",
      "  scan temperature: at most 1 of 1 table",
      "vent",
      "  while >= 50: stays after the filling and averaging",
      "  hold 6h0m0s: needs readings from 2027-01-07T00:00:00+01:00 to 2027-01-07T07:45:00+01:00",
      "  scan vent: at most 1 of 1 table",
    ])
  })
}

test "explain shows a --while even if the spans have no points" with scenarios {
  with_store(airing, () => {
    period = "--from 2027-01-07T06:00 --to 2027-01-07T06:01 --every 1d --by hour"
    expect run_command("explain {warsaw} {period} {while_open} vent") == printed([
      "by hour: 1 span from 2027-01-07T06:00:00+01:00 to 2027-01-07T07:00:00+01:00",
      "  while vent >= 50",
      "  need 100% of a span's points",
      "the spans have no points, so nothing is read",
    ])
  })
}

test "a dead vent logger doesn't look like a shut vent" with scenarios {
  with_store(morning, () => {
    hour = "--from 2027-01-07T06:00Z --to 2027-01-07T07:00Z --every 1m --by hour"
    (column, unknown) = each(("vent | hold 10m", 49), ("vent", 59))
    expect run_command("query farm {hour} {while_open} '{column}'")
      == printed([vent_fields, "2027-01-07T06:00:00Z,60,,,,unknown,{unknown}"])
  })
}

const patchy_fields = "time,points,rh_min,rh_mean,rh_max,rh_label,rh_unknown,vent_min,vent_mean,vent_max,vent_label,vent_unknown,wet,wet_label"

test "a gap in a column that --while tests is a gap in every column" with scenarios {
  with_store(patchy, () => {
    expect run_command("query {three_hours} {while_open} {wet} rh 'vent | hold 10m'") == printed([
      patchy_fields,
      "2027-01-07T06:00:00+01:00,4,,,,unknown,3,,,,unknown,3,,unknown",
      "2027-01-07T07:00:00+01:00,3,,,,unknown,2,,,,unknown,2,,unknown",
      "2027-01-07T08:00:00+01:00,2,91,92,93,measured,0,50,55,60,measured,0,2,measured",
    ])
  })
}

test "a known value that fails leaves its point out, even with no fill or beside a gap"
    with scenarios {
  with_store(patchy, () => {
    period = "--from 2027-01-07T06:00 --to 2027-01-07T10:00 --every 15m --by hour"
    whiles = each("{while_open} --while 'rh < 96'", "--while 'rh < 96' {while_open}")
    expect run_command("query {warsaw} {period} --need 50% {whiles} {wet} rh vent") == printed([
      patchy_fields,
      "2027-01-07T06:00:00+01:00,2,80,80,80,filled,1,60,60,60,filled,1,0,filled",
      "2027-01-07T07:00:00+01:00,2,92,92,92,filled,1,70,70,70,filled,1,1,filled",
      "2027-01-07T08:00:00+01:00,2,91,92,93,measured,0,50,55,60,measured,0,2,measured",
      "2027-01-07T09:00:00+01:00,4,,,,unknown,4,,,,unknown,4,,unknown",
    ])
  })
}

test "one store is taken through every command" with scenarios {
  with_store(cellar, () => {
    write_file("fix.csv", "time,series,value\n2027-01-31T23:10:00Z,rh,92\n")
    expect run_command("add farm fix.csv") == printed(["added 1 reading"])
    expect run_command("list {warsaw}") == printed([
      "series,readings,first,last,lowest,highest",
      "rh,5,2027-01-31T23:30:00+01:00,2027-02-01T00:50:00+01:00,0,94",
      "temp,2,2027-01-31T23:40:00+01:00,2027-02-01T00:00:00+01:00,-0.5,17.5",
    ])
    expect run_command("check farm") == printed(["ok"])

    humidity = "rh | keep > 0 | linear 20m"
    night = "--from 2027-01-31T23:30 --to 2027-02-01T01:00 --every 10m"
    damp = "--where 'rh > 91' --where 'rh != 94' '{humidity}' 'temp | hold 15m'"
    expect run_command("query {warsaw} {night} {damp}") == printed([
      "time,rh,rh_label,temp,temp_label",
      "2027-01-31T23:40:00+01:00,92,filled,-0.5,measured",
      "2027-02-01T00:00:00+01:00,93,filled,17.5,measured",
      "2027-02-01T00:10:00+01:00,92,measured,17.5,filled",
    ])

    midnight = "--from 2027-02-01T00:00 --to 2027-02-01T00:30 --every 10m"
    warm = "--where 'rh > 91' --where 'temp > 20' '{humidity} | avg 20m centered' temp"
    expect run_command("explain {warsaw} {midnight} {warm}") == printed([
      "every 10m0s: 3 points from 2027-02-01T00:00:00+01:00 to 2027-02-01T00:20:00+01:00",
      "rh",
      "  where > 91: stays after the filling and averaging",
      "  avg of 1 before and 1 after: needs 5 points from 2027-01-31T23:50:00+01:00 to 2027-02-01T00:30:00+01:00",
      "  linear 20m0s: needs readings from 2027-01-31T23:30:00.000001+01:00 to 2027-02-01T00:49:59.999999+01:00",
      "  keep > 0",
      "  scan rh: at most 1 of 1 table",
      "temp",
      "  where > 20: also applied in the scan, as nothing is filled or averaged",
      "  no filling: needs readings from 2027-02-01T00:00:00+01:00 to 2027-02-01T00:20:00+01:00",
      "  keep > 20",
      "  scan temp: at most 0 of 1 table",
    ])

    months = "--from 2027-01-15 --to 2027-03-02 --every 1h --by month"
    expect run_command("query {warsaw} {months} --need 50% 'temp | hold 14d'") == printed([
      "time,points,temp_min,temp_mean,temp_max,temp_label,temp_unknown",
      "2027-02-01T00:00:00+01:00,672,17.5,17.5,17.5,filled,335",
      "2027-03-01T00:00:00+01:00,743,,,,unknown,743",
    ])
  })
}
