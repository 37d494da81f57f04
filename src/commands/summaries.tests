// Queries with --by, and how they are explained.
import server/scenarios { run_command }
import ../main { printed, refused, with_store }
import ./samples { log, vent_fields, warsaw, wet }

const one_day = "--from 2027-01-07 --to 2027-01-08 --every 15m"
const rh = "'rh = humidity | keep > 0 | linear 30m'"
const wet_fields = "time,points,rh_min,rh_mean,rh_max,rh_label,rh_unknown,wet,wet_label"

test "a gap blanks a span's figures and its counts" with scenarios {
  with_store(log, () => {
    period = "--from 2027-01-07T06:00 --to 2027-01-07T09:00 --every 15m --by hour"
    expect run_command("query {warsaw} {period} {wet} {rh}") == printed([
      wet_fields,
      "2027-01-07T06:00:00+01:00,4,88,90.5,93,measured,0,2,measured",
      "2027-01-07T07:00:00+01:00,4,,,,unknown,1,,unknown",
      "2027-01-07T08:00:00+01:00,4,,,,unknown,1,,unknown",
    ])
  })
}

test "--need allows a gap, and then the span is filled" with scenarios {
  with_store(log, () => {
    period = "--from 2027-01-07T06:20 --to 2027-01-07T08:01 --every 15m --by hour"
    expect run_command("query {warsaw} {period} --need 75% {wet} {rh}") == printed([
      wet_fields,
      "2027-01-07T07:00:00+01:00,4,89,92,95,filled,1,2,filled",
      "2027-01-07T08:00:00+01:00,4,86,89,92,filled,1,1,filled",
    ])
  })
}

test "a day can have 25 hours, and each column has its own label" with scenarios {
  with_store(log, () => {
    period = "--from 2026-10-24 --to 2026-10-27 --every 1h --by day"
    columns = "--count 'open = vent >= 50' 'vent | hold 30d' {rh}"
    expect run_command("query {warsaw} {period} {columns}") == printed([
      "{vent_fields},rh_min,rh_mean,rh_max,rh_label,rh_unknown,open,open_label",
      "2026-10-24T00:00:00+02:00,24,20,20,20,filled,0,,,,unknown,24,0,filled",
      "2026-10-25T00:00:00+02:00,25,20,53.6,60,filled,0,,,,unknown,25,21,filled",
      "2026-10-26T00:00:00+01:00,24,10,22.5,60,filled,0,,,,unknown,24,6,filled",
    ])
  })
}

test "a span with no points has a row, and the repeated hour has two" with scenarios {
  with_store(log, () => {
    period = "--from 2026-10-25T01:00 --to 2026-10-25T04:00 --every 2h --by hour"
    expect run_command("query {warsaw} {period} 'vent | hold 30d'") == printed([
      vent_fields,
      "2026-10-25T01:00:00+02:00,0,,,,unknown,0",
      "2026-10-25T02:00:00+02:00,1,20,20,20,filled,0",
      "2026-10-25T02:00:00+01:00,0,,,,unknown,0",
      "2026-10-25T03:00:00+01:00,1,60,60,60,filled,0",
    ])
  })
}

test "a week that starts in the period is covered whole" with scenarios {
  with_store(log, () => {
    period = "--from 2026-10-15 --to 2026-10-27 --every 1h --by week"
    expect run_command("query {warsaw} {period} --need 50% 'vent | hold 30d'") == printed([
      vent_fields,
      "2026-10-19T00:00:00+02:00,169,20,26.315789,60,filled,36",
      "2026-10-26T00:00:00+01:00,168,10,11.785714,60,filled,0",
    ])
  })
}

test "a period in which no span starts prints just the header" with scenarios {
  with_store(log, () => {
    period = "--from 2026-10-02 --to 2026-11-01 --every 1h --by month"
    expect run_command("query {warsaw} {period} vent") == printed([vent_fields])
  })
}

test "a span can end after the year 9999" with scenarios {
  with_store(log, () => {
    period = "--from 9999-12-31T00:00Z --to 9999-12-31T23:30Z --every 1h --by month"
    expect run_command("query {warsaw} {period} 'vent | hold 9000y'")
      == printed([vent_fields, "9999-12-31T23:00:00Z,744,10,10,10,filled,0"])
  })
}

test "explain shows the spans, and what covers them" with scenarios {
  with_store(log, () => {
    period = "--from 2027-01-07T06:20 --to 2027-01-07T08:01 --every 15m --by hour"
    expect run_command("explain {warsaw} {period} --need 75% {wet} {rh}") == printed([
      "by hour: 2 spans from 2027-01-07T07:00:00+01:00 to 2027-01-07T09:00:00+01:00",
      "  need 75% of a span's points",
      "  count wet = rh > 90",
      "every 15m0s: 8 points from 2027-01-07T07:00:00+01:00 to 2027-01-07T08:45:00+01:00",
      "rh",
      "  linear 30m0s: needs readings from 2027-01-07T06:30:00.000001+01:00 to 2027-01-07T09:14:59.999999+01:00",
      "  keep > 0",
      "  scan humidity: at most 1 of 1 table",
    ])
  })
}

test "explain says when a summary reads nothing" with scenarios {
  with_store(log, () => {
    request = "{warsaw} --from 2027-01-07T06:00 --to 2027-01-07T06:01 --every 1d vent"
    expect run_command("explain {request} --by day")
      == printed(["no day starts in the period, so nothing is read"])
    expect run_command("explain {request} --by hour") == printed([
      "by hour: 1 span from 2027-01-07T06:00:00+01:00 to 2027-01-07T07:00:00+01:00",
      "  need 100% of a span's points",
      "the spans have no points, so nothing is read",
    ])
  })
}

test "a summary that's wrongly asked for is refused" with scenarios {
  with_store(log, () => {
    use_while = "--where can't be used with --by. To summarize only some points, use --while"
    (options, message) = each(
      ("--by year", "--by takes hour, day, week or month, and not 'year'"),
      ("--by day --need 0%", "--need takes a whole percentage from 1% to 100%, and not '0%'"),
      ("--need 100%", "--need can only be used with --by"),
      ("--count 'wet = rh > 90'", "--count can only be used with --by"),
      (
        "--by day --count 'wet = co2 > 9'",
        "in 'wet = co2 > 9': the query has no column named 'co2'",
      ),
      ("--by day --where 'rh > 90'", use_while),
      ("--by day --while 'rh > 80' --where 'rh > 90'", use_while),
      ("--while 'rh > 90'", "--while can only be used with --by"),
      ("--while 'rh > 80' --where 'rh > 90'", "--while can only be used with --by"),
      ("--by day --while rh", "in 'rh': expected <, <=, =, !=, >= or >, and then a number"),
      ("--by day --while 'rh > x'", "in 'rh > x': 'x' isn't a number"),
      ("--by day --while 'vent > 9'", "in 'vent > 9': the query has no column named 'vent'"),
      ("--by day {wet} --while 'wet > 0'", "in 'wet > 0': the query has no column named 'wet'"),
      ("--by day rh=vent", "two columns are named rh_min. To rename one, begin it with NAME ="),
    )
    expect run_command("{each("query", "explain")} {warsaw} {one_day} {options} {rh}")
      == refused(1, message)
  })
}
