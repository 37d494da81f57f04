// Summaries with --while, and how they are explained.
import server/scenarios { run_command }
import ../main { printed, with_store }
import ./samples { airing, morning, patchy, vent_fields, warsaw, wet }

const two_hours = "{warsaw} --from 2027-01-07T06:00 --to 2027-01-07T08:00 --every 15m --by hour"
const three_hours = "{warsaw} --from 2027-01-07T06:00 --to 2027-01-07T09:00 --every 15m --by hour"
const while_open = "--while 'vent >= 50'"
const rh_and_vent = "'rh = humidity | linear 30m' 'vent | hold 6h'"
const all_fields = "time,points,rh_min,rh_mean,rh_max,rh_label,rh_unknown,vent_min,vent_mean,vent_max,vent_label,vent_unknown,wet,wet_label"

test "--while leaves points out of every field, and a span with none left has a row"
    with scenarios {
  with_store(airing, () => {
    expect run_command("query {three_hours} {while_open} {wet} {rh_and_vent}") == printed([
      all_fields,
      "2027-01-07T06:00:00+01:00,3,90,91.333333,93,measured,0,60,60,60,filled,0,2,measured",
      "2027-01-07T07:00:00+01:00,3,89,92,95,filled,0,50,56.666667,60,filled,0,2,filled",
      "2027-01-07T08:00:00+01:00,0,,,,unknown,0,,,,unknown,0,,unknown",
    ])
  })
}

test "a point has to pass every --while, in either order" with scenarios {
  with_store(airing, () => {
    whiles = each("{while_open} --while 'rh < 93'", "--while 'rh < 93' {while_open}")
    expect run_command("query {two_hours} {whiles} {rh_and_vent}") == printed([
      "time,points,rh_min,rh_mean,rh_max,rh_label,rh_unknown,vent_min,vent_mean,vent_max,vent_label,vent_unknown",
      "2027-01-07T06:00:00+01:00,2,90,90.5,91,measured,0,60,60,60,filled,0",
      "2027-01-07T07:00:00+01:00,2,89,90.5,92,filled,0,60,60,60,filled,0",
    ])
  })
}

test "--need is a share of the points that remain" with scenarios {
  with_store(airing, () => {
    request = "{two_hours} {while_open} 'temp = temperature' 'vent | hold 6h'"
    expect run_command("query {request} --need 66%") == printed([
      "time,points,temp_min,temp_mean,temp_max,temp_label,temp_unknown,vent_min,vent_mean,vent_max,vent_label,vent_unknown",
      "2027-01-07T06:00:00+01:00,3,17.5,18,18.5,filled,1,60,60,60,filled,0",
      "2027-01-07T07:00:00+01:00,3,17,17.5,18,measured,0,50,56.666667,60,filled,0",
    ])
    expect run_command("query {request} --need 75%") == printed([
      "time,points,temp_min,temp_mean,temp_max,temp_label,temp_unknown,vent_min,vent_mean,vent_max,vent_label,vent_unknown",
      "2027-01-07T06:00:00+01:00,3,,,,unknown,1,60,60,60,filled,0",
      "2027-01-07T07:00:00+01:00,3,17,17.5,18,measured,0,50,56.666667,60,filled,0",
    ])
  })
}

test "--while comes after the filling and averaging" with scenarios {
  with_store(airing, () => {
    column = "'rh = humidity | linear 30m | avg 30m'"
    expect run_command("query {three_hours} --while 'rh > 90' {column}") == printed([
      "time,points,rh_min,rh_mean,rh_max,rh_label,rh_unknown",
      "2027-01-07T06:00:00+01:00,2,91.5,91.75,92,measured,0",
      "2027-01-07T07:00:00+01:00,3,90.5,92.833333,94.5,filled,0",
      "2027-01-07T08:00:00+01:00,0,,,,unknown,0",
    ])
  })
}

test "a --while that every point passes changes nothing, even beside gaps" with scenarios {
  with_store(airing, () => {
    request = "{three_hours} --need 75% {wet} {rh_and_vent} temperature"
    unfiltered = run_command("query {request}")
    expect unfiltered.stdout.lines().size == 4
    expect run_command("query {request} --while 'vent >= 20'") == unfiltered
  })
}

// The vent is only known at 06:15, 06:30, 07:30 and 07:45.
test "an unknown value neither passes nor fails a --while, even one with !=" with scenarios {
  with_store(airing, () => {
    expect run_command("query {two_hours} --while 'vent != 20' 'vent | hold 20m'") == printed([
      vent_fields,
      "2027-01-07T06:00:00+01:00,4,,,,unknown,2",
      "2027-01-07T07:00:00+01:00,3,,,,unknown,2",
    ])
  })
}

test "a dead vent logger doesn't look like a shut vent" with scenarios {
  with_store(morning, () => {
    hour = "--from 2027-01-07T06:00Z --to 2027-01-07T07:00Z --every 1m --by hour"
    (column, unknown) = each(("vent | hold 10m", 49), ("vent", 59))
    expect run_command("query farm {hour} {while_open} '{column}'")
      == printed([vent_fields, "2027-01-07T06:00:00Z,60,,,,unknown,{unknown}"])
  })
}

test "a gap in a column that --while tests is a gap in every column" with scenarios {
  with_store(patchy, () => {
    expect run_command("query {three_hours} {while_open} {wet} rh 'vent | hold 10m'") == printed([
      all_fields,
      "2027-01-07T06:00:00+01:00,4,,,,unknown,3,,,,unknown,3,,unknown",
      "2027-01-07T07:00:00+01:00,3,,,,unknown,2,,,,unknown,2,,unknown",
      "2027-01-07T08:00:00+01:00,2,91,92,93,measured,0,50,55,60,measured,0,2,measured",
    ])
  })
}

test "a known value that fails leaves its point out, even with no fill or beside a gap"
    with scenarios {
  with_store(patchy, () => {
    period = "--from 2027-01-07T06:00 --to 2027-01-07T10:00 --every 15m --by hour"
    whiles = each("{while_open} --while 'rh < 96'", "--while 'rh < 96' {while_open}")
    expect run_command("query {warsaw} {period} --need 50% {whiles} {wet} rh vent") == printed([
      all_fields,
      "2027-01-07T06:00:00+01:00,2,80,80,80,filled,1,60,60,60,filled,1,0,filled",
      "2027-01-07T07:00:00+01:00,2,92,92,92,filled,1,70,70,70,filled,1,1,filled",
      "2027-01-07T08:00:00+01:00,2,91,92,93,measured,0,50,55,60,measured,0,2,measured",
      "2027-01-07T09:00:00+01:00,4,,,,unknown,4,,,,unknown,4,,unknown",
    ])
  })
}

test "explain shows each --while, and where it's applied" with scenarios {
  with_store(airing, () => {
    request = "{two_hours} {while_open} --while 'temp>19' 'temp = temperature' 'vent | hold 6h'"
    expect run_command("explain {request}") == printed([
      "by hour: 2 spans from 2027-01-07T06:00:00+01:00 to 2027-01-07T08:00:00+01:00",
      "  while vent >= 50",
      "  while temp > 19",
      "  need 100% of a span's points",
      "every 15m0s: 8 points from 2027-01-07T06:00:00+01:00 to 2027-01-07T07:45:00+01:00",
      "temp",
      "  while > 19: stays after the filling and averaging",
      "  no filling: needs readings from 2027-01-07T06:00:00+01:00 to 2027-01-07T07:45:00+01:00",
      "  scan temperature: at most 1 of 1 table",
      "vent",
      "  while >= 50: stays after the filling and averaging",
      "  hold 6h0m0s: needs readings from 2027-01-07T00:00:00+01:00 to 2027-01-07T07:45:00+01:00",
      "  scan vent: at most 1 of 1 table",
    ])
  })
}

test "explain shows a --while even if the spans have no points" with scenarios {
  with_store(airing, () => {
    period = "--from 2027-01-07T06:00 --to 2027-01-07T06:01 --every 1d --by hour"
    expect run_command("explain {warsaw} {period} {while_open} vent") == printed([
      "by hour: 1 span from 2027-01-07T06:00:00+01:00 to 2027-01-07T07:00:00+01:00",
      "  while vent >= 50",
      "  need 100% of a span's points",
      "the spans have no points, so nothing is read",
    ])
  })
}
