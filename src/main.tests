// Runs the real main on a simulated machine. The tests in commands/ use these helpers too.
import server/scenarios { CommandResult, run_command, write_file }
import ./commands/samples { Sample, cellar, correction, later, warsaw }

// Runs a test's commands beside a store named farm, which has the sample's readings.
pub fn with_store(sample: Sample, scene: fn()) {
  files = [("correction.csv", correction), ("later.csv", later)]
  scenarios.run(main, autostart: false, files: files.map(x => (x.0, x.1.bytes)), () => {
    expect run_command("init farm") == CommandResult {}
    expect run_command("add farm {sample.options}", input: sample.csv)
      == printed(["added {sample.readings} readings"])
    scene()
  })
}

pub fn printed(lines: [Str]) -> CommandResult { CommandResult { stdout: lines.join("\n") + "\n" } }

pub fn refused(exit_code: Int, message: Str) -> CommandResult {
  CommandResult { exit_code, stderr: "gapfill: {message}\n" }
}

test "one store is taken through every command" with scenarios {
  with_store(cellar, () => {
    write_file("fix.csv", "time,series,value\n2027-01-31T23:10:00Z,rh,92\n")
    expect run_command("add farm fix.csv") == printed(["added 1 reading"])
    expect run_command("list {warsaw}") == printed([
      "series,readings,first,last,lowest,highest",
      "rh,5,2027-01-31T23:30:00+01:00,2027-02-01T00:50:00+01:00,0,94",
      "temp,2,2027-01-31T23:40:00+01:00,2027-02-01T00:00:00+01:00,-0.5,17.5",
    ])
    expect run_command("check farm") == printed(["ok"])

    humidity = "rh | keep > 0 | linear 20m"
    night = "--from 2027-01-31T23:30 --to 2027-02-01T01:00 --every 10m"
    damp = "--where 'rh > 91' --where 'rh != 94' '{humidity}' 'temp | hold 15m'"
    expect run_command("query {warsaw} {night} {damp}") == printed([
      "time,rh,rh_label,temp,temp_label",
      "2027-01-31T23:40:00+01:00,92,filled,-0.5,measured",
      "2027-02-01T00:00:00+01:00,93,filled,17.5,measured",
      "2027-02-01T00:10:00+01:00,92,measured,17.5,filled",
    ])

    midnight = "--from 2027-02-01T00:00 --to 2027-02-01T00:30 --every 10m"
    warm = "--where 'rh > 91' --where 'temp > 20' '{humidity} | avg 20m centered' temp"
    expect run_command("explain {warsaw} {midnight} {warm}") == printed([
      "every 10m0s: 3 points from 2027-02-01T00:00:00+01:00 to 2027-02-01T00:20:00+01:00",
      "rh",
      "  where > 91: stays after the filling and averaging",
      "  avg of 1 before and 1 after: needs 5 points from 2027-01-31T23:50:00+01:00 to 2027-02-01T00:30:00+01:00",
      "  linear 20m0s: needs readings from 2027-01-31T23:30:00.000001+01:00 to 2027-02-01T00:49:59.999999+01:00",
      "  keep > 0",
      "  scan rh: at most 1 of 1 table",
      "temp",
      "  where > 20: also applied in the scan, as nothing is filled or averaged",
      "  no filling: needs readings from 2027-02-01T00:00:00+01:00 to 2027-02-01T00:20:00+01:00",
      "  keep > 20",
      "  scan temp: at most 0 of 1 table",
    ])

    months = "--from 2027-01-15 --to 2027-03-02 --every 1h --by month"
    expect run_command("query {warsaw} {months} --need 50% 'temp | hold 14d'") == printed([
      "time,points,temp_min,temp_mean,temp_max,temp_label,temp_unknown",
      "2027-02-01T00:00:00+01:00,672,17.5,17.5,17.5,filled,335",
      "2027-03-01T00:00:00+01:00,743,,,,unknown,743",
    ])
  })
}
