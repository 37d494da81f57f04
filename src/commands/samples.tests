// The files that the tests of whole commands add, and the arguments that several of them give.

// What a store starts with: the text of a file, the options to add it with, and its count.
pub data Sample { csv: Text, options: Text = "", readings: Size }

// An hour or two of humidity and vent settings, in UTC.
pub const morning = Sample {
  readings: 6,
  csv: """
    time,series,value
    2027-01-07T06:02:00Z,humidity,88
    2027-01-07T05:58:00Z,humidity,86
    2027-01-07T05:00:00Z,vent,20
    2027-01-07T06:10:00Z,humidity,92
    2027-01-07T06:12:00Z,vent,60
    2027-01-07T06:40:00Z,humidity,80
    """,
}

// A morning's humidity with a glitch, and a vent around the night when the clocks went back.
pub const log = Sample {
  readings: 13,
  csv: """
    time,series,value
    2027-01-07T06:00:00+01:00,humidity,88
    2027-01-07T06:15:00+01:00,humidity,91
    2027-01-07T06:30:00+01:00,humidity,93
    2027-01-07T06:45:00+01:00,humidity,90
    2027-01-07T07:00:00+01:00,humidity,89
    2027-01-07T07:30:00+01:00,humidity,95
    2027-01-07T08:10:00+01:00,humidity,0
    2027-01-07T08:15:00+01:00,humidity,92
    2027-01-07T08:40:00+01:00,humidity,87
    2027-01-07T09:05:00+01:00,humidity,82
    2026-10-20T12:00:00+02:00,vent,20
    2026-10-25T02:30:00+01:00,vent,60
    2026-10-26T06:00:00+01:00,vent,10
    """,
}

// The vent is open from 06:10 to 07:40 in Warsaw.
pub const airing = Sample {
  readings: 23,
  csv: """
    time,series,value
    2027-01-07T05:45:00+01:00,humidity,86
    2027-01-07T06:00:00+01:00,humidity,88
    2027-01-07T06:15:00+01:00,humidity,91
    2027-01-07T06:30:00+01:00,humidity,93
    2027-01-07T06:45:00+01:00,humidity,90
    2027-01-07T07:00:00+01:00,humidity,89
    2027-01-07T07:30:00+01:00,humidity,95
    2027-01-07T07:45:00+01:00,humidity,94
    2027-01-07T08:00:00+01:00,humidity,86
    2027-01-07T08:15:00+01:00,humidity,85
    2027-01-07T08:30:00+01:00,humidity,87
    2027-01-07T08:45:00+01:00,humidity,90
    2027-01-07T06:00:00+01:00,temperature,17
    2027-01-07T06:15:00+01:00,temperature,17.5
    2027-01-07T06:45:00+01:00,temperature,18.5
    2027-01-07T07:00:00+01:00,temperature,18
    2027-01-07T07:15:00+01:00,temperature,17.5
    2027-01-07T07:30:00+01:00,temperature,17
    2027-01-07T07:45:00+01:00,temperature,16
    2027-01-07T05:00:00+01:00,vent,20
    2027-01-07T06:10:00+01:00,vent,60
    2027-01-07T07:20:00+01:00,vent,50
    2027-01-07T07:40:00+01:00,vent,20
    """,
}

// The vent logger missed some quarters of an hour.
pub const patchy = Sample {
  readings: 22,
  options: "--zone Europe/Warsaw",
  csv: """
    time;series;value
    2027-01-07 06:00;rh;80
    2027-01-07 06:15;rh;95
    2027-01-07 06:30;rh;97
    2027-01-07 06:45;rh;99
    2027-01-07 07:00;rh;88
    2027-01-07 07:15;rh;92
    2027-01-07 07:30;rh;94
    2027-01-07 07:45;rh;98
    2027-01-07 08:00;rh;91
    2027-01-07 08:15;rh;85
    2027-01-07 08:30;rh;93
    2027-01-07 06:00;vent;60
    2027-01-07 07:00;vent;20
    2027-01-07 07:15;vent;70
    2027-01-07 08:00;vent;50
    2027-01-07 08:15;vent;20
    2027-01-07 08:30;vent;60
    2027-01-07 08:45;vent;10
    2027-01-07 06:00;co2;17.5
    2027-01-07 06:15;co2;0.125
    2027-01-07 06:30;co2;1200.125
    2027-01-07 06:45;co2;1,200
    """,
}

// The end of a month, with notes, a blank value and a time that's repeated.
pub const cellar = Sample {
  readings: 8,
  options: "--zone Europe/Warsaw",
  csv: """
    Series,note,Time,Value
    rh,,2027-01-31T23:30,90
    rh,,2027-01-31T23:50,94
    rh,glitch,2027-02-01T00:00,0
    rh,,2027-02-01T00:10,91
    rh,no answer,2027-02-01T00:20,
    rh,,2027-02-01T00:50,85
    temp,,2027-02-01T00:00,17
    temp,again,2027-02-01T00:00,17.4999995
    temp,,2027-01-31T23:40,-0.5

    """,
}

// These two are beside every store, as correction.csv and later.csv.
pub const correction =
  "time,series,value\n2027-01-07T06:10:00Z,humidity,93\n2027-01-07T06:11:00Z,co2,900"

pub const later = "time,series,value\n2027-01-07T06:10:00Z,humidity,94\n2027-01-07T07:00:00Z,vent,0"

pub const warsaw = "farm --zone Europe/Warsaw"
pub const half_hour = "--from 2027-01-07T06:00:00Z --to 2027-01-07T06:30:00Z --every 5m"
pub const wet = "--count 'wet = rh > 90'"
pub const vent_fields = "time,points,vent_min,vent_mean,vent_max,vent_label,vent_unknown"
