import ./planner

const minute = 60_000_000

fn request(take columns: List<Text>) -> Request {
  Request { from: "1970-01-01T00:01:00Z", to: "1970-01-01T01:00:00Z", every: "5m", columns }
}

fn sheet_of(written: Request) -> Sheet {
  match parse_query(written) {
    :plain(asked) => asked.sheet
    :summary(asked) => asked.sheet
  }
}

fn complaint(column: Str) -> Text {
  _ = parse_query(request([column])) catch e { return e.message.trim_prefix("in '{column}': ") }
  "accepted"
}

test "a query is read" {
  parsed = sheet_of(request(["rh=humidity|linear 15m | avg 30m | avg 20m centered", " vent "]))
  expect (parsed.points.first, parsed.points.count) == (1, 11)
  expect parsed.columns == [
    Column {
      name: "rh",
      series: "humidity",
      fill: :linear(15 * minute),
      windows: [Window { before: 5, after: 0 }, Window { before: 2, after: 2 }],
    },
    Column { name: "vent", series: "vent" },
  ]
}

test complaint {
  "a | hold 0s"               => "'0s' isn't a length of time such as 90s, 15m, 1h30m or 2d"
  "a | hold 1m | linear 1m"   => "a column can only be filled once"
  "a | avg 1h | hold 1m"      => "filling has to come before avg"
  "a | avg 6000y | avg 6000y" => "the averages cover more than 10,000 years"
  "time = a"                  => "two columns are named time. To rename one, begin it with NAME ="
}

test "a fill always needs its limit" {
  expect complaint(each("a | hold", "a | linear", "a |")).contains("isn't one of")
}

test "a period can be empty, but can't run backward" {
  forward = request(["a"])
  expect sheet_of(Request { ..forward, to: forward.from }).points.count == 0
  expect parse_query(Request { ..forward, from: forward.to, to: forward.from }) fails Mistake {
    message: "--to is earlier than --from",
  }
}

test "a filter has to compare one of the columns with a number" {
  (filter, message) = each(
    ("b > 1", "the query has no column named 'b'"),
    ("a", "expected <, <=, =, !=, >= or >, and then a number"),
    ("a > 1,5", "'1,5' isn't a number"),
  )
  expect parse_query(Request { ..request(["a"]), wheres: [filter] }) fails Mistake {
    message: "in '{filter}': {message}",
  }
}

test "a filter's own mistake is reported before an option that doesn't belong" {
  both = Request { ..request(["a"]), wheres: ["b > 1"], whiles: ["c > 1"] }
  expect parse_query(both) fails Mistake {
    message: "in 'b > 1': the query has no column named 'b'",
  }

  expect parse_query(Request { ..both, unit: each("day", "year") }) fails Mistake {
    message: "in 'c > 1': the query has no column named 'c'",
  }
}

test "a keep that's written after filling or averaging isn't moved ahead of it" {
  expect complaint("a | {each("hold 1h", "linear 1h", "avg 1h")} | keep > 0")
    == "keep drops readings, so it has to come first. To filter the results, use --where"
}

test "the most extreme queries are either refused or planned" {
  lengths = ["1us", "2us", "1d", "2283y", "2284y", "5000y", "10000y"]
  step = each("1us", "1s", "10000y")
  (trailing, centered) = (each(lengths), each(lengths))

  // An average of one point is left out, or its refusal would hide all the rest.
  var column = "a | linear {each("1us", "10000y")}"
  if parse_length(trailing) > parse_length(step) { column.add(" | avg {trailing}") }
  if parse_length(centered) >= 2 * parse_length(step) { column.add(" | avg {centered} centered") }
  (from, to) = each(("0000", "0000"), ("0000", "9999"), ("9998", "9999"))
  parsed = sheet_of(Request {
    from: "{from}-01-01T00:00Z",
    to: "{to}-12-31T00:00Z",
    every: step,
    columns: [column],
  }) catch e {
    expect e.message.contains("too many points") or e.message.contains("more than 10,000 years")
    return
  }

  expect planner.needs(parsed.columns[0], parsed.points).points.count >= parsed.points.count
}

fn need_of(text: Str) -> Int? {
  parsed = parse_query(Request { ..request(["a"]), unit: "day", need: text }) catch _ {
    return none
  }

  :summary(asked) = parsed else panic("it has --by")
  asked.need
}

test need_of {
  "1%"                    => 1
  "100%"                  => 100
  "0%"                    => none
  "101%"                  => none
  "90"                    => none
  "90.0%"                 => none
  "+90%"                  => none
  "%"                     => none
  "99999999999999999999%" => none
}

test "only the fields that are printed need different names" {
  expect sheet_of(Request { ..request(["time", "a", "a_label"]), unit: "day" }).columns.size == 3
}

test "the limit on points counts the whole of the last span" {
  longest = Request {
    from: "2000-01-01T00:00Z",
    to: "4283-05-15T00:00Z",
    every: "1us",
    columns: ["a | avg 10d"],
  }

  expect sheet_of(longest).points.count < 1 << 56
  expect parse_query(Request { ..longest, unit: "month" }) fails Mistake {
    message: "that's too many points. Use a longer step for --every",
  }
}

fn count_complaint(count: Str) -> Text {
  _ = parse_query(Request {
    ..request(["a"]),
    unit: "day",
    counts: ["low = a < 1", count],
  }) catch e {
    return e.message.trim_prefix("in '{count}': ")
  }

  "accepted"
}

test count_complaint {
  "n=a=1"      => "accepted"
  "n = a != 1" => "accepted"
  "n = a > x"  => "'x' isn't a number"
  "n == a > 1" => "'a > 1' isn't a number"
  "= a > 1"    => "'' isn't a name, which is a letter and then letters, digits, _, . or -"
}

test "a count needs a name and a comparison" {
  expect count_complaint(each("a > 1", "a >= 1", "a = 1", "a != 1", "n = a", ""))
    == "a count needs a name and a comparison, such as wet = rh > 90"
}

test "a count can't repeat the name of a field" {
  name = each("time", "points", "a", "a_min", "a_unknown", "low", "low_label")
  expect count_complaint("{name} = a > 1").starts_with("two columns are named")
}
