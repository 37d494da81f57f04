// The text arrives a byte at a time, as it might from a pipe.
fn read_all(text: Str) -> NewReadings {
  var unread = text.bytes.reversed()
  read_csv(Zone.new_utc(), () => [try unread.pop()])
}

fn complaint(text: Str) -> Text {
  _ = read_all(text) catch e { return e.message }
  "accepted"
}

const air_at_one_second: NewReadings =
  Map.of_pairs([("air", [Reading { time: 1_000_000, value: 17_500_000 }])])

test "columns are found by name, and blank lines and values are passed over" {
  text = "Value,note,series,time\n17.5,\"a,b\", air ,1970-01-01T00:00:01Z\n\n,,air,1970-01-01T00:00:02Z\n"
  expect read_all(text) == air_at_one_second
}

test "a byte-order mark is passed over" {
  expect read_all("\u{feff}time,series,value\r\n1970-01-01T00:00:01Z,air,17.5\r\n")
    == air_at_one_second
}

test "a file with semicolons may have decimal commas" {
  expect read_all("time;series;value\n1970-01-01T01:00:01+01:00;air;17,5") == air_at_one_second
}

test "a semicolon in another column's name, or a blank first line, doesn't change the separator" {
  text = each(
    "time,series,value,\"note; optional\"\n1970-01-01T00:00:01Z,air,17.5,",
    "time,\",;\",series,value\n1970-01-01T00:00:01Z,,air,17.5",
    "\ntime;series;value\n1970-01-01T00:00:01Z;air;17,5",
  )
  expect read_all(text) == air_at_one_second
}

table Mark  | text: Str {
  letter    | "x"
  space     | " "
  comma     | ","
  semicolon | ";"
  quote     | "\""
  newline   | "\n"
}

type Position = Int where 0 <= it <= 3

test "another column is ignored, whatever it's called and wherever it is" (
  marks: List<Mark>,
  at: Position,
  blank_lines: Position,
  has_semicolons: Bool,
) {
  other = marks.map(mark => mark.text).join("")
  var header: List<Text> = ["time", "series", "value"]
  var row: List<Text> = [
    "1970-01-01T00:00:01Z",
    "air",
    if has_semicolons { "17,5" } else { "17.5" },
  ]
  header.insert(at, other)
  row.insert(at, other)

  var text = "\n".repeat(blank_lines)
  for cells in [header, row] {
    csv.add_exact_row(edit text, cells, if has_semicolons { ';' } else { ',' })
  }

  expect read_all(text) == air_at_one_second
}

test complaint {
  "time,series,value\n1,a\"b,2" => "line 2: {csv.ErrorKind.bare_quote.message()}"
  ""                            => "the input is empty"
  "time,series"                 => "line 1: the header needs one column named value"
  "time,series,value,time"      => "line 1: the header needs one column named time"
  "time,series,value\n1970-01-01T00:00:00Z,air,17,5" => "line 2: expected 3 cells, but found 4"
  "time,series,value\n\n1970-01-01T00:00:00Z,air,wet" => "line 3: 'wet' isn't a number"
  "time,series,value\n1970-01-01T00:00:00Z,air,\"1" => "line 2: a quote isn't closed"
}

// Most beginnings of these cells could pass for whole ones.
table Field | first: Str         | second: Str {
  time      | "2027-01-07T06:30" | "2027-01-07T06:45:10+01:30"
  series    | "wilgotność"       | "\"humidity\""
  value     | "70"               | "95.25"
  note      | "a"                | "bc"
}

test "wherever a file is cut, no reading gets another time or series" (
  ranks: [u8; 4],
  has_semicolons: Bool,
  has_crlf: Bool,
) {
  fields = Field.all.sorted_by(field => ranks[Int(field)])
  separator = if has_semicolons { ";" } else { "," }
  text = [
    fields.map(field => field.name).join(separator),
    fields.map(field => field.first).join(separator),
    fields.map(field => field.second).join(separator),
    "",
  ].join(if has_crlf { "\r\n" } else { "\n" })

  whole = read_all(text)
  for size in text.lines()[0].size..=text.size {
    cut = text.first_bytes(size)
    line = cut.lines().size
    if fields[3] is :time | :series and line > 1 and not cut.ends_with("\n") {
      expect complaint(cut)
        == "line {line}: the last row may have been cut short, so it needs a line break after it"
      continue
    }

    incoming = read_all(cut) catch _ {
      expect cut.lines().last() != text.lines()[line - 1]  // Only part of a line can be refused.
      continue
    }

    for name, readings in incoming {
      expect whole.get(name)?.first()?.time == readings[0].time and readings.size == 1
    }
  }
}

fn value_in(separator: Str, cell: Str) -> Int? {
  text = "time;series;value\n1970-01-01T00:00Z;co2;".replace(";", separator) + cell
  incoming = read_all(text) catch _ { return none }
  incoming["co2"][0].value
}

// A spreadsheet that groups thousands with points writes 1200 as 1.200, and never as 01.200.
test "a point is refused just if it could be a thousands mark, and only with semicolons" {
  sign = each("", "+", "-")
  whole = each("", "0", "1", "01", "17", "012", "100", "999", "1000")
  fraction = each("5", "50", "000", "125", "1250")
  number = "{sign}{whole}.{fraction}"
  cell = each(number, " {number} ", "\"{number}\"")

  unmarked = "{whole}{fraction}".to_int() else panic("they're digits")
  is_ambiguous = unmarked.with_commas() == "{whole},{fraction}"
  value = parse_value(number)
  expect value_in(";", cell) == if is_ambiguous { none } else { some(value) }
  expect value_in(",", cell) == value
  expect value_in(";", cell.replace(".", ",")) == value
  expect value_in(";", "{number}e0") == value
}
