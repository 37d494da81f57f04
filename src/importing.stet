// Reads a CSV file of readings, a line at a time.
import csv
import streams
import system
import zone { Zone }
import ./notation { Mistake, parse_name, parse_time, parse_value }
import ./readings { Reading, Value }
import ./store { NewReadings }

// Where each part of a reading is in a row.
data Layout { time: Size, series: Size, value: Size, width: Size }

// Part of a time or a name can pass for another one, and adding the whole row wouldn't undo that.
fn Layout.needs_line_break(self) -> Bool { max(@time, @series) == @width - 1 }

unique type Importer {
  local: Zone?,
  rows: csv.LineReader = csv.line_reader(','),
  semicolon_rows: csv.LineReader? = csv.line_reader(';'),  // Only until the separator is known.
  has_decimal_commas: Bool = false,
  layout: Layout? = none,
  line_number: Int = 0,
  incoming: NewReadings = Map(),
}

const byte_order_mark = "\u{feff}"

// Reads a whole file, whose bytes come from `source` in pieces of any size.
pub fn read_csv<E>(take local: Zone?, source: fn() -> List<u8>? fails E) -> NewReadings {
  var importer = Importer { local }, lines = streams.LineReader.new(system.no_limit)
  while (lines.next(() => source()) catch streams.LineTooLong(_) { panic("lines have no limit") }) {
    var line = lines.line()
    if lines.number == 1 { line = line.strip_prefix(byte_order_mark) else line }
    importer.add_line(line, has_break: lines.line_with_ending().ends_with("\n"))
  }

  importer.finish()
}

fn Importer.add_line(edit self, line: [u8], has_break: Bool) {
  @line_number += 1
  if not has_break and @layout is some(layout) and layout.needs_line_break() {
    fail @on_this_line("the last row may have been cut short, so it needs a line break after it")
  }

  match @read_line(line) {
    :need_input => {}
    :invalid(problem) => fail @on_this_line("{problem.message()}")
    :row => @add_row() catch e { fail @on_this_line(e.message) }
  }
}

// Spreadsheets separate cells by semicolons where numbers have a decimal comma, as in Poland. A
// column's name may have either mark in it, so the header is read both ways until one does better.
fn Importer.read_line(edit self, line: [u8]) -> csv.LineResult {
  by_commas = @rows.add_line(line)
  var other = @semicolon_rows.take() else return by_commas
  by_semicolons = other.add_line(line)
  has_semicolons = match (by_commas, by_semicolons) {
    (:need_input, :need_input) => {
      @semicolon_rows = other
      return :need_input
    }
    (:row, :row) => count_known_columns(other.row) >= count_known_columns(@rows.row)
    (:invalid(_), :invalid(_)) => line.has(';')
    (_, :row) | (:invalid(_), _) => true
    (:row, _) | (_, :invalid(_)) => false
  }

  if not has_semicolons { return by_commas }
  @rows = other
  @has_decimal_commas = true
  by_semicolons
}

fn Importer.finish(take self) -> NewReadings {
  if @rows.is_mid_row() { fail @on_this_line("a quote isn't closed") }
  if @layout is none { fail Mistake { message: "the input is empty" } }
  take @incoming
}

fn Importer.add_row(edit self) {
  row = @rows.row
  layout = @layout else {
    @layout = read_header(row)
    return
  }

  if row.size != layout.width {
    fail Mistake { message: "expected {layout.width} cells, but found {row.size}" }
  }

  number = row[layout.value].trim()
  if number.is_empty() { return }  // The sensor had nothing to say, which leaves a gap.
  reading = Reading {
    time: parse_time(row[layout.time].trim(), @local),
    value: if @has_decimal_commas { parse_with_either_mark(number) } else { parse_value(number) },
  }

  name = row[layout.series].trim()
  if edit @incoming.get(name) is some(series) {
    series.push(reading)
  } else {
    @incoming[parse_name(name)] = [reading]
  }
}

// Where numbers have decimal commas, 1.200 may mean 1200, and the file can't say whether it does.
fn parse_with_either_mark(number: Str) -> Value {
  if may_have_thousands_mark(number) {
    fail Mistake {
      message: "the point in {number} could be a thousands mark. Use a decimal comma, or drop the mark",
    }
  }

  parse_value(number.replace(",", "."))
}

fn may_have_thousands_mark(number: Str) -> Bool {
  unsigned = number.strip_prefix("-") else number.trim_prefix("+")
  (whole, some(fraction)) = unsigned.cut('.') else return false
  whole.size <= 3
    and fraction.size == 3
    and not whole.starts_with("0")
    and whole.parse_digits(10) is not none
    and fraction.parse_digits(10) is not none
}

fn read_header(row: [Text]) -> Layout {
  Layout {
    time: find_column(row, "time"),
    series: find_column(row, "series"),
    value: find_column(row, "value"),
    width: row.size,
  }
}

fn column_names(header: [Text]) -> List<Text> { header.map(cell => cell.trim().lower_ascii()) }

fn count_known_columns(header: [Text]) -> Int {
  names = column_names(header)
  ["time", "series", "value"].count(name => names.has(name))
}

fn find_column(header: [Text], name: Str) -> Size {
  names = column_names(header)
  if names.find(name) is some(at) and names.count(each => each == name) == 1 { return at }
  fail Mistake { message: "the header needs one column named {name}" }
}

fn Importer.on_this_line(self, message: Str) -> Mistake {
  Mistake { message: "line {@line_number}: {message}" }
}
