test parse_value {
  "21.5"                   => 21_500_000
  "-.25"                   => -250_000
  "1e12"                   => 1_000_000_000_000_000_000
  "21.299999237"           => 21_299_999
  "0.0000005"              => 1
  "-0.9999995"             => -1_000_000
  "4e-9999"                => 0
  "2.15000000000000E+0001" => 21_500_000
}

test "what isn't a number in range is refused" {
  text = each("", "NaN", "inf", "1,5", "1000000000000.000001", "-1e13", "1e99999", "1 2")
  expect parse_value(text) fails Mistake { .. }
}

test "a value reads back" (value: Value) { expect parse_value(format_value(value)) == value }

type Zeros = Int where 0 <= it <= 6
type Places = Int where 0 <= it <= 40

test "a value is the same wherever its point is, and however it's padded" (
  value: Value,
  shift: Places,
  trailing: Zeros,
  exponent_width: Zeros,
) {
  digits = "{value.abs().zero_pad(40)}{"0".repeat(trailing)}"
  exponent = 34 - shift
  sign = if value < 0 { "-" } else { "" }
  power = "{if exponent < 0 { "-" } else { "+" }}{exponent.abs().zero_pad(exponent_width)}"
  expect parse_value("{sign}{digits[..shift]}.{digits[shift..]}E{power}") == value
}

test "a time reads back" (at: Time) { expect parse_time(format_time(at)) == at }

expect format_value(100_000_000) == "100"
expect format_value(-50_000) == "-0.05"
expect format_time(parse_time("2027-01-07T06:30:00+01:00")) == "2027-01-07T05:30:00Z"
expect parse_time("2027-01-07T06:30:00") fails Mistake { .. }
expect parse_name("hala2.wilgotność") == "hala2.wilgotność"

test "a name can't break a query or a CSV file" {
  expect parse_name(each("", "2a", "-a", "a b", "a,b", "a|b", "a=b", "a\"")) fails Mistake { .. }
}

test "local times follow the clocks" {
  warsaw = parse_zone("Europe/Warsaw")
  expect format_time(parse_time("2027-01-07", warsaw)) == "2027-01-06T23:00:00Z"
  expect format_time(parse_time("2027-07-07 06:30", warsaw), warsaw) == "2027-07-07T06:30:00+02:00"
  expect format_time(parse_time("2027-07-07T06:30Z"), warsaw) == "2027-07-07T08:30:00+02:00"
}

test "a local time that comes twice or never is refused" {
  warsaw = parse_zone("Europe/Warsaw")
  expect parse_time(each("2026-10-25 02:30", "2027-03-28 02:30"), warsaw) fails Mistake { .. }
  expect format_time(parse_time("2026-10-25 02:30+01:00", warsaw)) == "2026-10-25T01:30:00Z"
}

test "a local time reads back" (at: Time) {
  local = parse_zone(each("Europe/Warsaw", "America/St_Johns"))
  expect parse_time(format_time(at, local)) == at
}

expect parse_zone("Warsaw") fails Mistake { .. }

expect parse_time(
  each("yesterday", "1799301600", "2027-02-30T00:00Z", "0000-01-01T00:00+01:00")
) fails Mistake { .. }

test "a length that isn't a whole number of microseconds is refused" {
  text = each("1500ns", "0.0000015s", "1.5 usec", "+1d1ns", "PT0.0000015S")
  expect parse_length(text) fails Mistake { message: "{text} isn't a whole number of microseconds" }
}

type Nanos = Int where 1000 <= it <= 1_000_000_000_000

test "a length is read exactly or not at all" (nanos: Nanos) {
  exact = each(Int(nanos), nanos / 1000 * 1000)
  text = each(
    "{exact}ns",
    "{decimal.text(exact, 3)} us",
    "+{decimal.text(exact, 9)}s",
    "PT{decimal.text(exact, 9)}S",
    "{exact / 1_000_000} ms {exact % 1_000_000} ns",
  )
  if exact % 1000 == 0 {
    expect parse_length(text) * 1000 == exact
  } else {
    expect parse_length(text) fails Mistake { .. }
  }
}
