// How names, times and values are written, in files and on the command line.
import decimal
import time
import tzdata
import unicode
import zone { Zone }
import ./readings { Length, Time, Value }

const places = 6

// Something that the user wrote can't be used. The message says why.
pub data Mistake { message: Text }

// A name needs no quotes in CSV or in a query, and a spreadsheet won't take it for a formula.
pub fn parse_name(text: Str) -> Text {
  chars = text.char_list()
  is_name = chars.first() is some(first)
    and unicode.is_letter(first)
    and chars.all(c => unicode.is_letter(c) or c is '0'..='9' | '_' | '.' | '-')
  if not is_name {
    fail Mistake {
      message: "'{text}' isn't a name, which is a letter and then letters, digits, _, . or -",
    }
  }

  text
}

pub fn parse_zone(name: Str) -> Zone {
  tzdata.load(name)
    else fail Mistake { message: "'{name}' isn't a time zone such as Europe/Warsaw" }
}

// A time with no offset is read in the zone `local`. It's never guessed, since a wrong guess would
// put a reading an hour or two from where it belongs, or on top of another.
pub fn parse_time(text: Str, local: Zone? = none) -> Time {
  moment = time.parse(text) else parse_loose_time(text, local)
  Time.of(moment.micros()) else fail Mistake { message: "{text} is outside the years 0 to 9999" }
}

fn parse_loose_time(text: Str, local: Zone?) -> Moment {
  parsed = zone.parse_iso8601(text)
    else fail Mistake { message: "'{text}' isn't a time such as 2027-01-07T06:30:00+01:00" }
  if parsed.offset is none and local is none {
    fail Mistake { message: "{text} needs an offset such as Z or +01:00, or else --zone" }
  }

  match if local is some(place) {
    parsed.moment_in(place)
  } else {
    parsed.moment_in(Zone.new_utc())
  } {
    :unique(moment) => moment
    :ambiguous(_, _) => fail Mistake {
      message: "{text} comes twice as the clocks go back, so it needs an offset",
    }
    :skipped(_, _) => fail Mistake { message: "{text} is skipped as the clocks go forward" }
  }
}

pub fn format_time(at: Time, local: Zone? = none) -> Text {
  moment = Moment.epoch() + 1us * at
  stamp = time.Timestamp.of(moment)
  place = local else return "{stamp}"
  stamp.format_with_offset(place.offset_at(moment).seconds / 60)
}

pub fn parse_length(text: Str) -> Length {
  if time.parse_duration(text) is some(duration) and Length.of(duration.micros()) is some(length) {
    // The parser rounds down, so a length that it has rounded doesn't mirror its negative.
    negative = time.parse_duration("-{text.trim_prefix("+").replace(" ", "")}")
    if negative?.micros() == -length { return length }
    fail Mistake { message: "{text} isn't a whole number of microseconds" }
  }

  fail Mistake { message: "'{text}' isn't a length of time such as 90s, 15m, 1h30m or 2d" }
}

pub fn format_length(length: Length) -> Text { time.format_duration(1us * length) }

// Loggers often print numbers like 21.299999237, so extra places are rounded and not refused.
pub fn parse_value(text: Str) -> Value {
  number = decimal.split(text) else fail Mistake { message: "'{text}' isn't a number" }
  if (decimal.read(text, places) else rounded(number)) is some(units)
      and Value.of(units) is some(value) {
    return value
  }

  fail Mistake { message: "{text} is out of range, which is -1e12 to 1e12" }
}

// Returns the nearest millionths to any number, or none if it's too large. It's slower than
// `decimal.read`, which refuses extra places and an exponent of over three digits.
fn rounded(number: decimal.Written) -> Int? {
  (digits, exponent) = number.significant()
  kept = digits.size + exponent + places
  if kept < 0 { return 0 }
  whole = try "0{digits.first_bytes(kept)}".to_int()
  size = if digits.get(kept) is some(first_dropped) {
    try whole.checked_add(Int(first_dropped >= '5'))
  } else {
    try whole.checked_mul(try 10.checked_pow(kept - digits.size))
  }

  if number.is_negative { -size } else { size }
}

pub fn format_value(value: Value) -> Text { decimal.text(value, places).without_trailing_zeros() }
