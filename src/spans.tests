import tzdata
import ./notation { format_time, parse_time, parse_zone }

// The start of each span in a period, and then the end of the last.
fn edges(name: Str, unit: Unit, from: Str, to: Str) -> List<Text> {
  local = parse_zone(name)
  spans = spans_between(parse_time(from, local), parse_time(to, local), unit, local)
  var found: List<Text> = [format_time(spans.start, local)], at = spans.start
  while at < spans.end {
    at = unit.next_start(at, local)
    found.push(format_time(at, local))
  }

  found
}

test "the autumn's repeated hour is two spans, and the spring's skipped one is none" {
  expect edges("Europe/Warsaw", :hour, "2026-10-25T01:30", "2026-10-25T03:00")
    == ["2026-10-25T02:00:00+02:00", "2026-10-25T02:00:00+01:00", "2026-10-25T03:00:00+01:00"]
  expect edges("Europe/Warsaw", :hour, "2027-03-28T01:00", "2027-03-28T03:00")
    == ["2027-03-28T01:00:00+01:00", "2027-03-28T03:00:00+02:00"]
}

test "an hour starts when the clock is changed, but not when its time is only renamed" {
  expect edges("Australia/Lord_Howe", :hour, "2026-04-05T01:00", "2026-04-05T02:00")
    == ["2026-04-05T01:00:00+11:00", "2026-04-05T01:30:00+10:30", "2026-04-05T02:00:00+10:30"]

  // War time became peace time at 20:30.
  expect edges("America/St_Johns", :hour, "1945-08-14T20:00", "1945-08-14T21:00")
    == ["1945-08-14T20:00:00-02:30", "1945-08-14T21:00:00-02:30"]
}

test "a day starts at the first moment of its date" {
  // Midnight is skipped, and then it comes twice.
  expect edges("America/Havana", :day, "2026-03-07T12:00", "2026-03-09")
    == ["2026-03-08T01:00:00-04:00", "2026-03-09T00:00:00-04:00"]
  expect edges("America/Havana", :day, "2024-11-02T12:00", "2024-11-04")
    == ["2024-11-03T00:00:00-04:00", "2024-11-04T00:00:00-05:00"]

  // Samoa had no December 30.
  expect edges("Pacific/Apia", :day, "2011-12-29", "2011-12-31")
    == ["2011-12-29T00:00:00-10:00", "2011-12-31T00:00:00+14:00"]
}

// The clocks went back from 00:01 on November 1 to 23:01 on October 31.
test "a date doesn't start again when the clock goes back over midnight" {
  expect edges("America/St_Johns", :day, "2009-10-31T12:00", "2009-11-02")
    == ["2009-11-01T00:00:00-02:30", "2009-11-02T00:00:00-03:30"]
  expect edges("America/St_Johns", :month, "2009-10-31T23:30-03:30", "2009-11-02")
    == ["2009-12-01T00:00:00-03:30"]
}

test "a week starts on Monday, and a month on its first day" {
  expect edges("UTC", :week, "1969-12-25", "1970-01-05")
    == ["1969-12-29T00:00:00Z", "1970-01-05T00:00:00Z"]
  expect edges("Asia/Kathmandu", :month, "2028-01-02", "2028-02-02")
    == ["2028-02-01T00:00:00+05:45", "2028-03-01T00:00:00+05:45"]
}

test "spans are whole at both ends of the calendar" {
  (first, last) = (parse_time("0000-01-01T00:00Z"), parse_time("9999-12-31T23:59:59.999999Z"))
  expect spans_between(first, last, :week, none)
    == Spans { unit: :week, start: first + 2 * day, end: last + 1 + 2 * day }
  expect spans_between(first, last, :month, parse_zone("Etc/GMT+5"))
    == Spans { unit: :month, start: first + 5 * hour, end: last + 1 + 5 * hour }
  expect spans_between(first, last, :month, parse_zone("Etc/GMT-5")) == Spans {
    unit: :month,
    start: first + 31 * day - 5 * hour,
    end: last + 1 + 31 * day - 5 * hour,
  }
}

// The starts near a time, from the README's words and the library's own idea of a date's start.
fn model_starts(place: Zone, unit: Unit, near: Moment) -> List<Int> {
  var starts = List<Int>()
  if unit is :hour {
    (before, after) = (place.offset_at(near - 1us).seconds, place.offset_at(near).seconds)
    if before != after { starts.push(near.micros()) }
    for offset in [before, after] {
      for hours in -3..=3 {
        at = Moment.from_seconds(
          ((near.seconds() + offset).floor_div(3600) + hours) * 3600 - offset
        )
        clock = place.to_local(at).time
        if clock.minute == 0 and clock.second == 0 { starts.push(at.micros()) }
      }
    }
  } else {
    today = time.date(near).day_number()
    for number in today - 3..today + 35 {
      date = time.Date.from_day_number(number)
      if unit is :day or (if unit is :week { date.weekday() } else { Int(date.day) }) == 1 {
        starts.push(place.start_of_day(date).micros())
      }
    }
  }

  starts
}

test "the next start matches the model around each change of each zone's clock" {
  unit = each(Unit.all)
  for name in tzdata.names() {
    place = parse_zone(name)
    local: Zone? = place
    var near = Moment.from_seconds(-5_000_000_000)
    while place.next_change(near) is some(change) and time.date(change).year < 2040 {
      near = change
      starts = model_starts(place, unit, near)
      for shift in [-hour - 1, -hour, -1, 0, 1, hour / 2, hour] {
        after = near.micros() + shift
        expect (name, after, unit.next_start(after, local))
          == (name, after, starts.filter(start => start > after).min() else 0)
      }
    }
  }
}

test "with no zone, spans follow UTC" (unit: Unit, after: Time) {
  expect unit.next_start(after, none) == unit.next_start(after, Zone.new_utc())
}
