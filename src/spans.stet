// Divides time into the hours, days, weeks or months of a zone's clock. Times here are plain Ints,
// since a span can end after the last `Time`. A `shown` time is what the clock shows, counted in
// microseconds as if it were UTC.
import time
import zone { Zone }
import ./readings { Time }

pub type Unit = hour | day | week | month

// A run of whole spans. The first starts at `start`, and the last ends just before `end`.
pub data Spans { unit: Unit, start: Int, end: Int }

const second = 1_000_000
const hour = 3600 * second
const day = 24 * hour

// No zone's clock is this far from UTC.
const beyond_any_offset = 8 * day

// The calendar repeats itself after this long.
const days_in_400_years = 146_097

// Returns the spans that start from `from` up to `to`, including the first but not the second.
pub fn spans_between(from: Time, to: Time, unit: Unit, local: Zone?) -> Spans {
  Spans { unit, start: unit.next_start(from - 1, local), end: unit.next_start(to - 1, local) }
}

pub fn Spans.count(self, local: Zone?) -> Int {
  var count = 0, start = @start
  while start < @end {
    count += 1
    start = @unit.next_start(start, local)
  }

  count
}

// Returns the first time later than `after` at which a span starts.
pub fn Unit.next_start(self, after: Int, local: Zone?) -> Int {
  claim result > after

  place = local else return @next_shown(after)
  offset = offset_at(place, after)
  var shown = @next_shown(after + offset)
  if self is :hour { return first_reset(place, after, offset, shown - offset) }

  // If the clock has gone back over midnight, the next date that it shows has already started.
  loop {
    start = first_showing(place, shown)
    if start > after { return start }
    shown = @next_shown(shown)
  }
}

// Returns the next whole hour, midnight, Monday or first of the month on the clock's face.
fn Unit.next_shown(self, shown: Int) -> Int {
  claim result > shown

  today = shown.floor_div(day)
  match self {
    :hour => (shown.floor_div(hour) + 1) * hour
    :day => (today + 1) * day
    :week => (today + 8 - date_like(today).weekday()) * day
    :month => {
      date = date_like(today)
      (today + 1 + time.days_in_month(date.year, date.month) - date.day) * day
    }
  }
}

// Returns a date in the same place in the calendar as this day, which may be outside Date's years.
fn date_like(day_number: Int) -> time.Date {
  time.Date.from_day_number(day_number.floor_mod(days_in_400_years))
}

// Returns the first time later than `after` at which the clock leaves this offset, or `limit` if
// that comes sooner. A zone also has changes that only rename its time.
fn first_reset(place: Zone, after: Int, offset: Int, limit: Int) -> Int {
  require after < limit
  claim after < result <= limit

  var at = after
  loop {
    at = next_change(place, at) else return limit
    if at >= limit { return limit }
    if offset_at(place, at) != offset { return at }
  }
}

// Returns the first time at which the clock shows this, or jumps past it.
fn first_showing(place: Zone, shown: Int) -> Int {
  var since = shown - beyond_any_offset
  loop {
    reached = max(since, shown - offset_at(place, since))
    since = next_change(place, since) else return reached
    if reached < since { return reached }
  }
}

fn offset_at(place: Zone, at: Int) -> Int {
  place.offset_at(Moment.epoch() + 1us * at).seconds * second
}

fn next_change(place: Zone, after: Int) -> Int? {
  place.next_change(Moment.epoch() + 1us * after)?.micros()
}
