// Divides time into the hours, days, weeks or months of a zone's clock. Times here are plain Ints,
// since a span can end after the last `Time`. A `shown` time is what the clock shows, counted in
// microseconds as if it were UTC.
part proofs/spans

import time
import zone { Zone }
import ./readings { Time }

pub type Unit = hour | day | week | month

// A run of whole spans. The first starts at `start`, and the last ends just before `end`.
pub data Spans { unit: Unit, start: Int, end: Int }

const second = 1_000_000
const hour = 3600 * second
const day = 24 * hour

// No zone's clock is this far from UTC.
const beyond_any_offset = 8 * day

// The calendar repeats itself after this long.
const days_in_400_years = 146_097

// The times that a zone can be asked about, which go thousands of years past those of a `Time`.
pub type Instant = Int where -(1 << 59) <= it <= 1 << 59

// Whether a span starts at this time. It depends on the clock, and not on any period.
pub spec fn Unit.starts_at(self, at: Instant, local: Zone?) -> Bool {
  place = local else return @is_edge(at)
  if self is :hour {
    return @is_edge(shown_at(place, at)) or offset_at(place, at) != offset_at(place, at - 1)
  }

  any edge: Int { @is_edge(edge) and is_first_showing(place, edge, at) }
}

// Whether this is one whole span.
pub spec fn Unit.is_span(self, start: Instant, end: Instant, local: Zone?) -> Bool {
  start < end and @starts_at(start, local) and @starts_at(end, local) and every at: Instant {
    if start < at < end { not @starts_at(at, local) }
  }
}

pub spec fn Spans.are_whole(self, local: Zone?) -> Bool {
  -(1 << 58) <= @start <= @end <= 1 << 58
    and @unit.starts_at(@start, local)
    and @unit.starts_at(@end, local)
}

// Whether the clock's face shows a whole hour, a midnight, or the start of a Monday or a month.
spec fn Unit.is_edge(self, shown: Int) -> Bool {
  match self {
    :hour => shown.floor_mod(hour) == 0
    :day => shown.floor_mod(day) == 0
    :week => shown.floor_mod(7 * day) == 4 * day  // 1970 began on a Thursday.
    :month => shown.floor_mod(day) == 0 and day_of_month(shown.floor_div(day)) == 1
  }
}

spec fn day_of_month(day_number: Int) -> Int {
  time.date_of_epoch_day(day_number.floor_mod(days_in_400_years)).day
}

spec fn shown_at(place: Zone, at: Instant) -> Int { at + offset_at(place, at) }

spec fn is_first_showing(place: Zone, shown: Int, at: Instant) -> Bool {
  shown_at(place, at) >= shown and every earlier: Instant {
    if earlier < at { shown_at(place, earlier) < shown }
  }
}

// Returns the spans that start from `from` up to `to`, including the first but not the second.
pub fn spans_between(from: Time, to: Time, unit: Unit, local: Zone?) -> Spans {
  require from <= to
  claim result.unit == unit and result.are_whole(local)
  claim every at: Instant {
    if unit.starts_at(at, local) { (result.start <= at < result.end) == (from <= at < to) }
  }

  Spans { unit, start: unit.next_start(from - 1, local), end: unit.next_start(to - 1, local) }
}

pub fn Spans.count(self, local: Zone?) -> Int {
  var count = 0, start = @start
  while start < @end {
    count += 1
    start = @unit.next_start(start, local)
  }

  count
}

// Returns the first time later than `after` at which a span starts.
pub fn Unit.next_start(self, after: Int, local: Zone?) -> Int {
  require -(1 << 58) <= after <= 1 << 58
  claim after < result <= after + 60 * day
  claim @starts_at(result, local)
  claim every at: Instant {
    if after < at < result { not @starts_at(at, local) }
  }

  place = local else return @next_shown(after)
  offset = offset_at(place, after)
  var shown = @next_shown(after + offset)
  if self is :hour { return first_reset(place, after, offset, shown - offset) }

  // If the clock has gone back over midnight, the next date that it shows has already started.
  loop {
    invariant @is_edge(shown) and after + offset < shown <= after + 40 * day
    invariant every edge: Int {
      if @is_edge(edge) and edge < shown {
        any at: Instant { at <= after and shown_at(place, at) >= edge }
      }
    }

    start = first_showing(place, shown)
    if start > after { return start }
    shown = @next_shown(shown)
  }
}

// Returns the next whole hour, midnight, Monday or first of the month on the clock's face.
fn Unit.next_shown(self, shown: Int) -> Int {
  claim shown < result <= shown + 31 * day and @is_edge(result)
  claim every between: Int {
    if shown < between < result { not @is_edge(between) }
  }

  today = shown.floor_div(day)
  match self {
    :hour => (shown.floor_div(hour) + 1) * hour
    :day => (today + 1) * day
    :week => (today + 8 - date_like(today).weekday()) * day
    :month => {
      date = date_like(today)
      proof the_days_of_a_month(today)
      (today + 1 + time.days_in_month(date.year, date.month) - date.day) * day
    }
  }
}

// Returns a date in the same place in the calendar as this day, which may be outside Date's years.
fn date_like(day_number: Int) -> time.Date {
  time.Date.from_day_number(day_number.floor_mod(days_in_400_years))
}

// Returns the first time later than `after` at which the clock leaves this offset, or `limit` if
// that comes sooner. A zone also has changes that only rename its time.
fn first_reset(place: Zone, after: Int, offset: Int, limit: Int) -> Int {
  proved require -(1 << 59) <= after < limit <= 1 << 59 and offset == offset_at(place, after)
  claim after < result <= limit
  claim every at: Instant {
    if after <= at < result { offset_at(place, at) == offset }
  }

  claim result == limit or offset_at(place, result) != offset

  var at = after
  loop {
    invariant after <= at < limit
    invariant every earlier: Instant {
      if after <= earlier <= at { offset_at(place, earlier) == offset }
    }

    at = next_change(place, at) else return limit
    if at >= limit { return limit }
    if offset_at(place, at) != offset { return at }
  }
}

// Returns the first time at which the clock shows this, or jumps past it.
fn first_showing(place: Zone, shown: Int) -> Int {
  proved require -(1 << 58) - 100 * day <= shown <= (1 << 58) + 100 * day
  claim shown - beyond_any_offset <= result <= shown + beyond_any_offset
  claim is_first_showing(place, shown, result)

  var since = shown - beyond_any_offset
  loop {
    invariant every earlier: Instant {
      if earlier < since { shown_at(place, earlier) < shown }
    }

    reached = max(since, shown - offset_at(place, since))
    since = next_change(place, since) else return reached
    if reached < since { return reached }
  }
}

fn offset_at(place: Zone, at: Int) -> Int {
  place.offset_at(Moment.epoch() + 1us * at).seconds * second
}

fn next_change(place: Zone, after: Instant) -> Instant? {
  claim if result is some(change) { after < change }
  claim every at: Instant {
    if after <= at and (if result is some(change) { at < change } else { true }) {
      offset_at(place, at) == offset_at(place, after)
    }
  }

  place.next_change(Moment.epoch() + 1us * after)?.micros()
}
