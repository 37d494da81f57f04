// Works out the value at a point of the grid from the readings on each side of it.
import ./cells { Cell }
import ./grid { Times }
import ./readings { Length, Reading, Value }

pub type Fill =
  | exact           // Use only a reading that's exactly on the point.
  | hold(Length)    // Repeat the last reading, if it's no older than this.
  | linear(Length)  // Join two readings by a line, if they're no further apart than this.

// The last reading at or before some time, and the first one after it.
pub data Neighbors { before: Reading? = none, after: Reading? = none }

pub fn Neighbors.surround(self, time: Int) -> Bool {
  (if @before is some(before) { before.time <= time } else { true })
    and (if @after is some(after) { time < after.time } else { true })
}

// What's left of them if only these times are read.
pub fn Neighbors.within(self, times: Times) -> Neighbors {
  Neighbors {
    before: if @before is some(before) and before.time >= times.earliest { before } else { none },
    after: if @after is some(after) and after.time <= times.latest { after } else { none },
  }
}

// What `cell_at` returns, in exact arithmetic.
pub spec fn cell_for(fill: Fill, time: Int, neighbors: Neighbors) -> Cell {
  before = neighbors.before else return :unknown
  if before.time == time { return :measured(before.value) }
  if fill is :hold(limit) and time - before.time <= limit { return :filled(before.value) }
  if fill is :linear(limit)
      and neighbors.after is some(after)
      and 0 < after.time - before.time <= limit {
    value = Value.of(on_line(before, after, time)) else return :unknown
    return :filled(value)
  }

  :unknown
}

spec fn on_line(before: Reading, after: Reading, time: Int) -> Int {
  gap = after.time - before.time
  if gap <= 0 { return before.value }
  before.value + (2 * (after.value - before.value) * (time - before.time) + gap).floor_div(2 * gap)
}

pub fn Fill.cell_at(self, time: Int, neighbors: Neighbors) -> Cell {
  require neighbors.surround(time)
  claim result == cell_for(self, time, neighbors)

  // A cell is measured exactly when there's a reading at its time, and then it has that value.
  claim (result is :measured(_)) == (neighbors.before is some(before) and before.time == time)
  claim if result is :measured(value) { neighbors.before is some(before) and before.value == value }

  // A gap is filled if it's within the allowed length, and never otherwise.
  claim (result is :filled(_))
    == (neighbors.before is some(before) and before.time < time and match self {
      :exact => false
      :hold(limit) => time - before.time <= limit
      :linear(limit) => neighbors.after is some(after) and after.time - before.time <= limit
    })

  // Filling never invents a new high or low.
  claim if result is :filled(value) and neighbors.before is some(before) {
    if self is :linear(_) and neighbors.after is some(after) {
      min(before.value, after.value) <= value <= max(before.value, after.value)
    } else {
      value == before.value
    }
  }

  before = neighbors.before else return :unknown
  if before.time == time { return :measured(before.value) }
  match self {
    :exact => :unknown
    :hold(limit) => if time <= before.time + limit { :filled(before.value) } else { :unknown }
    :linear(limit) => {
      after = neighbors.after else return :unknown
      if after.time - before.time > limit { return :unknown }
      :filled(interpolate(before, after, time))
    }
  }
}

// A tie is rounded up.
fn interpolate(before: Reading, after: Reading, time: Int) -> Value {
  require before.time < time < after.time
  claim result == on_line(before, after, time)
  claim min(before.value, after.value) <= result <= max(before.value, after.value)

  // It's on the line between the readings, to the nearest millionth.
  spec gap = after.time - before.time
  spec exact = before.value * (after.time - time) + after.value * (time - before.time)
  claim -gap <= 2 * (result * gap - exact) <= gap

  rise = i128(after.value - before.value)
  length = i128(after.time - before.time)
  before.value + Int((2 * rise * (time - before.time) + length).floor_div(2 * length))
}

// How far before a point, and how far after it, a reading can be and still affect its cell.
pub fn Fill.reach(self) -> (Int, Int) {
  match self {
    :exact => (0, 0)
    :hold(limit) => (limit, 0)
    // Both readings are within the limit of each other, and the point is strictly between them.
    :linear(limit) => (limit - 1, limit - 1)
  }
}
