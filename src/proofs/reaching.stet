// A plan reaches no further than it has to: a reading at either end of its times can change the
// result, so no shorter reach would do. Nothing here is built into the program.
import ../grid { Points }
import ../meaning { cell_of, filled_at, kept, nearest }
import ../planner { needs }
import ../query { Column }
import ../readings { Reading, Time, Value, is_in_order }
import ./labels { a_cell_has_the_weakest_label, strength }

// A sensor that logs the same value every microsecond, from `first` to `last`.
spec fn steady(first: Time, last: Time, value: Value) -> [Reading] {
  claim result.size == max(last - first + 1, 0)
  claim every at, reading in result { reading.time == first + at and reading.value == value }

  range_list(first, last + 1).map(time => Reading { time: Time.of(time) else first, value })
}

// If the sensor is silent from the plan's earliest time until just after its first point, the
// first cell depends on the reading at that earliest time.
pub proof fn the_earliest_time_matters(
  column: Column,
  wanted: Points,
  reading: Reading,
  resumed: Time,
  end: Time,
) {
  spec plan = needs(column, wanted)

  require wanted.count > 0, column.keeps(reading.value)
  require reading.time == plan.times.earliest
  require resumed == plan.points.first * wanted.step + 1, end > plan.times.latest

  spec others = steady(resumed, end, reading.value)
  claim is_in_order([reading] + others)
  claim cell_of(column, [reading] + others, wanted.step, wanted.first)
    != cell_of(column, others, wanted.step, wanted.first)

  all = [reading] + others
  prove kept(column, all) == all and kept(column, others) == others
  prove filled_at(column, others, resumed - 1) is :unknown
  prove nearest(all, resumed - 1).before == reading and nearest(all, resumed - 1).after == others[0]
  prove filled_at(column, all, resumed - 1) is not :unknown
  prove every point in plan.points.first + 1..plan.points.first + plan.points.count {
    filled_at(column, all, point * wanted.step) is :measured(_)
  } by {
    prove resumed <= point * wanted.step <= end
    a_reading_is_measured(column, all, point * wanted.step - resumed + 1)
  }

  one_point_can_decide(column, all, others, wanted.step, wanted.first, plan.points.first)
}

// If it's silent from just before the plan's last point until its latest time, the last cell
// depends on the reading at that latest time.
pub proof fn the_latest_time_matters(
  column: Column,
  wanted: Points,
  reading: Reading,
  start: Time,
  paused: Time,
) {
  spec plan = needs(column, wanted)
  spec last_point = plan.points.first + plan.points.count - 1

  require wanted.count > 0, column.keeps(reading.value)
  require reading.time == plan.times.latest
  require paused == last_point * wanted.step - 1, start < plan.times.earliest

  spec others = steady(start, paused, reading.value)
  spec number = wanted.first + wanted.count - 1
  claim is_in_order(others + [reading])
  claim cell_of(column, others + [reading], wanted.step, number)
    != cell_of(column, others, wanted.step, number)

  all = others + [reading]
  prove start <= paused
  prove kept(column, all) == all and kept(column, others) == others
  prove nearest(others, paused + 1).before == others[others.size - 1]
    and nearest(others, paused + 1).after is none
  prove if reading.time > paused + 1 {
    nearest(all, paused + 1).before == others[others.size - 1]
      and nearest(all, paused + 1).after == reading
  }

  a_reading_is_measured(column, all, others.size)
  prove strength(filled_at(column, others, paused + 1))
    < strength(filled_at(column, all, paused + 1))
  prove every point in plan.points.first..last_point {
    filled_at(column, all, point * wanted.step) is :measured(_)
  } by {
    prove start <= point * wanted.step <= paused
    a_reading_is_measured(column, all, point * wanted.step - start)
  }

  one_point_can_decide(column, all, others, wanted.step, number, last_point)
}

// If all the other points that a cell covers are measured, one point decides its label.
proof fn one_point_can_decide(
  column: Column,
  all: [Reading],
  others: [Reading],
  step: Int,
  number: Int,
  point: Int,
) {
  spec first = number - column.windows.sum(window => window.before)
  spec last = number + column.windows.sum(window => window.after)

  require first <= point <= last
  require strength(filled_at(column, others, point * step))
    < strength(filled_at(column, all, point * step))
  require every other in first..=last {
    other == point or filled_at(column, all, other * step) is :measured(_)
  }

  claim strength(cell_of(column, others, step, number))
    < strength(cell_of(column, all, step, number))

  a_cell_has_the_weakest_label(column, all, step, number)
  a_cell_has_the_weakest_label(column, others, step, number)
}

proof fn a_reading_is_measured(column: Column, readings: [Reading], at: Int) {
  require is_in_order(readings), kept(column, readings) == readings, 0 <= at < readings.size
  claim filled_at(column, readings, readings[at].time) is :measured(_)
}
