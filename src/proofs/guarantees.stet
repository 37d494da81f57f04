// The rules that tie the planner to what a query means, or compare two runs of it. Nothing here is
// built into the program.
import ../averages { Window, spread_of, total_spread }
import ../cells { Cell }
import ../conditions { Condition }
import ../filling { Neighbors, cell_for }
import ../grid { Points }
import ../meaning {
  Stored, agree_at, averaged_at, cell_of, filled_at, kept, mean_the_same, nearest, row_of,
  series_of,
}
import ../planner { evaluated, filled, needs, push_down, smoothed }
import ../query { Column, Filter, PlainQuery }
import ../readings { Reading, is_in_order }
import ../scan { is_scan }

// The plan reaches far enough: each point is filled just as if the whole series had been read.
pub proof fn the_plan_reaches_far_enough(
  column: Column,
  wanted: Points,
  readings: [Reading],
  time: Int,
) {
  spec plan = needs(column, wanted)

  require plan.points.first * wanted.step
    <= time
    <= (plan.points.first + plan.points.count - 1) * wanted.step

  claim cell_for(column.fill, time, nearest(readings, time).within(plan.times))
    == cell_for(column.fill, time, nearest(readings, time))
}

// Whatever the period, following its plan gives each point the cell that the whole series does.
pub proof fn a_plan_gives_each_point_its_cell(
  column: Column,
  readings: [Reading],
  wanted: Points,
  found: [Neighbors],
) {
  spec plan = needs(column, wanted)

  require is_scan(found, kept(column, readings), plan.points, plan.times)

  claim evaluated(column, plan.points, found).size == wanted.count
  claim every at, cell in evaluated(column, plan.points, found) {
    cell == cell_of(column, readings, wanted.step, wanted.first + at)
  }

  spec cells = filled(column.fill, plan.points, found)
  prove every at in 0..cells.size {
    cells[at] == filled_at(column, readings, (plan.points.first + at) * wanted.step)
  } by {
    spec time = (plan.points.first + at) * wanted.step
    the_plan_reaches_far_enough(column, wanted, kept(column, readings), time)
  }

  smoothing_gives_averages(column.windows, column, readings, wanted.step, plan.points.first, cells)
}

proof fn smoothing_gives_averages(
  windows: [Window],
  column: Column,
  readings: [Reading],
  step: Int,
  first: Int,
  cells: [Cell],
) {
  require every at, cell in cells { cell == filled_at(column, readings, (first + at) * step) }
  claim every at, cell in smoothed(windows, cells) {
    cell == averaged_at(
      windows,
      column,
      readings,
      step,
      first + windows.sum(window => window.before) + at,
    )
  }

  if windows.last() is some(last) {
    earlier = windows[..windows.size - 1]
    smoothing_gives_averages(earlier, column, readings, step, first, cells)
  }
}

// Asking for a shorter period gives exactly the same cells as cutting them from a longer one,
// though each reads only what its own plan asks for.
pub proof fn a_shorter_period_is_a_cut(
  column: Column,
  readings: [Reading],
  long: Points,
  skipped: Size,
  count: Size,
  long_scan: [Neighbors],
  short_scan: [Neighbors],
) {
  require skipped + count <= long.count

  spec long_plan = needs(column, long)
  spec short_plan = needs(column, long.part(skipped, count))

  require is_scan(long_scan, readings, long_plan.points, long_plan.times)
  require is_scan(short_scan, readings, short_plan.points, short_plan.times)

  claim evaluated(column, short_plan.points, short_scan)
    == evaluated(column, long_plan.points, long_scan)[skipped..skipped + count]

  // Both plans fill each point as the whole series would, so they agree before any averaging.
  spec long_cells = filled(column.fill, long_plan.points, long_scan)
  spec short_cells = filled(column.fill, short_plan.points, short_scan)
  prove short_cells.size == count + total_spread(column.windows)
  prove long_cells.size == long.count + total_spread(column.windows)
  prove every at in 0..short_cells.size { short_cells[at] == long_cells[skipped + at] } by {
    spec time = (short_plan.points.first + at) * long.step
    prove time == (long_plan.points.first + (skipped + at)) * long.step
    prove short_scan[at] == nearest(readings, time).within(short_plan.times)
    prove long_scan[skipped + at] == nearest(readings, time).within(long_plan.times)
    the_plan_reaches_far_enough(column, long, readings, time)
    the_plan_reaches_far_enough(column, long.part(skipped, count), readings, time)
  }

  smoothing_a_cut(column.windows, long_cells, skipped, count)
}

// An average depends only on its own window, so cutting and averaging can be done in either order.
proof fn smoothing_a_cut(windows: [Window], cells: [Cell], skipped: Int, count: Int) {
  require skipped >= 0, count >= 0, skipped + count + total_spread(windows) <= cells.size
  claim smoothed(windows, cells[skipped..skipped + count + total_spread(windows)])
    == smoothed(windows, cells)[skipped..skipped + count]

  if windows.last() is some(last) {
    earlier = windows[..windows.size - 1]
    smoothing_a_cut(earlier, cells, skipped, count + spread_of(last))
  }
}

// If the planner moves a filter at all, the same rows pass it, and they have the same cells.
pub proof fn moving_a_filter_alters_nothing(
  column: Column,
  condition: Condition,
  readings: [Reading],
  time: Int,
) {
  require is_in_order(readings)

  spec moved = push_down(column, condition)
  spec cell = filled_at(column, readings, time)
  claim moved == column
    or (moved.windows.size == 0
      and column.windows.size == 0
      and filled_at(moved, readings, time)
        == if condition.accepts_cell(cell) { cell } else { :unknown })

  if column.is_raw() { an_exact_cell(column, readings, time) }
}

// Whether the only change is that raw columns have gained conditions from their own --where.
spec fn only_adds_conditions(asked: PlainQuery, planned: PlainQuery) -> Bool {
  planned.sheet.points == asked.sheet.points
    and planned.wheres == asked.wheres
    and planned.sheet.columns.size == asked.sheet.columns.size
    and every at, column in asked.sheet.columns {
      keep = planned.sheet.columns[at].keep
      planned.sheet.columns[at] == Column { ..column, keep }
        and (column.is_raw() or keep == column.keep)
        and column.keep.is_prefix_of(keep)
        and every condition in keep {
          column.keep.has(condition) or asked.wheres.has(Filter { column: at, condition })
        }
    }
}

pub proof fn added_conditions_alter_no_row(asked: PlainQuery, planned: PlainQuery) {
  require only_adds_conditions(asked, planned)
  claim mean_the_same(asked, planned)

  prove every stored: Stored {
    if every _, readings in stored { is_in_order(readings) } {
      every number: Int { agree_at(asked, planned, stored, number) }
    }
  } by {
    prove every number: Int { agree_at(asked, planned, stored, number) } by {
      one_row_is_unaltered(asked, planned, stored, number)
    }
  }
}

// A cell can only change by becoming unknown, and then one of the filters would have refused it.
proof fn one_row_is_unaltered(asked: PlainQuery, planned: PlainQuery, stored: Stored, number: Int) {
  require only_adds_conditions(asked, planned)
  require every _, readings in stored { is_in_order(readings) }
  claim agree_at(asked, planned, stored, number)

  spec before = row_of(asked.sheet, stored, number)
  spec after = row_of(planned.sheet, stored, number)
  prove every at in 0..asked.sheet.columns.size {
    after[at] == before[at]
      or (after[at] is :unknown and any filter in asked.wheres {
        filter.column == at and not filter.condition.accepts_cell(before[at])
      })
  } by {
    if asked.sheet.columns[at].is_raw() {
      spec readings = series_of(stored, asked.sheet.columns[at])
      an_exact_cell(asked.sheet.columns[at], readings, number * asked.sheet.points.step)
      an_exact_cell(planned.sheet.columns[at], readings, number * asked.sheet.points.step)
      prove after[at]
        == filled_at(planned.sheet.columns[at], readings, number * asked.sheet.points.step)
    }
  }
}

// With no filling, a cell only depends on the reading at its own time.
proof fn an_exact_cell(column: Column, readings: [Reading], time: Int) {
  require is_in_order(readings), column.fill is :exact
  claim filled_at(column, readings, time)
    == if readings.last_where(reading => reading.time == time) is some(found)
        and column.keeps(found.value) {
          Cell.measured(found.value)
        } else {
          Cell.unknown
        }
}
