// The proofs that tie the planner to what a query means. Nothing here is built into the program.
// The two to rely on are `a_plan_gives_each_point_its_cell` and `added_conditions_alter_no_row`.
import ../averages { Window }
import ../cells { Cell }
import ../filling { Neighbors, cell_for }
import ../grid { Points }
import ../meaning {
  Stored, agree_at, averaged_at, cell_of, filled_at, kept, mean_the_same, nearest, row_of,
  series_of,
}
import ../planner { evaluated, filled, needs, smoothed }
import ../query { Column, Filter, PlainQuery }
import ../readings { Reading, is_in_order }
import ../scan { is_scan }

// The plan reaches far enough: each point is filled just as if the whole series had been read.
pub proof fn the_plan_reaches_far_enough(
  column: Column,
  wanted: Points,
  readings: [Reading],
  time: Int,
) {
  spec plan = needs(column, wanted)

  require plan.points.first * wanted.step
    <= time
    <= (plan.points.first + plan.points.count - 1) * wanted.step

  claim cell_for(column.fill, time, nearest(readings, time).within(plan.times))
    == cell_for(column.fill, time, nearest(readings, time))
}

// Whatever the period, following its plan gives each point the cell that the whole series does.
// So a shorter period has exactly the cells that could be cut from a longer one.
pub proof fn a_plan_gives_each_point_its_cell(
  column: Column,
  readings: [Reading],
  wanted: Points,
  found: [Neighbors],
) {
  spec plan = needs(column, wanted)

  require is_scan(found, kept(column, readings), plan.points, plan.times)

  claim evaluated(column, plan.points, found).size == wanted.count
  claim every at, cell in evaluated(column, plan.points, found) {
    cell == cell_of(column, readings, wanted.step, wanted.first + at)
  }

  spec cells = filled(column.fill, plan.points, found)
  prove every at in 0..cells.size {
    cells[at] == filled_at(column, readings, (plan.points.first + at) * wanted.step)
  } by {
    spec time = (plan.points.first + at) * wanted.step
    the_plan_reaches_far_enough(column, wanted, kept(column, readings), time)
  }

  smoothing_gives_averages(column.windows, column, readings, wanted.step, plan.points.first, cells)
}

proof fn smoothing_gives_averages(
  windows: [Window],
  column: Column,
  readings: [Reading],
  step: Int,
  first: Int,
  cells: [Cell],
) {
  require every at, cell in cells { cell == filled_at(column, readings, (first + at) * step) }
  claim every at, cell in smoothed(windows, cells) {
    cell == averaged_at(
      windows,
      column,
      readings,
      step,
      first + windows.sum(window => window.before) + at,
    )
  }

  if windows.last() is some(last) {
    earlier = windows[..windows.size - 1]
    smoothing_gives_averages(earlier, column, readings, step, first, cells)
  }
}

// Whether the only change is that raw columns have gained conditions from their own --where.
spec fn only_adds_conditions(asked: PlainQuery, planned: PlainQuery) -> Bool {
  planned.sheet.points == asked.sheet.points
    and planned.wheres == asked.wheres
    and planned.sheet.columns.size == asked.sheet.columns.size
    and every at, column in asked.sheet.columns {
      keep = planned.sheet.columns[at].keep
      planned.sheet.columns[at] == Column { ..column, keep }
        and (column.is_raw() or keep == column.keep)
        and column.keep.is_prefix_of(keep)
        and every condition in keep {
          column.keep.has(condition) or asked.wheres.has(Filter { column: at, condition })
        }
    }
}

// If `optimize` moves a --where at all, the same rows pass, and they have the same cells.
pub proof fn added_conditions_alter_no_row(asked: PlainQuery, planned: PlainQuery) {
  require only_adds_conditions(asked, planned)
  claim mean_the_same(asked, planned)

  prove every stored: Stored {
    if every _, readings in stored { is_in_order(readings) } {
      every number: Int { agree_at(asked, planned, stored, number) }
    }
  } by {
    prove every number: Int { agree_at(asked, planned, stored, number) } by {
      one_row_is_unaltered(asked, planned, stored, number)
    }
  }
}

// A cell can only change by becoming unknown, and then one of the filters would have refused it.
proof fn one_row_is_unaltered(asked: PlainQuery, planned: PlainQuery, stored: Stored, number: Int) {
  require only_adds_conditions(asked, planned)
  require every _, readings in stored { is_in_order(readings) }
  claim agree_at(asked, planned, stored, number)

  spec before = row_of(asked.sheet, stored, number)
  spec after = row_of(planned.sheet, stored, number)
  prove every at in 0..asked.sheet.columns.size {
    after[at] == before[at]
      or (after[at] is :unknown and any filter in asked.wheres {
        filter.column == at and not filter.condition.accepts_cell(before[at])
      })
  } by {
    if asked.sheet.columns[at].is_raw() {
      spec readings = series_of(stored, asked.sheet.columns[at])
      an_exact_cell(asked.sheet.columns[at], readings, number * asked.sheet.points.step)
      an_exact_cell(planned.sheet.columns[at], readings, number * asked.sheet.points.step)
      prove after[at]
        == filled_at(planned.sheet.columns[at], readings, number * asked.sheet.points.step)
    }
  }
}

// With no filling, a cell only depends on the reading at its own time.
proof fn an_exact_cell(column: Column, readings: [Reading], time: Int) {
  require is_in_order(readings), column.fill is :exact
  claim filled_at(column, readings, time)
    == if readings.last_where(reading => reading.time == time) is some(found)
        and column.keeps(found.value) {
          Cell.measured(found.value)
        } else {
          Cell.unknown
        }
}
