// What --while can and can't do to a row. Nothing here is built into the program.
part of summarizing

spec fn Row.covers(self, asked: Query, number: Int) -> Bool {
  @start.ceil_div(asked.points.step) <= number < @end.ceil_div(asked.points.step)
}

// A row is the same whatever values or gaps there are at the points that fail.
pub proof fn a_failed_point_adds_nothing(
  row: Row,
  a: Query,
  a_stored: Stored,
  b: Query,
  b_stored: Stored,
) {
  require a.points.step == b.points.step, a.columns.size == b.columns.size
  require every number: Int {
    if row.covers(a, number) and (is_shown(a, a_stored, number) or is_shown(b, b_stored, number)) {
      is_shown(a, a_stored, number)
        and is_shown(b, b_stored, number)
        and row_of(a, a_stored, number) == row_of(b, b_stored, number)
    }
  }

  claim row.answers(a, a_stored) == row.answers(b, b_stored)

  spec step = a.points.step
  the_same_points_remain(a, a_stored, b, b_stored, row.start.ceil_div(step), row.end.ceil_div(step))
}

proof fn the_same_points_remain(
  a: Query,
  a_stored: Stored,
  b: Query,
  b_stored: Stored,
  first: Int,
  end: Int,
) {
  require every number in first..end {
    is_shown(a, a_stored, number) == is_shown(b, b_stored, number)
  }

  claim remaining(a, a_stored, first, end) == remaining(b, b_stored, first, end)
  decreases end - first

  if first < end {
    the_same_points_remain(a, a_stored, b, b_stored, first, end - 1)
  }
}

pub proof fn a_filter_that_every_point_passes_changes_nothing(
  row: Row,
  asked: Query,
  filtered: Query,
  extra: Filter,
  stored: Stored,
) {
  require filtered.points == asked.points, filtered.columns == asked.columns
  require filtered.filters == asked.filters + [extra]
  require every number: Int {
    if row.covers(asked, number) {
      row_of(asked, stored, number).get(extra.column) is some(cell)
        and extra.condition.accepts_cell(cell)
    }
  }

  claim row.answers(asked, stored) == row.answers(filtered, stored)

  a_failed_point_adds_nothing(row, asked, stored, filtered, stored)
}

pub proof fn the_order_of_filters_changes_nothing(row: Row, a: Query, b: Query, stored: Stored) {
  require a.points == b.points, a.columns == b.columns, is_permutation(a.filters, b.filters)
  claim row.answers(a, stored) == row.answers(b, stored)

  a_failed_point_adds_nothing(row, a, stored, b, stored)
}

// `run` is given the optimized query, and its rows are those of the one that was asked.
pub proof fn optimizing_changes_no_row(row: Row, asked: Query, planned: Query, stored: Stored) {
  require mean_the_same(asked, planned), asked.columns.size == planned.columns.size
  require every _, readings in stored { is_in_order(readings) }
  claim row.answers(asked, stored) == row.answers(planned, stored)

  a_failed_point_adds_nothing(row, asked, stored, planned, stored)
}
