// What --while can and can't do to a row. Nothing here is built into the program.
part of summarizing

spec fn Row.covers(self, asked: Query, number: Int) -> Bool {
  @start.ceil_div(asked.points.step) <= number < @end.ceil_div(asked.points.step)
}

// Whether this column, or one that a filter tests, is unknown at a point that isn't known to fail.
spec fn is_gap(asked: Query, stored: Stored, number: Int, column: Int) -> Bool {
  cells = row_of(asked, stored, number)
  not is_known_to_fail(asked, stored, number)
    and (cells.get(column)?.value() is none
      or any filter in asked.filters { cells.get(filter.column)?.value() is none })
}

// No filter hides a gap. This counts over the whole span, whichever points the row goes by.
pub proof fn no_gap_is_hidden(row: Row, asked: Query, stored: Stored, column: Size, need: Percent) {
  require row.answers(asked, stored), column < asked.columns.size

  spec first = row.start.ceil_div(asked.points.step)
  spec end = row.end.ceil_div(asked.points.step)
  spec span = range_list(first, end)
  spec gaps = span.count(number => is_gap(asked, stored, number, column))
  claim row.points == span.size - span.count(number => is_known_to_fail(asked, stored, number))
  claim row.tallies[column].unknown == gaps
  claim if row.tallies[column].figures(need) is some(figures) {
    100 * gaps <= (100 - need) * row.points and (gaps == 0 or not figures.is_measured)
  }

  every_gap_remains(row.tallies[column].cells, asked, stored, column, first, end)
}

proof fn every_gap_remains(
  cells: [Cell],
  asked: Query,
  stored: Stored,
  column: Size,
  first: Int,
  end: Int,
) {
  spec numbers = remaining(asked, stored, first, end)

  require cells.size == numbers.size
  require every at, cell in cells { cell == summarized_cell(asked, stored, numbers[at], column) }

  spec span = range_list(first, end)
  claim cells.size == span.size - span.count(number => is_known_to_fail(asked, stored, number))
  claim cells.count(cell => cell is :unknown)
    == span.count(number => is_gap(asked, stored, number, column))

  decreases end - first

  if first < end {
    earlier = remaining(asked, stored, first, end - 1)
    prove span == range_list(first, end - 1) + [end - 1]
    every_gap_remains(cells[..earlier.size], asked, stored, column, first, end - 1)
  }
}

// Of a point that doesn't pass, all that matters to a row is whether it's known to fail.
pub proof fn a_failed_point_adds_nothing(
  row: Row,
  a: Query,
  a_stored: Stored,
  b: Query,
  b_stored: Stored,
) {
  require a.points.step == b.points.step, a.columns.size == b.columns.size
  require every number: Int {
    if row.covers(a, number) and (is_shown(a, a_stored, number) or is_shown(b, b_stored, number)) {
      is_shown(a, a_stored, number)
        and is_shown(b, b_stored, number)
        and row_of(a, a_stored, number) == row_of(b, b_stored, number)
    }
  }

  require every number: Int {
    if row.covers(a, number) {
      is_known_to_fail(a, a_stored, number) == is_known_to_fail(b, b_stored, number)
    }
  }

  claim row.answers(a, a_stored) == row.answers(b, b_stored)

  spec step = a.points.step
  the_same_points_remain(a, a_stored, b, b_stored, row.start.ceil_div(step), row.end.ceil_div(step))

  // Each of those has the same cells in both, or is a gap in both.
  spec numbers = remaining(a, a_stored, row.start.ceil_div(step), row.end.ceil_div(step))
  prove every at in 0..numbers.size {
    every column in 0..a.columns.size {
      summarized_cell(a, a_stored, numbers[at], column)
        == summarized_cell(b, b_stored, numbers[at], column)
    }
  } by {
    prove row.covers(a, numbers[at])
  }
}

proof fn the_same_points_remain(
  a: Query,
  a_stored: Stored,
  b: Query,
  b_stored: Stored,
  first: Int,
  end: Int,
) {
  require every number in first..end {
    is_known_to_fail(a, a_stored, number) == is_known_to_fail(b, b_stored, number)
  }

  claim remaining(a, a_stored, first, end) == remaining(b, b_stored, first, end)
  decreases end - first

  if first < end {
    the_same_points_remain(a, a_stored, b, b_stored, first, end - 1)
  }
}

pub proof fn a_filter_that_every_point_passes_changes_nothing(
  row: Row,
  asked: Query,
  filtered: Query,
  extra: Filter,
  stored: Stored,
) {
  require filtered.points == asked.points, filtered.columns == asked.columns
  require filtered.filters == asked.filters + [extra]
  require every number: Int {
    if row.covers(asked, number) {
      row_of(asked, stored, number).get(extra.column) is some(cell)
        and extra.condition.accepts_cell(cell)
    }
  }

  claim row.answers(asked, stored) == row.answers(filtered, stored)

  a_failed_point_adds_nothing(row, asked, stored, filtered, stored)
}

pub proof fn the_order_of_filters_changes_nothing(row: Row, a: Query, b: Query, stored: Stored) {
  require a.points == b.points, a.columns == b.columns, is_permutation(a.filters, b.filters)
  claim row.answers(a, stored) == row.answers(b, stored)

  a_failed_point_adds_nothing(row, a, stored, b, stored)
}

// `run` is given the optimized query, and its rows are those of the one that was asked.
pub proof fn optimizing_changes_no_row(row: Row, asked: Query, planned: Query, stored: Stored) {
  require mean_the_same(asked, planned), asked.columns.size == planned.columns.size
  require asked.grouping is not none
  require every _, readings in stored { is_in_order(readings) }
  claim row.answers(asked, stored) == row.answers(planned, stored)

  a_failed_point_adds_nothing(row, asked, stored, planned, stored)
}
