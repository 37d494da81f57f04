// What --while can and can't do to a row. Nothing here is built into the program.
part of summarizing

spec fn Row.covers(self, asked: SummaryQuery, number: Int) -> Bool {
  @start.ceil_div(asked.sheet.points.step) <= number < @end.ceil_div(asked.sheet.points.step)
}

// Whether this column, or one that a filter tests, is unknown at a point that isn't known to fail.
spec fn is_gap(asked: SummaryQuery, stored: Stored, number: Int, column: Int) -> Bool {
  cells = row_of(asked.sheet, stored, number)
  not is_known_to_fail(asked, stored, number)
    and (cells.get(column)?.value() is none
      or any filter in asked.whiles { cells.get(filter.column)?.value() is none })
}

// No filter hides a gap. This counts over the whole span, whichever points the row goes by.
pub proof fn no_gap_is_hidden(
  row: Row,
  asked: SummaryQuery,
  stored: Stored,
  column: Size,
  need: Percent,
) {
  require row.answers(asked, stored), column < asked.sheet.columns.size

  spec first = row.start.ceil_div(asked.sheet.points.step)
  spec end = row.end.ceil_div(asked.sheet.points.step)
  spec span = range_list(first, end)
  spec gaps = span.count(number => is_gap(asked, stored, number, column))
  claim row.points == span.size - span.count(number => is_known_to_fail(asked, stored, number))
  claim row.tallies[column].unknown == gaps
  claim if row.tallies[column].figures(need) is some(figures) {
    100 * gaps <= (100 - need) * row.points and (gaps == 0 or not figures.is_measured)
  }

  every_gap_remains(row.tallies[column].cells, asked, stored, column, first, end)
}

proof fn every_gap_remains(
  cells: [Cell],
  asked: SummaryQuery,
  stored: Stored,
  column: Size,
  first: Int,
  end: Int,
) {
  spec numbers = remaining(asked, stored, first, end)

  require cells.size == numbers.size
  require every at, cell in cells { cell == summarized_cell(asked, stored, numbers[at], column) }

  spec span = range_list(first, end)
  claim cells.size == span.size - span.count(number => is_known_to_fail(asked, stored, number))
  claim cells.count(cell => cell is :unknown)
    == span.count(number => is_gap(asked, stored, number, column))

  decreases end - first

  if first < end {
    earlier = remaining(asked, stored, first, end - 1)
    prove span == range_list(first, end - 1) + [end - 1]
    every_gap_remains(cells[..earlier.size], asked, stored, column, first, end - 1)
  }
}

// Of a point that doesn't pass, all that matters to a row is whether it's known to fail.
pub proof fn a_failed_point_adds_nothing(
  row: Row,
  a: SummaryQuery,
  a_stored: Stored,
  b: SummaryQuery,
  b_stored: Stored,
) {
  require a.sheet.points.step == b.sheet.points.step, a.sheet.columns.size == b.sheet.columns.size
  require every number: Int {
    if row.covers(a, number)
        and (is_known_to_pass(a, a_stored, number) or is_known_to_pass(b, b_stored, number)) {
      is_known_to_pass(a, a_stored, number)
        and is_known_to_pass(b, b_stored, number)
        and row_of(a.sheet, a_stored, number) == row_of(b.sheet, b_stored, number)
    }
  }

  require every number: Int {
    if row.covers(a, number) {
      is_known_to_fail(a, a_stored, number) == is_known_to_fail(b, b_stored, number)
    }
  }

  claim row.answers(a, a_stored) == row.answers(b, b_stored)

  spec step = a.sheet.points.step
  the_same_points_remain(a, a_stored, b, b_stored, row.start.ceil_div(step), row.end.ceil_div(step))

  // Each of those has the same cells in both, or is a gap in both.
  spec numbers = remaining(a, a_stored, row.start.ceil_div(step), row.end.ceil_div(step))
  prove every at in 0..numbers.size {
    every column in 0..a.sheet.columns.size {
      summarized_cell(a, a_stored, numbers[at], column)
        == summarized_cell(b, b_stored, numbers[at], column)
    }
  } by {
    prove row.covers(a, numbers[at])
  }
}

proof fn the_same_points_remain(
  a: SummaryQuery,
  a_stored: Stored,
  b: SummaryQuery,
  b_stored: Stored,
  first: Int,
  end: Int,
) {
  require every number in first..end {
    is_known_to_fail(a, a_stored, number) == is_known_to_fail(b, b_stored, number)
  }

  claim remaining(a, a_stored, first, end) == remaining(b, b_stored, first, end)
  decreases end - first

  if first < end {
    the_same_points_remain(a, a_stored, b, b_stored, first, end - 1)
  }
}

pub proof fn a_filter_that_every_point_passes_changes_nothing(
  row: Row,
  asked: SummaryQuery,
  filtered: SummaryQuery,
  extra: Filter,
  stored: Stored,
) {
  require filtered.sheet == asked.sheet
  require filtered.whiles == asked.whiles + [extra]
  require every number: Int {
    if row.covers(asked, number) {
      row_of(asked.sheet, stored, number).get(extra.column) is some(cell)
        and extra.condition.accepts_cell(cell)
    }
  }

  claim row.answers(asked, stored) == row.answers(filtered, stored)

  a_failed_point_adds_nothing(row, asked, stored, filtered, stored)
}

pub proof fn the_order_of_filters_changes_nothing(
  row: Row,
  a: SummaryQuery,
  b: SummaryQuery,
  stored: Stored,
) {
  require a.sheet == b.sheet, is_permutation(a.whiles, b.whiles)
  claim row.answers(a, stored) == row.answers(b, stored)

  a_failed_point_adds_nothing(row, a, stored, b, stored)
}
