import ./readings { Time }

fn between(before: (Time, Value), after: (Time, Value)) -> Neighbors {
  Neighbors {
    before: Reading { time: before.0, value: before.1 },
    after: Reading { time: after.0, value: after.1 },
  }
}

test "a reading on the point is measured, however long the gap after it" {
  fill = each(Fill.exact, :hold(1), :linear(1))
  expect fill.cell_at(10, between((10, 7), (99, 8))) == :measured(7)
}

test "nothing is known before the first reading" {
  fill = each(Fill.exact, :hold(50), :linear(50))
  expect fill.cell_at(9, Neighbors { after: Reading { time: 10, value: 7 } }) == :unknown
}

test "a value is held up to the limit, and no longer" {
  last = Neighbors { before: Reading { time: 10, value: 7 } }
  expect Fill.hold(5).cell_at(15, last) == :filled(7)
  expect Fill.hold(5).cell_at(16, last) == :unknown
  expect Fill.exact.cell_at(11, last) == :unknown
  expect Fill.linear(5).cell_at(11, last) == :unknown
}

test "a line crosses a gap of the allowed length, and no part of a longer one" {
  expect Fill.linear(10).cell_at(13, between((10, 100), (20, 0))) == :filled(70)
  expect Fill.linear(9).cell_at(each(11..20), between((10, 100), (20, 0))) == :unknown
}

test "the largest values and the longest gap don't overflow" {
  low = (-62_167_219_200_000_000, -1_000_000_000_000_000_000)
  high = (62_167_219_200_000_000, 1_000_000_000_000_000_000)
  expect Fill.linear(315_569_520_000_000_000).cell_at(0, between(low, high)) == :filled(0)
}
