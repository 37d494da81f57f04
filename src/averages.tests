const pair = Window { before: 1, after: 0 }

test "an average has the weakest label in its window" {
  cells: List<Cell> = [:measured(2), :measured(4), :filled(8), :unknown, :measured(1), :measured(3)]
  expect pair.averages(cells) == [:measured(3), :filled(6), :unknown, :unknown, :measured(2)]
}

test "a mean is rounded to the nearest millionth, and a tie goes up" {
  expect pair.averages([:measured(1), :measured(2), :measured(-5)]) == [:measured(2), :measured(-1)]
  expect Window { before: 1, after: 1 }.averages([:filled(-1), :filled(-1), :filled(0)])
    == [:filled(-1)]
}

test "a long window of the largest values doesn't overflow" {
  largest = Cell.measured(each(1_000_000_000_000_000_000, -1_000_000_000_000_000_000))
  expect Window { before: 99, after: 0 }.averages(List.filled(100, largest)) == [largest]
}
