fn figures_of(cells: [Cell], need: Percent = 100) -> Figures? {
  var tally = Tally.new()
  for cell in cells { tally.add(cell) }
  tally.figures(need)
}

test "the figures come from the known cells" {
  expect figures_of([:unknown, :measured(-7), :measured(-2), :measured(-9)], 75)
    == Figures { lowest: -9, mean: -6, highest: -2, is_measured: false }
}

test "exactly the needed share is enough" {
  cells: List<Cell> = [:measured(1), :unknown, :filled(1), :measured(1)]
  expect figures_of(cells, 75) is not none
  expect figures_of(cells, 76) is none
}

test "no share is enough if nothing is known" {
  expect figures_of([], 1) is none
  expect figures_of([:unknown], 1) is none
}

test "it's measured only if every cell is" {
  expect figures_of([:measured(1), :measured(2)])?.is_measured == true
  expect figures_of([:measured(1), each(Cell.filled(2), Cell.unknown)], 50)?.is_measured == false
}

test "a tie in the mean goes up" {
  expect figures_of([:filled(1), :filled(2)])?.mean == 2
  expect figures_of([:filled(-1), :filled(-2)])?.mean == -1
}

test "the largest values can be added up" {
  extreme: Value = each(-1_000_000_000_000_000_000, 1_000_000_000_000_000_000)
  expect figures_of(List.filled(100, Cell.measured(extreme)))?.mean == extreme
}
