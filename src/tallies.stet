// Adds up one column's cells over a span, without keeping them.
import ./averages { amount, rounded_mean }
import ./cells { Cell }
import ./readings { Value }

pub type Percent = Int where 1 <= it <= 100

pub data Figures { lowest: Value, mean: Value, highest: Value, is_measured: Bool }

pub type Tally {
  pub readonly cells: ProofOnly<List<Cell>> = proof_only([]),
  pub readonly unknown: Size = 0,
  known: Size = 0,
  filled: Size = 0,
  total: i128 = 0,
  lowest: Value = 0,  // This and `highest` mean nothing until a cell is known.
  highest: Value = 0,
}
  claim @unknown == @cells.count(cell => cell is :unknown)
  claim @known == @cells.size - @unknown
  claim @filled == @cells.count(cell => cell is :filled(_))
  claim @total == @cells.sum(cell => amount(cell))
  claim if @known > 0 { are_extremes(@lowest, @highest, @cells) }

// Whether these are the lowest and the highest of the known cells' values.
spec fn are_extremes(lowest: Int, highest: Int, cells: [Cell]) -> Bool {
  (every cell in cells {
    if cell.value() is some(value) { lowest <= value <= highest }
  })
    and (any cell in cells { cell.value() is some(value) and value == lowest })
    and any cell in cells { cell.value() is some(value) and value == highest }
}

pub fn Tally.new() -> Tally {
  claim result.cells.size == 0

  Tally {}
}

pub fn Tally.add(edit self, cell: Cell) {
  claim @cells == old @cells + [cell]

  @cells = proof_only(@cells + [cell])
  if cell.value() is some(value) {
    @lowest = if @known == 0 { value } else { min(@lowest, value) }
    @highest = if @known == 0 { value } else { max(@highest, value) }
    @total += value
    @known += 1
    @filled += Int(cell is :filled(_))
  } else {
    @unknown += 1
  }
}

// Returns none unless at least this share of the cells is known.
pub fn Tally.figures(self, need: Percent) -> Figures? {
  spec known = @cells.count(cell => cell is not :unknown)
  claim (result is not none) == (@cells.size > 0 and 100 * known >= need * @cells.size)
  claim if result is some(figures) {
    are_extremes(figures.lowest, figures.highest, @cells)
      and -known < 2 * (figures.mean * known - @cells.sum(cell => amount(cell))) <= known
      and figures.is_measured == every cell in @cells { cell is :measured(_) }
  }

  // A gap is never called measured, and is never left out unless that was allowed.
  claim if @cells.has(:unknown) and result is some(figures) {
    need < 100 and not figures.is_measured
  }

  // Nor does it count as a value, which could drag the mean outside the readings.
  claim if result is some(figures) { figures.lowest <= figures.mean <= figures.highest }

  if @known == 0 or 100 * @known < need * (@known + @unknown) { return none }
  proof a_total_is_within_the_extremes(@cells, @lowest, @highest)
  Figures {
    lowest: @lowest,
    mean: rounded_mean(@total, @known),
    highest: @highest,
    is_measured: @unknown == 0 and @filled == 0,
  }
}

proof fn a_total_is_within_the_extremes(cells: [Cell], lowest: Int, highest: Int) {
  require every cell in cells {
    if cell.value() is some(value) { lowest <= value <= highest }
  }

  spec known = cells.size - cells.count(cell => cell is :unknown)
  claim lowest * known <= cells.sum(cell => amount(cell)) <= highest * known

  if cells.size > 0 {
    a_total_is_within_the_extremes(cells[..cells.size - 1], lowest, highest)
  }
}
