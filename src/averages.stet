// Moving averages over the points of the grid.
import ./cells { Cell }
import ./readings { Value }

// How many points on each side of a point are averaged with it.
pub data Window { before: Size, after: Size }

// How many other points are averaged with each point.
pub fn Window.spread(self) -> Int { @before + @after }

// Claims use this in place of `Window.spread`, so that they wouldn't share a mistake in it.
pub spec fn spread_of(window: Window) -> Int { window.before + window.after }

pub spec fn total_spread(windows: [Window]) -> Int { windows.sum(window => spread_of(window)) }

// What a cell adds to a total. An average that has an unknown cell in it doesn't use its total.
pub fn amount(cell: Cell) -> Value { cell.value() else 0 }

// The average of these cells, to the nearest millionth, with the weakest of their labels.
pub spec fn is_average(average: Cell, of: [Cell]) -> Bool {
  if of.count(cell => cell is :unknown) > 0 { return average is :unknown }
  value = average.value() else return false
  (average is :filled(_)) == (of.count(cell => cell is :filled(_)) > 0)
    and -of.size < 2 * (value * of.size - of.sum(cell => amount(cell))) <= of.size
}

// The one cell that `is_average` allows.
pub spec fn average_of(cells: [Cell]) -> Cell {
  if cells.size == 0 or cells.count(cell => cell is :unknown) > 0 { return :unknown }
  mean = (2 * cells.sum(cell => amount(cell)) + cells.size).floor_div(2 * cells.size)
  value = Value.of(mean) else return :unknown
  if cells.count(cell => cell is :filled(_)) > 0 { :filled(value) } else { :measured(value) }
}

// The averages around each cell, with each one worked out afresh.
pub spec fn averaged(window: Window, cells: [Cell]) -> [Cell] {
  spread = spread_of(window)
  range_list(0, max(cells.size - spread, 0)).map(at => average_of(cells[at..at + spread + 1]))
}

// Returns the average around each cell that has its whole window in `cells`.
pub fn Window.averages(self, cells: [Cell]) -> List<Cell> {
  require cells.size >= @spread()
  claim result.size == cells.size - spread_of(self)
  claim every at, average in result { is_average(average, cells[at..at + spread_of(self) + 1]) }
  claim result == averaged(self, cells)

  width = @spread() + 1
  var averages = List<Cell>(), total: i128 = 0, unknown = 0, filled = 0
  for at, cell in cells {
    invariant averages.size == max(at - width + 1, 0)
    invariant total == cells[averages.size..at].sum(each => amount(each))
    invariant unknown == cells[averages.size..at].count(each => each is :unknown)
    invariant filled == cells[averages.size..at].count(each => each is :filled(_))
    invariant every i, average in averages { is_average(average, cells[i..i + width]) }

    invariant every i, average in averages { average == average_of(cells[i..i + width]) }

    total += amount(cell)
    unknown += Int(cell is :unknown)
    filled += Int(cell is :filled(_))
    if at + 1 < width { continue }

    oldest = cells[averages.size]
    mean = rounded_mean(total, width)
    averages.push(
      if unknown > 0 { :unknown } else if filled > 0 { :filled(mean) } else { :measured(mean) }
    )
    total -= amount(oldest)
    unknown -= Int(oldest is :unknown)
    filled -= Int(oldest is :filled(_))
  }

  averages
}

// A tie is rounded up.
pub fn rounded_mean(total: i128, count: Int) -> Value {
  require count > 0
  claim -count < 2 * (result * count - total) <= count

  Int((2 * total + count).floor_div(2 * count))
}
