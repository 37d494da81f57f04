import ./query { Sheet }
import ./readings { Reading }

fn column(fill: Fill, take windows: List<Window> = []) -> Column {
  Column { name: "a", series: "a", fill, windows }
}

const from_100_to_120 = Points { step: 10, first: 10, count: 3 }

test "each fill reaches only the way that it looks" {
  expect needs(column(:exact), from_100_to_120).times == Times { earliest: 100, latest: 120 }
  expect needs(column(:hold(7)), from_100_to_120).times == Times { earliest: 93, latest: 120 }
  expect needs(column(:linear(7)), from_100_to_120).times == Times { earliest: 94, latest: 126 }
}

test "the reaches of the averages and the fill add up" {
  windows: List<Window> = [Window { before: 2, after: 0 }, Window { before: 1, after: 1 }]
  expect needs(column(:hold(7), windows), from_100_to_120) == Needs {
    points: Points { step: 10, first: 7, count: 7 },
    times: Times { earliest: 63, latest: 130 },
  }
}

test "a reading at either end of the reach matters" {
  point = Points { step: 10, first: 10, count: 1 }
  times = needs(column(:linear(7)), point).times
  (before, after) = each((times.earliest, 101), (99, times.latest))
  neighbors = Neighbors {
    before: Reading { time: before, value: 5 },
    after: Reading { time: after, value: 5 },
  }

  expect evaluate(column(:linear(7)), point, [neighbors]) == [:filled(5)]
}

test "the points are filled before they're averaged" {
  held = Neighbors { before: Reading { time: 100, value: 2 } }
  fresh = Neighbors { before: Reading { time: 120, value: 6 } }
  averaged = column(:hold(10), [Window { before: 1, after: 0 }])
  expect evaluate(averaged, from_100_to_120, [held, held, fresh]) == [:filled(2), :filled(4)]
}

test "a filter is moved into the scan only if nothing is filled or averaged" {
  high = Condition { comparison: :above, bound: 90 }
  columns: List<Column> = [
    column(:exact),
    column(:exact),
    column(:hold(5)),
    column(:linear(5)),
    column(:exact, [Window { before: 1, after: 0 }]),
  ]
  wheres = [1, 2, 3, 4].map(at => Filter { column: at, condition: high })
  optimized = optimize(PlainQuery { sheet: Sheet { points: from_100_to_120, columns }, wheres })
  expect optimized.sheet.columns.map(each => each.keep.size) == [0, 1, 0, 0, 0]
}
