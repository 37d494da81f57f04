// The grid has a point at each multiple of its step, counted from the start of 1970 in UTC. It
// mustn't be counted from the start of a period, or two periods would have different points.
import ./readings { Length }

// A run of points. Point number n is at the time n * step.
pub data Points { step: Length, first: Int, count: Size }

// The times from `earliest` to `latest`, including both.
pub data Times { earliest: Int, latest: Int }

// Returns the points from `from` up to `to`, including the first but not the second.
pub fn points_between(from: Int, to: Int, step: Length) -> Points {
  require from <= to
  claim result.step == step
  claim every number: Int {
    (result.first <= number < result.first + result.count) == (from <= number * step < to)
  }

  first = from.ceil_div(step)
  Points { step, first, count: to.ceil_div(step) - first }
}

// The number of the point just after the last one.
pub fn Points.end(self) -> Int { @first + @count }

pub fn Points.time_at(self, index: Int) -> Int { (@first + index) * @step }

pub fn Points.part(self, skipped: Size, count: Size) -> Points {
  require skipped + count <= @count

  Points { step: @step, first: @first + skipped, count }
}

test points_between {
  0, 10, 5   => Points { step: 5, first: 0, count: 2 }
  1, 11, 5   => Points { step: 5, first: 1, count: 2 }
  -11, -1, 5 => Points { step: 5, first: -2, count: 2 }
  1, 4, 5    => Points { step: 5, first: 1, count: 0 }
}
