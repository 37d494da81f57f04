// Comparisons of a value with a number.
import ./cells { Cell }
import ./readings { Value }

// A symbol comes before any that's a prefix of it, since the parser takes the first that matches.
pub table Comparison | symbol: Str {
  at_most            | "<="
  at_least           | ">="
  unequal            | "!="
  below              | "<"
  above              | ">"
  equal              | "="
}

pub data Condition { comparison: Comparison, bound: Value }

pub fn Condition.accepts(self, value: Value) -> Bool {
  match @comparison {
    :at_most => value <= @bound
    :at_least => value >= @bound
    :unequal => value != @bound
    :below => value < @bound
    :above => value > @bound
    :equal => value == @bound
  }
}

// An unknown cell meets no condition, not even `!=`.
pub fn Condition.accepts_cell(self, cell: Cell) -> Bool {
  cell.value() is some(value) and @accepts(value)
}

// Returns false only if a table with this range of values has no reading that's accepted.
pub fn Condition.may_accept_between(self, lowest: Value, highest: Value) -> Bool {
  claim every value: Value {
    if lowest <= value <= highest and @accepts(value) { result }
  }

  @accepts(lowest) or @accepts(highest) or (lowest <= @bound <= highest and @accepts(@bound))
}
