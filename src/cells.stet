// What a query knows about one series at one point of the grid.
import ./readings { Value }

pub type Cell = measured(Value) | filled(Value) | unknown

pub fn Cell.value(self) -> Value? {
  match self {
    :measured(value) | :filled(value) => value
    :unknown => none
  }
}

pub fn Cell.label(self) -> Str {
  match self {
    :measured(_) => "measured"
    :filled(_) => "filled"
    :unknown => "unknown"
  }
}
