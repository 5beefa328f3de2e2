// A bound on a node's error, which remembers where the error came from.

import ./outward { sum_up }

pub type Measure = absolute | relative

// The total is rounded up. The shares only guide the blame, so they're rounded to the nearest. They
// add up to 1, unless the total is zero or infinite.
pub data Error {
  total: F64,
  source: Measure,  // Which of the operands' two bounds this one was worked out from.
  left_share: F64 = 0.0,
  right_share: F64 = 0.0,
  own_share: F64 = 0.0,
}

// Returns the error that a node gets from its operands. A lone operand counts as the left one.
pub fn Error.inherited(source: Measure, left: F64 = 0.0, right: F64 = 0.0) -> Error {
  total = sum_up(left, right)
  if total == 0.0 { return Error { total, source } }
  Error { total, source, left_share: left / total, right_share: right / total }
}

// Adds the error of the node's own rounding.
pub fn Error.plus_own(self, own: F64) -> Error {
  if own == 0.0 { return self }
  total = sum_up(@total, own)
  kept = @total / total
  Error {
    total,
    source: @source,
    left_share: @left_share * kept,
    right_share: @right_share * kept,
    own_share: @own_share * kept + own / total,
  }
}
