// A bound on a node's error, which remembers where the error came from.

import ./outward { sum_up }

// A node has an absolute bound, and may have a relative one, which is a ratio and a floor. A sum
// may also have a bound for its square root.
pub type Measure = absolute | ratio | floor | under_root

const measure_count = Measure.all.size

// A share for each of a node's bounds. Other modules can only ask for one by its measure.
pub type Shares { by_measure: [F64; measure_count] }

pub const no_shares = Shares { by_measure: [0.0; measure_count] }

pub fn Shares.of(self, measure: Measure) -> edit F64 { @by_measure[Int(measure)] }
pub fn Shares.sum(self) -> F64 { @by_measure.sum() }

pub fn Shares.add(edit self, other: Shares, weight: F64) {
  for at, share in other.by_measure { @by_measure[at] += weight * share }
}

fn mixed(a: Shares, a_weight: F64, b: Shares, b_weight: F64) -> Shares {
  var mix = no_shares
  for at, edit share in mix.by_measure {
    share = a.by_measure[at] * a_weight + b.by_measure[at] * b_weight
  }

  mix
}

// The total is rounded up. The shares only guide the blame, so they're rounded to the nearest. They
// add up to 1, unless the total is zero or infinite.
pub data Error {
  total: F64,
  left_shares: Shares = no_shares,
  right_shares: Shares = no_shares,
  own_share: F64 = 0.0,
}

// Returns the error that a node gets from this bound of its operands. A lone operand counts as the
// left one.
pub fn Error.inherited(source: Measure, left: F64 = 0.0, right: F64 = 0.0) -> Error {
  var error = Error { total: sum_up(left, right) }
  if error.total == 0.0 { return error }
  error.left_shares.of(source) = left / error.total
  error.right_shares.of(source) = right / error.total
  error
}

// Adds the error of the node's own rounding.
pub fn Error.plus_own(self, own: F64) -> Error { @plus(Error { total: own, own_share: 1.0 }) }

pub fn Error.plus(self, other: Error) -> Error {
  if other.total == 0.0 { return self }
  total = sum_up(@total, other.total)
  (kept, added) = (@total / total, other.total / total)
  Error {
    total,
    left_shares: mixed(@left_shares, kept, other.left_shares, added),
    right_shares: mixed(@right_shares, kept, other.right_shares, added),
    own_share: @own_share * kept + other.own_share * added,
  }
}

// Returns an error of another size, with the same causes.
pub fn Error.resized(self, total: F64) -> Error { Error { ..self, total } }
