// Interval arithmetic. Each result holds the exact answer for every choice of operands. The claims
// prove that of the hardware's answer, and the exact one is left to tests.

part proofs/range

import ./outward { product, product_down, product_up, quotient_down, quotient_up, sum_down, sum_up }

// The real numbers from `low` to `high`, inclusive. An infinite end means that no limit is known.
pub data Range { low: F64, high: F64 }
  where low <= high and low < F64.infinity() and high > -F64.infinity()

pub fn Range.point(value: F64) -> Range {
  require value.is_finite()

  Range { low: value, high: value }
}

// Whether `value` is one of the range's real numbers.
pub spec fn Range.holds(self, value: F64) -> Bool { value.is_finite() and @low <= value <= @high }

pub fn Range.has(self, value: F64) -> Bool { @low <= value <= @high }
pub fn Range.is_finite(self) -> Bool { @low.is_finite() and @high.is_finite() }

// Returns the range's only number, if it has just one.
pub fn Range.only(self) -> F64? {
  if @low == @high { @low } else { none }
}

pub fn Range.largest_magnitude(self) -> F64 { max(@low.abs(), @high.abs()) }

pub fn Range.smallest_magnitude(self) -> F64 {
  if @has(0.0) { 0.0 } else { min(@low.abs(), @high.abs()) }
}

pub fn Range.negated(self) -> Range { Range { low: -@high, high: -@low } }

pub fn Range.plus(self, other: Range) -> Range {
  claim every x: F64, y: F64 {
    if @holds(x) and other.holds(y) { result.low <= x + y <= result.high }
  } by {
    between_sums(self, other, x, y)
  }

  Range { low: sum_down(@low, other.low), high: sum_up(@high, other.high) }
}

pub fn Range.times(self, other: Range) -> Range {
  claim every x: F64, y: F64 {
    if @holds(x) and other.holds(y) { result.low <= x * y <= result.high }
  } by {
    product_is_enclosed(@low, other.low)
    product_is_enclosed(@low, other.high)
    product_is_enclosed(@high, other.low)
    product_is_enclosed(@high, other.high)
    between_products(self, other, x, y, result.low, result.high)
  }

  Range {
    low: min(
      min(product_down(@low, other.low), product_down(@low, other.high)),
      min(product_down(@high, other.low), product_down(@high, other.high)),
    ),
    high: max(
      max(product_up(@low, other.low), product_up(@low, other.high)),
      max(product_up(@high, other.low), product_up(@high, other.high)),
    ),
  }
}

// This is tighter than `times`, which lets its two operands have opposite signs.
pub fn Range.squared(self) -> Range {
  claim every x: F64 {
    if @holds(x) { result.low <= x * x <= result.high }
  } by {
    between_squares(@smallest_magnitude(), x, @largest_magnitude())
  }

  Range {
    low: product_down(@smallest_magnitude(), @smallest_magnitude()),
    high: product_up(@largest_magnitude(), @largest_magnitude()),
  }
}

// Returns none if the divisor may be zero.
pub fn Range.over(self, divisor: Range) -> Range? {
  claim (result is none) == (divisor.low <= 0.0 <= divisor.high)
  claim every x: F64, y: F64 {
    if result is some(range) and @holds(x) and divisor.holds(y) { range.low <= x / y <= range.high }
  } by {
    if divisor.low > 0.0 {
      between_quotients(self, divisor, x, y)
    } else {
      between_quotients(@negated(), divisor.negated(), -x, -y)
      signs_cancel(x, y)
    }
  }

  if divisor.has(0.0) { return none }
  (top, bottom) = if divisor.low > 0.0 { (self, divisor) } else { (@negated(), divisor.negated()) }
  Range {
    low: quotient_down(top.low, if top.low < 0.0 { bottom.low } else { bottom.high }),
    high: quotient_up(top.high, if top.high > 0.0 { bottom.low } else { bottom.high }),
  }
}

// Returns none if the operand may be negative.
pub fn Range.sqrt(self) -> Range? {
  claim (result is none) == (@low < 0.0)
  claim every x: F64 {
    if result is some(range) and @holds(x) { range.low <= x.sqrt() <= range.high }
  }

  if @low < 0.0 { return none }
  Range { low: outward.root_down(@low), high: outward.root_up(@high) }
}
