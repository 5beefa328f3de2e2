// Errors in proportion to a value. Over a wide range, an absolute bound charges the smallest values
// with the error of the largest, and a later division or root magnifies that.
//
// In the comments, an operand's true value is x, and its float is x' = x(1 + d) + p. Likewise,
// y' = y(1 + e) + q.

import ./error { Error }
import ./outward { product_up, quotient_up, root_down, root_up, sum_down, sum_up }
import ./precision { Precision }
import ./range { Range }

// |d| is at most `ratio`, and |p| is at most `floor`. Only underflow makes the floor more than zero,
// and it has no shares of its own, so the blame for it follows the ratio's.
pub data Relative { ratio: Error, floor: F64 }

// Returns none for a bound too loose to fix the value's sign, which the rules below rely on.
pub fn Relative.new(ratio: Error, floor: F64 = 0.0) -> Relative? {
  if ratio.total < 1.0 and floor.is_finite() { Relative { ratio, floor } } else { none }
}

// Returns the absolute error, for a true value that's at most `largest` in magnitude.
pub fn Relative.absolute(self, largest: F64) -> Error {
  Error { ..@ratio, total: sum_up(product_up(@ratio.total, largest), @floor) }
}

// Returns a ratio that covers the floor too, for a true value of at least `smallest` in magnitude.
pub fn Relative.whole_ratio(self, smallest: F64) -> F64 {
  require smallest > 0.0

  sum_up(@ratio.total, quotient_up(@floor, smallest))
}

pub fn Relative.negated(self) -> Relative {
  Relative { ..self, ratio: Error.inherited(:relative, @ratio.total) }
}

// This is only for true values in `xs` and `ys` that have the same sign, so that nothing cancels.
// The sum's ratio is then (xd + ye) / (x + y), which is a weighted mean of d and e.
pub fn Relative.plus(self, y: Relative, xs: Range, ys: Range) -> Relative? {
  weighted = Error.inherited(
    :relative,
    product_up(@ratio.total, largest_weight(xs, ys)),
    product_up(y.ratio.total, largest_weight(ys, xs)),
  )

  total = min(weighted.total, max(@ratio.total, y.ratio.total))
  Relative.new(Error { ..weighted, total }, sum_up(@floor, y.floor))
}

// Returns the largest fraction of a sum that a term can be, if the other has the same sign.
fn largest_weight(term: Range, other: Range) -> F64 {
  largest = term.largest_magnitude()
  if largest == 0.0 { return 0.0 }
  quotient_up(largest, sum_down(largest, other.smallest_magnitude()))
}

// x'y' = xy(1 + d)(1 + e) + x(1 + d)q + py'
pub fn Relative.times(self, y: Relative, largest_x: F64, largest_computed_y: F64) -> Relative? {
  growth = sum_up(1.0, @ratio.total)
  Relative.new(
    Error.inherited(:relative, @ratio.total, product_up(y.ratio.total, growth)),
    sum_up(
      product_up(product_up(y.floor, growth), largest_x),
      product_up(@floor, largest_computed_y),
    ),
  )
}

// With q counted as part of e, x'/y' = (x/y)(1 + (d - e) / (1 + e)) + p/y'.
pub fn Relative.over(self, y: Relative, smallest_y: F64, smallest_computed_y: F64) -> Relative? {
  require smallest_y > 0.0, smallest_computed_y > 0.0

  y_ratio = y.whole_ratio(smallest_y)
  divisor = sum_down(1.0, -y_ratio)
  if not divisor > 0.0 { return none }
  Relative.new(
    Error.inherited(:relative, quotient_up(@ratio.total, divisor), quotient_up(y_ratio, divisor)),
    quotient_up(@floor, smallest_computed_y),
  )
}

// √(1 + d) - 1 = d / (1 + √(1 + d)), and p moves a root by at most √|p|.
pub fn Relative.sqrt(self) -> Relative? {
  divisor = sum_down(1.0, root_down(sum_down(1.0, -@ratio.total)))
  Relative.new(Error.inherited(:relative, quotient_up(@ratio.total, divisor)), root_up(@floor))
}

// Adds a rounding of at most `own`, to a true value that's at least `smallest` in magnitude.
pub fn Relative.rounded(
  self,
  own: F64,
  smallest: F64,
  can_underflow: Bool,
  precision: Precision,
) -> Relative? {
  if own == 0.0 { return self }

  // Rounding moves a normal number by at most this fraction of itself.
  unit = F64(1.0).ldexp(-precision.bits)
  own_ratio = product_up(unit, sum_up(1.0, @ratio.total))
  if smallest > 0.0 and quotient_up(own, smallest) <= own_ratio {
    return Relative.new(@ratio.plus_own(quotient_up(own, smallest)), @floor)
  }

  underflow = if can_underflow { precision.underflow_error() } else { 0.0 }
  Relative.new(@ratio.plus_own(own_ratio), sum_up(product_up(@floor, sum_up(1.0, unit)), underflow))
}
