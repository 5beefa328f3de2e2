// Errors in proportion to a value. Over a wide range, an absolute bound charges the smallest values
// with the error of the largest, and a later division or root magnifies that.
//
// In the comments, an operand's true value is x, and its float is x' = x(1 + d) + p. Likewise,
// y' = y(1 + e) + q.

import ./error { Error }
import ./loss { Loss }
import ./outward { product_up, quotient_up, root_down, root_up, sum_down, sum_up }
import ./precision { Precision }
import ./range { Range }

// |d| is at most `ratio`, and |p| is at most `floor`. Only underflow makes the floor more than zero.
pub data Relative { ratio: Error, floor: Error }

// Returns none for a bound too loose to fix the value's sign, which the rules below rely on.
pub fn Relative.new(ratio: Error, floor: Error = Error { total: 0.0 }) -> Relative? {
  if ratio.total < 1.0 and floor.total.is_finite() { Relative { ratio, floor } } else { none }
}

// Returns the absolute error, for a true value that's at most `largest` in magnitude.
pub fn Relative.absolute(self, largest: F64) -> Error {
  @ratio.resized(product_up(@ratio.total, largest)).plus(@floor)
}

// Returns a ratio that covers the floor too, for a true value of at least `smallest` in magnitude.
pub fn Relative.whole_ratio(self, smallest: F64) -> F64 {
  require smallest > 0.0

  sum_up(@ratio.total, quotient_up(@floor.total, smallest))
}

pub fn Relative.negated(self) -> Relative {
  Relative {
    ratio: Error.inherited(:ratio, @ratio.total),
    floor: Error.inherited(:floor, @floor.total),
  }
}

// This is only for true values in `xs` and `ys` that have the same sign, so that nothing cancels.
// The sum's ratio is then (xd + ye) / (x + y), which is a weighted mean of d and e.
pub fn Relative.plus(self, y: Relative, xs: Range, ys: Range) -> Relative? {
  weighted = Error.inherited(
    :ratio,
    product_up(@ratio.total, largest_weight(xs, ys)),
    product_up(y.ratio.total, largest_weight(ys, xs)),
  )

  Relative.new(
    weighted.resized(min(weighted.total, max(@ratio.total, y.ratio.total))),
    Error.inherited(:floor, @floor.total, y.floor.total),
  )
}

// Returns the largest fraction of a sum that a term can be, if the other has the same sign.
fn largest_weight(term: Range, other: Range) -> F64 {
  largest = term.largest_magnitude()
  if largest == 0.0 { return 0.0 }
  quotient_up(largest, sum_down(largest, other.smallest_magnitude()))
}

// x'y' = xy(1 + d)(1 + e) + x(1 + d)q + py'
pub fn Relative.times(self, y: Relative, largest_x: F64, largest_computed_y: F64) -> Relative? {
  growth = sum_up(1.0, @ratio.total)
  Relative.new(
    Error.inherited(:ratio, @ratio.total, product_up(y.ratio.total, growth)),
    Error.inherited(
      :floor,
      product_up(@floor.total, largest_computed_y),
      product_up(product_up(y.floor.total, growth), largest_x),
    ),
  )
}

// With q counted as part of e, x'/y' = (x/y)(1 + (d - e) / (1 + e)) + p/y'.
pub fn Relative.over(self, y: Relative, smallest_y: F64, smallest_computed_y: F64) -> Relative? {
  require smallest_y > 0.0, smallest_computed_y > 0.0

  y_ratio = Error.inherited(:ratio, right: y.ratio.total)
    .plus(Error.inherited(:floor, right: quotient_up(y.floor.total, smallest_y)))
  divisor = sum_down(1.0, -y_ratio.total)
  if not divisor > 0.0 { return none }
  Relative.new(
    Error.inherited(:ratio, quotient_up(@ratio.total, divisor))
      .plus(y_ratio.resized(quotient_up(y_ratio.total, divisor))),
    Error.inherited(:floor, quotient_up(@floor.total, smallest_computed_y)),
  )
}

// √(1 + d) - 1 = d / (1 + √(1 + d)), and p moves a root by at most √|p|.
pub fn Relative.sqrt(self) -> Relative? {
  divisor = sum_down(1.0, root_down(sum_down(1.0, -@ratio.total)))
  Relative.new(
    Error.inherited(:ratio, quotient_up(@ratio.total, divisor)),
    Error.inherited(:floor, root_up(@floor.total)),
  )
}

// Adds a rounding of at most `own`, to a true value that's at least `smallest` in magnitude.
pub fn Relative.rounded(
  self,
  own: F64,
  smallest: F64,
  loss: Loss,
  precision: Precision,
) -> Relative? {
  if own == 0.0 { return self }

  unit = precision.unit()
  own_ratio = product_up(unit, sum_up(1.0, @ratio.total))
  if smallest > 0.0 and quotient_up(own, smallest) <= own_ratio {
    return Relative.new(@ratio.plus_own(quotient_up(own, smallest)), @floor)
  }

  last_bits = if loss.last_bits { own_ratio } else { 0.0 }
  underflow = if loss.underflow { precision.underflow_error() } else { 0.0 }
  floor = @floor.resized(product_up(@floor.total, sum_up(1.0, unit)))
  Relative.new(@ratio.plus_own(last_bits), floor.plus_own(underflow))
}
