// What's known about one node of a formula, worked out from what's known about its operands.
//
// In the comments, x and y are the operands' true values, and x' and y' are the floats that a
// program has for them.

part under_root

import ./error { Error }
import ./formula { Operator }
import ./loss { Loss, no_loss }
import ./outward { product_up, quotient_up, root_down, root_up, sum_down }
import ./precision { Precision, rounding_keeps_order }
import ./range { Range }
import ./relative { Relative }

pub table Hazard | description: Str {
  overflow       | "overflow"
  zero_divisor   | "division by zero"
  negative_root  | "square root of a negative number"
}

pub type Estimate =
  | bounded(Bounds)
  // The error has no bound. The true value's range is there if it's sure to be defined, and the
  // hazard is there if it arises at this node, rather than in an operand.
  | unbounded(Range?, Hazard?)

// The true value is in `exact`, the program's is in `computed`, and they're at most `error` apart.
pub data Bounds {
  exact: Range,
  computed: Range,
  error: Error,
  relative: Relative?,
  under_root: UnderRoot? = none,
}

// A node has a finite bound only if its operands do. If they do and it doesn't, it has a hazard.
pub spec fn Estimate.is_explained(self, are_operands_bounded: Bool) -> Bool {
  match self {
    :bounded(bounds) => are_operands_bounded and bounds.error.total.is_finite()
    :unbounded(_, hazard) => hazard is not none or not are_operands_bounded
  }
}

// Whether the node may have this float. A bounded one can't be infinite or NaN.
pub spec fn Estimate.allows(self, float: F64) -> Bool {
  if self is :bounded(bounds) { bounds.computed.holds(float) } else { true }
}

pub fn Estimate.exact(self) -> Range? {
  match self {
    :bounded(bounds) => bounds.exact
    :unbounded(exact, _) => exact
  }
}

pub fn Estimate.error(self) -> F64 {
  if self is :bounded(bounds) { bounds.error.total } else { F64.infinity() }
}

// Returns the most that the error can be, as a fraction of the true value. It's infinite if no
// limit is known, or if the true value may be zero.
pub fn Estimate.relative_error(self) -> F64 {
  :bounded(bounds) = self else return F64.infinity()
  smallest = bounds.exact.smallest_magnitude()
  if not smallest > 0.0 { return F64.infinity() }
  implied = quotient_up(bounds.error.total, smallest)
  min(implied, bounds.relative?.whole_ratio(smallest) else implied)
}

// Estimates an input or a constant. Unless it's exact, it's rounded on its way in.
pub fn Estimate.of_leaf(range: Range, is_exact: Bool, precision: Precision) -> Estimate {
  claim result.is_explained(true)
  claim every x: F64 {
    if range.holds(x) { result.allows(precision.round(x)) }
  }

  unrounded = Bounds.new(range, range, Error.inherited(:absolute), none)
  unrounded.rounded(if is_exact { no_loss } else { Loss {} }, precision)
}

pub fn Estimate.negated(self) -> Estimate {
  claim if self is :unbounded(_, _) or @error().is_finite() {
    result.is_explained(self is :bounded(_))
  }

  claim every x: F64 {
    if @allows(x) { result.allows(-x) }
  }

  :bounded(x) = self else return :unbounded(@exact()?.negated(), none)
  :bounded(x.negated())
}

pub fn Estimate.sqrt(self, precision: Precision) -> Estimate {
  claim if result is :bounded(_) {
    self is :bounded(x) and x.exact.low >= 0.0 and x.computed.low >= 0.0
  }

  claim result.is_explained(self is :bounded(_))
  claim every x: F64 {
    if @allows(x) { result.allows(precision.round(x.sqrt())) }
  }

  operand = @exact() else return :unbounded(none, none)
  exact = operand.sqrt() else return :unbounded(none, :negative_root)
  :bounded(x) = self else return :unbounded(exact, none)
  computed = x.computed.sqrt() else return :unbounded(exact, :negative_root)

  relative = x.relative?.sqrt()
  magnified = Error.inherited(:absolute, through_root(x.error.total, computed.low, exact.low))
  error = x.under_root?.in_place_of(magnified, relative, exact) else magnified

  // Even the smallest float has a normal root.
  Bounds.new(exact, computed, error, relative).rounded(Loss { underflow: false }, precision)
}

// √x' - √x = (x' - x) / (√x' + √x), which is also at most √|x' - x|.
fn through_root(error: F64, least_computed_root: F64, least_root: F64) -> F64 {
  divisor = sum_down(least_computed_root, least_root)
  steepest = root_up(error)
  if divisor > 0.0 { min(quotient_up(error, divisor), steepest) } else { steepest }
}

pub fn Estimate.combine(
  self,
  operator: Operator,
  right: Estimate,
  precision: Precision,
) -> Estimate {
  claim result.is_explained(self is :bounded(_) and right is :bounded(_))
  claim every x: F64, y: F64 {
    if @allows(x) and right.allows(y) { result.allows(precision.round(operator.apply(x, y))) }
  } by {
    prove identical(x - y, x + -y)
  }

  match operator {
    :add => @plus(right, precision)
    :subtract => @plus(right.negated(), precision)
    :multiply => @times(right, Range.times, precision)
    :divide => @over(right, precision)
  }
}

// Estimates a node times itself, which unlike other products can't be negative.
pub fn Estimate.squared(self, precision: Precision) -> Estimate {
  claim result.is_explained(self is :bounded(_))
  claim every x: F64 {
    if @allows(x) { result.allows(precision.round(x * x)) }
  }

  @times(self, (range, _) => range.squared(), precision)
}

fn Estimate.plus(self, right: Estimate, precision: Precision) -> Estimate {
  claim result.is_explained(self is :bounded(_) and right is :bounded(_))
  claim every x: F64, y: F64 {
    if @allows(x) and right.allows(y) { result.allows(precision.round(x + y)) }
  }

  (some(xs), some(ys)) = (@exact(), right.exact()) else return :unbounded(none, none)
  exact = xs.plus(ys)
  (:bounded(x), :bounded(y)) = (self, right) else return :unbounded(exact, none)
  computed = x.computed.plus(y.computed)

  // A sum that's no larger than either operand lies on the finer of their grids, so it's a float.
  // So is a subnormal sum, since every float lies on that grid.
  smaller = min(x.computed.smallest_magnitude(), y.computed.smallest_magnitude())
  adds_zero = x.computed.only() == 0.0 or y.computed.only() == 0.0
  is_exact = adds_zero or computed.largest_magnitude() <= smaller
  loss = Loss { last_bits: not is_exact, underflow: false }

  error = Error.inherited(:absolute, x.error.total, y.error.total)
  has_one_sign = min(xs.low, ys.low) >= 0.0 or max(xs.high, ys.high) <= 0.0
  relative = if has_one_sign and y.relative is some(other) {
    x.relative?.plus(other, xs, ys)
  } else {
    none
  }

  var sum = Bounds.new(exact, computed, error, relative)
  sum.under_root = UnderRoot.of_sum(sum, x, y)
  sum.rounded(loss, precision)
}

fn Estimate.times(
  self,
  right: Estimate,
  multiply: fn(Range, Range) -> Range,
  precision: Precision,
) -> Estimate {
  (some(xs), some(ys)) = (@exact(), right.exact()) else return :unbounded(none, none)
  exact = multiply(xs, ys)
  (:bounded(x), :bounded(y)) = (self, right) else return :unbounded(exact, none)
  computed = multiply(x.computed, y.computed)

  // x'y' - xy = (x' - x)y' + x(y' - y)
  error = Error.inherited(
    :absolute,
    product_up(x.error.total, y.computed.largest_magnitude()),
    product_up(y.error.total, x.exact.largest_magnitude()),
  )

  relative = if y.relative is some(other) {
    x.relative?.times(other, xs.largest_magnitude(), y.computed.largest_magnitude())
  } else {
    none
  }

  scale = as_power_of_two(x.computed) else as_power_of_two(y.computed)
  Bounds.new(exact, computed, error, relative).rounded(loss_when_scaled(scale), precision)
}

fn Estimate.over(self, right: Estimate, precision: Precision) -> Estimate {
  claim if result is :bounded(_) {
    right is :bounded(y) and not y.exact.holds(0.0) and not y.computed.holds(0.0)
  }

  claim result.is_explained(self is :bounded(_) and right is :bounded(_))
  claim every x: F64, y: F64 {
    if @allows(x) and right.allows(y) { result.allows(precision.round(x / y)) }
  }

  ys = right.exact() else return :unbounded(none, none)
  if ys.has(0.0) { return :unbounded(none, :zero_divisor) }
  quotients = @exact()?.over(ys)
  if right is :bounded(y) and y.computed.has(0.0) { return :unbounded(quotients, :zero_divisor) }
  (:bounded(x), :bounded(y), some(exact)) =
    (self, right, quotients) else return :unbounded(quotients, none)

  computed = x.computed.over(y.computed) else panic("the divisor was checked")

  // x'/y' - x/y = (x' - x) / y' + (x/y)(y - y') / y'
  divisor = y.computed.smallest_magnitude()
  error = Error.inherited(
    :absolute,
    quotient_up(x.error.total, divisor),
    product_up(quotient_up(y.error.total, divisor), exact.largest_magnitude()),
  )

  relative = if y.relative is some(other) {
    x.relative?.over(other, ys.smallest_magnitude(), divisor)
  } else {
    none
  }

  scale = as_power_of_two(y.computed).map(power => -power)
  Bounds.new(exact, computed, error, relative).rounded(loss_when_scaled(scale), precision)
}

// Returns n if the range's only number is 2^n or its negative.
fn as_power_of_two(range: Range) -> Int? {
  (fraction, exponent) = (try range.only()).frexp()
  if fraction.abs() == 0.5 { exponent - 1 } else { none }
}

// Multiplying by 2^scale only changes a float's exponent.
fn loss_when_scaled(scale: Int?) -> Loss {
  power = scale else return Loss {}
  Loss { last_bits: false, underflow: power < 0 }
}

// Each kind of bound implies one of the other kind, so this keeps the tighter of each. It and
// `best_relative` are inline, since every node would otherwise copy its bounds in and out.
inline fn Bounds.new(exact: Range, computed: Range, error: Error, relative: Relative?) -> Bounds {
  Bounds {
    exact,
    computed,
    error: tighter_absolute(error, relative, exact) else error,
    relative: best_relative(error, relative, exact),
  }
}

// Returns the absolute bound that `relative` implies, if that's tighter than `error`.
fn tighter_absolute(error: Error, relative: Relative?, exact: Range) -> Error? {
  implied = (try relative).absolute(exact.largest_magnitude())
  if implied.total < error.total { implied } else { none }
}

inline fn best_relative(error: Error, relative: Relative?, exact: Range) -> Relative? {
  if error.total == 0.0 { return Relative.new(error) }
  smallest = exact.smallest_magnitude()
  if not smallest > 0.0 { return relative }
  implied = quotient_up(error.total, smallest)
  if relative is some(given) and given.whole_ratio(smallest) <= implied { return given }
  Relative.new(error.resized(implied))
}

fn Bounds.negated(self) -> Bounds {
  Bounds {
    exact: @exact.negated(),
    computed: @computed.negated(),
    error: Error.inherited(:absolute, @error.total),
    relative: @relative?.negated(),
    under_root: @under_root?.negated(),
  }
}

// Takes the bounds on an operation's result before it's rounded, and adds the rounding to each.
fn Bounds.rounded(self, loss: Loss, precision: Precision) -> Estimate {
  claim result.is_explained(true)
  claim every x: F64 {
    if @computed.low <= x <= @computed.high { result.allows(precision.round(x)) }
  } by {
    // It stays above the low end, and below the high one.
    rounding_keeps_order(precision, @computed.low, x)
    rounding_keeps_order(precision, x, @computed.high)
  }

  // Rounding keeps numbers in order, so the ends of the range round to the ends of the result.
  low = precision.round(@computed.low)
  high = precision.round(@computed.high)
  if not (low.is_finite() and high.is_finite() and @exact.is_finite()) {
    return :unbounded(@exact, :overflow)
  }

  possible = loss.within_range(@computed, precision)
  own = possible.largest(@computed, precision)
  error = @error.plus_own(own)
  if not error.total.is_finite() { return :unbounded(@exact, :overflow) }

  relative = @relative?.rounded(own, @exact.smallest_magnitude(), possible, precision)
  under_root = @under_root?.rounded(own, precision)
  :bounded(Bounds { exact: @exact, computed: Range { low, high }, error, relative, under_root })
}
