import random { Rng }
import ../tests/cases { pick }
import ../tests/model { narrowed }
import ./exact { Fraction, exactly, short_or_long }

// From 1024 to 2048, the numbers of half precision are the integers.

fn floats(low: F64, high: F64) -> Estimate { Estimate.of_leaf(Range { low, high }, true, :half) }
fn reals(low: F64, high: F64) -> Estimate { Estimate.of_leaf(Range { low, high }, false, :half) }

fn error_of(left: Estimate, operator: Operator, right: Estimate) -> F64 {
  left.combine(operator, right, :half).error()
}

test "a leaf's error is that of rounding it" {
  expect floats(1024, 2000).error() == 0.0
  expect reals(1024, 2000).error() == 0.5
  expect reals(1024.125, 1024.125).error() == 0.125
}

test "an operation scales its operands' errors, and adds its own" {
  expect error_of(reals(1024, 2000), :add, reals(1024, 2000)) == 0.5 + 0.5 + 1.0
  expect error_of(reals(1024, 2000), :multiply, floats(2, 3)) == 0.5 * 3.0 + 2.0
  expect error_of(reals(1024, 2000), :divide, floats(2, 3)) == 0.5 / 2.0 + 0.25
  expect reals(1024, 2000).sqrt(:half).error() == 0.5 / 64.0 + 1.0 / 64.0
}

test "operations that can't round add nothing" {
  expect error_of(floats(1000, 2000), :subtract, floats(1000, 2000)) == 0.0
  expect error_of(floats(-9, 9), :add, floats(0, 0)) == 0.0
  expect error_of(floats(-4, -4), :multiply, floats(-9, 9)) == 0.0
  expect error_of(floats(0, 3e-5), :add, floats(0, 3e-5)) == 0.0
  expect error_of(floats(1, 9), :divide, floats(4, 4)) == 0.0
  expect error_of(floats(0, 9), :divide, floats(4, 4)) == F64(1.0).ldexp(-25)  // It can underflow.
}

test "a hazard belongs to the node where it arises" {
  overflowing = floats(1, 300).squared(:half)
  expect overflowing is :unbounded(some(_), some(:overflow))
  expect overflowing.sqrt(:half) is :unbounded(some(_), none)
  expect floats(-1, 1).sqrt(:half) is :unbounded(none, some(:negative_root))
  expect floats(-1, 1).squared(:half).sqrt(:half) is :bounded(_)
  expect overflowing.combine(:divide, floats(0, 1), :half) is :unbounded(none, some(:zero_divisor))

  // This divisor is never zero, but it can round to zero.
  quotient = floats(1, 1).combine(:divide, reals(1e-9, 1), :half)
  expect quotient is :unbounded(some(_), some(:zero_divisor))
}

// A true value, a program's float for it, and bounds that hold the two with little or no slack. A
// whole formula seldom has such operands, so its slack hides a step that's a little too small.
data Operand { truth: Fraction, float: F64, bounds: Bounds }

fn tight_operand(edit rng: Rng, precision: Precision) -> Operand {
  scale = if rng.chance(0.8) { 2 } else { rng.below(precision.bits) - precision.max_exponent }
  size = narrowed(short_or_long(edit rng).ldexp(scale), precision)
  float = if rng.chance(0.3) { narrowed(size * size, precision) } else { size }
  error = if rng.chance(0.4) { 0.0 } else { short_or_long(edit rng).ldexp(scale - rng.below(4)) }
  sum = exactly(float).plus(exactly(if rng.chance(0.5) { error } else { -error }))
  truth = if rng.chance(0.5) { sum } else { exactly(sum.float_above()) }

  // A range of one float has its rounding worked out exactly, and a wider one doesn't.
  other = if rng.chance(0.7) { float } else { narrowed(float * rng.float() * 2.0, precision) }
  far = truth.float_above() * if rng.chance(0.7) { 1.0 } else { rng.float() * 2.0 }
  distance = truth.minus(exactly(float)).abs()
  bounds = Bounds {
    exact: Range { low: min(truth.float_below(), far), high: max(truth.float_above(), far) },
    computed: Range { low: min(float, other), high: max(float, other) },
    error: Error.inherited(:absolute, distance.float_above()),
    relative: tight_relative(edit rng, truth, distance),
  }

  if rng.chance(0.7) { return Operand { truth, float, bounds } }
  Operand { truth: truth.negated(), float: -float, bounds: bounds.negated() }
}

// Puts all of the distance in the ratio, or all of it in the floor, or gives no bound.
fn tight_relative(edit rng: Rng, truth: Fraction, distance: Fraction) -> Relative? {
  if rng.chance(0.3) { return none }
  if rng.chance(0.3) {
    return Relative.new(Error.inherited(:ratio), Error.inherited(:floor, distance.float_above()))
  }

  if distance.minus(truth.abs()).is_at_least(0.0) { return none }
  Relative.new(Error.inherited(:ratio, (try distance.over(truth.abs())).float_above()))
}

// Expects of a result all that the next step will take for granted.
fn expect_held(estimate: Estimate, truth: Fraction?, unrounded: F64, precision: Precision) {
  :bounded(bounds) = estimate else return
  float = narrowed(unrounded, precision)
  value = truth else panic("an undefined value has bounds")
  expect value.is_at_least(bounds.exact.low) and value.is_at_most(bounds.exact.high)
  expect bounds.computed.low <= float <= bounds.computed.high

  distance = exactly(float).minus(value).abs()
  expect distance.is_at_most(bounds.error.total)
  if estimate.relative_error().is_finite() {
    expect distance.over(value.abs()) is some(ratio) and ratio.is_at_most(estimate.relative_error())
  }

  if bounds.relative is some(relative) {
    expect distance.minus(value.abs().times(exactly(relative.ratio.total)))
      .is_at_most(relative.floor.total)
  }
}

test "if the operands' bounds hold, so do the result's, to the last bit" (seed: u32) {
  var rng = random.new(seed)
  for _ in 0..100 {
    precision = if rng.chance(0.6) { Precision.double } else { pick(edit rng, Precision.all) }
    x = tight_operand(edit rng, precision)
    y = tight_operand(edit rng, precision)
    (left, right) = (Estimate.bounded(x.bounds), Estimate.bounded(y.bounds))
    for operator in Operator.all {
      (truth, float) = match operator {
        :add => (some(x.truth.plus(y.truth)), x.float + y.float)
        :subtract => (some(x.truth.minus(y.truth)), x.float - y.float)
        :multiply => (some(x.truth.times(y.truth)), x.float * y.float)
        :divide => (x.truth.over(y.truth), x.float / y.float)
      }

      expect_held(left.combine(operator, right, precision), truth, float, precision)
    }

    expect_held(left.squared(precision), x.truth.times(x.truth), x.float * x.float, precision)
    expect_held(left.sqrt(precision), x.truth.sqrt(), x.float.sqrt(), precision)
  }
}

// Widens an operand's ranges down to `floor`, and keeps its error.
fn reaching(operand: Operand, floor: F64) -> Estimate {
  Bounds { exact, computed, .. } = operand.bounds
  :bounded(Bounds {
    ..operand.bounds,
    exact: Range { ..exact, low: min(exact.low, floor) },
    computed: Range { ..computed, low: min(computed.low, floor) },
  })
}

test "if the operands' bounds hold, so does that for the root of a sum near zero" (seed: u32) {
  var rng = random.new(seed), checked = 0
  for _ in 0..300 {
    precision = pick(edit rng, Precision.all)
    x = tight_operand(edit rng, precision)
    y = tight_operand(edit rng, precision)
    lowest = min(y.bounds.exact.low, y.bounds.computed.low)
    floor = narrowed(lowest.abs().ldexp(-rng.below(40)) * F64(rng.below(2)) - lowest, precision)
    sum = reaching(x, floor).combine(:add, :bounded(y.bounds), precision)
    :bounded(Bounds { under_root: some(bound), .. }) = sum else continue
    float = narrowed(x.float + y.float, precision)
    (some(truth), some(root)) = (x.truth.plus(y.truth).sqrt(), exactly(float).sqrt()) else continue
    checked += 1

    // The model's roots are only right to 400 bits.
    expect root.minus(truth).abs().is_at_most(bound.error.total.nextafter(F64.infinity()))
    expect_held(sum.sqrt(precision), truth, float.sqrt(), precision)
  }

  expect checked >= 10
}
