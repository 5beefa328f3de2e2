import random { Rng }
import ./exact { Fraction, exactly, short_or_long }

// These errors are large, so that their products show. Random formulas seldom reach that.

fn off_by(ratio: F64) -> Relative {
  Relative { ratio: Error.inherited(:ratio, ratio), floor: Error.inherited(:floor) }
}

test "each rule reaches the worst case of its operands" {
  wide = Range { low: 0, high: 1 }
  expect off_by(0.25).plus(off_by(0.5), wide, wide)?.ratio.total == 0.5
  expect off_by(0.25).plus(off_by(0.5), Range.point(3), Range.point(1))?.ratio.total == 1.25 / 4.0
  expect off_by(0.25).times(off_by(0.5), 1, 1)?.ratio.total == 1.25 * 1.5 - 1.0
  expect off_by(0.25).over(off_by(0.2), 1, 1) is some(quotient)
    and quotient.ratio.total.is_near(1.25 / 0.8 - 1.0, 1e-15)
  expect off_by(0.75).sqrt()?.ratio.total == 0.5
  expect off_by(0.5).rounded(1, 0, Loss { underflow: false }, :bfloat16)?.ratio.total
    == 1.5 * (1.0 + 1.0 / 256.0) - 1.0
}

test "a bound that allows the wrong sign is dropped" {
  expect off_by(0.5).times(off_by(0.5), 1, 1) is none
  expect off_by(0.0).over(off_by(0.5), 1, 1) is none
}

// A true value, and a float for it that's as far off as the bound allows.
data Operand { truth: F64, computed: Fraction, bound: Relative }

fn worst_operand(edit rng: Rng) -> Operand {
  truth = short_or_long(edit rng) * 8.0
  worst_for(edit rng, truth)
}

fn worst_for(edit rng: Rng, truth: F64) -> Operand {
  ratio = if rng.chance(0.3) { 0.0 } else { short_or_long(edit rng) }
  floor = if rng.chance(0.4) { 0.0 } else { short_or_long(edit rng) }
  error = exactly(truth).times(exactly(ratio)).plus(exactly(floor))
  Operand {
    truth,
    computed: exactly(truth).plus(if rng.chance(0.6) { error } else { error.negated() }),
    bound: Relative { ..off_by(ratio), floor: Error.inherited(:floor, floor) },
  }
}

fn range_with(edit rng: Rng, truth: F64) -> Range {
  other = if rng.chance(0.6) { truth } else { truth * F64(rng.below(8)) / 2.0 }
  Range { low: min(truth, other), high: max(truth, other) }
}

// What the type means. A rule that gives no bound promises nothing.
fn covers(bound: Relative?, truth: Fraction, computed: Fraction) -> Bool {
  relative = bound else return true
  scaled = truth.abs().times(exactly(relative.ratio.total))
  computed.minus(truth).abs().minus(scaled).is_at_most(relative.floor.total)
}

test "a bound covers the worst float in each of its forms, to the last bit" (seed: u32) {
  var rng = random.new(seed)
  for _ in 0..30 {
    x = worst_operand(edit rng)
    error = x.computed.minus(exactly(x.truth)).abs()
    expect error.is_at_most(x.bound.absolute(x.truth).total)
    expect covers(off_by(x.bound.whole_ratio(x.truth)), exactly(x.truth), x.computed)
    expect covers(x.bound.negated(), exactly(-x.truth), x.computed.negated())
  }
}

test "each operation's bound covers its worst operands, to the last bit" (seed: u32) {
  var rng = random.new(seed)
  for _ in 0..100 {
    x = worst_operand(edit rng)
    y = worst_operand(edit rng)
    (true_x, true_y) = (exactly(x.truth), exactly(y.truth))
    sum = x.bound.plus(y.bound, range_with(edit rng, x.truth), range_with(edit rng, y.truth))
    expect covers(sum, true_x.plus(true_y), x.computed.plus(y.computed))

    product = x.bound.times(y.bound, x.truth, y.computed.abs().float_above())
    expect covers(product, true_x.times(true_y), x.computed.times(y.computed))

    if (true_x.over(true_y), x.computed.over(y.computed)) is (some(truth), some(computed)) {
      expect covers(x.bound.over(y.bound, y.truth, y.computed.abs().float_below()), truth, computed)
    }
  }
}

// This starts from the true root and compares squares, since a fraction can't hold every root.
test "a root's bound covers its worst operand, to the last bit" (seed: u32) {
  var rng = random.new(seed)
  for _ in 0..100 {
    // A root is steepest at zero, so that's where a floor does its worst.
    root = if rng.chance(0.2) { 0.0 } else { F64(F32(short_or_long(edit rng))) }
    x = worst_for(edit rng, root * root)
    bound = x.bound.sqrt() else continue
    reach = exactly(root).times(exactly(bound.ratio.total)).plus(exactly(bound.floor.total))
    (low, high) = (exactly(root).minus(reach), exactly(root).plus(reach))
    expect low.is_at_most(0.0) or x.computed.minus(low.times(low)).is_at_least(0.0)
    expect x.computed.minus(high.times(high)).is_at_most(0.0)
  }
}

test "a rounded bound covers the worst rounding, to the last bit" (seed: u32) {
  var rng = random.new(seed)
  for _ in 0..100 {
    // At zero the ratio covers nothing, so the floor has to cover an underflow by itself.
    x = if rng.chance(0.3) { worst_for(edit rng, 0.0) } else { worst_operand(edit rng) }
    precision = Precision.all[rng.below(Precision.all.size)]
    unit = F64(1.0).ldexp(-precision.bits)
    own = short_or_long(edit rng) * if rng.chance(0.5) { unit } else { 1.0 }

    // A rounding is at most `own`, and at most a unit of the number, or of the smallest normal one.
    can_underflow = not x.computed.abs().is_at_least(precision.smallest_normal())
    size = if can_underflow { exactly(precision.smallest_normal()) } else { x.computed.abs() }
    step = if size.times(exactly(unit)).is_at_most(own) {
      size.times(exactly(unit))
    } else {
      exactly(own)
    }

    loss = Loss { last_bits: not can_underflow or rng.chance(0.5), underflow: can_underflow }
    bound = x.bound.rounded(own, if rng.chance(0.5) { x.truth } else { 0.0 }, loss, precision)
    expect covers(bound, exactly(x.truth), x.computed.plus(step))
    expect covers(bound, exactly(x.truth), x.computed.minus(step))
  }
}
