// Exact fractions, which the tests use to find true values. Nothing here calls the package.

import big { Integer }
import random

pub type Fraction { numerator: Integer, denominator: Integer }  // The denominator is positive.

pub fn exactly(x: F64) -> Fraction {
  (fraction, exponent) = x.frexp()
  mantissa = Integer.from_float(fraction.ldexp(53)) else panic("{x} isn't finite")
  Fraction {
    numerator: mantissa.shl(max(exponent - 53, 0)),
    denominator: Integer.from_int(1).shl(max(53 - exponent, 0)),
  }
}

pub fn decimal(digits: Int, exponent: Int) -> Fraction {
  ten = Integer.from_int(10)
  Fraction {
    numerator: ten.pow(max(exponent, 0)).mul_int(digits),
    denominator: ten.pow(max(-exponent, 0)),
  }
}

pub fn Fraction.plus(self, other: Fraction) -> Fraction {
  Fraction {
    numerator: @numerator.mul(other.denominator).add(other.numerator.mul(@denominator)),
    denominator: @denominator.mul(other.denominator),
  }
}

pub fn Fraction.times(self, other: Fraction) -> Fraction {
  Fraction {
    numerator: @numerator.mul(other.numerator),
    denominator: @denominator.mul(other.denominator),
  }
}

pub fn Fraction.over(self, other: Fraction) -> Fraction? {
  if other.numerator.is_zero() { return none }
  Fraction {
    numerator: @numerator.mul(other.denominator).mul_int(other.numerator.sign()),
    denominator: @denominator.mul(other.numerator.abs()),
  }
}

// This is exact if the root is a fraction, and is otherwise right to this many bits.
pub fn Fraction.sqrt(self, bits: Size = 400) -> Fraction? {
  if @numerator.negative { return none }
  Fraction {
    numerator: @numerator.mul(@denominator).shl(2 * bits).magnitude.sqrt().to_integer(),
    denominator: @denominator.shl(bits),
  }
}

pub fn Fraction.negated(self) -> Fraction { Fraction { ..self, numerator: @numerator.neg() } }
pub fn Fraction.abs(self) -> Fraction { Fraction { ..self, numerator: @numerator.abs() } }
pub fn Fraction.minus(self, other: Fraction) -> Fraction { @plus(other.negated()) }

pub fn Fraction.doubled(self, times: Size) -> Fraction {
  Fraction { ..self, numerator: @numerator.shl(times) }
}

pub fn Fraction.is_at_most(self, limit: F64) -> Bool {
  if limit.is_finite() { @minus(exactly(limit)).numerator.sign() <= 0 } else { limit > 0.0 }
}

pub fn Fraction.is_at_least(self, limit: F64) -> Bool { @negated().is_at_most(-limit) }

// Returns the least F64 that's at least this.
pub fn Fraction.float_above(self) -> F64 {
  nearest = @numerator.divide_to_float(@denominator) else panic("the denominator is positive")
  if @is_at_most(nearest) { nearest } else { nearest.nextafter(F64.infinity()) }
}

pub fn Fraction.float_below(self) -> F64 { -@negated().float_above() }

// Returns a positive F64 that's below 1. Half are short, so that arithmetic on them is often exact,
// and then no slack hides a step that rounds the wrong way.
pub fn short_or_long(edit rng: random.Rng) -> F64 {
  bits = if rng.chance(0.5) { 53 } else { rng.between(1, 4) }
  F64(rng.between(1, (1 << bits) - 1))
    .ldexp(-bits - if rng.chance(0.7) { 0 } else { rng.below(70) })
}

// Returns a finite F64 that's often short, or close to overflow or underflow.
pub fn awkward_float(edit rng: random.Rng) -> F64 {
  bits = if rng.chance(0.5) { 53 } else { rng.between(1, 6) }
  fraction = F64(rng.below(1 << bits)).ldexp(-bits)
  exponent = match rng.below(5) {
    0 => rng.between(-1074, -1015)
    1 => rng.between(1020, 1024)
    2 => rng.between(-1074, 1024)
    else => rng.between(-4, 4)
  }

  (if rng.chance(0.5) { fraction } else { -fraction }).ldexp(exponent)
}
