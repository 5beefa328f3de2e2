// Exact fractions, which the tests use to find true values. Nothing here calls the package.

import big { Integer }
import random

pub type Fraction { numerator: Integer, denominator: Integer }  // The denominator is positive.

pub fn exactly(x: F64) -> Fraction {
  (fraction, exponent) = x.frexp()
  mantissa = Integer.from_float(fraction.ldexp(53)) else panic("{x} isn't finite")
  Fraction {
    numerator: mantissa.shl(max(exponent - 53, 0)),
    denominator: Integer.from_int(1).shl(max(53 - exponent, 0)),
  }
}

pub fn Fraction.plus(self, other: Fraction) -> Fraction {
  Fraction {
    numerator: @numerator.mul(other.denominator).add(other.numerator.mul(@denominator)),
    denominator: @denominator.mul(other.denominator),
  }
}

pub fn Fraction.times(self, other: Fraction) -> Fraction {
  Fraction {
    numerator: @numerator.mul(other.numerator),
    denominator: @denominator.mul(other.denominator),
  }
}

pub fn Fraction.over(self, other: Fraction) -> Fraction? {
  if other.numerator.is_zero() { return none }
  Fraction {
    numerator: @numerator.mul(other.denominator).mul_int(other.numerator.sign()),
    denominator: @denominator.mul(other.numerator.abs()),
  }
}

// This is exact if the root is a fraction, and is otherwise right to this many bits.
pub fn Fraction.sqrt(self, bits: Size = 400) -> Fraction? {
  if @numerator.negative { return none }
  Fraction {
    numerator: @numerator.mul(@denominator).shl(2 * bits).magnitude.sqrt().to_integer(),
    denominator: @denominator.shl(bits),
  }
}

pub fn Fraction.negated(self) -> Fraction { Fraction { ..self, numerator: @numerator.neg() } }
pub fn Fraction.abs(self) -> Fraction { Fraction { ..self, numerator: @numerator.abs() } }
pub fn Fraction.minus(self, other: Fraction) -> Fraction { @plus(other.negated()) }

pub fn Fraction.doubled(self, times: Size) -> Fraction {
  Fraction { ..self, numerator: @numerator.shl(times) }
}

pub fn Fraction.is_at_most(self, limit: F64) -> Bool {
  if limit.is_finite() { @minus(exactly(limit)).numerator.sign() <= 0 } else { limit > 0.0 }
}

pub fn Fraction.is_at_least(self, limit: F64) -> Bool { @negated().is_at_most(-limit) }

// Returns a finite F64 that's often short, or close to overflow or underflow.
pub fn awkward_float(edit rng: random.Rng) -> F64 {
  bits = if rng.chance(0.5) { 53 } else { rng.between(1, 6) }
  fraction = F64(rng.below(1 << bits)).ldexp(-bits)
  exponent = match rng.below(5) {
    0 => rng.between(-1074, -1015)
    1 => rng.between(1020, 1024)
    2 => rng.between(-1074, 1024)
    else => rng.between(-4, 4)
  }

  (if rng.chance(0.5) { fraction } else { -fraction }).ldexp(exponent)
}
