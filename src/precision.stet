// The binary floating-point formats that a formula can be worked out in. Each rounds to the
// nearest, with ties to even, and has subnormal numbers, as in IEEE 754.

part proofs/precision

// `bits` is the size of the significand, including its hidden bit.
pub table Precision | bits: Int | max_exponent: Int {
  half              | 11        | 15
  bfloat16          | 8         | 127
  single            | 24        | 127
  double            | 53        | 1023
}

// Returns the nearest number in the format, or an infinity if that overflows.
pub fn Precision.round(self, value: F64) -> F64 {
  claim never panics
  claim if result.is_finite() { value.is_finite() }

  if self is :double or not value.is_finite() { return value }
  rounded = @round_magnitude(value.abs())
  magnitude = if rounded > @largest() { F64.infinity() } else { rounded }
  if value < 0.0 { -magnitude } else { magnitude }
}

// The analysis relies on this when it rounds just the ends of a range.
pub proof fn rounding_keeps_order(precision: Precision, a: F64, b: F64) {
  require a <= b

  claim precision.round(a) <= precision.round(b)

  if precision is :double { return }

  // A negative number rounds as its magnitude does.
  if a.abs() <= b.abs() {
    magnitudes_keep_order(precision, a.abs(), b.abs())
  } else {
    magnitudes_keep_order(precision, b.abs(), a.abs())
  }
}

// Rounds as if the format had no largest number.
fn Precision.round_magnitude(self, magnitude: F64) -> F64 {
  if magnitude < @smallest_normal() {
    @round_subnormal(magnitude)
  } else {
    @round_normal(magnitude)
  }
}

fn Precision.round_subnormal(self, magnitude: F64) -> F64 {
  // Just above this, F64s are as far apart as the format's subnormal numbers.
  offset = power_of_two(54 - @bits - @max_exponent)
  magnitude + offset - offset
}

// Drops the extra bits, after adding half of the last place that's kept, or just under half if that
// place is even. A carry goes on into the exponent.
fn Precision.round_normal(self, magnitude: F64) -> F64 {
  extra = 53 - @bits
  mask = (u64(1) << extra) - 1
  half = (mask + ((magnitude.bits() >> extra) & 1)) >> 1
  F64.from_bits((magnitude.bits() + half) & ~mask)
}

// Returns the least number in the format that's at least `value`, or infinity if there's none.
pub fn Precision.round_up(self, value: F64) -> F64 {
  claim never panics

  exponent = @spacing_exponent(value)
  rounded = value.ldexp(-exponent).ceil().ldexp(exponent)
  if rounded > @largest() { F64.infinity() } else { max(rounded, -@largest()) }
}

// Returns the most that rounding can move a real number that's no larger than `magnitude`, and that
// doesn't overflow.
pub fn Precision.rounding_error(self, magnitude: F64) -> F64 {
  // A power of two doesn't move at all, so it's the spacing just below it that matters.
  half_spacing = F64(1.0).ldexp(@spacing_exponent(magnitude.nextafter(0.0)) - 1)

  // Half of a double's smallest spacing isn't an F64, so it's rounded up.
  min(max(half_spacing, 5e-324), magnitude)
}

pub fn Precision.underflow_error(self) -> F64 { @rounding_error(@smallest_normal()) }

fn Precision.largest(self) -> F64 {
  (2.0 - power_of_two(1 - @bits)) * power_of_two(@max_exponent)
}

pub fn Precision.smallest_normal(self) -> F64 { power_of_two(1 - @max_exponent) }

// Near `value`, the format's numbers are 2 to this power apart.
fn Precision.spacing_exponent(self, value: F64) -> Int {
  max(value.abs(), @smallest_normal()).frexp().1 - @bits
}

// The prover can follow this, and not `ldexp`.
fn power_of_two(exponent: Int) -> F64 {
  require -1022 <= exponent <= 1023

  F64.from_bits(u64(exponent + 1023) << 52)
}
