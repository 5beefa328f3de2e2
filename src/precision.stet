// The binary floating-point formats that a formula can be worked out in. Each rounds to the
// nearest, with ties to even, and has subnormal numbers, as in IEEE 754.

part proofs/precision

// `bits` is the size of the significand, including its hidden bit.
pub table Precision | bits: Int | max_exponent: Int {
  half              | 11        | 15
  bfloat16          | 8         | 127
  single            | 24        | 127
  double            | 53        | 1023
}

// Returns the nearest number in the format, or an infinity if that overflows.
pub fn Precision.round(self, value: F64) -> F64 {
  claim never panics
  claim if result.is_finite() { value.is_finite() }

  if self is :double or not value.is_finite() { return value }
  rounded = @round_magnitude(value.abs())
  magnitude = if rounded > @largest() { F64.infinity() } else { rounded }
  if value < 0.0 { -magnitude } else { magnitude }
}

// The analysis relies on this when it rounds just the ends of a range.
pub proof fn rounding_keeps_order(precision: Precision, a: F64, b: F64) {
  require a <= b

  claim precision.round(a) <= precision.round(b)

  if precision is :double { return }

  // A negative number rounds as its magnitude does.
  if a.abs() <= b.abs() {
    magnitudes_keep_order(precision, a.abs(), b.abs())
  } else {
    magnitudes_keep_order(precision, b.abs(), a.abs())
  }
}

// Rounds as if the format had no largest number.
fn Precision.round_magnitude(self, magnitude: F64) -> F64 {
  if magnitude < @smallest_normal() {
    @round_subnormal(magnitude)
  } else {
    @round_normal(magnitude)
  }
}

fn Precision.round_subnormal(self, magnitude: F64) -> F64 {
  magnitude + @subnormal_offset() - @subnormal_offset()
}

// Drops the extra bits, after adding half of the last place that's kept, or just under half if that
// place is even. A carry goes on into the exponent.
fn Precision.round_normal(self, magnitude: F64) -> F64 {
  half = (@extra_bits() + ((magnitude.bits() >> (53 - @bits)) & 1)) >> 1
  F64.from_bits((magnitude.bits() + half) & ~@extra_bits())
}

// Returns the least number in the format that's at least `value`, or infinity if there's none.
pub fn Precision.round_up(self, value: F64) -> F64 {
  claim never panics

  if self is :double or not value.is_finite() { return value }
  if value < 0.0 { return -min(@magnitude_at_most(value.abs()), @largest()) }
  rounded = @magnitude_at_least(value.abs())
  if rounded > @largest() { F64.infinity() } else { rounded }
}

// The analysis relies on this when it narrows an exact input's range.
pub proof fn round_up_skips_nothing(precision: Precision, value: F64, float: F64) {
  require value.is_finite(), float.is_finite(), precision.round(float) == float, value <= float

  claim precision.round_up(value) <= float

  if precision is :double { return }
  edge_stays(precision)
  is_kept(precision, float)
  if value >= 0.0 {
    none_skipped_above(precision, value.abs(), float.abs())
  } else if float < 0.0 {
    // Rounding a negative number up rounds its magnitude down.
    none_skipped_below(precision, value.abs(), float.abs())
  } else {
    // It doesn't go past zero, either.
    none_skipped_below(precision, value.abs(), 0.0)
  }
}

fn Precision.magnitude_at_least(self, magnitude: F64) -> F64 {
  if magnitude >= @smallest_normal() { return @normal_at_least(magnitude) }
  nearest = @round_subnormal(magnitude)
  if nearest >= magnitude { return nearest }
  next_above(magnitude + @subnormal_offset()) - @subnormal_offset()
}

fn Precision.magnitude_at_most(self, magnitude: F64) -> F64 {
  if magnitude >= @smallest_normal() { return @normal_at_most(magnitude) }
  nearest = @round_subnormal(magnitude)
  if nearest <= magnitude { return nearest }
  next_below(magnitude + @subnormal_offset()) - @subnormal_offset()
}

fn Precision.normal_at_least(self, magnitude: F64) -> F64 {
  F64.from_bits((magnitude.bits() + @extra_bits()) & ~@extra_bits())
}

fn Precision.normal_at_most(self, magnitude: F64) -> F64 {
  F64.from_bits(magnitude.bits() & ~@extra_bits())
}

// The prover can follow these, and not `nextafter`.
fn next_above(positive: F64) -> F64 { F64.from_bits(positive.bits() + 1) }
fn next_below(positive: F64) -> F64 { F64.from_bits(positive.bits() - 1) }

// The bits of an F64 that a normal number of the format doesn't have.
fn Precision.extra_bits(self) -> u64 { (u64(1) << (53 - @bits)) - 1 }

// Just above this, F64s are as far apart as the format's subnormal numbers.
fn Precision.subnormal_offset(self) -> F64 { power_of_two(54 - @bits - @max_exponent) }

// Returns the most that rounding can move a real number that's no farther from zero than `value`,
// and that doesn't overflow.
pub fn Precision.rounding_error(self, value: F64) -> F64 {
  magnitude = value.abs()

  // A power of two doesn't move at all, so it's the spacing just below it that matters.
  half_spacing = F64(1.0).ldexp(@spacing_exponent(magnitude.nextafter(0.0)) - 1)

  // Half of a double's smallest spacing isn't an F64, so it's rounded up.
  min(max(half_spacing, 5e-324), magnitude)
}

// Rounding moves a normal number by at most this fraction of the power of two at or below it.
pub fn Precision.unit(self) -> F64 { power_of_two(-@bits) }

pub fn Precision.underflow_error(self) -> F64 { @rounding_error(@smallest_normal()) }

fn Precision.largest(self) -> F64 {
  (2.0 - power_of_two(1 - @bits)) * power_of_two(@max_exponent)
}

pub fn Precision.smallest_normal(self) -> F64 { power_of_two(1 - @max_exponent) }

// Near `value`, the format's numbers are 2 to this power apart.
fn Precision.spacing_exponent(self, value: F64) -> Int {
  max(value.abs(), @smallest_normal()).frexp().1 - @bits
}

// The prover can follow this, and not `ldexp`.
fn power_of_two(exponent: Int) -> F64 {
  require -1022 <= exponent <= 1023

  F64.from_bits(u64(exponent + 1023) << 52)
}
