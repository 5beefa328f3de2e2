// The binary floating-point formats that a formula can be worked out in. Each rounds to the
// nearest, with ties to even, and has subnormal numbers, as in IEEE 754.

// `bits` is the size of the significand, including its hidden bit.
pub table Precision | bits: Int | max_exponent: Int {
  half              | 11        | 15
  bfloat16          | 8         | 127
  single            | 24        | 127
  double            | 53        | 1023
}

// Returns the nearest number in the format, or an infinity if that overflows.
pub fn Precision.round(self, value: F64) -> F64 {
  exponent = @spacing_exponent(value)
  rounded = value.ldexp(-exponent).round_half_even().ldexp(exponent)
  overflows = rounded.frexp().1 > @max_exponent + 1
  if overflows { F64.infinity().copysign(value) } else { rounded }
}

// Returns the most that rounding can move a real number that's no larger than `magnitude`, and that
// doesn't overflow.
pub fn Precision.rounding_error(self, magnitude: F64) -> F64 {
  // A power of two doesn't move at all, so it's the spacing just below it that matters.
  half_spacing = F64(1.0).ldexp(@spacing_exponent(magnitude.nextafter(0.0)) - 1)

  // Half of a double's smallest spacing isn't an F64, so it's rounded up.
  min(max(half_spacing, 5e-324), magnitude)
}

pub fn Precision.smallest_normal(self) -> F64 { F64(1.0).ldexp(1 - @max_exponent) }

// Near `value`, the format's numbers are 2 to this power apart.
fn Precision.spacing_exponent(self, value: F64) -> Int {
  max(value.abs(), @smallest_normal()).frexp().1 - @bits
}
