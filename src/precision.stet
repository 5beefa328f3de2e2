// The binary floating-point formats that a formula can be worked out in. Each rounds to the
// nearest, with ties to even, and has subnormal numbers, as in IEEE 754.

// `bits` is the size of the significand, including its hidden bit.
pub table Precision | bits: Int | max_exponent: Int {
  half              | 11        | 15
  bfloat16          | 8         | 127
  single            | 24        | 127
  double            | 53        | 1023
}

// Returns the nearest number in the format, or an infinity if that overflows.
pub fn Precision.round(self, value: F64) -> F64 { @round_by(value, F64.round_half_even) }

// Returns the least number in the format that's at least `value`, or infinity if there's none.
pub fn Precision.round_up(self, value: F64) -> F64 { max(@round_by(value, F64.ceil), -@largest()) }

fn Precision.round_by(self, value: F64, to_integer: fn(F64) -> F64) -> F64 {
  exponent = @spacing_exponent(value)
  rounded = to_integer(value.ldexp(-exponent)).ldexp(exponent)
  if rounded.abs() > @largest() { F64.infinity().copysign(value) } else { rounded }
}

// Returns the most that rounding can move a real number that's no larger than `magnitude`, and that
// doesn't overflow.
pub fn Precision.rounding_error(self, magnitude: F64) -> F64 {
  // A power of two doesn't move at all, so it's the spacing just below it that matters.
  half_spacing = F64(1.0).ldexp(@spacing_exponent(magnitude.nextafter(0.0)) - 1)

  // Half of a double's smallest spacing isn't an F64, so it's rounded up.
  min(max(half_spacing, 5e-324), magnitude)
}

pub fn Precision.underflow_error(self) -> F64 { @rounding_error(@smallest_normal()) }

fn Precision.largest(self) -> F64 { (2.0 - F64(1.0).ldexp(1 - @bits)).ldexp(@max_exponent) }

pub fn Precision.smallest_normal(self) -> F64 { F64(1.0).ldexp(1 - @max_exponent) }

// Near `value`, the format's numbers are 2 to this power apart.
fn Precision.spacing_exponent(self, value: F64) -> Int {
  max(value.abs(), @smallest_normal()).frexp().1 - @bits
}
