// Arithmetic that rounds up or down, where the hardware rounds to the nearest.
//
// Each function returns the closest F64 on its side of the exact answer, so an exact answer is
// never moved. It finds which way the hardware rounded from the sign of the residual. For products,
// quotients and roots, that's worked out with the exponents removed, so that it can't underflow.
//
// An infinite operand stands for a number that's finite but has no known limit.

pub fn sum_up(a: F64, b: F64) -> F64 {
  nearest = a + b
  if not a.is_finite() or not b.is_finite() { return nearest }

  // Dekker's Fast2Sum, in which the inner subtraction is exact.
  residual = if a.abs() >= b.abs() { b - (nearest - a) } else { a - (nearest - b) }
  step_up_if(residual > 0.0, nearest)
}

pub fn product_up(a: F64, b: F64) -> F64 {
  if a == 0.0 or b == 0.0 { return 0.0 }
  nearest = a * b
  if not a.is_finite() or not b.is_finite() { return nearest }

  (a_fraction, a_exponent) = a.frexp()
  (b_fraction, b_exponent) = b.frexp()
  residual = a_fraction.mul_add(b_fraction, -nearest.ldexp(-a_exponent - b_exponent))
  step_up_if(residual > 0.0, nearest)
}

pub fn quotient_up(a: F64, b: F64) -> F64 {
  require b > 0.0, a.is_finite() or b.is_finite()

  nearest = a / b
  if not a.is_finite() or not b.is_finite() { return nearest }

  (a_fraction, a_exponent) = a.frexp()
  (b_fraction, b_exponent) = b.frexp()
  residual = b_fraction.mul_add(-nearest.ldexp(b_exponent - a_exponent), a_fraction)
  step_up_if(residual > 0.0, nearest)
}

pub fn root_up(a: F64) -> F64 {
  require a >= 0.0

  step_up_if(root_residual(a) > 0.0, a.sqrt())
}

pub fn sum_down(a: F64, b: F64) -> F64 { -sum_up(-a, -b) }
pub fn product_down(a: F64, b: F64) -> F64 { -product_up(-a, b) }

pub fn quotient_down(a: F64, b: F64) -> F64 {
  require b > 0.0, a.is_finite() or b.is_finite()

  -quotient_up(-a, b)
}

pub fn root_down(a: F64) -> F64 {
  require a >= 0.0

  -step_up_if(root_residual(a) < 0.0, -a.sqrt())
}

// Returns a number that's positive if the nearest root is too small, and negative if it's too
// large.
fn root_residual(a: F64) -> F64 {
  if not a.is_finite() { return 0.0 }
  half_exponent = a.frexp().1 / 2
  root = a.sqrt().ldexp(-half_exponent)
  root.mul_add(-root, a.ldexp(-2 * half_exponent))
}

fn step_up_if(is_too_small: Bool, nearest: F64) -> F64 {
  if is_too_small { nearest.nextafter(F64.infinity()) } else { nearest }
}
