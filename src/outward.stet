// Arithmetic that rounds up or down, where the hardware rounds to the nearest.
//
// Each function returns the closest F64 on its side of the exact answer, so an exact answer is
// never moved. It finds which way the hardware rounded from the sign of the residual. For products,
// quotients and roots, that's worked out with the exponents removed, so that it can't underflow.
//
// An infinite operand stands for a number that's finite but has no known limit.

// Whether `result` is the hardware's answer, or the next F64 above it.
pub spec fn is_at_or_above(result: F64, nearest: F64) -> Bool {
  nearest.is_nan() or nearest <= result <= nearest.nextafter(F64.infinity())
}

// The hardware's product, except that zero times an infinity is zero.
pub spec fn product(a: F64, b: F64) -> F64 {
  if a == 0.0 or b == 0.0 { 0.0 } else { a * b }
}

pub fn sum_up(a: F64, b: F64) -> F64 {
  claim is_at_or_above(result, a + b)

  step_up_if(sum_residual(a, b) > 0.0, a + b)
}

pub fn product_up(a: F64, b: F64) -> F64 {
  claim is_at_or_above(result, product(a, b))

  if a == 0.0 or b == 0.0 { return 0.0 }
  nearest = a * b
  if not a.is_finite() or not b.is_finite() { return nearest }

  (a_fraction, a_exponent) = a.frexp()
  (b_fraction, b_exponent) = b.frexp()
  residual = a_fraction.mul_add(b_fraction, -nearest.ldexp(-a_exponent - b_exponent))
  step_up_if(residual > 0.0, nearest)
}

pub fn quotient_up(a: F64, b: F64) -> F64 {
  require b > 0.0, a.is_finite() or b.is_finite()

  claim is_at_or_above(result, a / b)

  nearest = a / b
  if not a.is_finite() or not b.is_finite() { return nearest }

  (a_fraction, a_exponent) = a.frexp()
  (b_fraction, b_exponent) = b.frexp()
  residual = b_fraction.mul_add(-nearest.ldexp(b_exponent - a_exponent), a_fraction)
  step_up_if(residual > 0.0, nearest)
}

pub fn root_up(a: F64) -> F64 {
  require a >= 0.0

  claim is_at_or_above(result, a.sqrt())

  step_up_if(root_residual(a) > 0.0, a.sqrt())
}

pub fn sum_down(a: F64, b: F64) -> F64 {
  claim is_at_or_above(-result, -(a + b))

  -step_up_if(sum_residual(a, b) < 0.0, -(a + b))
}

pub fn product_down(a: F64, b: F64) -> F64 {
  claim is_at_or_above(-result, -product(a, b))

  -product_up(-a, b)
}

pub fn quotient_down(a: F64, b: F64) -> F64 {
  require b > 0.0, a.is_finite() or b.is_finite()

  claim is_at_or_above(-result, -(a / b))

  -quotient_up(-a, b)
}

pub fn root_down(a: F64) -> F64 {
  require a >= 0.0

  claim is_at_or_above(-result, -a.sqrt())

  -step_up_if(root_residual(a) < 0.0, -a.sqrt())
}

// Returns what the nearest sum leaves out, by Dekker's Fast2Sum. The inner subtraction is exact.
pub fn sum_residual(a: F64, b: F64) -> F64 {
  if not a.is_finite() or not b.is_finite() { return 0.0 }
  nearest = a + b
  if a.abs() >= b.abs() { b - (nearest - a) } else { a - (nearest - b) }
}

// Returns a number that's positive if the nearest root is too small, and negative if it's too
// large.
fn root_residual(a: F64) -> F64 {
  if not a.is_finite() { return 0.0 }
  half_exponent = a.frexp().1 / 2
  root = a.sqrt().ldexp(-half_exponent)
  root.mul_add(-root, a.ldexp(-2 * half_exponent))
}

fn step_up_if(is_too_small: Bool, nearest: F64) -> F64 {
  claim is_at_or_above(result, nearest)

  if is_too_small { nearest.nextafter(F64.infinity()) } else { nearest }
}

// Each result is on its side of the exact answer. The prover can't tie a float's exact value to the
// hardware's arithmetic, so this is left to tests.
pub proof fn lands_on_its_side(a: F64, b: F64) {
  require a.is_finite(), b.is_finite()

  tested claim encloses(sum_down(a, b), units(a) + units(b), 1, sum_up(a, b))
  tested claim encloses(product_down(a, b), units(a) * units(b), units(1.0), product_up(a, b))
  tested claim if b > 0.0 {
    encloses(quotient_down(a, b), units(a) * units(1.0), units(b), quotient_up(a, b))
  }

  tested claim if a >= 0.0 {
    units(root_down(a)) * units(root_down(a)) <= units(a) * units(1.0)
      and units(a) * units(1.0) <= units(root_up(a)) * units(root_up(a))
  }
}

// Whether `numerator / denominator` units lie from `low` to `high`.
spec fn encloses(low: F64, numerator: Int, denominator: Int, high: F64) -> Bool {
  (low == -F64.infinity() or low.is_finite() and units(low) * denominator <= numerator)
    and (high == F64.infinity() or high.is_finite() and numerator <= units(high) * denominator)
}

// A finite F64's exact value, in units of the smallest one.
pub spec fn units(x: F64) -> Int {
  exponent = Int((x.bits() >> 52) & 0x7ff)
  fraction = Int(x.bits() & ((1 << 52) - 1))
  size = if exponent == 0 { fraction } else { (fraction + (1 << 52)) << (exponent - 1) }
  if x < 0.0 { -size } else { size }
}
