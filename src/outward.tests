import random
import ./exact { Fraction, awkward_float, exactly }

// Whether `low` and `high` are the closest floats on each side of `value`.
fn encloses_tightly(low: F64, value: Fraction, high: F64) -> Bool {
  value.is_at_least(low)
    and value.is_at_most(high)
    and not value.is_at_least(low.nextafter(F64.infinity()))
    and not value.is_at_most(high.nextafter(-F64.infinity()))
}

test "each result is the closest float on its side of the exact answer" (seed: u32) {
  var rng = random.new(seed)
  for _ in 0..100 {
    a = awkward_float(edit rng)
    b = awkward_float(edit rng)
    expect encloses_tightly(sum_down(a, b), exactly(a).plus(exactly(b)), sum_up(a, b))
    expect encloses_tightly(product_down(a, b), exactly(a).times(exactly(b)), product_up(a, b))
    if exactly(a).over(exactly(b.abs())) is some(quotient) {
      expect encloses_tightly(quotient_down(a, b.abs()), quotient, quotient_up(a, b.abs()))
    }

    if exactly(a).sqrt() is some(root) { expect encloses_tightly(root_down(a), root, root_up(a)) }
  }
}

test "overflow and underflow round outward too" {
  largest = F64.max_value()
  expect sum_down(largest, largest) == largest and sum_up(largest, 1.0) == F64.infinity()
  expect product_down(1e-200, 1e-200) == 0.0 and product_up(1e-200, 1e-200) == 5e-324
  expect quotient_down(1e200, 1e-200) == largest
}

test "an infinity stands for a finite number" {
  expect product_up(0.0, F64.infinity()) == 0.0
  expect quotient_down(1.0, F64.infinity()) == 0.0
  expect root_up(F64.infinity()) == F64.infinity()
}
