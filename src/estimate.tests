// From 1024 to 2048, the numbers of half precision are the integers.

fn floats(low: F64, high: F64) -> Estimate { Estimate.of_leaf(Range { low, high }, true, :half) }
fn reals(low: F64, high: F64) -> Estimate { Estimate.of_leaf(Range { low, high }, false, :half) }

fn error_of(left: Estimate, operator: Operator, right: Estimate) -> F64 {
  left.combine(operator, right, :half).error()
}

test "a leaf's error is that of rounding it" {
  expect floats(1024, 2000).error() == 0.0
  expect reals(1024, 2000).error() == 0.5
  expect reals(1024.125, 1024.125).error() == 0.125
}

test "an operation scales its operands' errors, and adds its own" {
  expect error_of(reals(1024, 2000), :add, reals(1024, 2000)) == 0.5 + 0.5 + 1.0
  expect error_of(reals(1024, 2000), :multiply, floats(2, 3)) == 0.5 * 3.0 + 2.0
  expect error_of(reals(1024, 2000), :divide, floats(2, 3)) == 0.5 / 2.0 + 0.25
  expect reals(1024, 2000).sqrt(:half).error() == 0.5 / 64.0 + 1.0 / 64.0
}

test "operations that can't round add nothing" {
  expect error_of(floats(1000, 2000), :subtract, floats(1000, 2000)) == 0.0
  expect error_of(floats(-9, 9), :add, floats(0, 0)) == 0.0
  expect error_of(floats(-4, -4), :multiply, floats(-9, 9)) == 0.0
  expect error_of(floats(1, 9), :divide, floats(4, 4)) == 0.0
  expect error_of(floats(0, 9), :divide, floats(4, 4)) == F64(1.0).ldexp(-25)  // It can underflow.
}

test "a hazard belongs to the node where it arises" {
  overflowing = floats(1, 300).squared(:half)
  expect overflowing is :unbounded(some(_), some(:overflow))
  expect overflowing.sqrt(:half) is :unbounded(some(_), none)
  expect floats(-1, 1).sqrt(:half) is :unbounded(none, some(:negative_root))
  expect floats(-1, 1).squared(:half).sqrt(:half) is :bounded(_)
  expect overflowing.combine(:divide, floats(0, 1), :half) is :unbounded(none, some(:zero_divisor))

  // This divisor is never zero, but it can round to zero.
  quotient = floats(1, 1).combine(:divide, reals(1e-9, 1), :half)
  expect quotient is :unbounded(some(_), some(:zero_divisor))
}
