// Rounding keeps results in order, so each lies between the results for its operands' ends.

part of range

proof fn between_sums(xs: Range, ys: Range, x: F64, y: F64) {
  require xs.holds(x), ys.holds(y)

  claim xs.low + ys.low <= x + y <= xs.high + ys.high

  prove x + ys.low <= x + y <= x + ys.high
}

proof fn product_is_enclosed(a: F64, b: F64) {
  require not a.is_nan(), not b.is_nan()

  claim product_down(a, b) <= product(a, b) <= product_up(a, b)
}

proof fn between_products(xs: Range, ys: Range, x: F64, y: F64, low: F64, high: F64) {
  require xs.holds(x), ys.holds(y)
  require low <= product(xs.low, ys.low) <= high, low <= product(xs.low, ys.high) <= high
  require low <= product(xs.high, ys.low) <= high, low <= product(xs.high, ys.high) <= high

  claim low <= x * y <= high

  between_multiples(ys, y, xs.low)
  between_multiples(ys, y, xs.high)
  prove low <= product(y, xs.low) <= high
  prove low <= product(y, xs.high) <= high
  between_multiples(xs, x, y)
}

proof fn between_multiples(xs: Range, x: F64, factor: F64) {
  require xs.holds(x), not factor.is_nan()

  claim if factor >= 0.0 {
    product(xs.low, factor) <= product(x, factor) <= product(xs.high, factor)
  } else {
    product(xs.high, factor) <= product(x, factor) <= product(xs.low, factor)
  }
}

proof fn between_squares(small: F64, x: F64, large: F64) {
  require x.is_finite(), 0.0 <= small <= x.abs() <= large

  claim small * small <= x * x <= large * large

  if x < 0.0 {
    signs_cancel(x, x)
    squares_keep_order(small, -x)
    squares_keep_order(-x, large)
  } else {
    // Here x is its own magnitude.
    squares_keep_order(small, x)
    squares_keep_order(x, large)  // The high end needs the same step as the low one.
  }
}

proof fn squares_keep_order(a: F64, b: F64) {
  require a.is_finite(), 0.0 <= a <= b

  claim a * a <= b * b

  prove if a > 0.0 { a * a <= a * b <= b * b }
}

proof fn between_quotients(xs: Range, ys: Range, x: F64, y: F64) {
  require xs.holds(x), ys.holds(y), ys.low > 0.0

  claim xs.low / (if xs.low < 0.0 { ys.low } else { ys.high }) <= x / y
  claim x / y <= xs.high / (if xs.high > 0.0 { ys.low } else { ys.high })

  prove xs.low / y <= x / y <= xs.high / y
}

proof fn signs_cancel(a: F64, b: F64) {
  require a.is_finite(), b.is_finite()

  claim -a * -b == a * b
  claim if b != 0.0 { -a / -b == a / b } by { prove -a / -b == -(a / -b) }
}
