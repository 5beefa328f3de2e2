import random
import roundoff { Analysis, Formula, Input, Precision, Range, Refusal, analyze, parse }
import ./cases { float, pick, random_formula, random_inputs, real }
import ./model { float_at_least, float_at_most }

fn of_x(text: Str, x: Input, precision: Precision = :single) -> Analysis {
  analyze(parse(text), [x], precision)
}

fn warnings(text: Str, x: Input, precision: Precision = :single) -> Text {
  analysis = of_x(text, x, precision)
  expect analysis.error_bound.is_finite() == analysis.warnings.is_empty()
  analysis.warnings.map(warning => "{warning}").join("; ")
}

test "a range and a bound are carried up the tree" {
  analysis = of_x("(x + 1) * 3", float("x", 1, 2))
  expect analysis.range == Range { low: 6, high: 9 }

  // The sum is off by up to 2^-23, which is tripled, and the product by up to 2^-21.
  expect analysis.error_bound == F64(7.0).ldexp(-23)
}

test "a wide range doesn't charge its small values with the error of its large ones" {
  unit = F64(1.0).ldexp(-24)
  expect of_x("1 / x", real("x", 1e-3, 1e3)).error_bound < 2.0 * unit * 1e3
  expect of_x("1 / (sqrt(x + 1) + sqrt(x))", real("x", 0, 1e8)).error_bound < 4.0 * unit

  inputs = [real("x", -1, 1), real("y", -1, 1)]
  expect analyze(parse("sqrt(x * x + y * y)"), inputs, :single).error_bound < 4.0 * unit
}

test "a constant is an F64, which a narrower precision has to round" {
  expect analyze(parse("0.1"), [], :double).error_bound == 0.0
  expect analyze(parse("0.1"), [], :single).error_bound == F64(F32(0.1)) - 0.1
  expect analyze(parse("1 / 10"), [], :double).error_bound == F64(1.0).ldexp(-57)
}

test "a warning names the part where the trouble starts" {
  x = real("x", -1, 1)
  expect warnings("2 + 1 / x", x) == "possible division by zero in 1 / x"
  expect warnings("sqrt(x) * 2", x) == "possible square root of a negative number in sqrt(x)"
  expect warnings("x * 1e30 * 1e30 + 1", x) == "possible overflow in x * 1e+30 * 1e+30"
  expect warnings("x", real("x", 0, 1e5), :half) == "possible overflow in x"
  expect warnings("1 / x + 1 / x + 2 / (x + 1)", x)
    == "possible division by zero in 1 / x; possible division by zero in 2 / (x + 1)"
}

test "a divisor that only rounding makes zero gets a warning, and still has a range" {
  expect warnings("1 / (1 + x - 1)", real("x", 1e-9, 1e-8)) != ""
  expect warnings("1 / (1 + x - 1)", real("x", 1e-9, 1e-8), :double) == ""
  expect of_x("1 / (1 + x - 1)", real("x", 1e-9, 1e-8)).range is not none
  expect of_x("1 / x", real("x", 0, 1)).range is none
}

test "a root that just touches zero gets no warning" {
  expect warnings("sqrt(1 - x * x)", real("x", -1, 1), each(Precision.all)) == ""
  expect warnings("sqrt((x - 0.1) * (x - 0.1))", real("x", -1, 1), :double) == ""
}

test "senseless ranges and constants are refused" {
  expect of_x("x", real("x", 2, 1)) fails :invalid_range("x")
  expect of_x("x", real("x", F64.nan(), 1)) fails :invalid_range("x")
  expect of_x("x", real("x", 0, F64.infinity())) fails :invalid_range("x")
  expect of_x("x + y", real("x", 0, 1)) fails :missing_input("y")
  expect analyze(parse("x"), [real("x", 0, 1), real("x", 0, 1)], :half) fails :duplicate_input("x")
  expect analyze(:number(each(F64.nan(), F64.infinity())), [], :half) fails :invalid_number
}

test "each refusal says what's wrong" {
  (refusal, words): (Refusal, Str) = each(
    (:invalid_range("x"), "the range of x needs finite ends, with the low one first"),
    (:no_exact_value("x"), "x is exact, but its range has no float of this precision"),
    (:duplicate_input("x"), "x has more than one range"),
    (:missing_input("y"), "y has no range"),
    (:invalid_number, "a constant is infinite or NaN"),
    (:invalid_limit, "the limit on pieces has to be at least 1"),
  )

  expect "{refusal}" == words
}

test "an exact input needs a float in its range" {
  expect of_x("x", float("x", 0.1, 0.1)) fails :no_exact_value("x")
  expect of_x("x", float("x", 1024.1, 1024.9), :half) fails :no_exact_value("x")
  expect of_x("x", float("x", 1e5, 1e6), :half) fails :no_exact_value("x")
  expect of_x("x", float("x", -1e6, -1e5), :half) fails :no_exact_value("x")
  expect of_x("x", float("x", 1024.1, 1025), :half).error_bound == 0.0
}

test "an exact input's range is narrowed to its floats" {
  expect warnings("1 / (x - 1)", float("x", 1.00000001, 2)) == ""
  expect warnings("1 / sqrt(x)", float("x", 1e-300, 1)) == ""
  expect warnings("x", float("x", -1e5, 1e5), :half) == ""
  expect of_x("x", float("x", 1024.4, 1029.6), :half).range == Range { low: 1025, high: 1029 }
}

test "only the floats in an exact input's range matter, and not its ends" (seed: u32) {
  var rng = random.new(seed)
  for _ in 0..40 {
    precision = pick(edit rng, Precision.all)
    formula = random_formula(edit rng, rng.below(4))
    inputs = random_inputs(edit rng, precision)
    snug = inputs.map(input => {
      if not input.is_exact { return input }
      float(input.name, float_at_least(input.low, precision), float_at_most(input.high, precision))
    })

    expect analyze(formula, inputs, precision) == analyze(formula, snug, precision)
  }
}

test "an exact input is refused only if its range has no float" (seed: u32) {
  var rng = random.new(seed)
  for _ in 0..100 {
    precision = pick(edit rng, Precision.all)
    top = precision.max_exponent
    low = (rng.float() * 2.0 - 1.0).ldexp(rng.between(-top - precision.bits, top))
    first = float_at_least(low, precision)
    expect of_x("x", float("x", low, first), precision).error_bound == 0.0
    if first > low {
      expect of_x("x", float("x", low, first.nextafter(low)), precision) fails :no_exact_value("x")
    }
  }
}

test "a long sum doesn't run out of stack" {
  analysis = of_x("x" + " + x".repeat(50_000), float("x", 0, 1), :double)
  expect analysis.range == Range { low: 0, high: 50_001 }
}
