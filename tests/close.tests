import roundoff { CloseAnalysis, Formula, Input, Precision, analyze, analyze_closely, parse }
import ./cases { float, real }
import ./helpers { closely }
import ./model { outcome, samples_at }

fn warnings(close: CloseAnalysis) -> Text { close.warnings.map(warning => "{warning}").join("; ") }

test "a limit below 1 is refused, and so is whatever the plain analysis refuses" {
  expect closely("x", [real("x", 1, 2)], :single, each(0, -1, Int.min_value())) fails :invalid_limit
  expect closely("x", [real("x", 2, 1)], :single) fails :invalid_range("x")
  expect closely("x", [real("x", 1, 2), real("z", 2, 1)], :single) fails :invalid_range("z")
  expect closely("x", [real("x", 1, 2), real("x", 1, 2)], :single) fails :duplicate_input("x")
  expect closely("x", [float("x", 0.1, 0.1)], :single) fails :no_exact_value("x")
  expect closely("x + y", [real("x", 1, 2)], :single) fails :missing_input("y")
  expect analyze_closely(:number(F64.nan()), [], :single, 1) fails :invalid_number
}

test "false warnings are cleared" {
  expect closely("1 / (x * x - x + 1)", [real("x", 0, 2)], :double).error_bound < 2e-15
  expect closely("sqrt(x - x * x)", [real("x", 0.1, 0.9)], :double).error_bound < 2e-15

  s = "(a + b + c) / 2"
  sides = ["a", "b", "c"].map(name => real(name, 3, 5))
  heron = closely("sqrt({s} * ({s} - a) * ({s} - b) * ({s} - c))", sides, :double)
  expect heron.warnings.is_empty() and heron.error_bound < 1e-13
}

test "a real warning stays, and the pieces show where it is" {
  close = closely("1 / (x - 1)", [real("x", 0, 3)], :single)
  expect warnings(close) == "possible division by zero in 1 / (x - 1)"
  expect close.error_bound == F64.infinity() and close.range is none and close.blame.is_empty()
  expect close.relative_bound is none and close.bad_input is none

  warned = close.pieces.filter(piece => not piece.warnings.is_empty()).map(piece => piece.inputs[0])
  expect warned.all(x => 0.99 < x.low and x.high < 1.01) and warned.any(x => x.low <= 1.0 <= x.high)
}

test "warnings from different pieces are each listed once, in the order of calculation" {
  close = closely("1 / (x - 2) + sqrt(x) + 1 / (x - 2)", [real("x", -1, 3)], :single, 50)
  expect warnings(close)
    == "possible division by zero in 1 / (x - 2); "
      + "possible square root of a negative number in sqrt(x)"
}

test "a part can get two kinds of warning, from different pieces" {
  inputs = [real("x", 0, 1)]
  expect analyze(parse("1 / x"), inputs, :half).warnings.map(warning => warning.hazard)
    == [:zero_divisor]
  expect warnings(closely("1 / x", inputs, :half, 100))
    == "possible overflow in 1 / x; possible division by zero in 1 / x"
}

test "a zero between two floats is no trouble for an exact input" {
  text = "1 / (x - 1.5 - 0.00048828125)"
  close = closely(text, [float("x", 1, 2)], :half)
  expect close.warnings.is_empty()
  expect close.range is some(range) and range.has(-2048) and range.has(2048)
  expect closely(text, [real("x", 1, 2)], :half).warnings.map(warning => warning.hazard)
    == [:zero_divisor]
}

test "the blame is measured where the bound is largest" {
  inputs = [real("x", 0, 1), real("y", 0, 1e-10)]
  close = closely("sqrt(x + y)", inputs, :single)
  expect close.blame.filter(blame => blame.part == :input("y")).sum(blame => blame.share) < 0.01
  expect close.blame == analyze(parse("sqrt(x + y)"), close.pieces[0].inputs, :single).blame
}

test "there's no relative bound if the true value may be zero, or if it isn't finite" {
  expect closely("sqrt(x + y)", [real("x", 0, 1), real("y", 0, 1e-10)], :single).relative_bound
    is none
  expect closely("x", [float("x", -1, 1)], :single).relative_bound is none

  // The sum loses y in single precision, and the true value is about 1e-320.
  inputs = [float("x", 1, 1), real("y", F64(1.0).ldexp(-30), F64(1.0).ldexp(-30))]
  close = closely("x + y - x - y + 1e-320", inputs, :single)
  expect close.range is some(range) and range.low > 0.0 and close.warnings.is_empty()
  expect close.relative_bound is none
}

test "the relative bound covers underflow" {
  // Every product here rounds to zero, which is an error of the whole value.
  expect closely("x * x", [real("x", 1e-30, 1.01e-30)], :single).relative_bound is some(bound)
    and 1.0 <= bound < 1.1
  expect closely("x * x", [real("x", 1e-30, 1e-29)], :single).relative_bound is some(bound)
    and bound >= 1.0
  expect closely("x * x", [real("x", 1e-10, 1e10)], :single).relative_bound is some(bound)
    and bound < 2e-7
}

test "a bad input's error is found in double precision too" {
  (text, x, digits) =
    each(("x / 3", 1.0, 1.85037170770859e-17), ("sqrt(x)", 2.0, 9.66729331345291e-17))
  close = closely(text, [real("x", x, x)], :double)
  bad = close.bad_input else panic("no bad input")
  expect close.pieces.size == 1 and bad.values == Map<Text, F64>.of_pairs([("x", x)])
  expect bad.remainders["x"] == 0.0
  expect digits * 0.99 < bad.least_error < digits * (1.0 + 1e-14)

  (_, error) = outcome(parse(text), samples_at(bad), :double)
  expect error.is_at_least(bad.least_error)
}

test "a half keeps its parent's bound, if its own is looser" {
  formula = parse("sqrt(1 * x) / x")
  inputs = [real("x", 1e-5, 0.005)]
  close = analyze_closely(formula, inputs, :half, 2)
  expect close.error_bound == analyze(formula, inputs, :half).error_bound

  own = analyze(formula, close.pieces[0].inputs, :half)
  expect own.error_bound > 5.0 * close.error_bound and close.blame == own.blame
}

// These formulas aren't parsed, since damaged text could give one that does use this limit.
test "cutting stops when it can't help, whatever the limit" {
  (x, limit) = (Formula.input("x"), Int.max_value())
  (formula, input, precision, count) = each(
    (x.over(:number(3)), real("x", 1, 1), Precision.double, 1),
    (Formula.number(1).over(:number(3)), real("x", 1, 2), Precision.double, 1),
    (x.times(:number(2)), float("x", 1, 2), Precision.double, 1),
    (x.over(:number(7)), float("x", 1025, 1028), Precision.half, 4),
  )

  expect analyze_closely(formula, [input], precision, limit).pieces.size == count
}

test "a real warning doesn't take the pieces that would clear a false one" {
  inputs = [real("x", -1, 2), real("y", 0, 2)]
  expect warnings(closely("sqrt(x) + 1 / (y * y - y + 1)", inputs, :single, 20))
    == "possible square root of a negative number in sqrt(x)"
  expect warnings(closely("sqrt(x) + 1 / (x * x - x + 1)", inputs, :single, 20))
    == "possible square root of a negative number in sqrt(x)"
}

test "an exact input has no remainder" {
  close = closely("x - y", [float("x", 1, 2), float("y", 1, 2)], :double)
  bad = close.bad_input else panic("no bad input")
  expect close.error_bound == 0.0
    and bad.least_error == 0.0
    and bad.remainders.values() == [0.0, 0.0]
}

test "a remainder is 0 where it would be too small for an F64" {
  subnormal = closely("x", [real("x", 1e-310, 2e-310)], :double, 10)
  expect subnormal.error_bound == 5e-324
  expect subnormal.bad_input is some(bad) and bad.remainders["x"] == 0.0 and bad.least_error == 0.0

  normal = closely("x", [real("x", 1e-300, 2e-300)], :double, 10)
  expect normal.bad_input is some(bad)
    and bad.remainders["x"] != 0.0
    and bad.least_error > 0.99 * normal.error_bound
}

test "a bad range is refused at once, however large the formula is" {
  var formula = Formula.input("x")
  for _ in 0..60 { formula = formula.plus(formula) }

  expect analyze_closely(formula, [real("x", 2, 1)], :single, 1) fails :invalid_range("x")
}
