import roundoff { CloseAnalysis, Formula, Input, Precision, analyze, analyze_closely, parse }
import ./cases { float, real }
import ./helpers { closely }
import ./model { outcome, samples_at }

fn warnings(close: CloseAnalysis) -> Text { close.warnings.map(warning => "{warning}").join("; ") }

test "two resistors in parallel get a bound that's near their worst error" {
  inputs = [real("a", 1, 1e6), real("b", 1, 1e6)]
  close = closely("a * b / (a + b)", inputs, :single)
  expect close.warnings.is_empty() and 0.06 < close.error_bound < 0.5
  expect close.bad_input is some(bad) and bad.least_error >= 0.015

  whole = closely("a * b / (a + b)", inputs, :single, 1)
  expect whole.pieces.size == 1 and 164_000.0 < whole.error_bound < 166_000.0
}

test "a limit below 1 is refused, and so is whatever the plain analysis refuses" {
  expect closely("x", [real("x", 1, 2)], :single, each(0, -1, Int.min_value())) fails :invalid_limit
  expect closely("x", [real("x", 2, 1)], :single) fails :invalid_range("x")
  expect closely("x", [real("x", 1, 2), real("z", 2, 1)], :single) fails :invalid_range("z")
  expect closely("x", [real("x", 1, 2), real("x", 1, 2)], :single) fails :duplicate_input("x")
  expect closely("x", [float("x", 0.1, 0.1)], :single) fails :no_exact_value("x")
  expect closely("x + y", [real("x", 1, 2)], :single) fails :missing_input("y")
  expect analyze_closely(:number(F64.nan()), [], :single, 1) fails :invalid_number
}

test "a fraction of a sum gets a tight bound, and an unused input is never cut" {
  inputs = [real("x", 0.001, 1000), real("y", 0.001, 1000), real("z", 0, 1)]
  close = closely("x / (x + y)", inputs, :single)
  expect 7e-8 < close.error_bound < 1e-6
  expect close.relative_bound is some(bound) and 7e-8 < bound < 1e-6
  expect close.bad_input is some(bad) and bad.least_error >= 3e-8
  expect close.pieces.all(piece => piece.inputs[2] == real("z", 0, 1))
}

test "false warnings are cleared" {
  expect closely("1 / (x * x - x + 1)", [real("x", 0, 2)], :double).error_bound < 2e-15
  expect closely("sqrt(x - x * x)", [real("x", 0.1, 0.9)], :double).error_bound < 2e-15

  s = "(a + b + c) / 2"
  sides = ["a", "b", "c"].map(name => real(name, 3, 5))
  heron = closely("sqrt({s} * ({s} - a) * ({s} - b) * ({s} - c))", sides, :double)
  expect heron.warnings.is_empty() and heron.error_bound < 1e-13
}

test "a real warning stays, and the pieces show where it is" {
  close = closely("1 / (x - 1)", [real("x", 0, 3)], :single)
  expect warnings(close) == "possible division by zero in 1 / (x - 1)"
  expect close.error_bound == F64.infinity() and close.range is none and close.blame.is_empty()
  expect close.relative_bound is none and close.bad_input is none

  warned = close.pieces.filter(piece => not piece.warnings.is_empty()).map(piece => piece.inputs[0])
  expect warned.all(x => 0.99 < x.low and x.high < 1.01) and warned.any(x => x.low <= 1.0 <= x.high)
}

test "warnings from different pieces are each listed once, in the order of calculation" {
  close = closely("1 / (x - 2) + sqrt(x) + 1 / (x - 2)", [real("x", -1, 3)], :single, 50)
  expect warnings(close)
    == "possible division by zero in 1 / (x - 2); "
      + "possible square root of a negative number in sqrt(x)"
}

test "a zero between two floats is no trouble for an exact input" {
  text = "1 / (x - 1.5 - 0.00048828125)"
  close = closely(text, [float("x", 1, 2)], :half)
  expect close.warnings.is_empty()
  expect close.range is some(range) and range.has(-2048) and range.has(2048)
  expect closely(text, [real("x", 1, 2)], :half).warnings.map(warning => warning.hazard)
    == [:zero_divisor]
}

test "the blame is measured where the bound is largest" {
  inputs = [real("x", 0, 1), real("y", 0, 1e-10)]
  close = closely("sqrt(x + y)", inputs, :single)
  expect close.blame.filter(blame => blame.part == :input("y")).sum(blame => blame.share) < 0.01
  expect close.blame == analyze(parse("sqrt(x + y)"), close.pieces[0].inputs, :single).blame
}

test "there's no relative bound if the true value may be zero, or if it isn't finite" {
  expect closely("sqrt(x + y)", [real("x", 0, 1), real("y", 0, 1e-10)], :single).relative_bound
    is none
  expect closely("x", [float("x", -1, 1)], :single).relative_bound is none

  // The sum loses y in single precision, and the true value is about 1e-320.
  inputs = [float("x", 1, 1), real("y", F64(1.0).ldexp(-30), F64(1.0).ldexp(-30))]
  close = closely("x + y - x - y + 1e-320", inputs, :single)
  expect close.range is some(range) and range.low > 0.0 and close.warnings.is_empty()
  expect close.relative_bound is none
}

test "the relative bound covers underflow" {
  // Every product here rounds to zero, which is an error of the whole value.
  expect closely("x * x", [real("x", 1e-30, 1.01e-30)], :single).relative_bound is some(bound)
    and 1.0 <= bound < 1.1
  expect closely("x * x", [real("x", 1e-30, 1e-29)], :single).relative_bound is some(bound)
    and bound >= 1.0
  expect closely("x * x", [real("x", 1e-10, 1e10)], :single).relative_bound is some(bound)
    and bound < 2e-7
}

test "a bad input's error is found in double precision too" {
  (text, x, digits) =
    each(("x / 3", 1.0, 1.85037170770859e-17), ("sqrt(x)", 2.0, 9.66729331345291e-17))
  close = closely(text, [real("x", x, x)], :double)
  bad = close.bad_input else panic("no bad input")
  expect close.pieces.size == 1 and bad.values == Map<Text, F64>.of_pairs([("x", x)])
  expect bad.remainders["x"] == 0.0
  expect digits * 0.99 < bad.least_error < digits * (1.0 + 1e-14)

  (_, error) = outcome(parse(text), samples_at(bad), :double)
  expect error.is_at_least(bad.least_error)
}

test "a bad input is found at the small end of a wide range, even in one piece" {
  close = closely("1 / x", [real("x", 1e-30, 1e30)], :single, each(1, 100))
  expect close.bad_input is some(bad) and bad.least_error > close.error_bound / 4.0
}

test "a bad input has a value for an unused input, even one that the precision can't hold" {
  inputs = [real("x", 1, 2), real("y", 1e300, 1e301), float("z", 1024.5, 1025.5)]
  bad = closely("x / 3", inputs, :half, 5).bad_input else panic("no bad input")
  expect 1e300 <= bad.values["y"] <= 1e301 and bad.values["z"] == 1025.0
}

test "a half keeps its parent's bound, if its own is looser" {
  formula = parse("sqrt(1 * x) / x")
  inputs = [real("x", 1e-5, 0.005)]
  close = analyze_closely(formula, inputs, :half, 2)
  expect close.error_bound == analyze(formula, inputs, :half).error_bound

  own = analyze(formula, close.pieces[0].inputs, :half)
  expect own.error_bound > 5.0 * close.error_bound and close.blame == own.blame
}

// These formulas aren't parsed, since damaged text could give one that does use this limit.
test "cutting stops when it can't help, whatever the limit" {
  (x, limit) = (Formula.input("x"), Int.max_value())
  (formula, input, precision, count) = each(
    (x.over(:number(3)), real("x", 1, 1), Precision.double, 1),
    (Formula.number(1).over(:number(3)), real("x", 1, 2), Precision.double, 1),
    (x.times(:number(2)), float("x", 1, 2), Precision.double, 1),
    (x.over(:number(7)), float("x", 1025, 1028), Precision.half, 4),
  )

  expect analyze_closely(formula, [input], precision, limit).pieces.size == count
}

test "pieces go where they're needed, across many powers of ten" {
  vast = [real("x", 1e-100, 1e100), real("y", 1e-100, 1e100)]
  expect closely("x / (x + y)", vast, :double).error_bound < 2e-15
  expect closely("x * y / (x + y)", vast, :double).error_bound < 4e84
  expect closely("1 / (x * x - x + 1)", [real("x", -1e100, 1e100)], :double, 100).error_bound
    < 1e-15
  expect closely("sqrt(x - x * x)", [real("x", 1e-100, 0.9)], :double, 100).error_bound < 1e-15
}

test "the few inputs that need cutting are found among many wider ones" {
  others = List.filled_by(30, i => real("y{i}", 0, 100))
  sum = others.map(input => input.name).join(" + ")
  inputs = others + [real("x", 0, 2), real("a", 1, 1e4), real("b", 1, 1e4)]
  expect closely("{sum} + 1 / (x * x - x + 1)", inputs, :single, 10).warnings.is_empty()
  expect closely("{sum} + a * b / (a + b)", inputs, :single, 100).error_bound < 0.005
}

test "a real warning doesn't take the pieces that would clear a false one" {
  inputs = [real("x", -1, 2), real("y", 0, 2)]
  expect warnings(closely("sqrt(x) + 1 / (y * y - y + 1)", inputs, :single, 20))
    == "possible square root of a negative number in sqrt(x)"
  expect warnings(closely("sqrt(x) + 1 / (x * x - x + 1)", inputs, :single, 20))
    == "possible square root of a negative number in sqrt(x)"
}

test "a range that spans zero is cut, though its halves mirror each other" {
  text = "x * x / (x * x + y)"
  inputs = [real("x", -1000, 1000), real("y", 1, 2)]
  expect 8e-8 < closely(text, inputs, :single).error_bound < 1e-6
  expect closely(text, [float("x", -1000, 1000), float("y", 1, 2)], :single).error_bound < 1e-6
  expect closely(text, [real("x", -999, 1000), real("y", 1, 2)], :single).error_bound < 1e-6
  expect closely(text, inputs, :double).error_bound < 2e-15
  expect closely("x / sqrt(x * x + y * y)", inputs, :single).error_bound < 1e-6

  x = real("x", -100, 100)
  expect closely("x / (x * x + y)", [x, real("y", 1, 1e6)], :single).error_bound < 1e-6
  expect closely("x * y / (x * x + 1)", [x, real("y", 0.001, 1000)], :single).error_bound < 1e-3
}

test "plain terms in a sum don't keep a fraction's input from being cut" {
  r = real("r", 1, 1e6)
  inputs = ["a", "b", "c", "d"].map(name => real(name, 0, 100)) + [r]
  expect 6e-5 < closely("a + b + c + d + 1 / (r - 0.5)", inputs, :single).error_bound < 1e-4
  expect closely("1 / (r - 0.5) + a + b + c + d", inputs, :single).error_bound < 1e-4
  expect closely("a + b + c + d + 1 / (r - 0.5)", inputs, :double).error_bound < 2e-13

  twelve = List.filled_by(12, i => real("y{i}", 0, 100))
  sum = twelve.map(input => input.name).join(" + ")
  expect closely("{sum} + 1 / (r - 0.5)", twelve + [r], :single).error_bound < 6e-4
}

test "an unused range doesn't change the summary, the pieces or the bad input" {
  (text, z) = ("a * b / (a + b)", real("z", 0, 1))
  used = [real("a", 1, 1e6), real("b", 1, 1e6)]
  alone = closely(text, used, :single)
  beside = closely(text, each([z] + used, used + [z]), :single)
  expect beside.summary() == alone.summary()
  expect beside.pieces.map(piece => piece.inputs.filter(input => input != z))
    == alone.pieces.map(piece => piece.inputs)
  for name in ["a", "b"] {
    expect beside.bad_input?.values[name] == alone.bad_input?.values[name]
  }

  expect closely(text, used + [real("z", 1, 0)], :single) fails :invalid_range("z")
}

test "in double precision, the worst error includes the inputs' own rounding" {
  (text, inputs, least): (Str, List<Input>, F64) = each(
    ("1 / (x - 1)", [real("x", 1.000001, 2)], 3e-5),
    ("x - y", [real("x", 1, 2), real("y", 1, 2)], 1e-16),
  )

  bad = closely(text, inputs, :double).bad_input else panic("no bad input")
  (_, error) = outcome(parse(text), samples_at(bad), :double)
  expect bad.least_error >= least and error.is_at_least(bad.least_error)
}

test "an exact input has no remainder" {
  close = closely("x - y", [float("x", 1, 2), float("y", 1, 2)], :double)
  bad = close.bad_input else panic("no bad input")
  expect close.error_bound == 0.0
    and bad.least_error == 0.0
    and bad.remainders.values() == [0.0, 0.0]
}
