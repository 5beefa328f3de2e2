import random
import roundoff { Analysis, Formula, Input, Precision, analyze, analyze_closely, parse }
import ../src/exact { Fraction, decimal, exactly }
import ./cases { Case, float, random_case, real }
import ./helpers { as_plain, closely }
import ./model { outcome, samples_at }

fn plain(text: Str, inputs: [Input], precision: Precision) -> Text {
  analyze(parse(text), inputs, precision).summary()
}

test "a summary has the range, the bound and the largest share" {
  expect plain("x * y", [real("x", -3, 3), real("y", 2, 5)], :single) == """
    range: -1.50e1 to 1.50e1
    error bound: 1.79e-6
    largest share: y
    """
}

test "rounding can carry into the exponent" {
  expect plain("x * 3", [float("x", 1, 3.3330078125)], :single) == """
    range: 3.00e0 to 1.00e1
    error bound: 4.77e-7
    largest share: x * 3
    """
}

test "an exact formula has zeros, and no share" {
  lines = "range: 0 to 8.00e0\nerror bound: 0"
  expect plain("x * 2", [float("x", 0, 4)], :double) == lines
  expect closely("x * 2", [float("x", 0, 4)], :double).summary()
    == "{lines}\nworst error: at least 0"
  expect plain("-x", [float("x", 0, 4)], :double) == "range: -4.00e0 to 0\nerror bound: 0"
}

test "a formula that may be undefined has no range" {
  expected = """
    range: unknown
    error bound: none
    warning: possible division by zero in 1 / (x - 1)
    """

  expect plain("1 / (x - 1)", [real("x", 0, 3)], :single) == expected
  expect closely("1 / (x - 1)", [real("x", 0, 3)], :single).summary() == expected
}

test "either end of a range can be infinite" {
  expect plain("x * x", [real("x", 1, 1e200)], :double) == """
    range: 1.00e0 to inf
    error bound: none
    warning: possible overflow in x * x
    """

  expect plain("-(x * x)", [real("x", 1, 1e200)], :double).starts_with("range: -inf to -1.00e0\n")
}

test "each warning has a line" {
  expect plain("x * x + y * y", [real("x", 1, 1000), real("y", 1, 1000)], :half) == """
    range: 2.00e0 to 2.00e6
    error bound: none
    warning: possible overflow in x * x
    warning: possible overflow in y * y
    """
}

test "a close summary adds the relative bound and the worst error" {
  expect closely("x", [real("x", 4110, 4110)], :half).summary() == """
    range: 4.11e3 to 4.11e3
    error bound: 2.00e0
    relative bound: 4.87e-4
    worst error: at least 2.00e0
    largest share: x
    """
}

// In each of these, the nearest three digits would say something false.
test "each number is rounded to the side on which its line stays true" {
  // The error is 0.03125, which is 0.00048804… of the value.
  expect closely("x", [real("x", 64.03125, 64.03125)], :half).summary() == """
    range: 6.40e1 to 6.41e1
    error bound: 3.13e-2
    relative bound: 4.89e-4
    worst error: at least 3.12e-2
    largest share: x
    """

  // The error is 0.0078125.
  expect plain("x", [real("x", 16.0859375, 16.0859375)], :half) == """
    range: 1.60e1 to 1.61e1
    error bound: 7.82e-3
    largest share: x
    """

  // The error is 0.00390625.
  close = closely("x", [real("x", 8.00390625, 8.00390625)], :half)
  expect close.summary().contains("at least 3.90e-3\n")
}

test "no warning is left out, however many there are, and even if two read the same" {
  inputs = List.filled_by(500, i => real("x{i}", 0, 1))
  sum = inputs.map(input => "1 / {input.name}").join(" + ")
  lines = inputs.map(input => "warning: possible division by zero in 1 / {input.name}")
  expect plain(sum, inputs, :single) == "range: unknown\nerror bound: none\n" + lines.join("\n")

  twins = parse("sqrt(-x)").plus(Formula.input("-x").sqrt())
  summary = analyze(twins, [real("x", 1, 2), real("-x", -2, -1)], :single).summary()
  expect summary.count("\nwarning: possible square root of a negative number in sqrt(-x)") == 2
}

// Removes the first line, which has to start with this label, and returns the rest of it.
fn next_line(edit lines: List<Text>, label: Str) -> Text {
  line = lines.remove(0)
  line.strip_prefix(label) else panic("`{line}` doesn't start with `{label}`")
}

fn value_of(number: Str) -> Fraction {
  if number == "0" { return exactly(0.0) }
  (front, back) = number.cut('e')
  (some(digits), some(exponent)) =
    (front.replace(".", "").to_int(), back?.to_int()) else panic("{number} isn't a number")

  decimal(digits, exponent - 2)
}

// Whether the number is within 1% of `x`, and above it if `side` is 1, or below it if that's -1.
fn stands_for(number: Str, x: F64, side: F64) -> Bool {
  if not x.is_finite() {
    return number == if x > 0.0 { "inf" } else { "-inf" }
  }

  percent = value_of(number).minus(exactly(x)).times(exactly(100.0 * side))
  percent.is_at_least(0.0) and percent.is_at_most(x.abs())
}

// Removes the range's line and the bound's, and says whether they're right.
fn starts_right(edit lines: List<Text>, analysis: Analysis) -> Bool {
  ends = next_line(edit lines, "range: ")
  has_range = if analysis.range is some(range) {
    ends.words().list() is [low, "to", high]
      and stands_for(low, range.low, -1)
      and stands_for(high, range.high, 1)
  } else {
    ends == "unknown"
  }

  bound = next_line(edit lines, "error bound: ")
  has_range
    and if analysis.warnings.is_empty() {
      stands_for(bound, analysis.error_bound, 1)
    } else {
      bound == "none"
    }
}

fn last_lines(analysis: Analysis) -> List<Text> {
  analysis.blame.first_items(1).map(blame => "largest share: {blame.part}")
    + analysis.warnings.map(warning => "warning: {warning}")
}

fn lines_of(summary: Str) -> List<Text> { summary.split('\n').map(line => "{line}") }

test "a summary of any analysis has just its lines, with safe numbers within 1%" (seed: u32) {
  var rng = random.new(seed)
  for _ in 0..8 {
    Case { formula, inputs, precision } = random_case(edit rng)
    analysis = analyze(formula, inputs, precision)
    var lines = lines_of(analysis.summary())
    expect starts_right(edit lines, analysis)
    expect lines == last_lines(analysis)
  }
}

test "so does a close summary, and a true error lies between its two numbers" (seed: u32) {
  var rng = random.new(seed)
  for _ in 0..8 {
    Case { formula, inputs, precision } = random_case(edit rng)
    close = analyze_closely(formula, inputs, precision, rng.between(1, 20))
    var lines = lines_of(close.summary())
    bound = copy lines[1].trim_prefix("error bound: ")
    expect starts_right(edit lines, as_plain(close))
    if close.relative_bound is some(relative) {
      expect stands_for(next_line(edit lines, "relative bound: "), relative, 1)
    }

    if close.bad_input is some(bad) {
      least = next_line(edit lines, "worst error: at least ")
      expect stands_for(least, bad.least_error, -1)

      (_, error) = outcome(formula, samples_at(bad), precision)
      expect error.minus(value_of(least)).is_at_least(0.0)
      expect error.minus(value_of(bound)).is_at_most(0.0)
    }

    expect lines == last_lines(as_plain(close))
  }
}
