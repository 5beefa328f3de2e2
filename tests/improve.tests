import random
import roundoff { Formula, Input, Precision, Range, analyze, improve, parse }
import ./cases {
  float, pick, random_chain, random_formula, random_inputs, random_point, real, tame_inputs,
}
import ./helpers { expect_valid_rewrite }
import ./model { are_equal_at }

fn best(text: Str, inputs: [Input], precision: Precision = :single) -> Text {
  rewrite = improve(parse(text), inputs, precision) else return "none"
  "{rewrite.formula}"
}

test "terms and factors that cancel are removed" {
  inputs = [real("x", 1, 1e6), real("y", 1, 2)]
  expect best("x + y - x", inputs) == "y"
  expect best("x * y / x", inputs) == "y"
  expect best("sqrt(x + y - x) / y", inputs) == "sqrt(y) / y"
  expect best("-sqrt(sqrt(sqrt(sqrt(y)) * sqrt(sqrt(y)) - sqrt(y)))", inputs) == "0"
}

test "small terms are added first, and close ones are subtracted first" {
  inputs = [float("a", 1000, 1001), float("b", 1000, 1001), float("x", 0, 1), float("y", 0, 1)]
  expect best("a + x + y", inputs) == "x + y + a"
  expect best("a + x - b", inputs) == "a - b + x"
}

test "a product is regrouped so that it can't overflow" {
  inputs = [float("x", 300, 400), float("y", 300, 400), float("z", 300, 400)]
  expect best("x * y / z", inputs, :half) == "x / z * y"
}

test "a difference with a root in it is turned into a sum" {
  x = [real("x", 1e4, 1e6)]
  expect best("sqrt(x + 1) - sqrt(x)", x) == "1 / (sqrt(x + 1) + sqrt(x))"
  expect best("1 / (sqrt(x + 1) - sqrt(x))", x) == "sqrt(x + 1) + sqrt(x)"
  expect best("(sqrt(1 + x) - 1) / x", [real("x", 1e-6, 1e-3)]) == "1 / (sqrt(1 + x) + 1)"
}

test "the quadratic formula is rewritten only for the root that cancels" {
  inputs = [real("a", 1, 2), real("b", 1e3, 1e4), real("c", 1, 2)]
  expect best("(-b + sqrt(b * b - 4 * a * c)) / (2 * a)", inputs)
    == "2 * (c / (-b - sqrt(b * b - 4 * a * c)))"
  expect best("(-b - sqrt(b * b - 4 * a * c)) / (2 * a)", inputs) == "none"
}

test "differences of products are factored" {
  inputs = [float("x", 1000, 1001), float("y", 1000, 1001), real("h", 1e-6, 1e-5)]
  expect best("x * x - y * y", inputs) == "(x - y) * (x + y)"
  expect best("h * x - h * y", inputs) == "(x - y) * h"
  expect best("((x + h) * (x + h) - x * x) / h", inputs) == "2 * x + h"
}

test "fractions are put over a common denominator" {
  x = [real("x", 1e3, 1e6)]
  expect best("1 / x - 1 / (x + 1)", x) == "1 / x / (x + 1)"
  expect best("x / (x + 1) - 1", x) == "-1 / (x + 1)"
}

test "a product is multiplied out to save a small term, or to avoid overflow" {
  expect best("y * (1 + x)", [float("x", 1e-6, 1e-3), float("y", 1, 1.9)]) == "y + x * y"
  expect best("(x + y) / 2", [float("x", 1e38, 3e38), float("y", 1e38, 3e38)])
    == "0.5 * x + 0.5 * y"
}

test "roots are merged, and the root of a square goes only if the sign is known" {
  expect best("sqrt(x) * sqrt(y)", [real("x", 1, 3), real("y", 1, 3)]) == "sqrt(x * y)"
  expect best("sqrt(x) * sqrt(x)", [float("x", 0, 3)]) == "x"
  expect best("sqrt(x * x)", [real("x", 0, 3)]) == "x"
  expect best("sqrt(x * x)", [real("x", -1e30, -1)]) == "-x"
  expect best("sqrt(x * x)", [real("x", -1, 3)]) == "none"
}

test "a conjugate that may be zero isn't divided by" {
  expect best("sqrt(x + y) - sqrt(x)", [real("x", 0, 1e6), real("y", 0, 1)]) == "none"
}

test "nothing is offered unless the bound is strictly smaller" {
  expect best("x + y", [real("x", 1, 2), real("y", 1, 2)]) == "none"
  expect best("x * 1", [real("x", 1, 2)]) == "none"
  expect best("1 / x + (x + 1 - x)", [real("x", -1, 1)]) == "none"
}

test "a formula that's undefined somewhere isn't replaced by one that's defined there" {
  x = [real("x", -1, 1)]
  expect best(each("x / x", "1 / x - 1 / x", "0 * sqrt(x)", "sqrt(x) * sqrt(x)"), x) == "none"
}

test "a formula that only divides by zero through rounding is rewritten" {
  (formula, inputs) = (parse("1 / (1 + x - 1)"), [real("x", 1e-9, 1e-8)])
  expect analyze(formula, inputs, :single).warnings.map(warning => warning.hazard)
    == [:zero_divisor]
  rewrite = improve(formula, inputs, :single) else panic("no rewrite")
  expect "{rewrite.formula}" == "1 / x" and rewrite.analysis.warnings.is_empty()
}

test "a true divisor that may be below the smallest F64 counts as zero" {
  expect best("x / (x * x)", [real("x", 1e-100, 1)], :double) == "1 / x"
  expect best("x / (x * x)", [real("x", 1e-200, 1)], :double) == "none"
}

test "constants are only merged when that's exact" {
  expect best("x + 1e20 + 1 - x", [real("x", 1, 1e30)], :double) == "1 + 100000000000000000000"
}

test "senseless ranges are refused here too" {
  expect best("x", [real("x", 2, 1)]) fails :invalid_range("x")
}

// Expects what's promised of the formula's rewrite. Returns false if there's none.
fn has_sound_rewrite(
  edit rng: random.Rng,
  formula: Formula,
  inputs: [Input],
  precision: Precision,
) -> Bool {
  rewrite = improve(formula, inputs, precision) else return false
  expect rewrite.analysis.error_bound < analyze(formula, inputs, precision).error_bound
  expect rewrite.analysis == analyze(rewrite.formula, inputs, precision)
  expect_valid_rewrite(edit rng, formula, rewrite.formula, inputs, precision)
  true
}

test "a rewrite has the same true value, and a strictly smaller bound" (seed: u32) {
  var rng = random.new(seed), rewrites = 0
  for _ in 0..60 {
    precision = pick(edit rng, Precision.all)
    formula = random_formula(edit rng, rng.between(2, if rng.chance(0.8) { 7 } else { 12 }))
    inputs = random_inputs(edit rng, precision)
    if has_sound_rewrite(edit rng, formula, inputs, precision) { rewrites += 1 }
  }

  expect rewrites > 0
}

// A rewrite opens seven operations of a chain, so each of these keeps a part whole.
test "a long sum or product is rewritten to the same true value" (seed: u32) {
  var rng = random.new(seed), rewrites = 0
  for _ in 0..100 {
    if rewrites == 3 { break }
    precision = pick(edit rng, Precision.all)
    formula = random_chain(edit rng, rng.between(9, 24))
    inputs = tame_inputs(edit rng)
    if has_sound_rewrite(edit rng, formula, inputs, precision) { rewrites += 1 }
  }

  expect rewrites == 3
}

test "a long sum is improved" {
  inputs = List.filled_by(200, i => real("x{i}", 1, 2))
  formula = parse(inputs.map(input => input.name).join(" + "))
  rewrite = improve(formula, inputs, :single) else panic("no rewrite")
  expect rewrite.analysis.error_bound < analyze(formula, inputs, :single).error_bound / 4.0
  expect rewrite.analysis.range == Range { low: 200, high: 400 }

  var rng = random.new(1)
  expect are_equal_at(formula, rewrite.formula, random_point(edit rng, inputs, :single))
}

test "nested rewrites don't blow a formula up" {
  // Multiplying out each level would help, and would double the size.
  formula = parse("y" + " * (1 + x)".repeat(24))
  inputs = [float("x", 1e-9, 1e-8), float("y", 1, 1.9)]
  rewrite = improve(formula, inputs, :single) else panic("no rewrite")
  expect rewrite.formula.parts().size <= 4 * formula.parts().size

  var rng = random.new(1)
  expect are_equal_at(formula, rewrite.formula, random_point(edit rng, inputs, :single))
}
