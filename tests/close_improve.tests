import random
import roundoff { CloseRewrite, Input, Precision, analyze_closely, improve, improve_closely, parse }
import ./cases { float, pick, random_formula, random_inputs, real }
import ./helpers { expect_valid_rewrite }

fn best(text: Str, inputs: [Input], limit: Int = 1000) -> CloseRewrite? {
  improve_closely(parse(text), inputs, :single, limit)
}

test "a difference of roots gets a rewrite" {
  rewrite = best("sqrt(x + 1) - sqrt(x)", [real("x", 1e4, 1e6)]) else panic("no rewrite")
  expect "{rewrite.formula}" == "1 / (sqrt(x + 1) + sqrt(x))"
  expect rewrite.analysis.error_bound < 1e-9
}

test "a rewrite that only beat a loose bound isn't offered" {
  formula = parse("(x - y) / (x + y)")
  inputs = [real("x", 1, 100), real("y", 1, 100)]
  expect improve(formula, inputs, :single)?.formula == parse("x / (x + y) - y / (x + y)")

  bound = analyze_closely(formula, inputs, :single, 1000).error_bound
  expect bound < 1e-6
  if improve_closely(formula, inputs, :single, 1000) is some(rewrite) {
    expect rewrite.analysis.error_bound < bound
  }
}

test "plain terms in a sum don't make a rewrite look better than it is" {
  text = "(p - q) / n + a + b + c"
  inputs = [real("p", 0, 1), real("q", 0, 1), real("n", 1, 1e9)]
    + ["a", "b", "c"].map(name => real(name, 0, 100))
  bound = analyze_closely(parse(text), inputs, :single, 1000).error_bound
  expect 3.7e-5 < bound < 5e-5
  expect (best(text, inputs)?.analysis.error_bound else 0.0) < bound
}

test "a formula that's undefined somewhere gets no rewrite" {
  expect best("1 / (x - 1)", [real("x", 0, 3)]) is none

  text = each("x / x", "1 / x - 1 / x", "0 * sqrt(x)", "sqrt(x) * sqrt(x)", "1 / x + (x + 1 - x)")
  expect best(text, [each(real("x", -1, 1), float("x", -1, 1))], 50) is none
}

test "the parts under a false warning are still improved" {
  text = "(sqrt(x + 1) - sqrt(x)) / (y * y - y + 1)"
  inputs = [real("x", 1e4, 1e6), real("y", 0, 2)]
  expect improve(parse(text), inputs, :single) is none
  expect best(text, inputs, 100) is some(rewrite) and rewrite.analysis.error_bound < 1e-8
}

test "a rewrite that's only equal in the worst piece isn't offered" {
  expect best("sqrt(x * x)", [real("x", -1, 3)], 50) is none
}

test "the close search refuses what the close analysis does" {
  expect best("x", [real("x", 1, 2)], 0) fails :invalid_limit
  expect best("x", [real("x", 2, 1)]) fails :invalid_range("x")
  expect best("x + y", [real("x", 1, 2)]) fails :missing_input("y")
}

test "a close rewrite is equal, strictly tighter, and no worse than the plain one" (seed: u32) {
  var rng = random.new(seed), rewrites = 0
  for _ in 0..200 {
    if rewrites == 4 { break }
    precision = pick(edit rng, Precision.all)
    formula = random_formula(edit rng, rng.between(2, 7))
    inputs = random_inputs(edit rng, precision)
    limit = rng.between(1, 12)
    bound = analyze_closely(formula, inputs, precision, limit).error_bound
    offered = improve_closely(formula, inputs, precision, limit)
    if improve(formula, inputs, precision) is some(plain) {
      plain_bound = analyze_closely(plain.formula, inputs, precision, limit).error_bound
      expect (offered?.analysis.error_bound else bound) <= plain_bound
    }

    rewrite = offered else continue
    rewrites += 1
    expect rewrite.analysis.error_bound < bound
    expect rewrite.analysis == analyze_closely(rewrite.formula, inputs, precision, limit)
    expect_valid_rewrite(edit rng, formula, rewrite.formula, inputs, precision)
  }

  expect rewrites == 4
}
