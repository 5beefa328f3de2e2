import random
import roundoff { Formula, Input, Precision, analyze, improve, parse }
import ../src/exact { exactly }
import ./cases { float, pick, random_formula, random_inputs, random_point, real }
import ./model { Sample, true_value }

fn best(text: Str, inputs: [Input], precision: Precision = :single) -> Text {
  rewrite = improve(parse(text), inputs, precision) else return "none"
  "{rewrite.formula}"
}

test "terms and factors that cancel are removed" {
  inputs = [real("x", 1, 1e6), real("y", 1, 2)]
  expect best("x + y - x", inputs) == "y"
  expect best("x * y / x", inputs) == "y"
  expect best("sqrt(x + y - x) / y", inputs) == "sqrt(y) / y"
}

test "small terms are added first, and close ones are subtracted first" {
  inputs = [float("a", 1000, 1001), float("b", 1000, 1001), float("x", 0, 1), float("y", 0, 1)]
  expect best("a + x + y", inputs) == "x + y + a"
  expect best("a + x - b", inputs) == "a - b + x"
}

test "a product is regrouped so that it can't overflow" {
  inputs = [float("x", 300, 400), float("y", 300, 400), float("z", 300, 400)]
  expect best("x * y / z", inputs, :half) == "x / z * y"
}

test "nothing is offered unless the bound is strictly smaller" {
  expect best("x + y", [real("x", 1, 2), real("y", 1, 2)]) == "none"
  expect best("x * 1", [real("x", 1, 2)]) == "none"
  expect best("1 / x + (x + 1 - x)", [real("x", -1, 1)]) == "none"
}

test "a formula that's undefined somewhere isn't replaced by one that's defined there" {
  x = [real("x", -1, 1)]
  expect best(each("x / x", "1 / x - 1 / x", "0 * sqrt(x)", "sqrt(x) * sqrt(x)"), x) == "none"
}

test "constants are only merged when that's exact" {
  expect best("x + 1e20 + 1 - x", [real("x", 1, 1e30)], :double) == "1 + 100000000000000000000"
}

test "senseless ranges are refused here too" {
  expect best("x", [real("x", 2, 1)]) fails :invalid_range("x")
}

// The model's irrational roots are right to 400 bits, so with those it can only tell that two
// values are far closer than any float could show.
fn are_equal_at(a: Formula, b: Formula, point: Map<Text, Sample>, error_bound: F64) -> Bool {
  (some(x), some(y)) = (true_value(a, point), true_value(b, point)) else return false
  has_root = a.parts().any(part => part is :square_root(_))
  gap = x.minus(y).abs().times(exactly(1e30))
  gap.is_at_most(if has_root { max(error_bound, 1e-40) } else { 0.0 })
}

test "a rewrite has the same true value, and a strictly smaller bound" (seed: u32) {
  var rng = random.new(seed), rewrites = 0
  for _ in 0..60 {
    precision = pick(edit rng, Precision.all)
    formula = random_formula(edit rng, rng.between(2, 7))
    inputs = random_inputs(edit rng, precision)
    rewrite = improve(formula, inputs, precision) else continue
    rewrites += 1
    bound = rewrite.analysis.error_bound
    expect bound < analyze(formula, inputs, precision).error_bound
    expect rewrite.analysis == analyze(rewrite.formula, inputs, precision)
    for _ in 0..4 {
      if not are_equal_at(
        formula,
        rewrite.formula,
        random_point(edit rng, inputs, precision),
        bound,
      ) {
        panic("{formula} isn't {rewrite.formula} in {precision.name}, for {inputs}")
      }
    }
  }

  expect rewrites > 0
}
