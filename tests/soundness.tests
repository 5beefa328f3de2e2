import half
import random
import roundoff { Input, Precision, analyze, improve, parse }
import ../src/exact { awkward_float, exactly }
import ./cases {
  names, pick, random_chain, random_formula, random_inputs, random_point, tame_inputs,
}
import ./helpers { broken_promise }
import ./model { Sample, computed_value }

test "the true error never exceeds the bound, and trouble always has a warning" (seed: u32) {
  var rng = random.new(seed), bounded = 0
  for _ in 0..40 {
    precision = pick(edit rng, Precision.all)
    formula = random_formula(edit rng, rng.between(1, 7))
    inputs = random_inputs(edit rng, precision)
    analysis = analyze(formula, inputs, precision)
    if analysis.warnings.is_empty() { bounded += 1 }
    for _ in 0..8 {
      point = random_point(edit rng, inputs, precision)
      if broken_promise(analysis, formula, point, precision) is some(promise) {
        panic("{promise}: {formula} in {precision.name}, for {inputs}")
      }
    }
  }

  expect bounded >= 10  // Warning about everything wouldn't do.
}

test "the promises hold for a long sum or product" (seed: u32) {
  var rng = random.new(seed)
  for _ in 0..10 {
    precision = pick(edit rng, Precision.all)
    formula = random_chain(edit rng, rng.between(9, 30))
    inputs = tame_inputs(edit rng)
    analysis = analyze(formula, inputs, precision)
    point = random_point(edit rng, inputs, precision)
    expect broken_promise(analysis, formula, point, precision) is none
  }
}

test "the promises hold at the limits of an F64, for a formula and its rewrite" (seed: u32) {
  var rng = random.new(seed)
  limits = [0.0, 5e-324, -5e-324, F64.max_value(), -F64.max_value()]
  for _ in 0..30 {
    precision = if rng.chance(0.7) { Precision.double } else { pick(edit rng, Precision.all) }
    formula = random_formula(edit rng, rng.between(1, 5))
    inputs = names.map(name => {
      a = awkward_float(edit rng)
      b = pick(edit rng, [a, a.nextafter(0.0), awkward_float(edit rng), pick(edit rng, limits)])
      Input { name, low: min(a, b), high: max(a, b) }
    })

    analysis = analyze(formula, inputs, precision)
    rewrite = improve(formula, inputs, precision)
    for _ in 0..4 {
      point = Map.of(inputs, input => {
        end = pick(edit rng, [input.low, input.high])
        (input.name, Sample { exact: exactly(end), nearest: end })
      })

      expect broken_promise(analysis, formula, point, precision) is none
      if rewrite is some(better) {
        expect broken_promise(better.analysis, better.formula, point, precision) is none
      }
    }
  }
}

// Returns the worst error at any half-precision float from `low` to `high`, over the bound.
fn worst_share_of_bound(text: Str, low: F64, high: F64) -> F64 {
  formula = parse(text)
  analysis = analyze(formula, [Input { name: "x", low, high, is_exact: true }], :half)
  var worst = 0.0
  for bits in half.F16.from_f64(low).bits()..=half.F16.from_f64(high).bits() {
    x = F64(half.F16.from_bits(bits).to_f32())
    if not low <= x <= high { continue }  // An end may have rounded outward.
    point = Map<Text, Sample>.of_pairs([("x", Sample { exact: exactly(x), nearest: x })])
    expect broken_promise(analysis, formula, point, :half) is none
    (some(narrow), some(wide)) = (
      computed_value(formula, point, :half),
      computed_value(formula, point, :double),
    ) else panic("{text} has no value")
    worst = max(worst, (narrow - wide).abs())
  }

  worst / analysis.error_bound
}

test "the bound holds at every float of a range, and is close to the worst error" {
  // The two roots tend to round the same way, which the bound can't count on.
  expect worst_share_of_bound("sqrt(x + 1) - sqrt(x)", 1024, 2000) > 0.5
  expect worst_share_of_bound("x * x - 2", 1.4, 1.4141) > 0.75
  expect worst_share_of_bound("(x + 0.1) / (x * 3)", 1, 1.25) > 0.5
  expect worst_share_of_bound("x / 8 * 1000", 0, 1e-5) > 0.75
  expect worst_share_of_bound("1 / (x * 3)", 0.01, 2) > 0.4
  expect worst_share_of_bound("sqrt(x * x)", 0, 1e-3) > 0.9  // Here the square underflows.

  // These ends aren't floats. In the second, each is nearest to a float outside the range.
  expect worst_share_of_bound("(1 - x) / (x * 3)", 0.1, 0.7) > 0.4
  expect worst_share_of_bound("1 / (x - 1023)", 1024.4, 1029.6) > 0.25

  // Rounding takes a third off this divisor, so the second-order terms matter.
  expect worst_share_of_bound("1 / (x + 1024 - 1024)", 1.49, 1.4995) > 0.9
}
