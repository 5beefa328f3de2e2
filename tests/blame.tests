import random
import roundoff { Analysis, Formula, Input, Precision, analyze, parse }
import ./cases { float, formula_of_each, names, pick, random_formula, random_inputs, real }
import ./model { Sample, outcome, sample_of, worst_effect }

fn blame_for(text: Str, inputs: [Input]) -> Text {
  analyze(parse(text), inputs, :single).blame
    .map(blame => "{blame.part}: {(blame.share * 100.0).to_fixed(0)}%")
    .join(", ")
}

test "a share is what a rounding adds to the bound, after the operations above it scale it" {
  expect blame_for("(x + 1) * 3", [float("x", 1, 2)]) == "(x + 1) * 3: 57%, x + 1: 43%"
  expect blame_for("-(x + 1) * 3", [real("x", 1, 2)]) == "-(x + 1) * 3: 47%, x + 1: 35%, x: 18%"
}

test "cancellation is blamed on the roundings that it exposes" {
  expect blame_for("x * x - y * y", [float("x", 1000, 1001), float("y", 1000, 1001)])
    == "x * x: 50%, y * y: 50%"
}

test "a term that's too small to matter isn't blamed" {
  inputs = [real("x", 1e-3, 1e3), real("y", 1e-10, 2e-10)]
  expect blame_for("1 / (x + y * y)", inputs)
    == "x + y * y: 40%, x: 40%, 1 / (x + y * y): 20%, y: 0%, y * y: 0%"
}

test "an underflow is blamed on the operation that underflows" {
  inputs = [real("x", 0, 1e-20), real("y", 0, 1e-20)]
  expect blame_for("sqrt(x * y)", inputs).starts_with("x * y: 100%, ")
}

test "a sum or a root isn't blamed for underflow, nor a halving for its last bit" {
  inputs = [real("x", -1e-20, 1e-20), real("y", -1e-20, 1e-20)]
  expect blame_for("sqrt(x * x + y * y)", inputs).starts_with("x * x: 50%, y * y: 50%, ")
  expect blame_for("sqrt(x / 2)", [real("x", 0, 2)]) == "x: 50%, sqrt(x / 2): 50%, x / 2: 0%"

  // Each root is off by a last bit at most, and the outer one halves the inner one's.
  tiny = analyze(parse("sqrt(sqrt(x))"), [float("x", 0, F64(1.0).ldexp(-20))], :half)
  expect tiny.error_bound < 1.01 * F64(1.0).ldexp(-16)
}

test "a part that occurs twice is listed once" {
  expect blame_for("(x + 1) * (x + 1)", [float("x", 2, 2.5)])
    == "x + 1: 64%, (x + 1) * (x + 1): 36%"
}

test "nothing is blamed for no error, or for one with no bound" {
  expect blame_for("x * 2", [float("x", 1, 2)]) == ""
  expect blame_for("(x + 1) / x", [real("x", 0, 2)]) == ""
}

test "the shares add up to the whole bound, with the largest first" (seed: u32) {
  var rng = random.new(seed)
  for _ in 0..100 {
    precision = pick(edit rng, Precision.all)
    formula = random_formula(edit rng, rng.between(1, 9))
    analysis = analyze(formula, random_inputs(edit rng, precision), precision)
    shares = analysis.blame.map(blame => blame.share)
    whole = if 0.0 < analysis.error_bound < F64.infinity() { 1.0 } else { 0.0 }
    expect (shares.sum() - whole).abs() < 1e-12
    expect shares.reversed().is_sorted() and shares.all(share => 0.0 < share <= 1.0)
    expect analysis.blame.all(blame => formula.parts().has(blame.part))
    expect Set.of(analysis.blame.map(blame => "{blame.part}")).size == shares.size
  }
}

// A share is of the bound, which is looser than the worst error, so this allows a wide margin.
fn expect_fair_blame(formula: Formula, inputs: [Input]) {
  analysis = analyze(formula, inputs, :single)
  for blame in analysis.blame.filter(blame => blame.share > 0.01) {
    if blame.share * analysis.error_bound > 1000.0 * worst_effect(blame.part, formula, inputs) {
      panic("{blame.part} can't cause {blame.share} of the error in {formula}, for {inputs}")
    }
  }
}

test "a rounding is only blamed for error that it can cause, among terms of any size" (seed: u32) {
  var rng = random.new(seed)
  for _ in 0..20 {
    inputs = names[..rng.between(2, 4)].map(name => {
      low = (1.0 + rng.float()).ldexp(rng.between(-24, 24))
      real(name, low, low * (1.0 + 7.0 * rng.float()))
    })

    expect_fair_blame(formula_of_each(edit rng, inputs, [:add, :multiply, :divide]), inputs)
  }
}

test "a rounding is only blamed for error that it can cause, near underflow too" (seed: u32) {
  var rng = random.new(seed)
  for _ in 0..20 {
    inputs = names[..rng.between(2, 4)].map(name => {
      real(name, 0, (1.0 + rng.float()).ldexp(rng.between(-70, 0)))
    })

    expect_fair_blame(formula_of_each(edit rng, inputs, [:multiply]), inputs)
  }
}

test "an operation is only blamed for the kinds of loss that it can have" (seed: u32) {
  var rng = random.new(seed)
  for _ in 0..20 {
    // The terms are alike in size, and reach down to zero.
    are_squares = rng.chance(0.5)
    scale = rng.between(-145, 0) / if are_squares { 2 } else { 1 }
    inputs = names[..rng.between(1, 3)].map(name => real(name, 0, (1.0 + rng.float()).ldexp(scale)))
    terms = inputs.map(input => {
      x = input.name
      if are_squares { "{x} * {x}" } else { pick(edit rng, ["{x} / 2", "{x} * 0.25", "{x} * 3"]) }
    })

    expect_fair_blame(parse(terms.join(" + ")).sqrt(), inputs)
  }
}

fn share_of(analysis: Analysis, text: Str) -> F64 {
  part = parse(text)
  analysis.blame.filter(blame => blame.part == part).sum(blame => blame.share)
}

test "a root of a difference that reaches zero is blamed on what rounded the operands" {
  formula = parse("sqrt(a - b)")
  rounded = analyze(formula, [real("a", 1, 2), real("b", 0, 1)], :single)
  expect rounded.blame[0].part == :input("a") and share_of(rounded, "a - b") < 0.01
  expect 2.44e-4 < rounded.error_bound < 3.87e-4
  expect share_of(analyze(parse("sqrt(1 - x)"), [real("x", 0, 1)], :single), "x") > 0.99

  exact = analyze(formula, [float("a", 1, 2), float("b", 0, 1)], :single)
  expect share_of(exact, "a - b") > 0.0 and 8.9e-8 < exact.error_bound < 1.02e-7
}

test "a root of a negated difference gets the same bound and blame" {
  inputs = [real("a", 1, 2), real("b", 0, 1)]
  negated = analyze(parse("sqrt(-(b - a))"), inputs, :single)
  expect negated.error_bound == analyze(parse("sqrt(a - b)"), inputs, :single).error_bound
  expect 2.99e-4 < negated.error_bound < 3e-4
  expect negated.blame[0].part == :input("a") and share_of(negated, "b - a") < 0.01

  // Here a rounds to b, so the whole root is lost.
  point = Map<Text, Sample>.of_pairs([
    ("a", sample_of(1.0 + F64(1.0).ldexp(-24), 0.0)),
    ("b", sample_of(1.0, 0.0)),
  ])

  (_, error) = outcome(parse("sqrt(-(b - a))"), point, :single)
  expect error.is_at_least(F64(1.0).ldexp(-12)) and error.is_at_most(F64(1.0).ldexp(-12))
}

test "a difference that only comes near zero isn't blamed under a root either" {
  inputs = [real("a", each(1.000001, 1.001, 1.01), 2), real("b", 0, 1)]
  analysis = analyze(parse("sqrt(a - b)"), inputs, :single)
  expect analysis.blame[0].part == :input("a")
  expect share_of(analysis, "a - b") * analysis.error_bound < 3e-8
}

test "a sum is near zero if it can be under 1/16 of each term, or 1/1024 of itself" {
  (a, bound, percent) = each(
    (real("a", 1.06, 2), "2.72e-7", 11.0),
    (real("a", 1.07, 2), "3.42e-7", 33.0),
    (real("a", 2, 1100), "3.34e-5", 3.0),
    (real("a", 2, 1000), "3.15e-5", 48.0),
  )

  analysis = analyze(parse("sqrt(a - b)"), [a, real("b", 0, 1)], :single)
  expect analysis.summary().contains("\nerror bound: {bound}\n")
  expect (share_of(analysis, "a - b") * 100.0).round() == percent
}

test "a root of a sum that stays away from zero keeps its bound" {
  inputs = [real("a", 1, 2), real("b", 1e3, 1e4), real("c", 1, 2)]
  expect analyze(parse("sqrt(b * b - 4 * a * c)"), inputs, :single).error_bound
    == 0.009371165528614223
  expect analyze(parse("sqrt(x + 1) - sqrt(x)"), [real("x", 1e4, 1e6)], :single).error_bound
    == 0.00018095970553489476
}

// Rounding a sum moves it by a unit of itself at most, and so moves its root by half a unit of
// that.
test "a root doesn't magnify the blame for its sum's own rounding, however near zero" (seed: u32) {
  var rng = random.new(seed), checked = 0
  for _ in 0..60 {
    precision = pick(edit rng, Precision.all)
    scale = F64(1.0).ldexp(rng.between(-precision.max_exponent / 2, precision.max_exponent / 2))
    gap = if rng.chance(0.4) { 0.0 } else { rng.float().ldexp(-rng.below(precision.bits)) }
    top = (1.0 - gap) * scale
    inputs = [
      real("a", scale, scale * (1.0 + 100.0 * rng.float())),
      real("b", top * pick(edit rng, [0.0, 0.5, -3.0]), top),
      real("minus_b", -top, 0),
      real("c", 0, scale.ldexp(rng.between(-8, 8))),
    ].map(input => Input { ..input, is_exact: rng.chance(0.3) })

    sums = ["a - b", "minus_b + a", "a * 3 - b * 3", "a - b + c", "{scale} - b", "b - a"]
    sum = parse(pick(edit rng, sums))
    operand = if "{sum}" == "b - a" { sum.negated() } else { sum }
    analysis = analyze(operand.sqrt(), inputs, precision)
    range = analysis.range else continue
    if not analysis.warnings.is_empty() { continue }

    // A share is of the bound, which is looser than the worst error, so this allows 8 times that.
    // A sum that stays away from zero is still charged at the root's steepest slope.
    margin = if range.low < range.high / 32.0 { 8.0 } else { 64.0 }
    checked += 1
    blamed = share_of(analysis, "{sum}") * analysis.error_bound
    if blamed > margin * range.high.ldexp(-precision.bits - 1) {
      panic("{sum} can't cause {blamed} in {precision.name}, for {inputs}")
    }
  }

  expect checked >= 30
}
