// How near a close analysis's bound and its bad input come to the worst error. Where to cut and
// what to draw are guesses, so these tests keep to kinds of formula that it has to get right.

import random { Rng }
import roundoff { Formula, Input, Precision, analyze, analyze_closely, parse }
import ./cases { float, pick, real }
import ./helpers { closely }
import ./model { outcome, samples_at }

test "two resistors in parallel get a bound that's near their worst error" {
  inputs = [real("a", 1, 1e6), real("b", 1, 1e6)]
  close = closely("a * b / (a + b)", inputs, :single)
  expect close.warnings.is_empty() and 0.06 < close.error_bound < 0.5
  expect close.bad_input is some(bad) and bad.least_error >= 0.015

  whole = closely("a * b / (a + b)", inputs, :single, 1)
  expect whole.pieces.size == 1 and 164_000.0 < whole.error_bound < 166_000.0
}

test "a fraction of a sum gets a tight bound" {
  inputs = [real("x", 0.001, 1000), real("y", 0.001, 1000)]
  close = closely("x / (x + y)", inputs, :single)
  expect 7e-8 < close.error_bound < 1e-6
  expect close.relative_bound is some(bound) and 7e-8 < bound < 1e-6
  expect close.bad_input is some(bad) and bad.least_error >= 3e-8
}

test "pieces go where they're needed, across many powers of ten" {
  vast = [real("x", 1e-100, 1e100), real("y", 1e-100, 1e100)]
  expect closely("x / (x + y)", vast, :double).error_bound < 2e-15
  expect closely("x * y / (x + y)", vast, :double).error_bound < 4e84
  expect closely("1 / (x * x - x + 1)", [real("x", -1e100, 1e100)], :double, 100).error_bound
    < 1e-15
  expect closely("sqrt(x - x * x)", [real("x", 1e-100, 0.9)], :double, 100).error_bound < 1e-15
}

test "the few inputs that need cutting are found among many wider ones" {
  others = List.filled_by(30, i => real("y{i}", 0, 100))
  sum = others.map(input => input.name).join(" + ")
  inputs = others + [real("x", 0, 2), real("a", 1, 1e4), real("b", 1, 1e4)]
  expect closely("{sum} + 1 / (x * x - x + 1)", inputs, :single, 10).warnings.is_empty()
  expect closely("{sum} + a * b / (a + b)", inputs, :single, 100).error_bound < 0.005
}

test "a range that spans zero is cut, though its halves mirror each other" {
  text = "x * x / (x * x + y)"
  inputs = [real("x", -1000, 1000), real("y", 1, 2)]
  expect 8e-8 < closely(text, inputs, :single).error_bound < 1e-6
  expect closely(text, [float("x", -1000, 1000), float("y", 1, 2)], :single).error_bound < 1e-6
  expect closely(text, [real("x", -999, 1000), real("y", 1, 2)], :single).error_bound < 1e-6
  expect closely(text, inputs, :double).error_bound < 2e-15
  expect closely("x / sqrt(x * x + y * y)", inputs, :single).error_bound < 1e-6

  x = real("x", -100, 100)
  expect closely("x / (x * x + y)", [x, real("y", 1, 1e6)], :single).error_bound < 1e-6
  expect closely("x * y / (x * x + 1)", [x, real("y", 0.001, 1000)], :single).error_bound < 1e-3
}

test "plain terms in a sum don't keep a fraction's input from being cut" {
  r = real("r", 1, 1e6)
  inputs = ["a", "b", "c", "d"].map(name => real(name, 0, 100)) + [r]
  expect 6e-5 < closely("a + b + c + d + 1 / (r - 0.5)", inputs, :single).error_bound < 1e-4
  expect closely("1 / (r - 0.5) + a + b + c + d", inputs, :single).error_bound < 1e-4
  expect closely("a + b + c + d + 1 / (r - 0.5)", inputs, :double).error_bound < 2e-13

  twelve = List.filled_by(12, i => real("y{i}", 0, 100))
  sum = twelve.map(input => input.name).join(" + ")
  expect closely("{sum} + 1 / (r - 0.5)", twelve + [r], :single).error_bound < 6e-4
}

test "a narrower range can get a far looser plain bound, which a close analysis tightens" {
  (text, x) = ("2 / (y * y + x)", real("x", 0.001, 1000))
  (wide, narrow) = ([x, real("y", 1e-6, 1e-3)], [x, real("y", 1e-6, 1e-4)])
  expect analyze(parse(text), wide, :half).summary().contains("\nerror bound: 2.52e0\n")
  expect analyze(parse(text), narrow, :half).summary().contains("\nerror bound: 5.00e5\n")
  expect closely(text, narrow, :half).summary().contains("\nerror bound: 1.48e0\n")
}

// Cuts the first input at `center`, and on each side of it at distances that shrink by a factor of
// 4. Returns the largest of the plain bounds.
fn bound_by_hand(formula: Formula, inputs: [Input], precision: Precision, center: F64) -> F64 {
  whole = inputs[0]
  var cuts: List<F64> = [whole.low, center, whole.high]
  for step in 1..=8 {
    for end in [whole.low, whole.high] { cuts.push(center + (end - center).ldexp(-2 * step)) }
  }

  cuts.sort_by(cut => cut)
  var largest = 0.0, ranges = copy inputs
  for at in 1..cuts.size {
    ranges[0] = Input { ..whole, low: cuts[at - 1], high: cuts[at] }
    largest = max(largest, analyze(formula, ranges, precision).error_bound)
  }

  largest
}

fn expect_as_good_as_by_hand(
  text: Str,
  inputs: [Input],
  precision: Precision,
  center: F64,
  margin: F64,
) {
  formula = parse(text)
  close = analyze_closely(formula, inputs, precision, 200).error_bound
  by_hand = bound_by_hand(formula, inputs, precision, center)
  if not close <= margin * by_hand < F64.infinity() {
    panic("{text} in {precision.name} gets {close}, and {by_hand} by hand, for {inputs}")
  }
}

// Returns a number from 2^low up to 2^high.
fn size_between(edit rng: Rng, low: Int, high: Int) -> F64 {
  (1.0 + rng.float()).ldexp(rng.between(low, high - 1))
}

test "a range that spans zero gets about as tight a bound as cutting it by hand" (seed: u32) {
  var rng = random.new(seed)
  top = pick(edit rng, ["x", "x * x", "x * y", "x * x - y", "x * x * z", "x + z"])
  bottom = pick(edit rng, ["(x * x + y)", "(y * z + x * x)", "sqrt(x * x + y * y)"])

  // It may be a difference that spans zero, and not the input itself.
  reach = size_between(edit rng, 4, 12)
  center = if rng.chance(0.7) { 0.0 } else { reach }
  text = "{top} / {bottom}".replace("x", if center == 0.0 { "x" } else { "(x - {center})" })

  (y, is_exact) = (size_between(edit rng, -3, 3), rng.chance(0.3))
  inputs = [
    Input {
      name: "x",
      low: center - reach * pick(edit rng, [1.0, 1.0, 0.999, 0.7]),
      high: center + reach,
      is_exact,
    },
    Input { name: "y", low: y, high: y * size_between(edit rng, 1, 12), is_exact },
    Input { name: "z", low: 1, high: 2, is_exact },
  ]

  precision = pick(edit rng, [Precision.single, :double])
  expect_as_good_as_by_hand(text, inputs, precision, center, margin: 2.0)
}

test "a fraction among plain terms gets about as tight a bound as cutting it by hand" (seed: u32) {
  var rng = random.new(seed)
  is_exact = rng.chance(0.3)
  var inputs: List<Input> = [
    Input { name: "r", low: 1, high: size_between(edit rng, 10, 30), is_exact },
    Input { name: "p", low: 0, high: 1, is_exact },
    Input { name: "q", low: 0, high: 0.5, is_exact },
  ]

  fractions = ["1 / (r - 0.5)", "(p - q) / r", "p / (r - q)", "1 / sqrt(r - q)", "r / (r + 1)"]
  var terms: List<Text> = [pick(edit rng, fractions)]
  for at in 0..rng.between(3, 16) {
    high = size_between(edit rng, 2, 10)
    low = pick(edit rng, [0.0, 1.0, -high])
    inputs.push(Input { name: "t{at}", low, high, is_exact })
    terms.push(pick(edit rng, ["t{at}", "t{at}", "3 * t{at}"]))
  }

  rng.shuffle(edit terms)
  text = "0" + terms.map(term => if rng.chance(0.7) { " + {term}" } else { " - {term}" }).join("")
  precision = pick(edit rng, [Precision.single, :double])
  expect_as_good_as_by_hand(text, inputs, precision, center: 1.0, margin: 1.25)
}

test "a bad input is found at the small end of a wide range, even in one piece" {
  close = closely("1 / x", [real("x", 1e-30, 1e30)], :single, each(1, 100))
  expect close.bad_input is some(bad) and bad.least_error > close.error_bound / 4.0
}

test "in double precision, the worst error includes the inputs' own rounding" {
  (text, inputs, least): (Str, List<Input>, F64) = each(
    ("1 / (x - 1)", [real("x", 1.000001, 2)], 3e-5),
    ("x - y", [real("x", 1, 2), real("y", 1, 2)], 1e-16),
  )

  bad = closely(text, inputs, :double).bad_input else panic("no bad input")
  (_, error) = outcome(parse(text), samples_at(bad), :double)
  expect bad.least_error >= least and error.is_at_least(bad.least_error)
}

// The differences here are exact, so almost all of the error is from rounding x and y.
test "a bad input comes near a bound that's due to rounding the inputs" (seed: u32) {
  var rng = random.new(seed)
  for precision in Precision.all {
    scale = F64(1.0).ldexp(rng.between(-precision.max_exponent / 4, precision.max_exponent / 4))
    sign = pick(edit rng, [scale, -scale])
    inputs = [("x", 1.5), ("y", 1.0)].map(((name, start)) => {
      ends = [sign * (start + 0.1 * rng.float()), sign * (start + 0.4)].sorted()
      real(name, ends[0], ends[1])
    })

    formula = parse(pick(edit rng, ["x", "-x * 2", "x - y", "(y - x) / 4", "1 / (x - y)"]))
    close = analyze_closely(formula, inputs, precision, 50)
    least = close.bad_input?.least_error else panic("no bad input")
    if least < close.error_bound / 4.0 {
      panic("{formula} in {precision.name} reaches {least} of {close.error_bound}, for {inputs}")
    }
  }
}
