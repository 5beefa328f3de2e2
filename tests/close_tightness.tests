// How near a close analysis's bound and its bad input come to the worst error. Where to cut and
// what to draw are guesses, so these tests keep to kinds of formula that it has to get right.

import random { Rng }
import roundoff { Formula, Input, Precision, analyze, analyze_closely, parse }
import ./cases { pick, real }

// Cuts the first input at `center`, and on each side of it at distances that shrink by a factor of
// 4. Returns the largest of the plain bounds.
fn bound_by_hand(formula: Formula, inputs: [Input], precision: Precision, center: F64) -> F64 {
  whole = inputs[0]
  var cuts: List<F64> = [whole.low, center, whole.high]
  for step in 1..=8 {
    for end in [whole.low, whole.high] { cuts.push(center + (end - center).ldexp(-2 * step)) }
  }

  cuts.sort_by(cut => cut)
  var largest = 0.0, ranges = copy inputs
  for at in 1..cuts.size {
    ranges[0] = Input { ..whole, low: cuts[at - 1], high: cuts[at] }
    largest = max(largest, analyze(formula, ranges, precision).error_bound)
  }

  largest
}

fn expect_as_good_as_by_hand(
  text: Str,
  inputs: [Input],
  precision: Precision,
  center: F64,
  margin: F64,
) {
  formula = parse(text)
  close = analyze_closely(formula, inputs, precision, 200).error_bound
  by_hand = bound_by_hand(formula, inputs, precision, center)
  if not close <= margin * by_hand < F64.infinity() {
    panic("{text} in {precision.name} gets {close}, and {by_hand} by hand, for {inputs}")
  }
}

// Returns a number from 2^low up to 2^high.
fn size_between(edit rng: Rng, low: Int, high: Int) -> F64 {
  (1.0 + rng.float()).ldexp(rng.between(low, high - 1))
}

test "a range that spans zero gets about as tight a bound as cutting it by hand" (seed: u32) {
  var rng = random.new(seed)
  top = pick(edit rng, ["x", "x * x", "x * y", "x * x - y", "x * x * z", "x + z"])
  bottom = pick(edit rng, ["(x * x + y)", "(y * z + x * x)", "sqrt(x * x + y * y)"])

  // It may be a difference that spans zero, and not the input itself.
  reach = size_between(edit rng, 4, 12)
  center = if rng.chance(0.7) { 0.0 } else { reach }
  text = "{top} / {bottom}".replace("x", if center == 0.0 { "x" } else { "(x - {center})" })

  (y, is_exact) = (size_between(edit rng, -3, 3), rng.chance(0.3))
  inputs = [
    Input {
      name: "x",
      low: center - reach * pick(edit rng, [1.0, 1.0, 0.999, 0.7]),
      high: center + reach,
      is_exact,
    },
    Input { name: "y", low: y, high: y * size_between(edit rng, 1, 12), is_exact },
    Input { name: "z", low: 1, high: 2, is_exact },
  ]

  precision = pick(edit rng, [Precision.single, :double])
  expect_as_good_as_by_hand(text, inputs, precision, center, margin: 2.0)
}

test "a fraction among plain terms gets about as tight a bound as cutting it by hand" (seed: u32) {
  var rng = random.new(seed)
  is_exact = rng.chance(0.3)
  var inputs: List<Input> = [
    Input { name: "r", low: 1, high: size_between(edit rng, 10, 30), is_exact },
    Input { name: "p", low: 0, high: 1, is_exact },
    Input { name: "q", low: 0, high: 0.5, is_exact },
  ]

  fractions = ["1 / (r - 0.5)", "(p - q) / r", "p / (r - q)", "1 / sqrt(r - q)", "r / (r + 1)"]
  var terms: List<Text> = [pick(edit rng, fractions)]
  for at in 0..rng.between(3, 16) {
    high = size_between(edit rng, 2, 10)
    low = pick(edit rng, [0.0, 1.0, -high])
    inputs.push(Input { name: "t{at}", low, high, is_exact })
    terms.push(pick(edit rng, ["t{at}", "t{at}", "3 * t{at}"]))
  }

  rng.shuffle(edit terms)
  text = "0" + terms.map(term => if rng.chance(0.7) { " + {term}" } else { " - {term}" }).join("")
  precision = pick(edit rng, [Precision.single, :double])
  expect_as_good_as_by_hand(text, inputs, precision, center: 1.0, margin: 1.25)
}

// The differences here are exact, so almost all of the error is from rounding x and y.
test "a bad input comes near a bound that's due to rounding the inputs" (seed: u32) {
  var rng = random.new(seed)
  for precision in Precision.all {
    scale = F64(1.0).ldexp(rng.between(-precision.max_exponent / 4, precision.max_exponent / 4))
    sign = pick(edit rng, [scale, -scale])
    inputs = [("x", 1.5), ("y", 1.0)].map(((name, start)) => {
      ends = [sign * (start + 0.1 * rng.float()), sign * (start + 0.4)].sorted()
      real(name, ends[0], ends[1])
    })

    formula = parse(pick(edit rng, ["x", "-x * 2", "x - y", "(y - x) / 4", "1 / (x - y)"]))
    close = analyze_closely(formula, inputs, precision, 50)
    least = close.bad_input?.least_error else panic("no bad input")
    if least < close.error_bound / 4.0 {
      panic("{formula} in {precision.name} reaches {least} of {close.error_bound}, for {inputs}")
    }
  }
}
