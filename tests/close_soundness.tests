import half
import random
import roundoff { Analysis, Input, Piece, analyze, analyze_closely }
import ../src/exact { awkward_float }
import ./cases { Case, float, names, pick, random_case, random_formula, random_point }
import ./helpers { as_plain, broken_promise, closely }
import ./model { Sample, float_at_least, narrowed, outcome, samples_at }

fn holds(piece: Piece, point: Map<Text, Sample>) -> Bool {
  piece.inputs.all(input => {
    value = point[input.name].exact
    value.is_at_least(input.low) and value.is_at_most(input.high)
  })
}

test "every input is in some piece, and its error is within that piece's bound" (seed: u32) {
  var rng = random.new(seed)
  for _ in 0..8 {
    Case { formula, inputs, precision } = random_case(edit rng)
    close = analyze_closely(formula, inputs, precision, rng.between(1, 30))
    for _ in 0..8 {
      // A narrow piece is where the trouble is, and a point from the whole ranges would miss it.
      around = if rng.chance(0.5) { inputs } else { pick(edit rng, close.pieces).inputs }
      point = random_point(edit rng, around, precision)
      pieces = close.pieces.filter(piece => holds(piece, point))
      expect not pieces.is_empty()
      for Piece { error_bound, warnings, .. } in pieces {
        analysis = Analysis { ..as_plain(close), error_bound, warnings }
        expect broken_promise(analysis, formula, point, precision) is none
      }
    }
  }
}

test "no input's relative error exceeds the relative bound" (seed: u32) {
  var rng = random.new(seed), checked = 0
  for _ in 0..100 {
    if checked == 6 { break }
    Case { formula, inputs, precision } = random_case(edit rng)
    close = analyze_closely(formula, inputs, precision, rng.between(1, 20))
    bound = close.relative_bound else continue
    checked += 1
    expect close.warnings.is_empty() and bound.is_finite()
    for _ in 0..8 {
      point = random_point(edit rng, pick(edit rng, close.pieces).inputs, precision)
      (size, error) = outcome(formula, point, precision)
      expect error.over(size) is some(ratio) and ratio.is_at_most(bound)
    }
  }

  expect checked == 6
}

fn expect_true_bad_input(case: Case, limit: Int) {
  Case { formula, inputs, precision } = case
  close = analyze_closely(formula, inputs, precision, limit)
  expect (close.bad_input is none) == not close.warnings.is_empty()
  bad = close.bad_input else return
  expect bad.values.size == inputs.size and bad.remainders.size == inputs.size

  point = samples_at(bad)
  for input in inputs {
    (value, remainder) = (bad.values[input.name], bad.remainders[input.name])
    real = point[input.name].exact
    expect input.low <= value <= input.high
    expect real.is_at_least(input.low) and real.is_at_most(input.high)
    expect value + remainder == value  // The hardware rounds their exact sum.
    expect not input.is_exact or narrowed(value, precision) == value
    expect remainder.bits() == 0 or (precision is :double and not input.is_exact)
  }

  (_, error) = outcome(formula, point, precision)
  expect bad.least_error >= 0.0 and error.is_at_least(bad.least_error)
  expect error.is_at_most(close.error_bound)
}

test "a bad input is allowed, and its true error reaches the number reported" (seed: u32) {
  var rng = random.new(seed)
  for _ in 0..8 {
    expect_true_bad_input(random_case(edit rng), rng.between(1, 20))
  }
}

// A remainder has the least room at a range's ends, below a power of two and near underflow.
test "a bad input is allowed in a range of a few F64s" (seed: u32) {
  var rng = random.new(seed)
  for _ in 0..20 {
    inputs = names.map(name => {
      power = F64(1.0).ldexp(pick(edit rng, [-1074, -1022, -1021, -1020, -1015, 0, 1023]))
      size = pick(edit rng, [power, power, 0.0, F64.max_value(), awkward_float(edit rng)])
      middle = pick(edit rng, [size, -size])
      var low = middle, high = middle
      for _ in 0..rng.below(3) { low = low.nextafter(-F64.max_value()) }
      for _ in 0..rng.below(3) { high = high.nextafter(F64.max_value()) }

      Input { name, low, high }
    })

    formula = random_formula(edit rng, rng.below(3))
    expect_true_bad_input(Case { formula, inputs, precision: :double }, rng.between(1, 4))
  }
}

test "each float of an exact input is in just one piece" {
  close = closely("x / (x * x + 0.001)", [float("x", -1, 1)], :half, each(7, 200))
  for bits in 0..=half.F16.from_f64(1.0).bits() {
    size = F64(half.F16.from_bits(bits).to_f32())
    for x in [size, -size] {
      expect close.pieces.count(piece => piece.inputs[0].low <= x <= piece.inputs[0].high) == 1
    }
  }
}

test "the pieces are within the ranges, and the report sums them up" (seed: u32) {
  var rng = random.new(seed)
  for _ in 0..8 {
    Case { formula, inputs, precision } = random_case(edit rng)
    limit = rng.between(1, 30)
    close = analyze_closely(formula, inputs, precision, limit)
    expect close == analyze_closely(formula, inputs, precision, limit)
      and 1 <= close.pieces.size <= limit
    for piece in close.pieces {
      expect piece.inputs.size == inputs.size
      for at, input in piece.inputs {
        given = inputs[at]
        expect input.name == given.name and input.is_exact == given.is_exact
        expect given.low <= input.low <= input.high <= given.high
        expect not input.is_exact or float_at_least(input.low, precision) <= input.high
        expect input == given or formula.parts().has(:input(input.name))
      }
    }

    bounds = close.pieces.map(piece => piece.error_bound)
    expect bounds.reversed().is_sorted() and close.error_bound == bounds[0]
    expect close.error_bound.is_finite() == close.warnings.is_empty()

    warnings = close.pieces.flat_map(piece => piece.warnings)
    expect warnings.all(warning => close.warnings.count(other => other == warning) == 1)
    expect close.warnings.all(warning => warnings.has(warning))

    expect close.blame == analyze(formula, close.pieces[0].inputs, precision).blame
    whole = if 0.0 < close.error_bound < F64.infinity() { 1.0 } else { 0.0 }
    expect (close.blame.sum(blame => blame.share) - whole).abs() < 1e-12
  }
}

test "one piece gives the plain analysis, and more never give a worse one" (seed: u32) {
  var rng = random.new(seed)
  for _ in 0..4 {
    Case { formula, inputs, precision } = random_case(edit rng)
    var before = analyze_closely(formula, inputs, precision, 1)
    expect as_plain(before) == analyze(formula, inputs, precision)

    for limit in [2, 3, 4, 5, 6, 7, 8, 20, 21] {
      after = analyze_closely(formula, inputs, precision, limit)
      expect after.error_bound <= before.error_bound
      if before.range is some(wide) {
        expect after.range is some(narrow) and wide.low <= narrow.low and narrow.high <= wide.high
      }

      before = after
    }
  }
}
