// Looks for inputs whose error is large. Errors jump about from one float to the next, so it draws
// points at random, from a fixed seed so that the same call gives the same answer.

import random { Rng }
import ./deviation { Real, least_error }
import ./graph { Graph }
import ./inputs { Input, are_acceptable }
import ./pieces { Piece }
import ./precision { Precision }
import ./problem { Problem }
import ./range { Range }

pub data BadInput {
  // An allowed value for each input.
  values: Map<Text, F64>,
  // An input is the exact sum of its value and its remainder, so it can lie between two F64s. The
  // sum is within the range, and rounds to the value. The remainder is 0 for an exact input, and in
  // any precision but double.
  remainders: Map<Text, F64>,
  // The true error at those inputs is at least this.
  least_error: F64,
}

// Each of the two stages draws this many points, and one more for each piece.
const base_draws = 32

// Takes pieces that have no warning, with the largest bound first.
pub fn find(problem: Problem, pieces: [Piece]) -> BadInput {
  require not pieces.is_empty()

  claim succeeds == are_acceptable(problem.formula, pieces[0].inputs, problem.precision)

  precision = problem.precision
  (graph, root) = Graph.of(problem.formula, pieces[0].inputs, precision)

  // Nothing is drawn for an unused input, since that would change what's drawn for the others.
  used = problem.used.values()

  draws = base_draws + pieces.size
  var rng = random.new(0), home = 0, at = 0
  var worst = draw_point(edit rng, pieces[0], used, precision), worst_error = 0.0
  for _ in 0..draws {
    point = draw_point(edit rng, pieces[at], used, precision)
    error = least_error(graph, root, point, precision)
    if error > worst_error {
      worst = point
      worst_error = error
      home = at
    }

    // A piece whose bound has been reached has nothing worse, and nor do those after it.
    at += 1
    if at == pieces.size or pieces[at].error_bound <= worst_error { at = 0 }
  }

  // The second stage improves on that point, by drawing one value at a time again.
  for _ in 0..draws {
    input = pieces[home].inputs[rng.choice(used) else break]
    var point = worst
    point[input.name] = draw(edit rng, input, precision)
    error = least_error(graph, root, point, precision)
    if error > worst_error {
      worst = point
      worst_error = error
    }
  }

  var values = Map<Text, F64>(), remainders = Map<Text, F64>()
  for input in pieces[0].inputs {
    real = worst.get(input.name) else Real { value: input.range(precision).low }
    values[input.name] = real.value
    remainders[input.name] = real.remainder
  }

  BadInput { values, remainders, least_error: worst_error }
}

fn draw_point(edit rng: Rng, piece: Piece, used: [Int], precision: Precision) -> Map<Text, Real> {
  Map.of(used, at => (piece.inputs[at].name, draw(edit rng, piece.inputs[at], precision)))
}

// Rounding a real input costs the most when it's almost halfway between two floats.
fn draw(edit rng: Rng, input: Input, precision: Precision) -> Real {
  range = input.range(precision)
  value = draw_value(edit rng, range)
  is_above = rng.chance(0.5)
  if precision is :double and not input.is_exact {
    return Real {
      value,
      remainder: almost_halfway(value, if is_above { range.high } else { range.low }),
    }
  }

  float = precision.round(value)
  offset = if input.is_exact { 0.0 } else { 0.999 * precision.rounding_error(value) }
  Real {
    value: (if is_above { float + offset } else { float - offset }).clamp(range.low, range.high),
  }
}

// Returns just under half of the step from `value` to the next F64 toward `end`, so that their sum
// still rounds to `value`. That's 0 at the end itself, and where the step is too small to divide.
fn almost_halfway(value: F64, end: F64) -> F64 {
  ((value.nextafter(end) - value) / 2.0).nextafter(0.0)
}

// The error is often largest near an end, and an even draw from a wide range would miss its small
// values. So this draws evenly, near an end, or evenly among the F64s.
fn draw_value(edit rng: Rng, range: Range) -> F64 {
  (near, far) = if rng.chance(0.5) { (range.low, range.high) } else { (range.high, range.low) }
  fraction = rng.float()
  value = match rng.below(3) {
    0 => near * (1.0 - fraction) + far * fraction
    1 => near + (min((far - near).abs(), near.abs()) * fraction / 16.0).copysign(far - near)
    else => {
      (low, high) = (range.low.ordered_bits(), range.high.ordered_bits())
      F64.from_ordered_bits(min(low, high) + rng.next() % (max(low, high) - min(low, high) + 1))
    }
  }

  value.clamp(range.low, range.high)
}
