// Looks for inputs whose error is large. Errors jump about from one float to the next, so it draws
// points at random, from a fixed seed so that the same call gives the same answer.

import random { Rng }
import ./deviation { least_error }
import ./formula { Formula }
import ./graph { Graph }
import ./inputs { Input, are_acceptable }
import ./pieces { Piece }
import ./precision { Precision }
import ./range { Range }

pub data BadInput {
  // An allowed value for each input.
  values: Map<Text, F64>,
  // The true error at those values is at least this.
  least_error: F64,
}

// Each of the two stages draws this many points, and one more for each piece.
const base_draws = 32

// Takes pieces that have no warning, with the largest bound first.
pub fn find(formula: Formula, pieces: [Piece], precision: Precision) -> BadInput {
  require not pieces.is_empty()

  claim succeeds == are_acceptable(formula, pieces[0].inputs, precision)

  (graph, root) = Graph.of(formula, pieces[0].inputs, precision)
  draws = base_draws + pieces.size
  var rng = random.new(0), home = 0, at = 0
  var worst = BadInput { values: draw_point(edit rng, pieces[0], precision), least_error: 0.0 }
  for _ in 0..draws {
    values = draw_point(edit rng, pieces[at], precision)
    error = least_error(graph, root, values, precision)
    if error > worst.least_error {
      worst = BadInput { values, least_error: error }
      home = at
    }

    // A piece whose bound has been reached has nothing worse, and nor do those after it.
    at += 1
    if at == pieces.size or pieces[at].error_bound <= worst.least_error { at = 0 }
  }

  // The second stage improves on that point, by drawing one value at a time again.
  used = pieces[home].inputs.filter(input => graph.uses(input.name))
  for _ in 0..draws {
    input = rng.choice(used) else break
    var values = worst.values
    values[input.name] = draw(edit rng, input, precision)
    error = least_error(graph, root, values, precision)
    if error > worst.least_error { worst = BadInput { values, least_error: error } }
  }

  worst
}

fn draw_point(edit rng: Rng, piece: Piece, precision: Precision) -> Map<Text, F64> {
  Map.of(piece.inputs, input => (input.name, draw(edit rng, input, precision)))
}

fn draw(edit rng: Rng, input: Input, precision: Precision) -> F64 {
  range = input.range(precision)
  value = draw_real(edit rng, range)
  float = precision.round(value)

  // Rounding a real input costs the most when it's almost halfway between two floats.
  offset = if input.is_exact { 0.0 } else { 0.999 * precision.rounding_error(value) }
  (if rng.chance(0.5) { float + offset } else { float - offset }).clamp(range.low, range.high)
}

// The error is often largest near an end, and an even draw from a wide range would miss its small
// values. So this draws evenly, near an end, or evenly among the F64s.
fn draw_real(edit rng: Rng, range: Range) -> F64 {
  (near, far) = if rng.chance(0.5) { (range.low, range.high) } else { (range.high, range.low) }
  fraction = rng.float()
  value = match rng.below(3) {
    0 => near * (1.0 - fraction) + far * fraction
    1 => near + (min((far - near).abs(), near.abs()) * fraction / 16.0).copysign(far - near)
    else => {
      (low, high) = (range.low.ordered_bits(), range.high.ordered_bits())
      F64.from_ordered_bits(min(low, high) + rng.next() % (max(low, high) - min(low, high) + 1))
    }
  }

  value.clamp(range.low, range.high)
}
