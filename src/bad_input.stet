// Looks for inputs whose error is large. Errors jump about from one float to the next, so it draws
// points at random, from a fixed seed so that the same call gives the same answer.

import random { Rng }
import ./deviation { least_error }
import ./formula { Formula }
import ./graph { Graph }
import ./inputs { Input, are_acceptable }
import ./pieces { Piece }
import ./precision { Precision }
import ./range { Range }

pub data BadInput {
  // An allowed value for each input.
  values: Map<Text, F64>,
  // The true error at those values is at least this.
  least_error: F64,
}

// Each of the two stages draws this many points, and one more for each piece.
const base_draws = 32

// Takes pieces that have no warning, with the largest bound first.
pub fn find(formula: Formula, pieces: [Piece], precision: Precision) -> BadInput {
  require not pieces.is_empty()

  claim succeeds == are_acceptable(formula, pieces[0].inputs, precision)

  (graph, root) = Graph.of(formula, pieces[0].inputs, precision)

  // Nothing is drawn for an unused input, since that would change what's drawn for the others.
  var used = List<Int>()
  for position, input in pieces[0].inputs {
    if graph.uses(input.name) { used.push(position) }
  }

  draws = base_draws + pieces.size
  var rng = random.new(0), home = 0, at = 0
  var worst = draw_point(edit rng, pieces[0], used, precision), worst_error = 0.0
  for _ in 0..draws {
    point = draw_point(edit rng, pieces[at], used, precision)
    error = least_error(graph, root, point, precision)
    if error > worst_error {
      worst = point
      worst_error = error
      home = at
    }

    // A piece whose bound has been reached has nothing worse, and nor do those after it.
    at += 1
    if at == pieces.size or pieces[at].error_bound <= worst_error { at = 0 }
  }

  // The second stage improves on that point, by drawing one value at a time again.
  for _ in 0..draws {
    input = pieces[home].inputs[rng.choice(used) else break]
    var point = worst
    point[input.name] = draw(edit rng, input, precision)
    error = least_error(graph, root, point, precision)
    if error > worst_error {
      worst = point
      worst_error = error
    }
  }

  values = Map.of(pieces[0].inputs, input => {
    (input.name, worst.get(input.name) else input.range(precision).low)
  })

  BadInput { values, least_error: worst_error }
}

fn draw_point(edit rng: Rng, piece: Piece, used: [Int], precision: Precision) -> Map<Text, F64> {
  Map.of(used, at => (piece.inputs[at].name, draw(edit rng, piece.inputs[at], precision)))
}

fn draw(edit rng: Rng, input: Input, precision: Precision) -> F64 {
  range = input.range(precision)
  value = draw_real(edit rng, range)
  float = precision.round(value)

  // Rounding a real input costs the most when it's almost halfway between two floats.
  offset = if input.is_exact { 0.0 } else { 0.999 * precision.rounding_error(value) }
  (if rng.chance(0.5) { float + offset } else { float - offset }).clamp(range.low, range.high)
}

// The error is often largest near an end, and an even draw from a wide range would miss its small
// values. So this draws evenly, near an end, or evenly among the F64s.
fn draw_real(edit rng: Rng, range: Range) -> F64 {
  (near, far) = if rng.chance(0.5) { (range.low, range.high) } else { (range.high, range.low) }
  fraction = rng.float()
  value = match rng.below(3) {
    0 => near * (1.0 - fraction) + far * fraction
    1 => near + (min((far - near).abs(), near.abs()) * fraction / 16.0).copysign(far - near)
    else => {
      (low, high) = (range.low.ordered_bits(), range.high.ordered_bits())
      F64.from_ordered_bits(min(low, high) + rng.next() % (max(low, high) - min(low, high) + 1))
    }
  }

  value.clamp(range.low, range.high)
}
