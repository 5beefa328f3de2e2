// Looks for inputs whose error is large. Errors jump about from one float to the next, so it draws
// points at random, from a fixed seed so that the same call gives the same answer.

import random { Rng }
import ./deviation { Real, least_error }
import ./graph { Graph, Id }
import ./inputs { Input, are_acceptable }
import ./pieces { Piece }
import ./precision { Precision }
import ./problem { Problem }
import ./range { Range }

pub data BadInput {
  // An allowed value for each input.
  values: Map<Text, F64>,
  // An input is the exact sum of its value and its remainder, so it can lie between two F64s. The
  // sum is within the range, and rounds to the value. The remainder is 0 for an exact input, and in
  // any precision but double.
  remainders: Map<Text, F64>,
  // The true error at those inputs is at least this.
  least_error: F64,
}

// A value for each input that the formula uses.
type Point = Map<Text, Real>

// The `worst` point so far is sure to have an error of `worst_error`. `used` has the positions of
// the inputs to draw.
type Search {
  graph: Graph,
  root: Id,
  precision: Precision,
  used: List<Int>,
  rng: Rng,
  worst: Point = Map(),
  worst_error: F64 = 0.0,
}

// Each of the two stages draws this many points, and one more for each piece.
const base_draws = 32

// Takes pieces that have no warning, with the largest bound first.
pub fn find(problem: Problem, pieces: [Piece]) -> BadInput {
  require not pieces.is_empty()

  claim succeeds == are_acceptable(problem.formula, pieces[0].inputs, problem.precision)

  precision = problem.precision
  (graph, root) = Graph.of(problem.formula, pieces[0].inputs, precision)
  var search = Search { graph, root, precision, used: problem.used.values(), rng: random.new(0) }
  draws = base_draws + pieces.size
  home = search.explore(pieces, draws)
  search.refine(pieces[home], draws)
  search.answer(problem.inputs)
}

// Draws whole points from each piece in turn. Returns the position of the piece that had the worst.
fn Search.explore(edit self, pieces: [Piece], draws: Int) -> Int {
  @worst = @draw_point(pieces[0])  // This is the answer if no point has any error.
  var home = 0, at = 0
  for _ in 0..draws {
    if @keep_if_worse(@draw_point(pieces[at])) { home = at }

    // A piece whose bound has been reached has nothing worse, and nor do those after it.
    at += 1
    if at == pieces.size or pieces[at].error_bound <= @worst_error { at = 0 }
  }

  home
}

// Improves on the worst point, by drawing one value at a time again from its piece.
fn Search.refine(edit self, piece: Piece, draws: Int) {
  for _ in 0..draws {
    input = piece.inputs[@rng.choice(@used) else return]
    var point = @worst
    point[input.name] = draw(edit @rng, input, @precision)
    _ = @keep_if_worse(point)
  }
}

// Returns whether the point was kept as the worst.
fn Search.keep_if_worse(edit self, take point: Point) -> Bool {
  error = least_error(@graph, @root, point, @precision)
  if not error > @worst_error { return false }
  @worst = point
  @worst_error = error
  true
}

// An input that wasn't drawn is unused, and gets its lowest allowed value.
fn Search.answer(self, inputs: [Input]) -> BadInput {
  var values = Map<Text, F64>(), remainders = Map<Text, F64>()
  for input in inputs {
    real = @worst.get(input.name) else Real { value: input.range(@precision).low }
    values[input.name] = real.value
    remainders[input.name] = real.remainder
  }

  BadInput { values, remainders, least_error: @worst_error }
}

fn Search.draw_point(edit self, piece: Piece) -> Point {
  Map.of(@used, at => (piece.inputs[at].name, draw(edit @rng, piece.inputs[at], @precision)))
}

// Exactly halfway is a tie, which goes to the even float instead of the one that was drawn.
// Stopping at this fraction of the way there avoids that, and gives up only 0.1% of the error.
const short_of_a_tie = 0.999

// Rounding a real input costs the most when it's almost halfway between two floats.
fn draw(edit rng: Rng, input: Input, precision: Precision) -> Real {
  range = input.range(precision)
  value = draw_value(edit rng, range)
  is_above = rng.chance(0.5)

  // No F64 lies between two doubles, so there the step toward halfway has to be a remainder.
  if precision is :double and not input.is_exact {
    end = if is_above { range.high } else { range.low }
    return Real { value, remainder: remainder_toward(value, end) }
  }

  // A narrower format leaves room for the step in the value itself.
  float = precision.round(value)
  step = if input.is_exact { 0.0 } else { short_of_a_tie * precision.rounding_error(value) }
  Real { value: (if is_above { float + step } else { float - step }).clamp(range.low, range.high) }
}

// Returns just under half of the step from `value` to the next F64 toward `end`, so that their sum
// still rounds to `value`. That's 0 at the end itself, and where the step is too small to divide.
fn remainder_toward(value: F64, end: F64) -> F64 {
  ((value.nextafter(end) - value) / 2.0).nextafter(0.0)
}

// A value near an end is within the range's width over this, or the end's magnitude over this if
// that's less. That's close enough for errors to be about as large as at the end. Yet 1/16 of a
// normal number spans at least eight floats, even in bfloat16, and each rounds in its own way.
const nearness = 16.0

// The error is often largest near an end, and an even draw from a wide range would miss its small
// values. So this draws evenly, near an end, or evenly among the F64s.
fn draw_value(edit rng: Rng, range: Range) -> F64 {
  (near, far) = if rng.chance(0.5) { (range.low, range.high) } else { (range.high, range.low) }
  fraction = rng.float()
  value = match rng.below(3) {
    0 => near * (1.0 - fraction) + far * fraction
    1 => near + (min((far - near).abs(), near.abs()) * fraction / nearness).copysign(far - near)
    else => {
      (low, high) = (range.low.ordered_bits(), range.high.ordered_bits())
      F64.from_ordered_bits(min(low, high) + rng.next() % (max(low, high) - min(low, high) + 1))
    }
  }

  value.clamp(range.low, range.high)
}
