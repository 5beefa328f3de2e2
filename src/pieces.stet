// Divides the inputs' ranges into pieces, by cutting the worst piece in two, again and again.
// Which input to cut is a guess, which is left to src/suspects.stet. No claim here depends on it.
//
// The limit only says when to stop, and no half gets a larger bound than the piece that it came
// from. That's why raising the limit never loosens the bound.

import ./analysis { NodeWarning, Warning, warnings_in }
import ./cut
import ./formula { Formula }
import ./graph { Graph }
import ./inputs { Input, are_acceptable }
import ./precision { Precision }
import ./problem { Problem }
import ./program { Point, is_allowed, is_safe, is_within }
import ./range { Range }
import ./suspects

pub data Piece {
  // A range for each of the caller's inputs, in the caller's order.
  inputs: List<Input>,
  // The most that the error can be in these ranges. It's infinite if there's a warning.
  error_bound: F64,
  warnings: List<Warning>,
}

// The ranges make sense, the bound is infinite exactly when there's a warning, and with none, a
// program has no trouble.
pub spec fn Piece.is_sound(self, formula: Formula, precision: Precision) -> Bool {
  are_acceptable(formula, @inputs, precision)
    and if @warnings.is_empty() {
      @error_bound.is_finite() and is_safe(formula, @inputs, precision)
    } else {
      @error_bound == F64.infinity()
    }
}

// All that's known about a piece, which is more than a caller is told.
pub data Cell {
  inputs: List<Input>,
  error_bound: F64,
  warnings: List<NodeWarning>,
  // Holds the formula's true value. It's none if that may be undefined.
  range: Range?,
  // This is infinite if there's none.
  relative_bound: F64,
  // The positions of the inputs that the formula uses, as `suspects.ranked` orders them.
  suspects: List<Int>,
}

pub fn Cell.piece(self) -> Piece {
  warnings = @warnings.map(found => found.warning)
  Piece { inputs: @inputs, error_bound: @error_bound, warnings }
}

pub spec fn Cell.is_sound(self, problem: Problem) -> Bool {
  @piece().is_sound(problem.formula, problem.precision)
}

pub spec fn Cell.holds(self, point: Point, precision: Precision) -> Bool {
  is_allowed(point, @inputs, precision)
}

// Whether every allowed point is in some cell.
pub spec fn cover(cells: [Cell], inputs: [Input], precision: Precision) -> Bool {
  every point: Point {
    if is_allowed(point, inputs, precision) {
      any cell in cells { cell.holds(point, precision) }
    }
  }
}

// Whether the halves are sound, and between them hold all of the cell.
spec fn can_replace(problem: Problem, cell: Cell, halves: (Cell, Cell)) -> Bool {
  halves.0.is_sound(problem) and halves.1.is_sound(problem) and every point: Point {
    if cell.holds(point, problem.precision) {
      halves.0.holds(point, problem.precision) or halves.1.holds(point, problem.precision)
    }
  }
}

// A cell that's waiting to be cut. `setbacks` counts the cuts that led to it and helped neither
// half. Without that, a region where a warning is real would take the pieces that others need.
type Turn { at: Int, error_bound: F64, setbacks: Int }

fn comes_first(a: Turn, b: Turn) -> Bool {
  (-a.error_bound, a.setbacks, a.at) < (-b.error_bound, b.setbacks, b.at)
}

// Returns cells that cover the ranges, with the largest bound first.
pub fn divide(problem: Problem, limit: Int) -> List<Cell> {
  require limit >= 1

  claim succeeds == are_acceptable(problem.formula, problem.inputs, problem.precision)
  claim if succeeds {
    1 <= result.size <= limit and cover(result, problem.inputs, problem.precision)
  }

  claim if succeeds {
    every cell in result { cell.is_sound(problem) }
  }

  claim if succeeds {
    every i, cell in result {
      every later in result[i..] { later.error_bound <= cell.error_bound }
    }
  }

  var cells: List<Cell> = [Cell.new(problem, problem.inputs)], queue = Heap<Turn>()
  queue.push(Turn { at: 0, error_bound: cells[0].error_bound, setbacks: 0 }, comes_first)
  while cells.size < limit and queue.pop(comes_first) is some(turn) and turn.error_bound > 0.0 {
    // Each cut swaps a cell for two sound halves that hold all of it.
    invariant 1 <= cells.size <= limit, cover(cells, problem.inputs, problem.precision)
    invariant every cell in cells { cell.is_sound(problem) }

    (lower, upper) = best_cut(problem, cells[turn.at]) else continue
    has_helped = min(lower.error_bound, upper.error_bound) < turn.error_bound
    setbacks = turn.setbacks + if has_helped { 0 } else { 1 }
    cells[turn.at] = lower
    cells.push(upper)
    for at in [turn.at, cells.size - 1] {
      queue.push(Turn { at, error_bound: cells[at].error_bound, setbacks }, comes_first)
    }
  }

  cells.sort_by(cell => -cell.error_bound)
  cells
}

fn Cell.new(problem: Problem, take ranges: List<Input>) -> Cell {
  claim succeeds == are_acceptable(problem.formula, old ranges, problem.precision)
  claim if succeeds {
    identical(result.inputs, old ranges) and result.is_sound(problem)
  }

  (graph, root) = Graph.of(problem.formula, ranges, problem.precision)
  estimate = graph.estimate(root)
  Cell {
    inputs: ranges,
    error_bound: estimate.error(),
    warnings: warnings_in(graph),
    range: estimate.exact(),
    relative_bound: estimate.relative_error(),
    suspects: suspects.ranked(graph, root, problem.used),
  }
}

fn best_cut(problem: Problem, cell: Cell) -> (Cell, Cell)? {
  claim if cell.is_sound(problem) and result is some(halves) { can_replace(problem, cell, halves) }

  for at in suspects.best_first(problem, cell.inputs, cell.error_bound, cell.suspects) {
    if cut_at(problem, cell, at) is some(halves) { return halves }
  }

  none
}

fn cut_at(problem: Problem, cell: Cell, at: Int) -> (Cell, Cell)? {
  claim if cell.is_sound(problem) and result is some(halves) { can_replace(problem, cell, halves) }

  whole = problem.inputs[at].range(problem.precision)
  (lower, upper) = try cut.halves(cell.inputs[at], whole, problem.precision)
  (try half_of(problem, cell, at, lower), try half_of(problem, cell, at, upper))
}

// The analysis picks among forms of bound as it goes, so a narrower range can get a looser one. The
// half then keeps its parent's. But if its own overflows, it has no blame, so this returns none.
fn half_of(problem: Problem, parent: Cell, at: Int, input: Input) -> Cell? {
  claim if parent.is_sound(problem) and result is some(half) {
    half.is_sound(problem) and half.error_bound <= parent.error_bound
  }

  claim if result is some(half) {
    every point: Point {
      if parent.holds(point, problem.precision) and is_within(point, input, problem.precision) {
        half.holds(point, problem.precision)
      }
    }
  }

  var ranges = parent.inputs
  ranges[at] = input
  var half = Cell.new(problem, ranges) catch _ {
    panic("each half of an accepted range is acceptable")
  }

  if parent.warnings.is_empty() and not half.warnings.is_empty() { return none }
  half.error_bound = min(half.error_bound, parent.error_bound)
  half.relative_bound = min(half.relative_bound, parent.relative_bound)
  half
}
