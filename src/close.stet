// The report on a formula whose ranges have been cut into pieces.

import ./analysis { NodeWarning, Warning, analyze }
import ./bad_input { BadInput }
import ./blame { Blame }
import ./formula { Formula }
import ./inputs { Input, Refusal, are_acceptable }
import ./pieces { Cell, Piece }
import ./precision { Precision }
import ./problem { Problem }
import ./program { Point, is_allowed, is_safe }
import ./range { Range }
import ./summary

pub data CloseAnalysis {
  // Every allowed combination of inputs is in one of these. The largest bound comes first.
  pieces: List<Piece>,
  // Holds the formula's true value. It's none if that may be undefined.
  range: Range?,
  // The largest of the pieces' bounds. It's infinite if there's a warning.
  error_bound: F64,
  // The most that the error can be, divided by the size of the true value. It's none if there's a
  // warning, the true value may be zero, or no finite bound was found.
  relative_bound: F64?,
  // Where the first piece's bound comes from, with the largest share first. It's empty if the bound
  // is 0 or infinite.
  blame: List<Blame>,
  // The warnings that some piece has, each once.
  warnings: List<Warning>,
  // Inputs with a large error, though maybe not the largest. It's none if there's a warning.
  bad_input: BadInput?,
}

// Whether every allowed point is in some piece.
pub spec fn CloseAnalysis.covers(self, inputs: [Input], precision: Precision) -> Bool {
  every point: Point {
    if is_allowed(point, inputs, precision) {
      any piece in @pieces { is_allowed(point, piece.inputs, precision) }
    }
  }
}

// The pieces are in order, and the whole bound is the first one's.
pub spec fn CloseAnalysis.has_largest_bound_first(self) -> Bool {
  @pieces.first()?.error_bound == @error_bound
    and every i in 1..@pieces.size { @pieces[i - 1].error_bound >= @pieces[i].error_bound }
}

// There's a finite bound and a bad input if there's no warning, and neither if there's one.
pub spec fn CloseAnalysis.has_bound_or_warning(self) -> Bool {
  if @warnings.is_empty() {
    @error_bound.is_finite() and @bad_input is not none
  } else {
    @error_bound == F64.infinity() and @bad_input is none
  }
}

// Like a plain analysis's summary, with the relative bound rounded up and the bad input's error
// rounded down.
pub fn CloseAnalysis.summary(self) -> Text {
  claim result.ends_with(summary.lines_for(@warnings))

  summary.write(@range, @error_bound, @blame, @warnings, @relative_bound, @bad_input?.least_error)
}

pub fn analyze_closely(
  formula: Formula,
  inputs: [Input],
  precision: Precision,
  max_pieces: Int,
) -> CloseAnalysis {
  claim succeeds == (max_pieces >= 1 and are_acceptable(formula, inputs, precision))
  claim if succeeds {
    1 <= result.pieces.size <= max_pieces and result.covers(inputs, precision)
  }

  claim if succeeds {
    result.has_largest_bound_first() and blame.is_ranked(result.blame)
  }

  claim if succeeds { result.has_bound_or_warning() }
  claim if succeeds {
    every piece in result.pieces { piece.is_sound(formula, precision) }
  }

  claim if succeeds and result.warnings.is_empty() { is_safe(formula, inputs, precision) }

  if max_pieces < 1 { fail Refusal.invalid_limit }
  problem = Problem.new(formula, inputs, precision)
  cells = pieces.divide(problem, max_pieces)
  parts = cells.map(cell => cell.piece())
  worst = parts[0]
  CloseAnalysis {
    range: whole_range(cells),
    error_bound: worst.error_bound,
    relative_bound: relative_bound(cells),
    blame: analyze(formula, worst.inputs, precision).blame,
    warnings: distinct_warnings(cells),
    bad_input: if worst.warnings.is_empty() { bad_input.find(problem, parts) } else { none },
    pieces: parts,
  }
}

fn whole_range(cells: [Cell]) -> Range? {
  var whole = try cells[0].range
  for cell in cells {
    range = try cell.range
    whole = Range { low: min(whole.low, range.low), high: max(whole.high, range.high) }
  }

  whole
}

fn relative_bound(cells: [Cell]) -> F64? {
  var largest = 0.0
  for cell in cells {
    if not cell.relative_bound.is_finite() { return none }
    largest = max(largest, cell.relative_bound)
  }

  largest
}

// Lists them in the order of calculation. Their nodes tell them apart, since comparing two parts
// takes as long as the parts are.
fn distinct_warnings(cells: [Cell]) -> List<Warning> {
  claim result.is_empty() == every cell in cells { cell.warnings.is_empty() }

  var found = Map<(Int, Int), Warning>()
  for done, cell in cells {
    invariant found.is_empty() == every earlier in cells[..done] { earlier.warnings.is_empty() }

    for NodeWarning { node, warning } in cell.warnings {
      found[(node, Int(warning.hazard))] = warning
    }
  }

  found.entry_list().sorted_by(entry => entry.key).map(entry => entry.value)
}
