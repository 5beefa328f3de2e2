// The report on a formula whose ranges have been cut into pieces.

import ./analysis { Warning, analyze }
import ./bad_input { BadInput }
import ./blame { Blame }
import ./formula { Formula }
import ./inputs { Input, Refusal }
import ./pieces { Cell, Piece }
import ./precision { Precision }
import ./range { Range }

pub data CloseAnalysis {
  // Every allowed combination of inputs is in one of these. The largest bound comes first.
  pieces: List<Piece>,
  // Holds the formula's true value. It's none if that may be undefined.
  range: Range?,
  // The largest of the pieces' bounds. It's infinite if there's a warning.
  error_bound: F64,
  // The most that the error can be, divided by the size of the true value. It's none if there's a
  // warning, the true value may be zero, or no finite bound was found.
  relative_bound: F64?,
  // Where the first piece's bound comes from, with the largest share first. It's empty if the bound
  // is 0 or infinite.
  blame: List<Blame>,
  // The warnings that some piece has, each once.
  warnings: List<Warning>,
  // Inputs with a large error, though maybe not the largest. It's none if there's a warning.
  bad_input: BadInput?,
}

pub fn analyze_closely(
  formula: Formula,
  inputs: [Input],
  precision: Precision,
  max_pieces: Int,
) -> CloseAnalysis {
  if max_pieces < 1 { fail Refusal.invalid_limit }
  cells = pieces.divide(formula, inputs, precision, max_pieces)
  parts = cells.map(cell => cell.piece)
  worst = parts[0]
  CloseAnalysis {
    range: whole_range(cells),
    error_bound: worst.error_bound,
    relative_bound: relative_bound(cells),
    blame: analyze(formula, worst.inputs, precision).blame,
    warnings: distinct_warnings(cells),
    bad_input: if worst.warnings.is_empty() {
      bad_input.find(formula, parts, precision)
    } else {
      none
    },
    pieces: parts,
  }
}

fn whole_range(cells: [Cell]) -> Range? {
  var whole = try cells[0].range
  for cell in cells {
    range = try cell.range
    whole = Range { low: min(whole.low, range.low), high: max(whole.high, range.high) }
  }

  whole
}

fn relative_bound(cells: [Cell]) -> F64? {
  var largest = 0.0
  for cell in cells {
    if not cell.relative_bound.is_finite() { return none }
    largest = max(largest, cell.relative_bound)
  }

  largest
}

// Lists them in the order of calculation. Their nodes tell them apart, since comparing two parts
// takes as long as the parts are.
fn distinct_warnings(cells: [Cell]) -> List<Warning> {
  var found = Map<(Int, Int), Warning>()
  for cell in cells {
    for at, warning in cell.piece.warnings {
      found[(cell.warning_nodes[at], Int(warning.hazard))] = warning
    }
  }

  found.entry_list().sorted_by(entry => entry.key).map(entry => entry.value)
}
