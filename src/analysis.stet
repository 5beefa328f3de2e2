// The report on a formula: its range, its error bound, what's to blame and what may go wrong.

import ./blame { Blame }
import ./estimate { Hazard }
import ./formula { Formula }
import ./graph { Graph, has_hazard }
import ./inputs { Input, are_acceptable }
import ./precision { Precision }
import ./program { is_safe }
import ./range { Range }
import ./summary

pub data Analysis {
  // Holds the formula's true value. It's none if that may be undefined.
  range: Range?,
  // The most that the computed value can differ from the true one. It's infinite if there's a
  // warning.
  error_bound: F64,
  // Where the bound comes from, with the largest share first. It's empty if the bound is 0 or
  // infinite.
  blame: List<Blame>,
  warnings: List<Warning>,
}

// The bound is finite if there's no warning, and infinite if there's one.
pub spec fn Analysis.has_bound_or_warning(self) -> Bool {
  if @warnings.is_empty() { @error_bound.is_finite() } else { @error_bound == F64.infinity() }
}

// A few lines for people to read, with three digits to a number. The range and the bound are
// rounded outward, so they still hold.
pub fn Analysis.summary(self) -> Text {
  claim result.ends_with(summary.lines_for(@warnings))

  summary.write(@range, @error_bound, @blame, @warnings)
}

// The hazard may arise in the last operation of `part`.
pub data Warning { hazard: Hazard, part: Formula }

pub Warning is Shown {
  fn text(self) -> Text { "possible {@hazard.description} in {@part}" }
}

pub fn analyze(formula: Formula, inputs: [Input], precision: Precision) -> Analysis {
  claim succeeds == are_acceptable(formula, inputs, precision)
  claim if succeeds {
    blame.is_ranked(result.blame) and blame.accounts_for(result.blame, result.error_bound)
  }

  claim if succeeds { result.has_bound_or_warning() }
  claim if succeeds and result.warnings.is_empty() { is_safe(formula, inputs, precision) }

  (graph, root) = Graph.of(formula, inputs, precision)
  estimate = graph.estimate(root)
  Analysis {
    range: estimate.exact(),
    error_bound: estimate.error(),
    blame: blame.rank(graph, root),
    warnings: warnings_in(graph).map(found => found.warning),
  }
}

// A warning, and the position in the graph where it arises. That's the same for any ranges.
pub data NodeWarning { node: Int, warning: Warning }

pub fn warnings_in(graph: Graph) -> List<NodeWarning> {
  claim result.is_empty() == not has_hazard(graph.entries)

  var found = List<NodeWarning>()
  for node, entry in graph.entries {
    :unbounded(_, some(hazard)) = entry.estimate else continue
    found.push(NodeWarning { node, warning: Warning { hazard, part: entry.formula.value } })
  }

  found
}
