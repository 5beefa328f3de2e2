// Looks for the version of a formula that has the smallest error bound, from the leaves up.
//
// A rewrite only replaces a part when the ranges show that both are defined for all inputs, so the
// two are equal there. That's why x / x doesn't become 1 if x may be zero.

import ./analysis { Analysis, analyze }
import ./catalog
import ./close { CloseAnalysis, analyze_closely }
import ./formula { Formula }
import ./graph { Graph, Id }
import ./inputs { Input, are_acceptable }
import ./precision { Precision }

pub data Rewrite { formula: Formula, analysis: Analysis }
pub data CloseRewrite { formula: Formula, analysis: CloseAnalysis }

// At each node, the search rewrites this many versions at most, and stops sooner if `patience` of
// them in a row lead to nothing better.
const max_rounds = 16
const patience = 3

// Some rewrites repeat an operand, so without a limit, nesting them could grow a formula
// exponentially.
const max_growth = 4

pub fn improve(formula: Formula, inputs: [Input], precision: Precision) -> Rewrite? {
  claim succeeds == are_acceptable(formula, inputs, precision)

  // The search only proposes. What decides is the same analysis that a caller would get.
  candidate = propose(formula, inputs, precision)
  analysis = analyze(candidate, inputs, precision)
  original = analyze(formula, inputs, precision)
  if analysis.error_bound < original.error_bound {
    Rewrite { formula: candidate, analysis }
  } else {
    none
  }
}

// This proposes the same version as `improve`, and lets the close bounds decide. It searches over
// the whole ranges, since a rewrite that's equal in one piece needn't be in another.
pub fn improve_closely(
  formula: Formula,
  inputs: [Input],
  precision: Precision,
  max_pieces: Int,
) -> CloseRewrite? {
  claim succeeds == (max_pieces >= 1 and are_acceptable(formula, inputs, precision))

  original = analyze_closely(formula, inputs, precision, max_pieces)
  candidate = propose(formula, inputs, precision)
  analysis = analyze_closely(candidate, inputs, precision, max_pieces)
  if analysis.error_bound < original.error_bound {
    CloseRewrite { formula: candidate, analysis }
  } else {
    none
  }
}

// Returns the best version found, which may be the formula itself.
fn propose(formula: Formula, inputs: [Input], precision: Precision) -> Formula {
  claim succeeds == are_acceptable(formula, inputs, precision)

  var (graph, root) = Graph.of(formula, inputs, precision)
  best = best_version(edit graph, root)
  graph.formula(best)
}

fn best_version(edit graph: Graph, root: Id) -> Id {
  // This has the best version of each original node, at that node's position.
  var best = List<Id>()
  for position in 0..=Int(root) {
    original = Id.at(graph.entries, position)
    count = graph.entries.size
    rebuilt = graph.add(graph.node(original).with_operands(operand => best[Int(operand)]))

    // The original is kept in play, since improving an operand can hide a pattern that includes it.
    winner = explore(edit graph, original, rebuilt)
    best.push(graph.prune(count, winner))
  }

  best[Int(root)]
}

// Rewrites the original, and from then on the cheapest version that hasn't been tried.
fn explore(edit graph: Graph, original: Id, rebuilt: Id) -> Id {
  max_size = graph.size(original) * max_growth
  var seen = Set.of([original, rebuilt])
  var untried = seen.keys().filter(id => is_defined(graph, id))

  // If both may be undefined, so may the root, and only a close analysis can give it a bound. That
  // can gain from the improved operands.
  if untried.is_empty() { return rebuilt }

  var best = if cost(graph, rebuilt) < cost(graph, original) { rebuilt } else { original }
  var fruitless_rounds = 0
  for round in 0..max_rounds {
    if fruitless_rounds == patience { break }
    cheapest = untried.find_min_by(id => cost(graph, id)) else break
    version = untried.remove(if round == 0 { 0 } else { cheapest })
    fruitless_rounds += 1
    for id in catalog.rewrites(edit graph, version) {
      if seen.has(id) or not is_defined(graph, id) or graph.size(id) > max_size { continue }
      seen.add(id)
      untried.push(id)
      if cost(graph, id) < cost(graph, best) {
        best = id
        fruitless_rounds = 0
      }
    }
  }

  best
}

fn is_defined(graph: Graph, id: Id) -> Bool { graph.estimate(id).exact() is not none }

fn cost(graph: Graph, id: Id) -> (F64, Int) { (graph.estimate(id).error(), graph.size(id)) }
