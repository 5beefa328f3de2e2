// Divides a formula's error bound among the roundings that make it up.

import ./formula { Formula }
import ./graph { Graph, Id }

// This share of the bound, from 0 to 1, comes from rounding the last operation of `part`, or from
// rounding `part` itself if it's an input or a constant. It covers every place where the part
// occurs.
pub data Blame { part: Formula, share: F64 }

// Lists the roundings that have a share of the root's bound, with the largest first.
pub fn rank(graph: Graph, root: Id) -> List<Blame> {
  claim every i in 1..result.size { not result[i - 1].share < result[i].share }

  // Each node's share is passed down to its operands, which come before it in the graph.
  var shares = SideTable<Id, F64>.filled(graph.entries, 0.0), blame = List<Blame>()
  if graph.estimate(root) is :bounded(_) { shares[root] = 1.0 }
  for id: Id, entry in reverse graph.entries {
    :bounded(bounds) = entry.estimate else continue
    error = bounds.error
    share = shares[id]
    match entry.node {
      :number(_) | :input(_) => {}
      :negation(operand) | :square_root(operand) => shares[operand] += share * error.left_share
      :binary(_, left, right) => {
        shares[left] += share * error.left_share
        shares[right] += share * error.right_share
      }
    }

    own_share = share * error.own_share
    if own_share > 0.0 {
      blame.push(Blame { part: entry.formula.value, share: min(own_share, 1.0) })
    }
  }

  // Ties stay in the order in which a program would reach them.
  blame.reverse()
  blame.sort_by(culprit => -culprit.share)
  blame
}
