// Divides a formula's error bound among the roundings that make it up.

import ./error { Error, Measure }
import ./formula { Formula }
import ./graph { Graph, Id, Node }

// This share of the bound, from 0 to 1, comes from rounding the last operation of `part`, or from
// rounding `part` itself if it's an input or a constant. It covers every place where the part
// occurs.
pub data Blame { part: Formula, share: F64 }

// How much of the root's bound passes through each node's bound of each Measure.
type Shares = SideTable<Id, [F64; 2]>

pub spec fn is_ranked(blame: [Blame]) -> Bool {
  (every culprit in blame { 0.0 < culprit.share <= 1.0 })
    and every i in 1..blame.size { blame[i - 1].share >= blame[i].share }
}

// Lists the roundings that have a share of the root's bound, with the largest first.
pub fn rank(graph: Graph, root: Id) -> List<Blame> {
  claim is_ranked(result)

  // Each node's share is passed down to its operands, which come before it in the graph.
  var shares = Shares.filled(graph.entries, [0.0, 0.0]), blame = List<Blame>()
  if graph.estimate(root) is :bounded(_) { shares[root][Int(Measure.absolute)] = 1.0 }
  for id: Id, entry in reverse graph.entries {
    :bounded(bounds) = entry.estimate else continue
    [absolute_share, relative_share] = shares[id]
    var share = pass_down(edit shares, entry.node, bounds.error, absolute_share)
    if bounds.relative is some(relative) {
      share += pass_down(edit shares, entry.node, relative.ratio, relative_share)
    }

    if share > 0.0 {
      blame.push(Blame { part: entry.formula.value, share: min(share, 1.0) })
    }
  }

  // Ties stay in the order in which a program would reach them.
  blame.reverse()
  blame.sort_by(culprit => -culprit.share)
  blame
}

// Gives a node's operands their parts of a share, and returns the part that's the node's own.
fn pass_down(edit shares: Shares, node: Node, error: Error, share: F64) -> F64 {
  source = Int(error.source)
  match node {
    :number(_) | :input(_) => {}
    :negation(operand) | :square_root(operand) =>
      shares[operand][source] += share * error.left_share
    :binary(_, left, right) => {
      shares[left][source] += share * error.left_share
      shares[right][source] += share * error.right_share
    }
  }

  share * error.own_share
}
