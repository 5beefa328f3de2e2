// Divides a formula's error bound among the roundings that make it up.

import ./error { Error, Measure, Shares, no_shares }
import ./formula { Formula }
import ./graph { Graph, Id, Node }

// This share of the bound, from 0 to 1, comes from rounding the last operation of `part`, or from
// rounding `part` itself if it's an input or a constant. It covers every place where the part
// occurs.
pub data Blame { part: Formula, share: F64 }

// How much of the root's bound passes through each of each node's bounds.
type ShareTable = SideTable<Id, Shares>

pub spec fn is_ranked(blame: [Blame]) -> Bool {
  (every culprit in blame { 0.0 < culprit.share <= 1.0 })
    and every i in 1..blame.size { blame[i - 1].share >= blame[i].share }
}

// A bound that's zero or infinite has no blame, and any other is shared out in full.
pub spec fn accounts_for(blame: [Blame], bound: F64) -> Bool {
  if 0.0 < bound < F64.infinity() {
    not blame.is_empty() and adds_up(blame)
  } else {
    blame.is_empty()
  }
}

// Each node costs the total a few parts in 10^16, so this leaves room for a billion of them.
fn adds_up(blame: [Blame]) -> Bool { 0.999999 <= blame.sum(culprit => culprit.share) <= 1.000001 }

// Lists the roundings that have a share of the root's bound, with the largest first.
pub fn rank(graph: Graph, root: Id) -> List<Blame> {
  claim is_ranked(result), accounts_for(result, graph.estimate(root).error())

  if not 0.0 < graph.estimate(root).error() < F64.infinity() { return [] }

  // Each node's share is passed down to its operands, which come before it in the graph.
  var shares = ShareTable.filled(graph.entries, no_shares), blame = List<Blame>()
  shares[root][Int(Measure.absolute)] = 1.0
  for id: Id, entry in reverse graph.entries {
    :bounded(bounds) = entry.estimate else panic("a bounded root has bounded parts")
    [absolute_share, ratio_share, floor_share] = shares[id]
    var share = pass_down(edit shares, entry.node, bounds.error, absolute_share)
    if bounds.relative is some(relative) {
      share += pass_down(edit shares, entry.node, relative.ratio, ratio_share)
      share += pass_down(edit shares, entry.node, relative.floor, floor_share)
    }

    if share > 0.0 {
      blame.push(Blame { part: entry.formula.value, share: min(share, 1.0) })
    }
  }

  // Ties stay in the order in which a program would reach them.
  blame.reverse()
  blame.sort_by(culprit => -culprit.share)
  if not adds_up(blame) { panic("each error's shares add up to 1, so the blame's do") }
  blame
}

// Gives a node's operands their parts of a share, and returns the part that's the node's own.
fn pass_down(edit shares: ShareTable, node: Node, error: Error, share: F64) -> F64 {
  match node {
    :number(_) | :input(_) => {}
    :negation(operand) | :square_root(operand) =>
      give(edit shares[operand], error.left_shares, share)
    :binary(_, left, right) => {
      give(edit shares[left], error.left_shares, share)
      give(edit shares[right], error.right_shares, share)
    }
  }

  share * error.own_share
}

fn give(edit operand: Shares, parts: Shares, share: F64) {
  for at, part in parts { operand[at] += share * part }
}
