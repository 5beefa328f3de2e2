// Divides a formula's error bound among the roundings that make it up.

import ./error { Error, Shares, no_shares }
import ./formula { Formula }
import ./graph { Graph, Id, Node }

// This share of the bound, from 0 to 1, comes from rounding the last operation of `part`, or from
// rounding `part` itself if it's an input or a constant. It covers every place where the part
// occurs.
pub data Blame { part: Formula, share: F64 }

// The share of the root's bound that passes through a node, and the part of that which comes from
// the node's own rounding.
pub data Portion { whole: F64 = 0.0, own: F64 = 0.0 }

// How much of the root's bound passes through each of each node's bounds.
type ShareTable = SideTable<Id, Shares>

pub spec fn is_ranked(blame: [Blame]) -> Bool {
  (every culprit in blame { 0.0 < culprit.share <= 1.0 })
    and every i in 1..blame.size { blame[i - 1].share >= blame[i].share }
}

// A bound that's zero or infinite has no blame, and any other is shared out in full.
pub spec fn accounts_for(blame: [Blame], bound: F64) -> Bool {
  if 0.0 < bound < F64.infinity() {
    not blame.is_empty() and adds_up(blame)
  } else {
    blame.is_empty()
  }
}

// Each node costs the total a few parts in 10^16, so this leaves room for a billion of them.
fn adds_up(blame: [Blame]) -> Bool { 0.999999 <= blame.sum(culprit => culprit.share) <= 1.000001 }

// Lists the roundings that have a share of the root's bound, with the largest first.
pub fn rank(graph: Graph, root: Id) -> List<Blame> {
  claim is_ranked(result), accounts_for(result, graph.estimate(root).error())

  if not 0.0 < graph.estimate(root).error() < F64.infinity() { return [] }

  portions = apportion(graph, root)
  var blame = List<Blame>()
  for id: Id, entry in graph.entries {
    share = portions[id].own
    if share > 0.0 {
      blame.push(Blame { part: entry.formula.value, share: min(share, 1.0) })
    }
  }

  // Ties stay in the order in which a program would reach them.
  blame.sort_by(culprit => -culprit.share)
  if not adds_up(blame) { panic("each error's shares add up to 1, so the blame's do") }
  blame
}

// Finds each node's portion of the root's bound. They're all zero if that's zero or infinite.
pub fn apportion(graph: Graph, root: Id) -> SideTable<Id, Portion> {
  var portions = SideTable<Id, Portion>.filled(graph.entries, Portion {})
  if not 0.0 < graph.estimate(root).error() < F64.infinity() { return portions }

  // Each node's share is passed down to its operands, which come before it in the graph.
  var shares = ShareTable.filled(graph.entries, no_shares)
  shares[root].of(:absolute) = 1.0
  for id: Id, entry in reverse graph.entries {
    :bounded(bounds) = entry.estimate else panic("a bounded root has bounded parts")
    reached = shares[id]
    var own = pass_down(edit shares, entry.node, bounds.error, reached.of(:absolute))
    if bounds.relative is some(relative) {
      own += pass_down(edit shares, entry.node, relative.ratio, reached.of(:ratio))
      own += pass_down(edit shares, entry.node, relative.floor, reached.of(:floor))
    }

    if bounds.under_root is some(under_root) {
      own += pass_down(edit shares, entry.node, under_root.error, reached.of(:under_root))
    }

    portions[id] = Portion { whole: reached.sum(), own }
  }

  portions
}

// Gives a node's operands their parts of a share, and returns the part that's the node's own.
fn pass_down(edit shares: ShareTable, node: Node, error: Error, share: F64) -> F64 {
  if share == 0.0 { return 0.0 }
  match node {
    :number(_) | :input(_) => {}
    :negation(operand) | :square_root(operand) => shares[operand].add(error.left_shares, share)
    :binary(_, left, right) => {
      shares[left].add(error.left_shares, share)
      shares[right].add(error.right_shares, share)
    }
  }

  share * error.own_share
}
