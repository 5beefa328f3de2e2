// The algebraic rewrites. Each gives the same real value as the node that it replaces, wherever
// both are defined. The search makes sure that they're defined.

import ./chain { Chain, Link }
import ./graph { Graph, Id }

// Returns other ways to write a node, whether or not they're better.
pub fn rewrites(edit graph: Graph, id: Id) -> List<Id> {
  match graph.node(id) {
    :number(_) | :input(_) | :negation(_) | :square_root(_) => []
    :binary(:add | :subtract, _, _) => rewrite_chain(edit graph, :sum, id)
    :binary(:multiply | :divide, _, _) => rewrite_chain(edit graph, :product, id)
  }
}

fn rewrite_chain(edit graph: Graph, chain: Chain, id: Id) -> List<Id> {
  links = chain.split(edit graph, Link { id })
  var found: List<Id> = [chain.join(edit graph, links)]
  if chain is :sum {
    smallest_first = links.sorted_by(link => largest_magnitude(graph, link.id))
    found.push(chain.join(edit graph, smallest_first))
  }

  // Any two links can be combined before the others.
  for i, a in links {
    for j in i + 1..links.size {
      b = links[j]
      others = links[..i] + links[i + 1..j] + links[j + 1..]
      pair = Link { id: chain.join(edit graph, [a, b]) }
      rest = Link { id: chain.join(edit graph, others) }
      found.push(chain.join(edit graph, [pair] + others))
      found.push(chain.join(edit graph, [pair, rest]))
    }
  }

  found
}

fn largest_magnitude(graph: Graph, id: Id) -> F64 {
  graph.estimate(id).exact()?.largest_magnitude() else F64.infinity()
}
