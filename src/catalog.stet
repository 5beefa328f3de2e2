// The algebraic rewrites. Each gives the same real value as the node that it replaces, wherever
// both are defined. The search makes sure that they're defined.

import ./chain { Chain, Link }
import ./graph { Graph, Id }
import ./range { Range }

// Returns other ways to write a node, whether or not they're better.
pub fn rewrites(edit graph: Graph, id: Id) -> List<Id> {
  match graph.node(id) {
    :number(_) | :input(_) => []
    :square_root(operand) => if root_of_square(edit graph, operand) is some(root) {
      [root]
    } else {
      []
    }
    :negation(_) | :binary(:add | :subtract, _, _) => rewrite_chain(edit graph, :sum, id)
    :binary(:multiply | :divide, _, _) => rewrite_chain(edit graph, :product, id)
  }
}

fn rewrite_chain(edit graph: Graph, chain: Chain, id: Id) -> List<Id> {
  links = chain.split(edit graph, Link { id })
  var found: List<Id> = [chain.join(edit graph, links)]
  if chain is :sum {
    smallest_first = links.sorted_by(link => largest_magnitude(graph, link.id))
    found.push(chain.join(edit graph, smallest_first))
  }

  // Any two links can be combined before the others.
  for i, a in links {
    for j in i + 1..links.size {
      b = links[j]
      others = links[..i] + links[i + 1..j] + links[j + 1..]
      pair = Link { id: chain.join(edit graph, [a, b]) }
      rest = Link { id: chain.join(edit graph, others) }
      found.push(chain.join(edit graph, [pair] + others))
      found.push(chain.join(edit graph, [pair, rest]))
      for merged in rewrite_pair(edit graph, chain, a, b) {
        found.push(chain.join(edit graph, [Link { id: merged }] + others[..]))
      }
    }
  }

  found
}

fn rewrite_pair(edit graph: Graph, chain: Chain, a: Link, b: Link) -> List<Id> {
  attempts: List<Id?> = match chain {
    :sum => [
      conjugate(edit graph, a, b),
      difference_of_squares(edit graph, a, b),
      common_factor(edit graph, a, b),
      common_denominator(edit graph, a, b),
    ]
    :product => [
      merge_roots(edit graph, a, b),
      distribute(edit graph, a, b),
      distribute(edit graph, b, a),
    ]
  }

  attempts.filter_map(attempt => attempt)
}

// √p - q = (p - q²) / (√p + q). In general, a + b = (a² - b²) / (a - b).
fn conjugate(edit graph: Graph, a: Link, b: Link) -> Id? {
  if not [a, b].any(term => graph.node(term.id) is :square_root(_)) { return none }
  a_squared = Link { id: square(edit graph, a.id) }
  b_squared = Link { id: square(edit graph, b.id), is_inverted: true }
  numerator = Chain.sum.flatten(edit graph, [a_squared, b_squared])
  denominator = Chain.sum.join(edit graph, [a, b.inverted_if(true)])

  // Nothing may cancel here, since the search has to see the new divisor to know that it isn't
  // zero.
  graph.add(:binary(:divide, numerator, denominator))
}

// p² - q² = (p - q)(p + q)
fn difference_of_squares(edit graph: Graph, a: Link, b: Link) -> Id? {
  if a.is_inverted == b.is_inverted { return none }
  p = Link { id: try base_of_square(edit graph, if a.is_inverted { b.id } else { a.id }) }
  q = Link { id: try base_of_square(edit graph, if a.is_inverted { a.id } else { b.id }) }
  difference = Link { id: Chain.sum.flatten(edit graph, [p, q.inverted_if(true)]) }
  sum = Link { id: Chain.sum.flatten(edit graph, [p, q]) }
  Chain.product.join(edit graph, [difference, sum])
}

// pc + qc = (p + q)c, and likewise for a common divisor.
fn common_factor(edit graph: Graph, a: Link, b: Link) -> Id? {
  var only_a = List<Link>(), common = List<Link>()
  var only_b = Chain.product.split(edit graph, Link { id: b.id })
  for factor in Chain.product.split(edit graph, Link { id: a.id }) {
    if only_b.find(factor) is some(at) {
      common.push(only_b.remove(at))
    } else {
      only_a.push(factor)
    }
  }

  if common.is_empty() { return none }
  sum = sum_of_products(edit graph, a, only_a, b, only_b)
  Chain.product.join(edit graph, [sum] + common)
}

// p/c + q/d = (pd + qc) / (cd)
fn common_denominator(edit graph: Graph, a: Link, b: Link) -> Id? {
  a_factors = Chain.product.split(edit graph, Link { id: a.id })
  b_factors = Chain.product.split(edit graph, Link { id: b.id })
  divisors = (a_factors + b_factors).filter(factor => factor.is_inverted)
  if divisors.is_empty() { return none }
  multipliers = divisors.map(divisor => divisor.inverted_if(true))
  numerator = sum_of_products(edit graph, a, a_factors + multipliers, b, b_factors + multipliers)
  Chain.product.join(edit graph, [numerator] + divisors)
}

// (p + q)c = pc + qc, and likewise when c is a divisor.
fn distribute(edit graph: Graph, sum: Link, factor: Link) -> Id? {
  if sum.is_inverted { return none }
  :binary(operator, left, right) = graph.node(sum.id) else return none
  if operator is not :add | :subtract { return none }
  p = Link { id: left }
  q = Link { id: right, is_inverted: operator is :subtract }
  sum_of_products(edit graph, p, [p, factor], q, [Link { id: right }, factor]).id
}

// √p √p = p, √p √q = √(pq) and √p / √q = √(p/q)
fn merge_roots(edit graph: Graph, a: Link, b: Link) -> Id? {
  (:square_root(p), :square_root(q)) = (graph.node(a.id), graph.node(b.id)) else return none
  if a == b { return Chain.product.join(edit graph, [Link { ..a, id: p }]) }
  radicand = Chain.product.flatten(edit graph, [Link { ..a, id: p }, Link { ..b, id: q }])
  graph.add(:square_root(radicand))
}

// √(p²) = p if p is never negative, and -p if it's never positive.
fn root_of_square(edit graph: Graph, radicand: Id) -> Id? {
  base = try base_of_square(edit graph, radicand)
  range = try graph.estimate(base).exact()
  if range.low >= 0.0 {
    base
  } else if range.high <= 0.0 {
    graph.add(:negation(base))
  } else {
    none
  }
}

// Adds two products, which take their signs from the terms `a` and `b`.
fn sum_of_products(
  edit graph: Graph,
  a: Link,
  a_factors: [Link],
  b: Link,
  b_factors: [Link],
) -> Link {
  first = Link { ..a, id: Chain.product.join(edit graph, a_factors) }
  second = Link { ..b, id: Chain.product.join(edit graph, b_factors) }
  Link { id: Chain.sum.flatten(edit graph, [first, second]) }
}

fn square(edit graph: Graph, id: Id) -> Id {
  if graph.node(id) is :square_root(radicand) { return radicand }
  Chain.product.join(edit graph, [Link { id }, Link { id }])
}

// Returns p if the node is p * p, or is a number with an exact root p.
fn base_of_square(edit graph: Graph, id: Id) -> Id? {
  if graph.node(id) is :binary(:multiply, left, right) and left == right { return left }
  roots = try Range.point(try graph.as_number(id)).sqrt()
  graph.number(try roots.only())
}

fn largest_magnitude(graph: Graph, id: Id) -> F64 {
  graph.estimate(id).exact()?.largest_magnitude() else F64.infinity()
}
