// Takes a sum apart into its terms, or a product into its factors, and puts them together again.

import ./formula { Operator }
import ./graph { Graph, Id }
import ./range { Range }

pub table Chain | operator: Operator | inverse: Operator | identity: F64 {
  sum           | :add               | :subtract         | 0.0
  product       | :multiply          | :divide           | 1.0
}

// A term or a factor. An inverted one is subtracted, or is a divisor.
pub data Link { id: Id, is_inverted: Bool = false }

pub fn Link.inverted_if(self, condition: Bool) -> Link {
  Link { ..self, is_inverted: @is_inverted != condition }
}

// A rewrite looks at this many operations of a chain, so that its work doesn't grow with the
// formula. The rest of a longer chain stays whole, as one link.
const reach = 7

// Returns links that make up `whole`, in their written order.
pub fn Chain.split(self, edit graph: Graph, whole: Link) -> List<Link> {
  var links: List<Link> = [whole], at = 0, opened = 0
  while at < links.size and opened < reach {
    // Going from the right opens the nearest operations of a chain that groups from the left.
    position = links.size - 1 - at
    if @open(edit graph, links[position]) is some(inner) {
      links = links[..position] + inner + links[position + 1..]
      opened += 1
    } else {
      at += 1
    }
  }

  links
}

fn Chain.open(self, edit graph: Graph, link: Link) -> List<Link>? {
  inner: List<Link> = match graph.node(link.id) {
    :binary(operator, left, right) if operator == @operator or operator == @inverse => [
      Link { id: left },
      Link { id: right, is_inverted: operator == @inverse },
    ]
    :negation(id) if self is :sum => [Link { id, is_inverted: true }]
    :negation(id) => [Link { id: graph.number(-1.0) }, Link { id }]
    else => return none
  }

  inner.map(part => part.inverted_if(link.is_inverted))
}

// Combines links from left to right, after canceling opposites and merging constants.
pub fn Chain.join(self, edit graph: Graph, links: [Link]) -> Id {
  var constant = @identity, others = List<Link>()
  for link in without_opposites(links) {
    if @merged(graph, constant, link) is some(merged) {
      constant = merged
    } else {
      others.push(link)
    }
  }

  if others.is_empty() or (self is :product and constant == 0.0) { return graph.number(constant) }
  if constant == @identity { return @link_up(edit graph, others) }
  if self is :sum {
    others.push(Link { id: graph.number(constant.abs()), is_inverted: constant < 0.0 })
  } else {
    others.insert(0, Link { id: graph.number(constant) })
  }

  if self is :product and constant == -1.0 and others[1..].any(link => not link.is_inverted) {
    positive = @link_up(edit graph, others[1..])
    return graph.add(:negation(positive))
  }

  @link_up(edit graph, others)
}

// Joins links after splitting each of them, so that their parts can cancel.
pub fn Chain.flatten(self, edit graph: Graph, links: [Link]) -> Id {
  parts = links.flat_map(link => @split(edit graph, link))
  @join(edit graph, parts)
}

fn without_opposites(links: [Link]) -> List<Link> {
  var kept = List<Link>()
  for link in links {
    if kept.find(link.inverted_if(true)) is some(at) {
      _ = kept.remove(at)
    } else {
      kept.push(link)
    }
  }

  kept
}

// Returns none unless the link is a number and the result is exactly an F64, since a rounded
// constant would change the formula's value.
fn Chain.merged(self, graph: Graph, constant: F64, link: Link) -> F64? {
  so_far = Range.point(constant)
  number = Range.point(try graph.as_number(link.id))
  match (self, link.is_inverted) {
    (:sum, false) => so_far.plus(number).only()
    (:sum, true) => so_far.plus(number.negated()).only()
    (:product, false) => so_far.times(number).only()
    (:product, true) => (try so_far.over(number)).only()
  }
}

fn Chain.link_up(self, edit graph: Graph, links: [Link]) -> Id {
  require not links.is_empty()

  first = links.find_where(link => not link.is_inverted) else 0
  var whole = links[first].id
  if links[first].is_inverted {
    whole = match self {
      :sum => graph.add(:negation(whole))
      :product => graph.add(:binary(:divide, graph.number(1.0), whole))
    }
  }

  for at, link in links {
    if at == first { continue }
    whole = graph.add(:binary(if link.is_inverted { @inverse } else { @operator }, whole, link.id))
  }

  whole
}
