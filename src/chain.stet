// Takes a sum apart into its terms, or a product into its factors, and puts them together again.

import ./formula { Formula, Operator }
import ./graph { Entry, Graph, Id }
import ./range { Range }

pub table Chain | operator: Operator | inverse: Operator | identity: F64 {
  sum           | :add               | :subtract         | 0.0
  product       | :multiply          | :divide           | 1.0
}

// A term or a factor. An inverted one is subtracted, or is a divisor.
pub data Link { id: Id, is_inverted: Bool = false }

pub fn Link.inverted_if(self, condition: Bool) -> Link {
  Link { ..self, is_inverted: @is_inverted != condition }
}

// How many times a formula has this term or factor, less the times that it has it inverted. This
// leaves out constants, and so a product's sign.
pub spec fn Chain.count(self, formula: Formula, term: Formula) -> Int {
  match formula {
    :number(_) => 0
    :negation(operand) if self is :sum => -@count(operand.value, term)
    :negation(operand) => @count(operand.value, term)
    :binary(operator, left, right) if operator == @operator =>
      @count(left.value, term) + @count(right.value, term)
    :binary(operator, left, right) if operator == @inverse =>
      @count(left.value, term) - @count(right.value, term)
    else => if identical(formula, term) { 1 } else { 0 }
  }
}

pub spec fn Chain.count_in(self, entries: [Entry], link: Link, term: Formula) -> Int {
  entry = entries.get(Int(link.id)) else return 0
  if link.is_inverted {
    -@count(entry.formula.value, term)
  } else {
    @count(entry.formula.value, term)
  }
}

pub spec fn Chain.total(self, entries: [Entry], links: [Link], term: Formula) -> Int {
  links.sum(link => @count_in(entries, link, term))
}

pub spec fn are_in(entries: [Entry], links: [Link]) -> Bool {
  every link in links { Int(link.id) < entries.size }
}

// A rewrite looks at this many operations of a chain, so that its work doesn't grow with the
// formula. The rest of a longer chain stays whole, as one link.
const reach = 7

// Returns links that make up `whole`, in their written order.
pub fn Chain.split(self, edit graph: Graph, whole: Link) -> List<Link> {
  claim graph.extends(old graph.entries)
  claim if are_in(old graph.entries, [whole]) {
    are_in(graph.entries, result) and every term: Formula {
      @total(graph.entries, result, term) == @count_in(old graph.entries, whole, term)
    }
  }

  var links: List<Link> = [whole], at = 0, opened = 0
  while at < links.size and opened < reach {
    invariant if are_in(old graph.entries, [whole]) {
      are_in(graph.entries, links) and every term: Formula {
        @total(graph.entries, links, term) == @count_in(old graph.entries, whole, term)
      }
    }

    // Going from the right opens the nearest operations of a chain that groups from the left.
    position = links.size - 1 - at
    if @open(edit graph, links[position]) is some(inner) {
      links = links[..position] + inner + links[position + 1..]
      opened += 1
    } else {
      at += 1
    }
  }

  links
}

fn Chain.open(self, edit graph: Graph, link: Link) -> List<Link>? {
  claim graph.extends(old graph.entries)
  claim if result is some(parts) {
    are_in(graph.entries, parts) and every term: Formula {
      @total(graph.entries, parts, term) == @count_in(old graph.entries, link, term)
    }
  }

  inner: List<Link> = match graph.node(link.id) {
    :binary(operator, left, right) if operator == @operator or operator == @inverse => [
      Link { id: left },
      Link { id: right, is_inverted: operator == @inverse },
    ]
    :negation(id) if self is :sum => [Link { id, is_inverted: true }]
    :negation(id) => [Link { id: graph.number(-1.0) }, Link { id }]
    else => return none
  }

  inner.map(part => part.inverted_if(link.is_inverted))
}

// Combines links from left to right, after canceling opposites and merging constants. No other
// term or factor is lost, repeated or inverted, unless a product comes to zero.
pub fn Chain.join(self, edit graph: Graph, links: [Link]) -> Id {
  claim graph.extends(old graph.entries)
  claim if are_in(old graph.entries, links) {
    Int(result) < graph.entries.size
      and (self is :product and graph.entries[result].formula.value == :number(0.0)
        or every term: Formula {
          @count(graph.entries[result].formula.value, term)
            == @total(old graph.entries, links, term)
        })
  }

  var constant = @identity, others = List<Link>()
  kept = without_opposites(links)
  for done, link in kept {
    invariant every term: Formula {
      @total(graph.entries, others, term) == @total(graph.entries, kept[..done], term)
    }

    if @merged(graph, constant, link) is some(merged) {
      constant = merged
    } else {
      others.push(link)
    }
  }

  if others.is_empty() or (self is :product and constant == 0.0) { return graph.number(constant) }
  if constant == @identity { return @link_up(edit graph, others) }
  spec terms = others
  if self is :sum {
    others.push(Link { id: graph.number(constant.abs()), is_inverted: constant < 0.0 })
  } else {
    others.insert(0, Link { id: graph.number(constant) })
  }

  proof if are_in(old graph.entries, links) {
    totals_stay(self, old graph.entries, graph, terms)
    prove every term: Formula {
      @total(graph.entries, others, term) == @total(old graph.entries, links, term)
    }
  }

  if self is :product and constant == -1.0 and others[1..].any(link => not link.is_inverted) {
    positive = @link_up(edit graph, others[1..])
    return graph.add(:negation(positive))
  }

  @link_up(edit graph, others)
}

// Joins links after splitting each of them, so that their parts can cancel.
pub fn Chain.flatten(self, edit graph: Graph, links: [Link]) -> Id {
  parts = links.flat_map(link => @split(edit graph, link))
  @join(edit graph, parts)
}

fn without_opposites(links: [Link]) -> List<Link> {
  claim every link in result { links.has(link) }
  claim every chain: Chain, entries: [Entry], term: Formula {
    chain.total(entries, result, term) == chain.total(entries, links, term)
  }

  var kept = List<Link>()
  for done, link in links {
    invariant every chain: Chain, entries: [Entry], term: Formula {
      chain.total(entries, kept, term) == chain.total(entries, links[..done], term)
    }

    if kept.find(link.inverted_if(true)) is some(at) {
      _ = kept.remove(at)
    } else {
      kept.push(link)
    }
  }

  kept
}

// Returns none unless the link is a number and the result is exactly an F64, since a rounded
// constant would change the formula's value.
fn Chain.merged(self, graph: Graph, constant: F64, link: Link) -> F64? {
  so_far = Range.point(constant)
  number = Range.point(try graph.as_number(link.id))
  match (self, link.is_inverted) {
    (:sum, false) => so_far.plus(number).only()
    (:sum, true) => so_far.plus(number.negated()).only()
    (:product, false) => so_far.times(number).only()
    (:product, true) => (try so_far.over(number)).only()
  }
}

fn Chain.link_up(self, edit graph: Graph, links: [Link]) -> Id {
  require not links.is_empty()

  claim graph.extends(old graph.entries)
  claim if are_in(old graph.entries, links) {
    Int(result) < graph.entries.size and every term: Formula {
      @count(graph.entries[result].formula.value, term) == @total(old graph.entries, links, term)
    }
  }

  first = links.find_where(link => not link.is_inverted) else 0
  var whole = links[first].id
  if links[first].is_inverted {
    whole = match self {
      :sum => graph.add(:negation(whole))
      :product => graph.add(:binary(:divide, graph.number(1.0), whole))
    }
  }

  for at, link in links {
    invariant if are_in(old graph.entries, links) {
      Int(whole) < graph.entries.size and every term: Formula {
        @count(graph.entries[whole].formula.value, term)
          == @total(old graph.entries, links[..at], term)
            + if at <= first { @count_in(old graph.entries, links[first], term) } else { 0 }
      }
    }

    if at == first { continue }
    whole = graph.add(:binary(if link.is_inverted { @inverse } else { @operator }, whole, link.id))
  }

  whole
}

// Adding nodes to a graph doesn't change what its links stand for.
proof fn totals_stay(chain: Chain, before: [Entry], graph: Graph, links: [Link]) {
  require graph.extends(before), are_in(before, links)

  claim every term: Formula {
    chain.total(graph.entries, links, term) == chain.total(before, links, term)
  }
}
