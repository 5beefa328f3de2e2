// A formula as a list of nodes, each with its estimate. Equal parts of the formula share one node,
// since a program gets the same float for each of them.

part proofs/graph

import ./estimate { Estimate }
import ./formula { Formula, Operator }
import ./inputs { Input, Refusal }
import ./precision { Precision }
import ./program { Point, float_at, is_safe, is_within }
import ./range { Range }

pub type Id = index of Graph.entries

pub type Node =
  | number(u64)  // These are an F64's bits, so that a node can be a key.
  | input(Text)
  | negation(Id)
  | square_root(Id)
  | binary(Operator, Id, Id)

pub fn Node.with_operands(self, replacement: fn(Id) -> Id) -> Node {
  match self {
    :number(_) | :input(_) => self
    :negation(operand) => :negation(replacement(operand))
    :square_root(operand) => :square_root(replacement(operand))
    :binary(operator, left, right) => :binary(operator, replacement(left), replacement(right))
  }
}

// `size` counts the formula's nodes as a tree, with every repetition.
pub data Entry { node: Node, formula: Frozen<Formula>, size: Int, estimate: Estimate }

// A node always comes after its operands.
pub type Graph {
  precision: Precision,
  pub readonly inputs: Map<Text, Input>,
  pub readonly entries: List<Entry> = [],
  ids: Map<Node, Id> = Map(),
}
  claim every node, id in @ids { Int(id) < @entries.size and @entries[id].node == node }
  claim every at, entry in @entries { entry.follows(@entries[..at]) }
  claim every entry in @entries { has_known_leaves(entry.formula.value, @inputs) }
  claim every entry in @entries { entry.predicts_every_point(@inputs, @precision) }

pub spec fn has_known_leaves(formula: Formula, ranges: Map<Text, Input>) -> Bool {
  every part in formula.subtrees() {
    (if part is :number(value) { value.is_finite() })
      and (if part is :input(name) { ranges.has(name) })
  }
}

// Whether the graph still has these entries, under the same ids.
pub spec fn Graph.extends(self, before: [Entry]) -> Bool {
  before.size <= @entries.size and every at, entry in before { identical(@entries[at], entry) }
}

// Whether any node has an overflow, a zero divisor or a negative root of its own.
pub spec fn has_hazard(entries: [Entry]) -> Bool {
  any entry in entries { entry.estimate is :unbounded(_, some(_)) }
}

// Returns the graph of a formula, and its root.
pub fn Graph.of(formula: Formula, given: [Input], precision: Precision) -> (Graph, Id) {
  claim succeeds == inputs.are_acceptable(formula, given, precision)
  claim if succeeds {
    every name: Text {
      result.0.inputs.has(name) == any input in given { input.name == name }
    }
  }

  claim if succeeds and result is (graph, root) {
    Int(root) < graph.entries.size
      and identical(graph.entries[root].formula.value, formula)
      and graph.entries[root].estimate.error().is_finite() == not has_hazard(graph.entries)
  }

  claim if succeeds and not has_hazard(result.0.entries) { is_safe(formula, given, precision) }

  var graph = Graph { precision, inputs: inputs.by_name(given, precision) }
  var operands = List<Id>()
  for at, part in formula.parts() {
    invariant every id in operands { Int(id) < graph.entries.size }
    invariant identical(formulas_at(graph.entries, operands), stack_after(formula.subtrees()[..at]))
    invariant if has_hazard(graph.entries) {
      any id in operands { graph.entries[id].estimate is :unbounded(_, _) }
    }

    node: Node = match part {
      :number(value) if value.is_finite() => :number(value.bits())
      :number(_) => fail Refusal.invalid_number
      :input(name) if graph.inputs.has(name) => :input(name)
      :input(name) => fail Refusal.missing_input(name)
      :negation(_) => :negation(pop(edit operands))
      :square_root(_) => :square_root(pop(edit operands))
      :binary(operator, _, _) => {
        right = pop(edit operands)
        :binary(operator, pop(edit operands), right)
      }
    }

    operands.push(graph.add(node))
  }

  // Only the root is left, so any hazard has reached it.
  prove operands.size == 1 by { subtrees_rebuild(formula, []) }
  root = pop(edit operands)
  proof unbounded_has_hazard(graph.entries, Int(root))
  proof if graph.entries[root].is_bounded() {
    bounded_is_safe(graph.entries[root], graph.inputs, given, precision)
  }

  (graph, root)
}

fn pop(edit operands: List<Id>) -> Id { operands.pop() else panic("operands are listed first") }

pub fn Graph.formula(self, id: Id) -> Formula { @entries[id].formula.value }
pub fn Graph.estimate(self, id: Id) -> read Estimate { @entries[id].estimate }

pub fn Graph.size(self, id: Id) -> Int { @entries[id].size }
pub fn Graph.node(self, id: Id) -> Node { @entries[id].node }

pub fn Graph.as_number(self, id: Id) -> F64? {
  if @entries[id].node is :number(bits) { F64.from_bits(bits) } else { none }
}

pub fn Graph.number(edit self, value: F64) -> Id {
  claim @extends(old @entries), Int(result) < @entries.size
  claim @entries[result].formula.value is :number(number) and identical(number, value)

  @add(:number(value.bits()))
}

// Returns a node's id, and adds the node if it's new.
pub fn Graph.add(edit self, take node: Node) -> Id {
  claim Int(result) < @entries.size and @entries[result].node == node
  claim identical(@entries, old @entries) or identical(@entries, old @entries + [@entries[result]])

  if @ids.get(node) is some(id) { return id }
  @entries.push(Entry {
    node,
    formula: Frozen.of(@formula_of(node)),
    size: @size_of(node),
    estimate: @estimate_of(node),
  })

  id = Id.at(@entries, @entries.size - 1)
  @ids[node] = id
  id
}

// Removes every node after the first `count`, apart from those that `kept` is made of. Returns the
// new id of `kept`. Any other id of a later node is no longer valid.
pub fn Graph.prune(edit self, count: Size, kept: Id) -> Id {
  removed = @entries.split_off(count).map(entry => entry.node)
  for node in removed { _ = @ids.swap_remove(node) }

  @restore(kept, count, removed)
}

// allow(may-not-terminate): operands come before their node, and this only descends through removed
// nodes, which a search builds a few levels at a time.
fn Graph.restore(edit self, id: Id, count: Size, removed: [Node]) -> Id {
  if Int(id) < count { return id }
  node = removed[Int(id) - count].with_operands(operand => @restore(operand, count, removed))
  @add(node)
}

fn Graph.formula_of(self, node: Node) -> Formula {
  match node {
    :number(bits) => :number(F64.from_bits(bits))
    :input(name) => :input(name)
    :negation(operand) => :negation(@entries[operand].formula)
    :square_root(operand) => :square_root(@entries[operand].formula)
    :binary(operator, left, right) =>
      :binary(operator, @entries[left].formula, @entries[right].formula)
  }
}

fn Graph.size_of(self, node: Node) -> Int {
  match node {
    :number(_) | :input(_) => 1
    :negation(operand) | :square_root(operand) => 1 + @size(operand)
    :binary(_, left, right) => 1 + @size(left) + @size(right)
  }
}

fn Graph.estimate_of(self, node: Node) -> Estimate {
  claim every point: Point {
    if is_in_ranges(point, @inputs, @precision) {
      predicts(result, float_at(@formula_of(node), point, @precision))
    }
  } by {
    // Without these, the search for a proof takes much longer.
    if node is :negation(operand) | :square_root(operand) { predicts_point(self, operand, point) }
    if node is :binary(_, left, right) {
      predicts_point(self, left, point)
      predicts_point(self, right, point)
    }
  }

  match node {
    :number(bits) => Estimate.of_leaf(Range.point(F64.from_bits(bits)), false, @precision)
    :input(name) => {
      input = @inputs.get(name) else panic("a formula's inputs are checked as it's read")
      Estimate.of_leaf(input.range(@precision), input.is_exact, @precision)
    }
    :negation(operand) => @estimate(operand).negated()
    :square_root(operand) => @estimate(operand).sqrt(@precision)
    :binary(:multiply, left, right) if left == right => @estimate(left).squared(@precision)
    :binary(operator, left, right) =>
      @estimate(left).combine(operator, @estimate(right), @precision)
  }
}
