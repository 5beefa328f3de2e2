// Why a graph stands for its formula, and why its root has a bound unless there's a hazard.

part of graph

// Whether an entry's formula and estimate are made from those of its operands, which come earlier.
spec fn Entry.follows(self, earlier: [Entry]) -> Bool {
  match @node {
    :number(bits) => @is_for(:number(F64.from_bits(bits)), true)
    :input(name) => @is_for(:input(name), true)
    :negation(operand) =>
      earlier.get(Int(operand)) is some(x) and @is_for(:negation(x.formula), x.is_bounded())
    :square_root(operand) =>
      earlier.get(Int(operand)) is some(x) and @is_for(:square_root(x.formula), x.is_bounded())
    :binary(operator, left, right) => earlier.get(Int(left)) is some(x)
      and earlier.get(Int(right)) is some(y)
      and @is_for(:binary(operator, x.formula, y.formula), x.is_bounded() and y.is_bounded())
  }
}

spec fn Entry.is_for(self, formula: Formula, are_operands_bounded: Bool) -> Bool {
  identical(@formula.value, formula) and @estimate.is_explained(are_operands_bounded)
}

spec fn Entry.is_bounded(self) -> Bool { @estimate is :bounded(_) }

proof fn unbounded_has_hazard(entries: [Entry], id: Int) {
  require 0 <= id < entries.size, every at, entry in entries { entry.follows(entries[..at]) }
  decreases id

  claim entries[id].is_bounded() or has_hazard(entries)

  if entries[id].node is :negation(operand) | :square_root(operand) {
    unbounded_has_hazard(entries, Int(operand))
  }

  if entries[id].node is :binary(_, left, right) {
    unbounded_has_hazard(entries, Int(left))
    unbounded_has_hazard(entries, Int(right))
  }
}

spec fn formulas_at(entries: [Entry], ids: [Id]) -> [Formula] {
  ids.map(id => entries.get(Int(id))?.formula.value else :number(0.0))
}

// What's left on a stack, if each part in turn takes its operands off it and puts itself on.
spec fn stack_after(parts: [Formula]) -> [Formula] {
  part = parts.last() else return []
  stack = stack_after(parts[..parts.size - 1])
  match (part, stack) {
    (:negation(_), [.., x]) => stack[..stack.size - 1] + [x.negated()]
    (:square_root(_), [.., x]) => stack[..stack.size - 1] + [x.sqrt()]
    (:binary(operator, _, _), [.., x, y]) => stack[..stack.size - 2] + [x.combine(operator, y)]
    else => stack + [part]
  }
}

proof fn subtrees_rebuild(formula: Formula, before: [Formula]) {
  claim identical(stack_after(before + formula.subtrees()), stack_after(before) + [formula])

  if formula is :negation(operand) | :square_root(operand) {
    subtrees_rebuild(operand.value, before)
  }

  if formula is :binary(_, left, right) {
    subtrees_rebuild(left.value, before)
    subtrees_rebuild(right.value, before + left.value.subtrees())
  }
}

spec fn is_in_ranges(point: Point, ranges: Map<Text, Input>, precision: Precision) -> Bool {
  every name, input in ranges { name == input.name and is_within(point, input, precision) }
}

// A bounded node's float is never missing, and is in its range.
spec fn predicts(estimate: Estimate, float: F64?) -> Bool {
  if float is some(value) { estimate.allows(value) } else { estimate is :unbounded(_, _) }
}

spec fn Entry.predicts_every_point(self, ranges: Map<Text, Input>, precision: Precision) -> Bool {
  every point: Point {
    if is_in_ranges(point, ranges, precision) {
      predicts(@estimate, float_at(@formula.value, point, precision))
    }
  }
}

proof fn predicts_point(graph: Graph, id: Id, point: Point) {
  require Int(id) < graph.entries.size, is_in_ranges(point, graph.inputs, graph.precision)

  spec entry = graph.entries[id]

  claim predicts(entry.estimate, float_at(entry.formula.value, point, graph.precision))
}

proof fn bounded_is_safe(
  entry: Entry,
  ranges: Map<Text, Input>,
  given: [Input],
  precision: Precision,
) {
  require entry.is_bounded(),
    entry.predicts_every_point(ranges, precision),
    inputs.are_from(ranges, given)

  claim is_safe(entry.formula.value, given, precision)
}
