import ./parser

test "pruning keeps one new formula, and forgets the other new nodes" {
  var (graph, root) = Graph.of(parser.parse("x + x"), [Input { name: "x", low: 1, high: 2 }], :half)
  expect graph.entries.size == 2 and graph.size(root) == 3

  _ = graph.number(7.0)
  square = graph.add(:binary(:multiply, root, root))
  _ = graph.add(:negation(square))
  wanted = graph.add(:square_root(square))
  kept = graph.prune(2, wanted)
  expect "{graph.formula(kept)}" == "sqrt((x + x) * (x + x))" and graph.entries.size == 4

  seven = graph.number(7.0)
  expect graph.as_number(seven) == 7.0
}
