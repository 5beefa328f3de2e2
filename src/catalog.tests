import random
import ../tests/cases { random_formula, random_inputs, random_point }
import ../tests/model { are_equal_at }

// The search only ever offers the rewrites that win, so this tries the ones that lose too.
test "every rewrite of a defined formula has its value, if it's defined too" (seed: u32) {
  var rng = random.new(seed)
  for _ in 0..10 {
    formula = random_formula(edit rng, rng.between(2, 5))
    inputs = random_inputs(edit rng, :half)
    var (graph, root) = Graph.of(formula, inputs, :half)
    if graph.estimate(root).exact() is none { continue }
    point = random_point(edit rng, inputs, :half)
    for id in Set.of(rewrites(edit graph, root)) {
      if graph.estimate(id).exact() is none { continue }
      expect are_equal_at(formula, graph.formula(id), point)
    }
  }
}
