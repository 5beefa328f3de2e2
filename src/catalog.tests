import random
import ../tests/cases { random_chain, random_formula, random_inputs, random_point, tame_inputs }
import ../tests/model { are_equal_at }
import ./formula { Formula }
import ./inputs { Input }

// The search only ever offers the rewrites that win, so this tries the ones that lose too.
fn expect_equal_rewrites(edit rng: random.Rng, formula: Formula, inputs: [Input]) {
  var (graph, root) = Graph.of(formula, inputs, :half)
  if graph.estimate(root).exact() is none { return }
  point = random_point(edit rng, inputs, :half)
  for id in Set.of(rewrites(edit graph, root)) {
    if graph.estimate(id).exact() is none { continue }
    expect are_equal_at(formula, graph.formula(id), point)
  }
}

test "every rewrite of a defined formula has its value, if it's defined too" (seed: u32) {
  var rng = random.new(seed)
  for _ in 0..10 {
    formula = random_formula(edit rng, rng.between(2, 5))
    inputs = random_inputs(edit rng, :half)
    expect_equal_rewrites(edit rng, formula, inputs)
  }
}

test "so does every rewrite of a chain that's too long to open whole" (seed: u32) {
  var rng = random.new(seed)
  formula = random_chain(edit rng, rng.between(9, 14))
  inputs = tame_inputs(edit rng)
  expect_equal_rewrites(edit rng, formula, inputs)
}
