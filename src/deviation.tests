import random
import ../tests/cases { names, pick, random_chain, random_formula, real }
import ../tests/model { outcome, sample_of }
import ./exact { Fraction, awkward_float, short_or_long }
import ./formula { Formula }
import ./parser

// Returns the number reported and the true error, or none if there's a warning at this point.
fn errors_at(formula: Formula, point: Map<Text, F64>, precision: Precision) -> (F64, Fraction)? {
  (graph, root) = Graph.of(formula, point.map((name, x) => real(name, x, x)), precision)
  if graph.estimate(root) is not :bounded(_) { return none }

  found_and_true(graph, root, point.map((name, value) => (name, Real { value })), precision)
}

fn found_and_true(
  graph: Graph,
  root: Id,
  point: [(Text, Real)],
  precision: Precision,
) -> (F64, Fraction) {
  samples = Map.of(point, ((name, x)) => (name, sample_of(x.value, x.remainder)))
  (
    least_error(graph, root, Map.of_pairs(point), precision),
    outcome(graph.formula(root), samples, precision).1,
  )
}

test "each operation's error is found to many digits" {
  formula = parser.parse(each("x + y", "x - y / 64", "x * y", "x / y", "sqrt(x)", "-x / 3 + 0.1"))

  // With short decimals, the true value can itself be almost a float, as in the next test.
  point = Map<Text, F64>.of_pairs([("x", 2.718281828459045), ("y", 0.5772156649015329)])
  (least, error) = errors_at(formula, point, each(Precision.all)) else panic("a warning")
  expect least > 0.0 and error.is_at_least(least) and error.is_at_most(least * (1.0 + 1e-12))
}

test "an input's remainder is followed through each operation" {
  formula = parser.parse(each("x", "x + y", "x - y", "x * y", "x / y", "sqrt(x)", "1 / (y - x)"))
  point: List<(Text, Real)> = [
    ("x", Real { value: 2.718281828459045, remainder: 1.4e-16 }),
    ("y", Real { value: 3.141592653589793, remainder: -2.1e-16 }),
  ]

  (graph, root) = Graph.of(formula, [real("x", 2, 3), real("y", 3.1, 4)], :double)
  (least, error) = found_and_true(graph, root, point, :double)
  expect least > 0.0 and error.is_at_least(least) and error.is_at_most(least * (1.0 + 1e-12))
}

test "errors that almost cancel are found to fewer digits" {
  // The inputs are each off by about 1e-3, and their quotient by 3e-16.
  point = Map<Text, F64>.of_pairs([("x", 2.1), ("y", 0.7)])
  (least, error) = errors_at(parser.parse("x / y"), point, :bfloat16) else panic("a warning")
  expect error.is_at_least(least) and error.is_at_most(least * 1.1)
}

test "an error is followed through a float of zero" {
  point = Map<Text, F64>.of_pairs([("x", 1e-30)])
  expect errors_at(parser.parse("sqrt(x * x)"), point, :single) is some((least, _))
    and 0.999e-30 < least <= 1e-30
  expect errors_at(parser.parse("sqrt(x - x)"), point, :double) is some((least, _)) and least == 0.0
}

test "the number is at most the true error, and close to it for ordinary values" (seed: u32) {
  var rng = random.new(seed)
  for _ in 0..30 {
    precision = if rng.chance(0.5) { Precision.double } else { pick(edit rng, Precision.all) }
    formula = if rng.chance(0.7) {
      random_formula(edit rng, rng.between(1, 7))
    } else {
      random_chain(edit rng, rng.between(2, 9))
    }

    point = Map.of(names, name => (name, pick(edit rng, [1.0, -1.0]) * (0.5 + rng.float())))
    (least, error) = errors_at(formula, point, precision) else continue
    expect error.is_at_least(least)

    // Errors that cancel leave only a trace of their size, which a root can magnify.
    (graph, root) = Graph.of(formula, point.map((name, x) => real(name, x, x)), precision)
    expect error.is_at_most(least * 1.01 + graph.estimate(root).error() * 1e-6 + 1e-150)
  }
}

test "the number is at most the true error near overflow and underflow too" (seed: u32) {
  var rng = random.new(seed)
  for _ in 0..60 {
    precision = if rng.chance(0.6) { Precision.double } else { pick(edit rng, Precision.all) }
    point = Map.of(names, name => {
      scale = rng.between(-precision.max_exponent - precision.bits, precision.max_exponent)
      (
        name,
        if rng.chance(0.5) {
          awkward_float(edit rng)
        } else {
          short_or_long(edit rng).ldexp(scale)
        },
      )
    })

    formula = random_formula(edit rng, rng.between(1, 5))
    (least, error) = errors_at(formula, point, precision) else continue
    expect error.is_at_least(least)
  }
}
