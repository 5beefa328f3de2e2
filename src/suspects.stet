// Guesses which of a piece's inputs to cut. A poor guess only costs a looser answer.
//
// Trying every input would take time in proportion to the square of a formula's size. So `ranked`
// orders them all in one pass down the graph, and `best_first` tries just the first few.

import ./blame { Portion }
import ./cut
import ./estimate { Estimate }
import ./formula { Operator }
import ./graph { Graph, Id }
import ./inputs { Input }
import ./problem { Problem }

// How much it may help to narrow a node's range.
//
// Influence is seeded at the nodes whose ranges do the harm. Those are the ones that cause
// warnings, or if none does, the ones that set the size of the bound. From there it's passed down
// to the inputs.
data Influence {
  // The part of the harm that's due to this node's width.
  share: F64 = 0.0,
  // The number of paths that lead down to this node from one that causes a warning.
  routes: F64 = 0.0,
}

type Influences = SideTable<Id, Influence>

const warning_seed = Influence { share: 1.0, routes: 1.0 }

// An input with one route can't make a range too wide, so cutting it seldom clears a warning. It
// still gets a turn, since that can show where a real warning is.
const lone_input_weight = 1.0 / 64.0

// Returns the positions of the `used` inputs, with the most promising first.
pub fn ranked(graph: Graph, root: Id, used: Map<Text, Int>) -> List<Int> {
  portions = blame.apportion(graph, root)
  var influences = Influences.filled(graph.entries, Influence {}), scores = List<(Int, F64)>()

  // A node comes after its operands, so going backward, it has all that's passed to it in time.
  for id: Id, entry in reverse graph.entries {
    seed_warning(edit influences, graph, id)
    seed_bound(edit influences, graph, id, portions[id])
    pass_down(edit influences, graph, id)
    if entry.node is :input(name) { scores.push((used[name], influences[id].score())) }
  }

  scores.sort_by(((_, score)) => -score)
  scores.map(((at, _)) => at)
}

// If a node has a warning, this seeds the range that causes it.
fn seed_warning(edit influences: Influences, graph: Graph, id: Id) {
  :unbounded(_, some(hazard)) = graph.estimate(id) else return
  cause = match (hazard, graph.entries[id].node) {
    (:zero_divisor, :binary(_, _, divisor)) => divisor
    else => id
  }

  influences[cause].add(warning_seed)
}

// Seeds the ranges that set the size of a node's portion of the bound.
fn seed_bound(edit influences: Influences, graph: Graph, id: Id, portion: Portion) {
  if portion.whole == 0.0 { return }

  // These magnify all of their error by the most that any value of this operand could.
  if graph.entries[id].node is :binary(:divide, _, operand) | :square_root(operand) {
    influences[operand].share += portion.whole * spread(graph.estimate(operand))
  }

  // A rounding is charged at the node's largest value.
  influences[id].share += portion.own * spread(graph.estimate(id))
}

// Divides a node's influence among its operands, by how much each widens its range.
fn pass_down(edit influences: Influences, graph: Graph, id: Id) {
  influence = influences[id]
  match graph.entries[id].node {
    :number(_) | :input(_) => {}
    :negation(operand) | :square_root(operand) => influences[operand].add(influence)
    // A square's range is exact, so it's only one route.
    :binary(:multiply, left, right) if left == right => influences[left].add(influence)
    :binary(operator, left, right) => {
      (x, y) = (width(graph.estimate(left), operator), width(graph.estimate(right), operator))
      part = if x + y > 0.0 { x / (x + y) } else { 0.5 }
      influences[left].add(influence, part)
      influences[right].add(influence, 1.0 - part)
    }
  }
}

fn Influence.score(self) -> F64 {
  @share * if @routes > 1.0 { 1.0 } else { lone_input_weight }
}

fn Influence.add(edit self, other: Influence, part: F64 = 1.0) {
  @share += other.share * part
  @routes += other.routes
}

// Returns how much an operand widens an operation's range. Two such widths have a finite sum.
fn width(operand: Estimate, operator: Operator) -> F64 {
  range = operand.exact() else return 0.0
  match operator {
    :add | :subtract => min(range.high - range.low, F64.max_value()) / 2.0
    :multiply | :divide => spread(operand)
  }
}

// A range that reaches zero spans endless powers of ten. Counting it as just wide lets the others
// be cut too.
const spread_with_zero = 4.0

// Returns the logarithm of the ratio between a node's largest and smallest magnitudes.
fn spread(estimate: Estimate) -> F64 {
  range = estimate.exact() else return 0.0
  if range.low == range.high { return 0.0 }
  ratio = range.largest_magnitude() / range.smallest_magnitude()
  if ratio.is_finite() { ratio.ln() } else { spread_with_zero }
}

const max_tries = 3

// Takes a piece's ranges, its bound and its ranking. Returns the ranking with the first few inputs
// in the order of how well they did when tried, and without any that turned out too narrow to cut.
pub fn best_first(problem: Problem, ranges: [Input], bound: F64, ranking: [Int]) -> List<Int> {
  // Infinite bounds can't show which cut comes closer to clearing a warning.
  if not bound.is_finite() or ranking.size == 1 { return copy ranking }

  var tries = List<(Int, F64)>(), next = 0
  while tries.size < max_tries and ranking.get(next) is some(at) {
    next += 1
    ends = outer_quarters(problem, ranges[at], at) else continue

    // Going by the larger bound would stall, where only cuts of two inputs together can lower it.
    tries.push((at, ends.sum(end => min(bound_with(problem, ranges, at, end), bound))))
  }

  tries.sort_by(((_, sum)) => sum)
  tries.map(((at, _)) => at) + ranking[next..]
}

// Returns the two ends of a range of the input at this position, or none if it can't be cut.
//
// Each end is a quarter, since halves can mirror each other, as they do around zero, and then a cut
// that's needed shows no gain.
fn outer_quarters(problem: Problem, input: Input, at: Int) -> [Input; 2]? {
  whole = problem.inputs[at].range(problem.precision)
  (lower, upper) = try cut.halves(input, whole, problem.precision)
  lowest = cut.halves(lower, whole, problem.precision).map(parts => parts.0) else lower
  highest = cut.halves(upper, whole, problem.precision).map(parts => parts.1) else upper
  [lowest, highest]
}

// Returns the plain bound for these ranges, with the one at this position narrowed to `input`.
fn bound_with(problem: Problem, ranges: [Input], at: Int, input: Input) -> F64 {
  narrowed = problem.used.map((_, used) => if used == at { input } else { ranges[used] })
  (graph, root) = Graph.of(problem.formula, narrowed, problem.precision) catch _ {
    panic("each part of an accepted range is acceptable")
  }

  graph.estimate(root).error()
}
