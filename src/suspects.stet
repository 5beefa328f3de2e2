// Guesses which inputs are worth cutting, in one pass down a graph. Trying them all would take time
// in proportion to the square of a formula's size. A poor guess only costs a looser answer.

import ./estimate { Estimate }
import ./formula { Operator }
import ./graph { Graph, Id }

// The ranges to be narrowed are those that cause warnings, or the root's if none does. A node is
// behind this `share` of their width, and reaches them by this many `routes`.
data Influence { share: F64 = 0.0, routes: F64 = 0.0 }

const source = Influence { share: 1.0, routes: 1.0 }

// An input with one route can't make a range too wide, so cutting it seldom clears a warning. It
// still gets a turn, since that can lower a bound or show where a real warning is.
const lone_input_weight = 1.0 / 64.0

// Returns the names that the formula uses, with the most promising first.
pub fn ranked(graph: Graph, root: Id) -> List<Text> {
  var influences = SideTable<Id, Influence>.filled(graph.entries, Influence {})
  if graph.estimate(root) is :bounded(_) { influences[root] = source }

  var scores = List<(Text, F64)>()
  for id: Id, entry in reverse graph.entries {
    match (entry.estimate, entry.node) {
      (:unbounded(_, some(:zero_divisor)), :binary(_, _, divisor)) =>
        influences[divisor].add(source)
      (:unbounded(_, some(_)), _) => influences[id].add(source)
      else => {}
    }

    own = influences[id]
    match entry.node {
      :number(_) => {}
      :input(name) =>
        scores.push((name, own.share * if own.routes > 1.0 { 1.0 } else { lone_input_weight }))
      :negation(operand) | :square_root(operand) => influences[operand].add(own)
      // A square's range is exact, so it's only one route.
      :binary(:multiply, left, right) if left == right => influences[left].add(own)
      :binary(operator, left, right) => {
        (x, y) = (width(graph.estimate(left), operator), width(graph.estimate(right), operator))
        part = if x + y > 0.0 { x / (x + y) } else { 0.5 }
        influences[left].add(own, part)
        influences[right].add(own, 1.0 - part)
      }
    }
  }

  scores.sort_by(((_, score)) => -score)
  scores.map(((name, _)) => name)
}

fn Influence.add(edit self, other: Influence, part: F64 = 1.0) {
  @share += other.share * part
  @routes += other.routes
}

// A factor that reaches zero spans endless powers of ten. Counting it as just wide lets the other
// factors be cut too.
const width_with_zero = 4.0

// Returns how much an operand widens an operation's range. Two such widths have a finite sum.
fn width(operand: Estimate, operator: Operator) -> F64 {
  range = operand.exact() else return 0.0
  if range.low == range.high { return 0.0 }
  match operator {
    :add | :subtract => min(range.high - range.low, F64.max_value()) / 2.0
    :multiply | :divide => {
      ratio = range.largest_magnitude() / range.smallest_magnitude()
      if ratio.is_finite() { ratio.ln() } else { width_with_zero }
    }
  }
}
