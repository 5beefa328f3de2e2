// The true error of a formula at one point, held between two F64s.
//
// In double precision, no F64 lies between the true value and the program's. So this follows the
// difference between them instead, which keeps its own 53 bits.
//
// In the comments, x' and y' are the floats that a program has for the operands, and their true
// values are x' + d and y' + e. The program's result is r.

import ./formula { Operator }
import ./graph { Graph, Id }
import ./outward { sum_residual }
import ./precision { Precision }
import ./range { Range }

// An input's true value, which is the exact sum of these two, and rounds as `value` does.
pub data Real { value: F64, remainder: F64 = 0.0 }

// The true value, less the program's `float`, is in `offset`.
data Value { float: F64, offset: Range }

// Returns a number that the true error is sure to reach, at a point where there's no warning.
pub fn least_error(graph: Graph, root: Id, point: Map<Text, Real>, precision: Precision) -> F64 {
  var values = SideTable<Id, Value>()
  values.items.reserve(graph.entries.size)
  for entry in graph.entries {
    value: Value? = match entry.node {
      :number(bits) => leaf(F64.from_bits(bits), precision)
      :input(name) => {
        real = point[name]
        leaf(real.value, precision).moved_by(real.remainder)
      }
      :negation(operand) => values[operand].negated()
      :square_root(operand) => values[operand].sqrt(precision)
      :binary(operator, left, right) => values[left].combine(operator, values[right], precision)
    }

    // A true divisor that's too close to zero to follow leaves nothing sure about the error.
    values.push(value else return 0.0)
  }

  values[root].offset.smallest_magnitude()
}

fn leaf(value: F64, precision: Precision) -> Value {
  float = precision.round(value)
  Value { float, offset: Range.point(value).plus(Range.point(-float)) }
}

// Moves the true value, and not the float.
fn Value.moved_by(self, amount: F64) -> Value {
  Value { ..self, offset: @offset.plus(Range.point(amount)) }
}

fn Value.truth(self) -> Range { Range.point(@float).plus(@offset) }
fn Value.negated(self) -> Value { Value { float: -@float, offset: @offset.negated() } }

fn Value.combine(self, operator: Operator, y: Value, precision: Precision) -> Value? {
  match operator {
    :add => @plus(y, precision)
    :subtract => @plus(y.negated(), precision)
    :multiply => @times(y, precision)
    :divide => @over(y, precision)
  }
}

// x + y - r = (x' + y' - r) + d + e
fn Value.plus(self, y: Value, precision: Precision) -> Value {
  sum = leaf(@float + y.float, precision).moved_by(sum_residual(@float, y.float))
  Value { ..sum, offset: sum.offset.plus(@offset.plus(y.offset)) }
}

// xy - r = (x'y' - r) + x'e + dy
fn Value.times(self, y: Value, precision: Precision) -> Value {
  float = precision.round(@float * y.float)
  carried = Range.point(@float).times(y.offset).plus(@offset.times(y.truth()))
  Value { float, offset: fused(@float, y.float, -float).plus(carried) }
}

// x/y - r = ((x' - ry') + d - re) / y
fn Value.over(self, y: Value, precision: Precision) -> Value? {
  float = precision.round(@float / y.float)
  carried = @offset.plus(Range.point(-float).times(y.offset))
  Value { float, offset: try fused(-float, y.float, @float).plus(carried).over(y.truth()) }
}

// √x - r = ((x' - r²) + d) / (√x + r)
fn Value.sqrt(self, precision: Precision) -> Value {
  float = precision.round(@float.sqrt())

  // With no warning, x isn't negative, though its range here may dip below zero.
  truth = @truth()
  root = Range { low: max(truth.low, 0.0), high: truth.high }.sqrt() else panic("x isn't negative")
  offset = fused(-float, float, @float).plus(@offset).over(root.plus(Range.point(float)))

  // The divisor can only be zero if r is.
  Value { float, offset: offset else root }
}

// Returns a range that holds ab + c. That's rounded just once, so it's between these neighbors.
fn fused(a: F64, b: F64, c: F64) -> Range {
  nearest = a.mul_add(b, c)
  Range { low: nearest.nextafter(-F64.infinity()), high: nearest.nextafter(F64.infinity()) }
}
