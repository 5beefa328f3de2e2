// What a program gets when it works out a formula in floats. This is only for claims.

import ./formula { Formula }
import ./inputs { Input }
import ./precision { Precision }

// A value for each input, before it's rounded to the precision.
pub type Point = Map<Text, F64>

pub spec fn is_within(point: Point, input: Input, precision: Precision) -> Bool {
  point.get(input.name) is some(value) and input.allows(value, precision)
}

pub spec fn is_allowed(point: Point, inputs: [Input], precision: Precision) -> Bool {
  every input in inputs { is_within(point, input, precision) }
}

// Returns none if any step gives an infinity or a NaN, as it does if it overflows, divides by zero
// or takes the root of a negative number. An F64 has more than twice the bits of the narrower
// formats, so going through one gives the same result as working in them.
pub spec fn float_at(formula: Formula, point: Point, precision: Precision) -> F64? {
  match formula {
    :number(value) => rounded(value, precision)
    :input(name) => rounded(try point.get(name), precision)
    :negation(operand) => -(try float_at(operand.value, point, precision))
    :square_root(operand) =>
      rounded((try float_at(operand.value, point, precision)).sqrt(), precision)
    :binary(operator, left, right) => {
      x = try float_at(left.value, point, precision)
      y = try float_at(right.value, point, precision)
      rounded(operator.apply(x, y), precision)
    }
  }
}

spec fn rounded(value: F64, precision: Precision) -> F64? {
  if value.is_finite() and precision.round(value).is_finite() {
    precision.round(value)
  } else {
    none
  }
}

// Whether a program gets a finite answer, with no trouble on the way, for all inputs in range.
pub spec fn is_safe(formula: Formula, inputs: [Input], precision: Precision) -> Bool {
  every point: Point {
    if every input in inputs { is_within(point, input, precision) } {
      float_at(formula, point, precision) is not none
    }
  }
}
