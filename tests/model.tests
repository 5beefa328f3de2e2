// What a formula really gives at one point, both exactly and in the machine's own floats. This uses
// the package's types, and none of its arithmetic.

import half { BF16, F16 }
import roundoff { BadInput, Formula, Input, Operator, Precision, parse }
import ../src/exact { Fraction, exactly }

// An input's true value, and the nearest F64.
pub data Sample { exact: Fraction, nearest: F64 }

// Returns none where the formula is undefined.
pub fn true_value(formula: Formula, point: Map<Text, Sample>, root_bits: Size = 400) -> Fraction? {
  match formula {
    :number(value) => exactly(value)
    :input(name) => point.get(name)?.exact
    :negation(operand) => true_value(operand.value, point, root_bits)?.negated()
    :square_root(operand) => (try true_value(operand.value, point, root_bits)).sqrt(root_bits)
    :binary(operator, left, right) => {
      x = try true_value(left.value, point, root_bits)
      y = try true_value(right.value, point, root_bits)
      match operator {
        :add => without_noise(x.plus(y), x, formula, root_bits)
        :subtract => without_noise(x.minus(y), x, formula, root_bits)
        :multiply => x.times(y)
        :divide => x.over(y)
      }
    }
  }
}

// Inexact roots leave a trace of a sum that's really zero, which a later root would magnify or
// refuse.
fn without_noise(sum: Fraction, term: Fraction, formula: Formula, root_bits: Size) -> Fraction {
  is_noise =
    has_root(formula) and sum.abs().doubled(root_bits * 3 / 4).minus(term.abs()).is_at_most(0.0)
  if is_noise { exactly(0.0) } else { sum }
}

fn has_root(formula: Formula) -> Bool { formula.parts().any(part => part is :square_root(_)) }

// The model can't hold an irrational root exactly, so with roots it checks that the values differ
// by less than the smallest F64. It needs thousands of bits for that, when they're near the
// largest.
pub fn are_equal_at(a: Formula, b: Formula, point: Map<Text, Sample>) -> Bool {
  (some(x), some(y)) = (true_value(a, point, 5000), true_value(b, point, 5000)) else return false
  x.minus(y).abs().is_at_most(if has_root(a) { 5e-324 } else { 0.0 })
}

// Returns none if any step gives an infinity or a NaN. An F64 has more than twice the bits of the
// narrower formats, so going through one gives the same result as working in them.
pub fn computed_value(formula: Formula, point: Map<Text, Sample>, precision: Precision) -> F64? {
  wide = match formula {
    :number(value) => value
    :input(name) => (try point.get(name)).nearest
    :negation(operand) => -(try computed_value(operand.value, point, precision))
    :square_root(operand) => (try computed_value(operand.value, point, precision)).sqrt()
    :binary(operator, left, right) => {
      x = try computed_value(left.value, point, precision)
      y = try computed_value(right.value, point, precision)
      operate(operator, x, y)
    }
  }

  narrow = narrowed(wide, precision)
  if narrow.is_finite() { narrow } else { none }
}

pub fn sample_of(value: F64, remainder: F64) -> Sample {
  Sample { exact: exactly(value).plus(exactly(remainder)), nearest: value }
}

pub fn samples_at(bad: BadInput) -> Map<Text, Sample> {
  Map.of_pairs(bad.values.map((name, x) => (name, sample_of(x, bad.remainders[name]))))
}

// Returns the sizes of the true value and of the error, at a point that has no trouble.
pub fn outcome(
  formula: Formula,
  point: Map<Text, Sample>,
  precision: Precision,
) -> (Fraction, Fraction) {
  truth = true_value(formula, point, 5000) else panic("{formula} is undefined")
  float = computed_value(formula, point, precision) else panic("{formula} has no float")
  (truth.abs(), truth.minus(exactly(float)).abs())
}

// Returns the most that rounding just this part to single precision can move the formula, at any
// corner of the ranges. No value in the formula may be negative.
pub fn worst_effect(part: Formula, formula: Formula, inputs: [Input]) -> F64 {
  var worst = 0.0
  for corner in 0..(1 << inputs.size) {
    var point = Map<Text, F64>()
    for at, input in inputs {
      point[input.name] = if ((corner >> at) & 1) == 0 { input.low } else { input.high }
    }

    effect = wide_value(formula, point, part) - wide_value(formula, point, none)
    worst = max(worst, effect.abs())
  }

  worst
}

// Works in F64s, and raises the `nudged` part by the most that single precision could.
fn wide_value(formula: Formula, point: Map<Text, F64>, nudged: Formula?) -> F64 {
  value = match formula {
    :number(value) => value
    :input(name) => point.get(name) else panic("{name} has no value")
    :negation(operand) => -wide_value(operand.value, point, nudged)
    :square_root(operand) => wide_value(operand.value, point, nudged).sqrt()
    :binary(operator, left, right) => operate(
      operator,
      wide_value(left.value, point, nudged),
      wide_value(right.value, point, nudged),
    )
  }

  if nudged == formula { value + worst_rounding(formula, value) } else { value }
}

fn worst_rounding(part: Formula, value: F64) -> F64 {
  (last_bit, underflow) = (value.ldexp(-24), F64(1.0).ldexp(-150))
  match part {
    :binary(:add | :subtract, _, _) | :square_root(_) => if last_bit > underflow {
      last_bit
    } else {
      0.0
    }
    :binary(_, _, :number(scale)) if scale.frexp().0 == 0.5 => if last_bit > underflow {
      0.0
    } else {
      underflow
    }
    else => max(last_bit, underflow)
  }
}

fn operate(operator: Operator, x: F64, y: F64) -> F64 {
  match operator {
    :add => x + y
    :subtract => x - y
    :multiply => x * y
    :divide => x / y
  }
}

pub fn narrowed(value: F64, precision: Precision) -> F64 {
  match precision {
    :half => F16.from_f64(value).to_f32()
    :bfloat16 => BF16.from_f64(value).to_f32()
    :single => F32(value)
    :double => value
  }
}

// Returns the least float that's at least `value`, which mustn't overflow.
pub fn float_at_least(value: F64, precision: Precision) -> F64 {
  nearest = narrowed(value, precision)
  var reach = value - nearest
  if reach <= 0.0 { return nearest }
  while narrowed(nearest + reach, precision) == nearest { reach *= 2.0 }

  narrowed(nearest + reach, precision)
}

pub fn float_at_most(value: F64, precision: Precision) -> F64 { -float_at_least(-value, precision) }

test "the model finds the floats on each side of a number" {
  expect float_at_most(1024.001, :half) == 1024.0 and float_at_least(1024.001, :half) == 1025.0
  expect float_at_least(-2048.5, :half) == -2048.0 and float_at_least(-2047.9, :half) == -2047.0
  expect float_at_least(1e-300, :half) == F64(1.0).ldexp(-24)
}

test "the model sees that roots cancel" {
  formula = parse("sqrt(sqrt(sqrt(3)) * sqrt(sqrt(3)) - sqrt(3))")
  expect are_equal_at(formula, :number(0.0), Map())
  expect not are_equal_at(parse("sqrt(3 + 1e-300) - sqrt(3)"), :number(0.0), Map())
}
