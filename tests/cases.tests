// Ranges for examples, and random formulas, ranges and points. The random ones lean toward
// cancellation, underflow and overflow.

import random { Rng }
import roundoff { Formula, Input, Operator, Precision }
import ../src/exact { awkward_float, exactly }
import ./model { Sample, float_at_least, float_at_most, narrowed }

pub const names: List<Text> = ["x", "y", "z", "u", "v", "w"]
const constants: List<F64> = [0.0, 1.0, 1.0, -1.0, 2.0, 4.0, 0.5, 0.25, 3.0, 9.0, 0.1, 1000.0]

pub fn real(name: Str, low: F64, high: F64) -> Input { Input { name, low, high } }
pub fn float(name: Str, low: F64, high: F64) -> Input { Input { name, low, high, is_exact: true } }

pub fn pick<T: Copy>(edit rng: Rng, items: [T]) -> T { rng.choice(items) else panic("no items") }

// Most are short, so that they can be merged exactly. The rest mustn't be.
fn random_constant(edit rng: Rng) -> Formula {
  :number(match rng.below(10) {
    0 => (rng.float() - 0.5).ldexp(rng.between(-8, 8))
    1 => F64(1.0).ldexp(rng.between(-60, 60))
    else => pick(edit rng, constants)
  })
}

fn random_leaves(edit rng: Rng) -> List<Formula> {
  var leaves = names[..rng.between(1, names.size)].map(name => Formula.input(name))
  for _ in 0..rng.between(1, 3) { leaves.push(random_constant(edit rng)) }

  leaves
}

// Later operations reuse earlier ones, so that a formula often has equal parts.
pub fn random_formula(edit rng: Rng, operations: Int) -> Formula {
  var parts = random_leaves(edit rng)
  var latest = pick(edit rng, parts)
  for _ in 0..operations {
    other = pick(edit rng, parts)
    latest = match rng.below(10) {
      0 => latest.negated()
      1 | 2 => latest.sqrt()
      3 => other.times(other)
      4..=6 => other.combine(pick(edit rng, Operator.all), latest)
      else => latest.combine(pick(edit rng, Operator.all), other)
    }

    parts.push(latest)
  }

  latest
}

// Returns a sum or a product of this many links, in any grouping. Links repeat, so they can cancel.
pub fn random_chain(edit rng: Rng, length: Int) -> Formula {
  var links = random_leaves(edit rng)
  for _ in 0..2 { links.push(random_formula(edit rng, 1)) }

  operators: [Operator; 2] = if rng.chance(0.5) { [:add, :subtract] } else { [:multiply, :divide] }
  grouping_of(edit rng, links, operators, length)
}

fn grouping_of(edit rng: Rng, links: [Formula], operators: [Operator], length: Int) -> Formula {
  whole = if length == 1 {
    pick(edit rng, links)
  } else {
    right_length = if rng.chance(0.7) { 1 } else { rng.between(1, length - 1) }
    left = grouping_of(edit rng, links, operators, length - right_length)
    right = grouping_of(edit rng, links, operators, right_length)
    left.combine(pick(edit rng, operators), right)
  }

  if rng.chance(0.1) { whole.negated() } else { whole }
}

// Returns a formula that has each input once, so its extremes are at the corners of their ranges.
pub fn formula_of_each(edit rng: Rng, inputs: [Input], operators: [Operator]) -> Formula {
  whole = if inputs is [input] {
    Formula.input(input.name)
  } else {
    middle = rng.between(1, inputs.size - 1)
    left = formula_of_each(edit rng, inputs[..middle], operators)
    right = formula_of_each(edit rng, inputs[middle..], operators)
    left.combine(pick(edit rng, operators), right)
  }

  if rng.chance(0.2) { whole.sqrt() } else { whole }
}

// These are positive and close to 1, so that a long product is usually defined.
pub fn tame_inputs(edit rng: Rng) -> List<Input> {
  names.map(name => {
    low = (1.0 + rng.float()).ldexp(rng.between(-3, 3))
    Input { name, low, high: low * (1.5 + rng.float()), is_exact: rng.chance(0.5) }
  })
}

pub fn random_inputs(edit rng: Rng, precision: Precision) -> List<Input> {
  top = precision.max_exponent
  exponent = match rng.below(10) {
    0 => top - rng.between(2, 4)
    1 => rng.between(-top - precision.bits, -top + 2)
    2 => rng.between(-top - precision.bits, -top + 2) / 2
    else => rng.between(-3, 6)
  }

  names.map(name => random_input(edit rng, name, exponent, precision))
}

fn random_input(edit rng: Rng, name: Str, exponent: Int, precision: Precision) -> Input {
  start = (1.0 + rng.float()).ldexp(if rng.chance(0.7) { exponent } else { rng.between(-3, 3) })
  end = match rng.below(8) {
    0 => 0.0
    1 => -start * rng.float()
    2 => start.ldexp(-rng.between(1, 12))
    3 => start
    else => start * (1.0 - rng.float().ldexp(-rng.below(8)))
  }

  sign = if rng.chance(0.8) { 1.0 } else { -1.0 }
  is_exact = rng.chance(0.5)
  ends = [sign * start, sign * end].sorted()

  // An exact input's ends needn't be floats, as long as there's one between them.
  if is_exact and (rng.chance(0.5) or float_at_least(ends[0], precision) > ends[1]) {
    return float(name, narrowed(ends[0], precision), narrowed(ends[1], precision))
  }

  Input { name, low: ends[0], high: ends[1], is_exact }
}

pub fn random_point(edit rng: Rng, inputs: [Input], precision: Precision) -> Map<Text, Sample> {
  Map.of(inputs, input => (input.name, random_sample(edit rng, input, precision)))
}

fn random_sample(edit rng: Rng, input: Input, precision: Precision) -> Sample {
  width = input.high - input.low
  drawn = match rng.below(6) {
    0 => input.low
    1 => input.high
    2 => input.low + width * rng.float().ldexp(-rng.below(12))
    3 => rng.float().ldexp(-rng.below(precision.max_exponent + precision.bits))
    else => input.low + width * rng.float()
  }

  nearest = if input.is_exact {
    narrowed(drawn, precision)
      .clamp(float_at_least(input.low, precision), float_at_most(input.high, precision))
  } else {
    drawn.clamp(input.low, input.high)
  }

  if input.is_exact or precision is not :double or nearest == input.high {
    return Sample { exact: exactly(nearest), nearest }
  }

  // A real input can lie almost halfway between two doubles.
  spacing = exactly(nearest.nextafter(input.high) - nearest)
  Sample { exact: exactly(nearest).plus(spacing.times(exactly(0.499))), nearest }
}

pub data Case { formula: Formula, inputs: List<Input>, precision: Precision }

// Some have ranges that reach across most of an F64's powers of two.
pub fn random_case(edit rng: Rng) -> Case {
  is_vast = rng.chance(0.2)
  precision = if is_vast { Precision.double } else { pick(edit rng, Precision.all) }
  inputs = if is_vast {
    names.map(name => {
      ends = [awkward_float(edit rng), awkward_float(edit rng)].sorted()
      Input { name, low: ends[0], high: ends[1], is_exact: rng.chance(0.5) }
    })
  } else {
    random_inputs(edit rng, precision)
  }

  Case { formula: random_formula(edit rng, rng.between(1, 7)), inputs, precision }
}
