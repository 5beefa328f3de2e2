// What a close analysis was asked, which stays the same from piece to piece.

import ./formula { Formula }
import ./inputs { Input, by_name, have_floats, make_sense }
import ./precision { Precision }

pub data Problem {
  formula: Formula,
  inputs: [Input],
  precision: Precision,
  // The position in `inputs` of each name that the formula uses, in the caller's order. Only these
  // are cut, tried or drawn, so an unused range changes nothing but its own entries.
  used: Map<Text, Int>,
}

pub fn Problem.new(formula: Formula, inputs: [Input], precision: Precision) -> Problem {
  claim succeeds == (make_sense(inputs) and have_floats(inputs, precision))
  claim if succeeds {
    identical(result.formula, formula)
      and identical(result.inputs, inputs)
      and result.precision == precision
  }

  // A bad range is refused before any time goes into the formula, which may be huge.
  _ = by_name(inputs, precision)

  var names = Set<Text>()
  for part in formula.parts() {
    if part is :input(name) { names.add(name) }
  }

  var used = Map<Text, Int>()
  for at, input in inputs {
    if names.has(input.name) { used[input.name] = at }
  }

  Problem { formula, inputs, precision, used }
}
