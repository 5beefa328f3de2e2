// The ranges that a caller gives for a formula's inputs, and the reasons for refusing them.

import ./formula { Formula }
import ./precision { Precision, round_up_skips_nothing }
import ./range { Range }

// An input is any real number from `low` to `high`, inclusive, and rounding it to the precision
// counts as error. If `is_exact`, it's already a float of that precision.
pub data Input { name: Text, low: F64, high: F64, is_exact: Bool = false }

pub spec fn Input.allows(self, value: F64, precision: Precision) -> Bool {
  value.is_finite()
    and @low <= value <= @high
    and (not @is_exact or precision.round(value) == value)
}

// Returns the values that an accepted input can have. An exact one's ends needn't be floats.
internal fn Input.range(self, precision: Precision) -> Range {
  claim every value: F64 {
    if @allows(value, precision) { result.holds(value) }
  } by {
    if @is_exact {
      round_up_skips_nothing(precision, @low, value)
      round_up_skips_nothing(precision, -@high, -value)
    }
  }

  if not @is_exact { return Range { low: @low, high: @high } }
  Range { low: precision.round_up(@low), high: -precision.round_up(-@high) }
}

pub type Refusal =
  | invalid_range(Text)
  | no_exact_value(Text)
  | duplicate_input(Text)
  | missing_input(Text)
  | invalid_number
  | invalid_limit

pub Refusal is Shown {
  fn text(self) -> Text {
    match self {
      :invalid_range(name) => "the range of {name} needs finite ends, with the low one first"
      :no_exact_value(name) => "{name} is exact, but its range has no float of this precision"
      :duplicate_input(name) => "{name} has more than one range"
      :missing_input(name) => "{name} has no range"
      :invalid_number => "a constant is infinite or NaN"
      :invalid_limit => "the limit on pieces has to be at least 1"
    }
  }
}

// Every range has finite ends in order, and no name has two.
pub spec fn make_sense(inputs: [Input]) -> Bool {
  every i, input in inputs {
    -F64.infinity() < input.low <= input.high < F64.infinity()
      and every j in 0..i { inputs[j].name != input.name }
  }
}

// Every exact input has a float in its range.
pub spec fn have_floats(inputs: [Input], precision: Precision) -> Bool {
  every input in inputs {
    not (input.is_exact and precision.round_up(input.low) > input.high)
  }
}

// A constant is finite, and a name has a range.
pub spec fn is_known(part: Formula, inputs: [Input]) -> Bool {
  match part {
    :number(value) => value.is_finite()
    :input(name) => any input in inputs { input.name == name }
    else => true
  }
}

// Whether there's no reason for a Refusal.
pub spec fn are_acceptable(formula: Formula, inputs: [Input], precision: Precision) -> Bool {
  make_sense(inputs)
    and have_floats(inputs, precision)
    and every part in formula.subtrees() { is_known(part, inputs) }
}

pub spec fn are_from(named: Map<Text, Input>, inputs: [Input]) -> Bool {
  every name, input in named {
    name == input.name and any given in inputs { identical(given, input) }
  }
}

pub fn by_name(inputs: [Input], precision: Precision) -> Map<Text, Input> {
  claim succeeds == (make_sense(inputs) and have_floats(inputs, precision))
  claim if succeeds { are_from(result, inputs) }
  claim if succeeds {
    every name: Text {
      result.has(name) == any input in inputs { input.name == name }
    }
  }

  var named = Map<Text, Input>()
  for at, input in inputs {
    invariant make_sense(inputs[..at]), have_floats(inputs[..at], precision)
    invariant every name: Text {
      named.has(name) == any j in 0..at { inputs[j].name == name }
    }

    if not (input.low.is_finite() and input.high.is_finite() and input.low <= input.high) {
      fail Refusal.invalid_range(input.name)
    }

    // With no value to apply to, any bound would be true, and would mislead.
    if input.is_exact and precision.round_up(input.low) > input.high {
      fail Refusal.no_exact_value(input.name)
    }

    if named.has(input.name) { fail Refusal.duplicate_input(input.name) }
    named[input.name] = input
  }

  named
}
