// The calls and the checks that several test files share.

import random { Rng }
import roundoff { Analysis, CloseAnalysis, Formula, Input, Precision, analyze_closely, parse }
import ../src/exact { exactly }
import ./cases { random_point }
import ./model { Sample, are_equal_at, computed_value, true_value }

pub fn closely(
  text: Str,
  inputs: [Input],
  precision: Precision,
  limit: Int = 1000,
) -> CloseAnalysis {
  analyze_closely(parse(text), inputs, precision, limit)
}

// Keeps just the fields that a plain analysis has too.
pub fn as_plain(close: CloseAnalysis) -> Analysis {
  CloseAnalysis { range, error_bound, blame, warnings, .. } = close
  Analysis { range, error_bound, blame, warnings }
}

// Says which promise the analysis breaks at this point, if any.
pub fn broken_promise(
  analysis: Analysis,
  formula: Formula,
  point: Map<Text, Sample>,
  precision: Precision,
) -> Str? {
  truth = true_value(formula, point)
  if analysis.range is some(range) {
    value = truth else return "an undefined value has a range"
    if not (value.is_at_least(range.low) and value.is_at_most(range.high)) { return "out of range" }
  }

  if analysis.error_bound.is_finite() != analysis.warnings.is_empty() {
    return "the bound and the warnings disagree"
  }

  if not analysis.warnings.is_empty() { return none }
  (some(value), some(computed)) =
    (truth, computed_value(formula, point, precision)) else return "a warning is missing"

  if exactly(computed).minus(value).abs().is_at_most(analysis.error_bound) {
    none
  } else {
    "the error exceeds the bound"
  }
}

// Expects what either search promises of a rewritten formula: that it has the original's true
// value, and isn't too large.
pub fn expect_valid_rewrite(
  edit rng: Rng,
  original: Formula,
  rewritten: Formula,
  inputs: [Input],
  precision: Precision,
) {
  expect rewritten.parts().size <= 4 * original.parts().size
  for _ in 0..4 {
    if not are_equal_at(original, rewritten, random_point(edit rng, inputs, precision)) {
      panic("{original} isn't {rewritten} in {precision.name}, for {inputs}")
    }
  }
}
