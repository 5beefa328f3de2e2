// Where to cut one input's range in two.

import ./inputs { Input }
import ./precision { Precision }
import ./range { Range }

// Returns the lower and the upper part of an input, or none if it's too narrow to cut. `whole` is
// the range that the caller gave for it.
pub fn halves(input: Input, whole: Range, precision: Precision) -> (Input, Input)? {
  claim if result is some((lower, upper)) {
    lower.name == input.name and upper.name == input.name and every value: F64 {
      if input.allows(value, precision) {
        lower.allows(value, precision) or upper.allows(value, precision)
      }
    }
  }

  // A real input's halves meet, so they hold the numbers between F64s too.
  claim if not input.is_exact and result is some((lower, upper)) {
    lower.low == input.low and lower.high == upper.low and upper.high == input.high
  }

  range = input.range(precision)
  middle = middle_of(range, whole)
  if not input.is_exact {
    if not range.low < middle < range.high { return none }
    return (Input { ..input, high: middle }, Input { ..input, low: middle })
  }

  // These halves share no float, so a zero between two floats can be left out of both.
  if range.low == range.high { return none }
  last = if range.low <= middle < range.high { middle } else { range.low }
  (
    narrowed(Input { ..input, high: last }, precision),
    narrowed(Input { ..input, low: last.nextafter(F64.infinity()) }, precision),
  )
}

fn narrowed(input: Input, precision: Precision) -> Input {
  claim result.name == input.name
  claim every value: F64 {
    if input.allows(value, precision) { result.allows(value, precision) }
  }

  range = input.range(precision)
  Input { ..input, low: range.low, high: range.high }
}

fn middle_of(range: Range, whole: Range) -> F64 {
  if range.low >= 0.0 { return middle_magnitude(range.low, range.high, whole.high) }
  if range.high <= 0.0 {
    return -middle_magnitude(-range.high, -range.low, -whole.low)
  }

  0.0
}

// Halving the width would take a thousand cuts to cross a double's powers of two. Halving the
// number of those powers would start on 0 to 1 at 1e-162, where little happens in most formulas. So
// the cuts step down from `top` by factors of 2, 4, 16, 256 and so on, and then halve the powers in
// each step.
fn middle_magnitude(low: F64, high: F64, top: F64) -> F64 {
  if high <= 2.0 * low { return low + (high - low) / 2.0 }
  max(high * (high / top) / 2.0, max(low, 5e-324).sqrt() * high.sqrt())
}
