// The lines of a summary, which the plain and the close analysis share.
//
// Each number is rounded to the side on which its line stays true. A bound that was rounded to the
// nearest could be below the true error.

import ./analysis { Warning }
import ./blame { Blame }
import ./digits { three_digits }
import ./range { Range }

// A line for each warning, in order.
pub spec fn lines_for(warnings: [Warning]) -> [u8] {
  warnings.flat_map(warning => "\nwarning: {warning}".bytes)
}

pub fn write(
  range: Range?,
  error_bound: F64,
  blame: [Blame],
  warnings: [Warning],
  relative_bound: F64? = none,
  least_error: F64? = none,
) -> Text {
  claim result.ends_with(lines_for(warnings))

  var text = "range: {describe_range(range)}\nerror bound: {describe_bound(error_bound)}"
  if relative_bound is some(bound) { text.add("\nrelative bound: {three_digits(bound, :up)}") }
  if least_error is some(error) {
    text.add("\nworst error: at least {three_digits(error, :down)}")
  }

  if blame.first() is some(largest) { text.add("\nlargest share: {largest.part}") }
  for warning in warnings { text.add("\nwarning: {warning}") }

  text
}

fn describe_range(range: Range?) -> Text {
  some(Range { low, high }) = range else return "unknown"
  "{three_digits(low, :down)} to {three_digits(high, :up)}"
}

fn describe_bound(bound: F64) -> Text {
  if bound.is_finite() { three_digits(bound, :up) } else { "none" }
}
