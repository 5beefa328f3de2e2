// What an operation's result can lose when it's rounded.

import ./precision { Precision }
import ./range { Range }

// A normal result can lose its last bits, and a smaller one can underflow.
pub data Loss { last_bits: Bool = true, underflow: Bool = true }

pub const no_loss = Loss { last_bits: false, underflow: false }

// Leaves out what can't happen to a result in this range.
pub fn Loss.within_range(self, values: Range, precision: Precision) -> Loss {
  Loss {
    last_bits: @last_bits and values.largest_magnitude() > precision.smallest_normal(),
    underflow: @underflow and values.smallest_magnitude() < precision.smallest_normal(),
  }
}

// Returns the most that rounding can move a result in this range.
pub fn Loss.largest(self, values: Range, precision: Precision) -> F64 {
  if values.only() is some(value) { return (precision.round(value) - value).abs() }
  if @last_bits { return precision.rounding_error(values.largest_magnitude()) }
  if @underflow { min(precision.underflow_error(), values.largest_magnitude()) } else { 0.0 }
}
