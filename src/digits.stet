// Prints a number with three significant digits, rounded down or up.
//
// This works with exact integers. Scaling an F64 by a power of ten would round it, which could move
// it to the wrong side, and the power itself could overflow.

import big { Nat }

pub type Direction = down | up

// Returns the closest such number on that side of `x`, as in `-1.50e1`, or `0`, `inf` or `-inf`.
pub fn three_digits(x: F64, direction: Direction) -> Text {
  require not x.is_nan()

  if x == 0.0 { return "0" }
  sign = if x < 0.0 { "-" } else { "" }
  if not x.is_finite() { return "{sign}inf" }

  short = shorten(x, direction)
  digits = "{short.digits}"
  "{sign}{digits[..1]}.{digits[1..3]}e{short.exponent + digits.size - 1}"
}

// A magnitude of `digits` times 10 to the `exponent`. Rounding 999.5 away from zero gives 1,000.
data Short { digits: Int, exponent: Int } where 100 <= digits <= 1000

fn shorten(x: F64, direction: Direction) -> Short {
  require x.is_finite(), x != 0.0

  // The magnitude is always `top / bottom` times 10 to the `exponent`.
  var top = magnitude_in_units(x), bottom = Nat.from_u64(1).shl(1074), exponent = 0
  while top.compare(times(bottom, 100)) < 0 {
    top = times(top, 10)
    exponent -= 1
  }

  while top.compare(times(bottom, 1000)) >= 0 {
    bottom = times(bottom, 10)
    exponent += 1
  }

  division = top.div_rem(bottom) else panic("the bottom isn't zero")
  digits = Int(division.quotient.to_u64() else panic("the quotient is below 1,000"))
  is_away_from_zero = (direction is :up) == (x > 0.0)
  steps_away = is_away_from_zero and not division.remainder.is_zero()
  Short { digits: if steps_away { digits + 1 } else { digits }, exponent }
}

// The unit is the smallest F64, which is 2 to the -1074.
fn magnitude_in_units(x: F64) -> Nat {
  exponent = Int((x.bits() >> 52) & 0x7ff)
  fraction = x.bits() & ((1 << 52) - 1)
  if exponent == 0 { return Nat.from_u64(fraction) }
  Nat.from_u64(fraction + (1 << 52)).shl(exponent - 1)
}

fn times(n: Nat, factor: u64) -> Nat { n.mul(Nat.from_u64(factor)) }
