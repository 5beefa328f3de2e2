// Prints a number with three significant digits, rounded down or up.
//
// This works with exact integers. Scaling an F64 by a power of ten would round it, which could move
// it to the wrong side, and the power itself could overflow.

import big { Nat }
import ./outward { units }

pub type Direction = down | up

// Returns the closest such number on that side of `x`, as in `-1.50e1`, or `0`, `inf` or `-inf`.
pub fn three_digits(x: F64, direction: Direction) -> Text {
  require not x.is_nan()

  if x == 0.0 { return "0" }
  sign = if x < 0.0 { "-" } else { "" }
  if not x.is_finite() { return "{sign}inf" }

  short = shorten(x, direction)
  digits = "{short.digits}"
  "{sign}{digits[..1]}.{digits[1..3]}e{short.exponent + digits.size - 1}"
}

// A magnitude of `digits` times 10 to the `exponent`. Rounding 999.5 away from zero gives 1,000.
data Short { digits: Int, exponent: Int } where 100 <= digits <= 1000

// The exact magnitudes of this and of `x`, both scaled alike to make them whole.
spec fn Short.beside(self, x: F64) -> (Int, Int) {
  (
    @digits * (Int(2).power(1074) * Int(10).power(max(@exponent, 0))),
    units(x).abs() * Int(10).power(max(-@exponent, 0)),
  )
}

fn shorten(x: F64, direction: Direction) -> Short {
  require x.is_finite(), x != 0.0

  // It's within 1%, and on the side that was asked for.
  claim result.beside(x) is (shown, exact) and 100 * (shown - exact).abs() <= exact
  claim result.beside(x) is (shown, exact) and match direction {
    :down => if x > 0.0 { shown <= exact } else { shown >= exact }
    :up => if x > 0.0 { shown >= exact } else { shown <= exact }
  }

  // The magnitude is always `top / bottom` times 10 to the `exponent`.
  var top = magnitude_in_units(x), bottom = Nat.from_u64(1).shl(1074), exponent = 0
  while top.compare(times(bottom, 100)) < 0 {
    invariant exponent <= 0 and top.value() == units(x).abs() * Int(10).power(-exponent)
    invariant exponent == 0 or top.value() < 1000 * bottom.value()

    top = times(top, 10)
    exponent -= 1
  }

  while top.compare(times(bottom, 1000)) >= 0 {
    invariant top.value() == units(x).abs() * Int(10).power(max(-exponent, 0))
    invariant bottom.value() == Int(2).power(1074) * Int(10).power(max(exponent, 0))
    invariant top.value() >= 100 * bottom.value()

    bottom = times(bottom, 10)
    exponent += 1
  }

  division = top.div_rem(bottom) else panic("the bottom isn't zero")
  digits = Int(division.quotient.to_u64() else panic("the quotient is below 1,000"))
  is_away_from_zero = (direction is :up) == (x > 0.0)
  steps_away = is_away_from_zero and not division.remainder.is_zero()
  Short { digits: if steps_away { digits + 1 } else { digits }, exponent }
}

// The unit is the smallest F64, which is 2 to the -1074.
fn magnitude_in_units(x: F64) -> Nat {
  claim result.value() == units(x).abs()

  exponent = Int((x.bits() >> 52) & 0x7ff)
  fraction = x.bits() & ((1 << 52) - 1)
  if exponent == 0 { return Nat.from_u64(fraction) }
  proof big_power_is_shift(exponent - 1)
  Nat.from_u64(fraction + (1 << 52)).shl(exponent - 1)
}

// The lemma for this in `big` stops at 64.
proof fn big_power_is_shift(count: Int) {
  require count >= 0

  claim big.power(2, count) == 1 << count

  if count > 0 { big_power_is_shift(count - 1) }
}

fn times(n: Nat, factor: u64) -> Nat { n.mul(Nat.from_u64(factor)) }
