import random
import ../tests/cases { float, pick, random_inputs, real }
import ../tests/model { float_at_least, float_at_most }

fn first_cut(input: Input, precision: Precision = :half) -> (Input, Input)? {
  halves(input, input.range(precision), precision)
}

test "a real input's halves meet, at zero if that's inside" {
  expect first_cut(real("x", 3, 5)) == (real("x", 3, 4), real("x", 4, 5))
  expect first_cut(real("x", -8, 0)) == (real("x", -8, -4), real("x", -4, 0))
  expect first_cut(real("x", -1, 9)) == (real("x", -1, 0), real("x", 0, 9))
}

test "an exact input's halves end at floats, and share none" {
  expect first_cut(float("x", 1023.9, 1028.5)) == (float("x", 1024, 1026), float("x", 1027, 1028))

  next = F64(1.0).nextafter(2.0)
  expect first_cut(float("x", 1, next), :double) == (float("x", 1, 1), float("x", next, next))
}

test "a range with nothing to divide isn't cut" {
  expect first_cut(each(real("x", 0, 0), real("x", 2, 2), real("x", 0, 5e-324))) is none
  expect first_cut(real("x", 1, F64(1.0).nextafter(2.0))) is none
  expect first_cut(float("x", 1024.5, 1025.5)) is none
}

test "a few cuts reach any power of ten" {
  target = each(1e-320, 1e-100, 1.0, -1e-7, 1e100, -1e308)
  whole = Range { low: -F64.max_value(), high: F64.max_value() }
  var input = real("x", whole.low, whole.high)
  for _ in 0..24 {
    (lower, upper) = halves(input, whole, :double) else panic("{input} wasn't cut")
    input = if target <= lower.high { lower } else { upper }
  }

  expect input.low <= target <= input.high and input.high - input.low < target.abs()
}

test "halves hold all that the input does, however often it's cut" (seed: u32) {
  var rng = random.new(seed)
  precision = pick(edit rng, Precision.all)
  for given in random_inputs(edit rng, precision) {
    var input = given
    while halves(input, given.range(precision), precision) is some((lower, upper)) {
      if input.is_exact {
        expect lower.low == float_at_least(input.low, precision)
        expect upper.high == float_at_most(input.high, precision)
        expect upper.low == float_at_least(lower.high.nextafter(F64.infinity()), precision)
        expect lower.low <= lower.high and upper.low <= upper.high
      } else {
        expect lower.low == input.low and lower.high == upper.low and upper.high == input.high
        expect input.low < lower.high < input.high
      }

      input = pick(edit rng, [lower, upper])
    }
  }
}
