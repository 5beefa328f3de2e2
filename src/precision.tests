import half { BF16, F16 }
import random
import ../tests/model { float_at_least, narrowed }
import ./exact { awkward_float }

test "rounding agrees with the machine's formats, and stays within its error" (seed: u32) {
  var rng = random.new(seed)
  for _ in 0..200 {
    expect_rounding(:double, awkward_float(edit rng), x => x)

    // Few bits make ties likely. The exponents reach past both ends of each format.
    bits = rng.between(1, 26)
    fraction = F64(rng.between(-(1 << bits), 1 << bits)).ldexp(-bits)
    wide = fraction.ldexp(rng.between(-152, 130))
    narrow = fraction.ldexp(rng.between(-27, 18))
    expect_rounding(:single, wide, x => F64(F32(x)))
    expect_rounding(:bfloat16, F32(wide), x => F64(BF16.from_f64(x).to_f32()))
    expect_rounding(:half, narrow, x => F64(F16.from_f64(x).to_f32()))
  }
}

test "the last bit of an F64 settles what's almost a tie" (seed: u32) {
  var rng = random.new(seed)
  for _ in 0..100 {
    toward = if rng.chance(0.5) { F64.infinity() } else { -F64.infinity() }
    single = F64(rng.between(-(1 << 25), 1 << 25)).ldexp(rng.between(-160, 104))
    bfloat16 = F64(rng.between(-(1 << 9), 1 << 9)).ldexp(rng.between(-140, 120))
    narrow = F64(rng.between(-(1 << 12), 1 << 12)).ldexp(rng.between(-30, 5))
    expect_rounding(:single, single.nextafter(toward), x => F64(F32(x)))
    expect_rounding(:bfloat16, bfloat16.nextafter(toward), x => F64(BF16.from_f64(x).to_f32()))
    expect_rounding(:half, narrow.nextafter(toward), x => F64(F16.from_f64(x).to_f32()))
  }
}

fn expect_rounding(precision: Precision, value: F64, reference: fn(F64) -> F64) {
  rounded = reference(value)
  expect precision.round(value) == rounded
  if rounded.is_finite() {
    expect (rounded - value).abs() <= precision.rounding_error(value)
  }
}

test "rounding up gives the least float that isn't smaller" (seed: u32) {
  var rng = random.new(seed)
  for _ in 0..200 {
    precision = Precision.all[rng.below(Precision.all.size)]
    top = precision.max_exponent
    exponent = if rng.chance(0.5) {
      rng.between(-top, top)
    } else {
      2 - top - rng.below(precision.bits + 2)
    }

    float = narrowed(F64(rng.between(-64, 64)).ldexp(exponent - 6), precision)
    for value in [
      float,
      float.nextafter(F64.infinity()),
      float.nextafter(-F64.infinity()),
      float * rng.float(),
    ] {
      expect precision.round_up(value) == float_at_least(value, precision)
    }
  }
}

test "rounding up stops at the ends of a format" {
  expect Precision.half.round_up(65504.01) == F64.infinity()
  expect Precision.half.round_up(-F64.max_value()) == -65504.0
}

test "overflow starts halfway past the largest number" {
  expect Precision.half.round(65519.99) == 65504.0
  expect Precision.half.round(-65520.0) == -F64.infinity()
}

test "the rounding error is half of the widest spacing in reach" {
  expect Precision.half.rounding_error(2048.0) == 0.5
  expect Precision.half.rounding_error(2049.0) == 1.0
  expect Precision.half.rounding_error(-2049.0) == 1.0
  expect Precision.half.rounding_error(1e-6) == F64(1.0).ldexp(-25)
  expect Precision.half.rounding_error(1e-9) == 1e-9
  expect Precision.double.rounding_error(0.0) == 0.0
  expect Precision.double.rounding_error(1e-320) == 5e-324
  expect Precision.double.rounding_error(2.0) == F64.epsilon() / 2.0
}
