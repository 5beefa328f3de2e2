// These errors are large, so that their products show. Random formulas seldom reach that.

fn off_by(ratio: F64) -> Relative {
  Relative { ratio: Error.inherited(:relative, ratio), floor: 0.0 }
}

test "each rule reaches the worst case of its operands" {
  expect off_by(0.25).plus(off_by(0.5))?.ratio.total == 0.5
  expect off_by(0.25).times(off_by(0.5), 1, 1)?.ratio.total == 1.25 * 1.5 - 1.0
  expect off_by(0.25).over(off_by(0.2), 1, 1) is some(quotient)
    and quotient.ratio.total.is_near(1.25 / 0.8 - 1.0, 1e-15)
  expect off_by(0.75).sqrt()?.ratio.total == 0.5
  expect off_by(0.5).rounded(1, 0, false, :bfloat16)?.ratio.total == 1.5 * (1.0 + 1.0 / 256.0) - 1.0
}

test "a bound that allows the wrong sign is dropped" {
  expect off_by(0.5).times(off_by(0.5), 1, 1) is none
  expect off_by(0.0).over(off_by(0.5), 1, 1) is none
}
