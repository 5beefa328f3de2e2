// Why rounding keeps numbers in order: each of its two methods does, and they agree where they
// meet.

part of precision

proof fn magnitudes_keep_order(precision: Precision, a: F64, b: F64) {
  require precision is not :double, 0.0 <= a <= b

  claim 0.0 <= precision.round_magnitude(a) <= precision.round_magnitude(b)

  spec edge = precision.smallest_normal()
  edge_stays(precision)
  if a < edge { subnormals_keep_order(precision, a, min(b, edge)) }

  if b >= edge { normals_keep_order(precision, edge, max(a, edge)) }
}

proof fn edge_stays(precision: Precision) {
  require precision is not :double

  spec edge = precision.smallest_normal()

  claim edge > 0.0
  claim precision.round_subnormal(0.0) == 0.0
  claim precision.round_subnormal(edge) == edge by {
    // The prover only does this arithmetic once it has the numbers.
    spec offset = power_of_two(54 - precision.bits - precision.max_exponent)
    if precision is :half { prove edge == 6.103515625e-5 and offset == 268435456.0 }
    if precision is :bfloat16 {
      prove edge == 1.1754943508222875e-38 and offset == 4.1359030627651384e-25
    }

    if precision is :single {
      prove edge == 1.1754943508222875e-38 and offset == 6.310887241768095e-30
    }
  }

  claim precision.round_normal(edge) == edge
}

proof fn subnormals_keep_order(precision: Precision, a: F64, b: F64) {
  require a <= b

  claim precision.round_subnormal(a) <= precision.round_subnormal(b)
}

proof fn normals_keep_order(precision: Precision, a: F64, b: F64) {
  require 0.0 < a <= b

  claim precision.round_normal(a) <= precision.round_normal(b)
}
