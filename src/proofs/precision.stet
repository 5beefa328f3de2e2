// Why rounding keeps numbers in order: each of its two methods does, and they agree where they
// meet. After that, why rounding up skips none of the format's numbers.

part of precision

proof fn magnitudes_keep_order(precision: Precision, a: F64, b: F64) {
  require precision is not :double, 0.0 <= a <= b

  claim 0.0 <= precision.round_magnitude(a) <= precision.round_magnitude(b)

  spec edge = precision.smallest_normal()
  edge_stays(precision)
  if a < edge { subnormals_keep_order(precision, a, min(b, edge)) }

  if b >= edge { normals_keep_order(precision, edge, max(a, edge)) }
}

proof fn edge_stays(precision: Precision) {
  require precision is not :double

  spec edge = precision.smallest_normal()

  claim edge > 0.0
  claim precision.round_subnormal(0.0) == 0.0
  claim precision.round_subnormal(edge) == edge by {
    // The prover only does this arithmetic once it has the numbers.
    spec offset = precision.subnormal_offset()
    if precision is :half { prove edge == 6.103515625e-5 and offset == 268435456.0 }
    if precision is :bfloat16 {
      prove edge == 1.1754943508222875e-38 and offset == 4.1359030627651384e-25
    }

    if precision is :single {
      prove edge == 1.1754943508222875e-38 and offset == 6.310887241768095e-30
    }
  }

  claim precision.round_normal(edge) == edge
}

proof fn subnormals_keep_order(precision: Precision, a: F64, b: F64) {
  require a <= b

  claim precision.round_subnormal(a) <= precision.round_subnormal(b)
}

proof fn normals_keep_order(precision: Precision, a: F64, b: F64) {
  require 0.0 < a <= b

  claim precision.round_normal(a) <= precision.round_normal(b)
}

proof fn is_kept(precision: Precision, float: F64) {
  require precision is not :double, float.is_finite(), precision.round(float) == float

  claim precision.round_magnitude(float.abs()) == float.abs(), float.abs() <= precision.largest()
}

proof fn none_skipped_above(precision: Precision, magnitude: F64, float: F64) {
  require precision is not :double, 0.0 <= magnitude <= float, float.is_finite()
  require precision.round_magnitude(float) == float

  claim precision.magnitude_at_least(magnitude) <= float

  spec edge = precision.smallest_normal()
  edge_stays(precision)
  if magnitude < edge {
    subnormals_keep_order(precision, magnitude, min(float, edge))
    if precision.round_subnormal(magnitude) < magnitude {
      subnormals_are_neighbors(precision, magnitude, min(float, edge))
    }
  } else {
    no_normal_above(precision, magnitude, float)
  }
}

proof fn none_skipped_below(precision: Precision, magnitude: F64, float: F64) {
  require precision is not :double, 0.0 <= float <= magnitude, magnitude.is_finite()
  require precision.round_magnitude(float) == float

  claim precision.magnitude_at_most(magnitude) >= float

  spec edge = precision.smallest_normal()
  edge_stays(precision)
  if magnitude < edge {
    subnormals_keep_order(precision, float, magnitude)
    if precision.round_subnormal(magnitude) > magnitude {
      subnormals_are_neighbors(precision, float, magnitude)
    }
  } else {
    no_normal_below(precision, magnitude, max(float, edge))
  }
}

proof fn no_normal_above(precision: Precision, magnitude: F64, float: F64) {
  require 0.0 < magnitude <= float, float.is_finite(), precision.round_normal(float) == float

  claim precision.normal_at_least(magnitude) <= float
}

proof fn no_normal_below(precision: Precision, magnitude: F64, float: F64) {
  require 0.0 < float <= magnitude, magnitude.is_finite(), precision.round_normal(float) == float

  claim precision.normal_at_most(magnitude) >= float
}

// If two magnitudes round differently, a step from either toward the other doesn't pass it.
proof fn subnormals_are_neighbors(precision: Precision, a: F64, b: F64) {
  require precision is not :double, 0.0 <= a <= b
  require precision.round_subnormal(a) < precision.round_subnormal(b)

  spec offset = precision.subnormal_offset()

  claim next_above(a + offset) - offset <= precision.round_subnormal(b)
  claim next_below(b + offset) - offset >= precision.round_subnormal(a)

  prove offset > 0.0
  steps_stay_between(a + offset, b + offset)
}

proof fn steps_stay_between(a: F64, b: F64) {
  require 0.0 < a < b

  claim next_above(a) <= b, next_below(b) >= a
}
