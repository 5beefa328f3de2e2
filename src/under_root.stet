// The root of a sum near zero.
//
// A root is steep near zero, so it magnifies its operand's error. That's right for the error that a
// sum carries from its terms, but the sum's own rounding shrinks with the sum. Charging that at the
// steepest slope would loosen the bound, and blame a harmless subtraction.
//
// So such a sum has a further bound, on the error that its root would have. The sum starts it, its
// rounding adds to it, a negation passes it on and a root may use it. Any other operation drops it.

part of estimate

// If a node's two values have the same sign, the roots of their magnitudes are at most this far
// apart.
pub data UnderRoot { error: Error }

// These say how far a sum has to be able to fall to count as near zero, as NOTES.md gives it. The
// bound would hold for any sum, so they're a choice of which answers it changes. A wider reading
// changed the search's answer for the quadratic formula.
//
// Below this fraction of each term's largest magnitude, four leading bits have canceled.
const fraction_of_terms = 1.0 / 16.0

// Below this fraction of the sum's largest magnitude, its root is 32 times as steep as it is there.
const fraction_of_itself = 1.0 / 1024.0

fn comes_near_zero(sum: Bounds, x: Bounds, y: Bounds) -> Bool {
  smallest = min(sum.exact.smallest_magnitude(), sum.computed.smallest_magnitude())
  smallest < min(x.exact.largest_magnitude(), y.exact.largest_magnitude()) * fraction_of_terms
    or smallest < sum.exact.largest_magnitude() * fraction_of_itself
}

// Takes the bounds on the sum of x and y before it's rounded. Returns none if it stays away from
// zero, or has both signs, since then neither it nor its negation has a root.
fn UnderRoot.of_sum(sum: Bounds, x: Bounds, y: Bounds) -> UnderRoot? {
  if sum.exact.low < 0.0 < sum.exact.high or not comes_near_zero(sum, x, y) { return none }
  magnified = through_root(
    sum.error.total,
    root_down(sum.computed.smallest_magnitude()),
    root_down(sum.exact.smallest_magnitude()),
  )

  UnderRoot { error: sum.error.resized(magnified) }
}

// A sum can't underflow, so if rounding moves it by d, it's at least d / unit before and after.
// That moves its root by at most d / 2√(d / unit), which is √d × √(unit / 4). This has the second
// factor for each precision, since a long sum would otherwise work it out for every term.
const own_factors: List<F64> = Precision.all.map(precision => root_up(precision.unit() / 4.0))

// Adds the sum's `own` rounding. Returns none if there isn't any to keep apart.
fn UnderRoot.rounded(self, own: F64, precision: Precision) -> UnderRoot? {
  if own == 0.0 { return none }
  UnderRoot { error: @error.plus_own(product_up(root_up(own), own_factors[Int(precision)])) }
}

fn UnderRoot.negated(self) -> UnderRoot {
  UnderRoot { error: Error.inherited(:under_root, @error.total) }
}

// Returns an absolute bound for the root to use instead of the `magnified` one, if this is tighter.
// `relative` and `exact` are the root's too.
fn UnderRoot.in_place_of(self, magnified: Error, relative: Relative?, exact: Range) -> Error? {
  // A relative bound doesn't magnify the sum's own rounding, so one that wins is left alone.
  if tighter_absolute(magnified, relative, exact) is not none { return none }
  if @error.total < magnified.total { Error.inherited(:under_root, @error.total) } else { none }
}
