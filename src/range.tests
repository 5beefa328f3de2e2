import random
import ./exact { Fraction, awkward_float, exactly }

fn span(low: F64, high: F64) -> Range { Range { low, high } }

fn Range.encloses(self, value: Fraction) -> Bool {
  value.is_at_least(@low) and value.is_at_most(@high)
}

// Returns a number, and a range that has it at one end or inside.
fn draw(edit rng: random.Rng) -> (Fraction, Range) {
  points = List.filled_by(3, _ => awkward_float(edit rng)).sorted()
  low = if rng.chance(0.1) { -F64.infinity() } else { points[0] }
  high = if rng.chance(0.1) { F64.infinity() } else { points[2] }
  (exactly(points[rng.below(3)]), span(low, high))
}

test "a result holds the exact answer for any operands in their ranges" (seed: u32) {
  var rng = random.new(seed)
  for _ in 0..100 {
    (x, xs) = draw(edit rng)
    (y, ys) = draw(edit rng)
    expect xs.plus(ys).encloses(x.plus(y))
    expect xs.times(ys).encloses(x.times(y))
    expect xs.squared().encloses(x.times(x))
    if xs.over(ys) is some(quotients) { expect x.over(y) is some(q) and quotients.encloses(q) }
    if xs.sqrt() is some(roots) { expect x.sqrt() is some(root) and roots.encloses(root) }
  }
}

test "exact ends aren't widened" {
  expect span(1, 2).plus(span(-1, 3).negated()) == span(-2, 3)
  expect span(-2, 3).times(span(-5, 4)) == span(-15, 12)
  expect span(-2, 3).squared() == span(0, 9)
  expect span(1, 6).over(span(-4, -2)) == span(-3, -0.25)
  expect span(0, 9).sqrt() == span(0, 3)
}
