// Checks that 1,000 pieces of a formula with 30 operations take under a second, and that the time
// grows in proportion to the limit and to the number of inputs.

import roundoff { Input, analyze_closely, parse }

// Each term has two inputs and three operations. It takes the best of three runs, since the machine
// may be busy.
fn seconds_for(terms: Size, limit: Int) -> F64 {
  inputs = List.filled_by(terms + 1, i => Input { name: "x{i}", low: 1, high: 100 })
  formula = parse("1" + List.filled_by(terms, i => " + x{i} / (x{i} + x{i + 1})").join(""))
  var best = F64.infinity()
  for _ in 0..3 {
    start = Clock.monotonic()
    close = analyze_closely(formula, inputs, :single, limit)
    best = min(best, (Clock.monotonic() - start).float_seconds())
    if close.pieces.size != limit { panic("the pieces weren't all used") }
  }

  Console.print("{3 * terms} operations, {limit} pieces: {best.to_fixed(3)} s")
  best
}

fn main() {
  base = seconds_for(10, 1000)
  if base >= 1.0 { panic("1,000 pieces took a second or more") }
  if seconds_for(10, 10_000) > 30.0 * base { panic("the time outgrows the limit") }
  if seconds_for(100, 1000) > 30.0 * base { panic("the time outgrows the formula") }
}
