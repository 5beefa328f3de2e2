// Analyzes three formulas that lose accuracy, and prints a better version of each.

import roundoff { Analysis, Input, Precision, analyze, improve, parse }

fn report(text: Str, inputs: [Input], precision: Precision) {
  formula = parse(text)
  analysis = analyze(formula, inputs, precision)
  Console.print("{formula}, in {precision.name} precision")
  for input in inputs {
    Console.print("  for {input.name} from {input.low} to {input.high}")
  }

  print_summary(analysis)
  for blame in analysis.blame.first_items(3) {
    Console.print("  {(blame.share * 100.0).to_fixed(0).pad_start(4)}% from rounding {blame.part}")
  }

  if improve(formula, inputs, precision) is some(rewrite) {
    Console.print("  better: {rewrite.formula}")
    print_summary(rewrite.analysis)
  }
}

fn print_summary(analysis: Analysis) {
  for line in analysis.summary().lines() { Console.print("  {line}") }
}

fn main() {
  report("sqrt(x + 1) - sqrt(x)", [Input { name: "x", low: 1e4, high: 1e6 }], :single)

  coefficients = [
    Input { name: "a", low: 1, high: 2 },
    Input { name: "b", low: 1e6, high: 2e6 },
    Input { name: "c", low: 1, high: 2 },
  ]

  Console.print("")
  report("(-b + sqrt(b * b - 4 * a * c)) / (2 * a)", coefficients, :double)

  ends = ["x", "y"].map(name => Input { name, low: 0, high: 60000, is_exact: true })
  Console.print("")
  report("(x + y) / 2", ends, :half)
}
