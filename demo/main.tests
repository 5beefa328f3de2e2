import system { FakeStdout }

test "the demo blames, warns and rewrites" {
  var stdout = FakeStdout.new()
  code = with Console = edit stdout { main() }
  expect code == 0
  output = stdout.out.utf8_lossy()
  expect output.contains("  33% from rounding x\n")
  expect output.contains("  error bound: none\n  warning: possible overflow in x + y\n")
  summary = "  range: 4.99e-4 to 5.00e-3\n  error bound: 1.13e-9\n"
  expect output.contains("  better: 1 / (sqrt(x + 1) + sqrt(x))\n{summary}")
  expect output.count("better:") == 3
}
