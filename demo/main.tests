import system { FakeStdout }

test "the demo blames, warns and rewrites" {
  var stdout = FakeStdout.new()
  code = with Console = edit stdout { main() }
  expect code == 0
  output = stdout.out.utf8_lossy()
  expect output.contains("  33% from rounding x\n")
  expect output.contains("  warning: possible overflow in x + y\n  no error bound\n")
  expect output.contains("  better: 1 / (sqrt(x + 1) + sqrt(x))\n  error bound of about 1.1e-09\n")
  expect output.count("better:") == 3
}
