import roundoff { Input, Precision, analyze, analyze_closely, parse }
import ./cases { float, real }

fn plain(text: Str, inputs: [Input], precision: Precision) -> Text {
  analyze(parse(text), inputs, precision).summary()
}

fn close(text: Str, inputs: [Input], precision: Precision) -> Text {
  analyze_closely(parse(text), inputs, precision, 1000).summary()
}

test "a summary has the range, the bound and the largest share" {
  expect plain("x * y", [real("x", -3, 3), real("y", 2, 5)], :single) == """
    range: -1.50e1 to 1.50e1
    error bound: 1.79e-6
    largest share: y
    """
}

test "rounding can carry into the exponent" {
  expect plain("x * 3", [float("x", 1, 3.3330078125)], :single) == """
    range: 3.00e0 to 1.00e1
    error bound: 4.77e-7
    largest share: x * 3
    """
}

test "an exact formula has zeros, and no share" {
  lines = "range: 0 to 8.00e0\nerror bound: 0"
  expect plain("x * 2", [float("x", 0, 4)], :double) == lines
  expect close("x * 2", [float("x", 0, 4)], :double) == "{lines}\nworst error: at least 0"
  expect plain("-x", [float("x", 0, 4)], :double) == "range: -4.00e0 to 0\nerror bound: 0"
}

test "a formula that may be undefined has no range" {
  expected = """
    range: unknown
    error bound: none
    warning: possible division by zero in 1 / (x - 1)
    """

  expect plain("1 / (x - 1)", [real("x", 0, 3)], :single) == expected
  expect close("1 / (x - 1)", [real("x", 0, 3)], :single) == expected
}

test "either end of a range can be infinite" {
  expect plain("x * x", [real("x", 1, 1e200)], :double) == """
    range: 1.00e0 to inf
    error bound: none
    warning: possible overflow in x * x
    """

  expect plain("-(x * x)", [real("x", 1, 1e200)], :double).starts_with("range: -inf to -1.00e0\n")
}

test "each warning has a line" {
  expect plain("x * x + y * y", [real("x", 1, 1000), real("y", 1, 1000)], :half) == """
    range: 2.00e0 to 2.00e6
    error bound: none
    warning: possible overflow in x * x
    warning: possible overflow in y * y
    """
}

test "a close summary adds the relative bound and the worst error" {
  expect close("x", [real("x", 4110, 4110)], :half) == """
    range: 4.11e3 to 4.11e3
    error bound: 2.00e0
    relative bound: 4.87e-4
    worst error: at least 2.00e0
    largest share: x
    """
}

// In each of these, the nearest three digits would say something false.
test "each number is rounded to the side on which its line stays true" {
  // The error is 0.03125, which is 0.00048804… of the value.
  expect close("x", [real("x", 64.03125, 64.03125)], :half) == """
    range: 6.40e1 to 6.41e1
    error bound: 3.13e-2
    relative bound: 4.89e-4
    worst error: at least 3.12e-2
    largest share: x
    """

  // The error is 0.0078125.
  expect plain("x", [real("x", 16.0859375, 16.0859375)], :half) == """
    range: 1.60e1 to 1.61e1
    error bound: 7.82e-3
    largest share: x
    """

  // The error is 0.00390625.
  expect close("x", [real("x", 8.00390625, 8.00390625)], :half).contains("at least 3.90e-3\n")
}
