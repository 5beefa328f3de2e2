import random
import roundoff { CloseAnalysis, CloseRewrite, Precision }
import roundoff { analyze, analyze_closely, improve, improve_closely }
import ./cases { Case, float, pick, random_case, real }
import ./helpers { closely }

fn without(take close: CloseAnalysis, name: Str) -> CloseAnalysis {
  for edit piece in close.pieces { piece.inputs.retain(input => input.name != name) }

  if edit close.bad_input is some(bad) {
    bad.values.retain((key, _) => key != name)
    bad.remainders.retain((key, _) => key != name)
  }

  close
}

test "an unused input is never cut" {
  inputs = [real("x", 0.001, 1000), real("y", 0.001, 1000), real("z", 0, 1)]
  close = closely("x / (x + y)", inputs, :single)
  expect close.pieces.all(piece => piece.inputs[2] == real("z", 0, 1))
  expect without(close, "z") == closely("x / (x + y)", inputs[..2], :single)
}

test "an unused range doesn't change the summary, the pieces or the bad input" {
  (text, z) = ("a * b / (a + b)", real("z", 0, 1))
  used = [real("a", 1, 1e6), real("b", 1, 1e6)]
  alone = closely(text, used, :single)
  beside = closely(text, each([z] + used, used + [z]), :single)
  expect beside.summary() == alone.summary()
  expect beside.pieces.map(piece => piece.inputs.filter(input => input != z))
    == alone.pieces.map(piece => piece.inputs)
  for name in ["a", "b"] {
    expect beside.bad_input?.values[name] == alone.bad_input?.values[name]
  }

  expect closely(text, used + [real("z", 1, 0)], :single) fails :invalid_range("z")
}

test "a bad input has a value for an unused input, even one that the precision can't hold" {
  inputs = [real("x", 1, 2), real("y", 1e300, 1e301), float("z", 1024.5, 1025.5)]
  bad = closely("x / 3", inputs, :half, 5).bad_input else panic("no bad input")
  expect 1e300 <= bad.values["y"] <= 1e301 and bad.values["z"] == 1025.0
}

test "an unused input's bad value is its lowest allowed one" {
  (precision, lowest_z) = each((Precision.half, 1025.0), (Precision.double, 1024.5))
  inputs = [real("x", 1, 2), real("y", -7, 9), float("z", 1024.5, 2000)]
  bad = closely("x / 3", inputs, precision, 10).bad_input else panic("no bad input")
  expect bad.values["y"] == -7.0 and bad.values["z"] == lowest_z
  expect bad.remainders["y"] == 0.0 and bad.remainders["z"] == 0.0
}

// A case has other unused ranges too, whose entries have to stay as they are.
test "an unused range changes nothing in any answer but its own entries" (seed: u32) {
  var rng = random.new(seed)
  for _ in 0..6 {
    Case { formula, inputs, precision } = random_case(edit rng)
    spare = pick(edit rng, [real("s", 0, 1), real("s", -1e300, 1e300), float("s", 0.5, 3.3)])
    var more = copy inputs
    more.insert(rng.below(inputs.size + 1), spare)
    expect analyze(formula, more, precision) == analyze(formula, inputs, precision)
    expect improve(formula, more, precision) == improve(formula, inputs, precision)

    limit = rng.between(1, 12)
    expect without(analyze_closely(formula, more, precision, limit), "s")
      == analyze_closely(formula, inputs, precision, limit)
    expect improve_closely(formula, more, precision, limit)
        .map(rewrite => CloseRewrite { ..rewrite, analysis: without(rewrite.analysis, "s") })
      == improve_closely(formula, inputs, precision, limit)
  }
}
