import random
import roundoff { CloseAnalysis, CloseRewrite }
import roundoff { analyze, analyze_closely, improve, improve_closely }
import ./cases { Case, float, pick, random_case, real }

fn without(take close: CloseAnalysis, name: Str) -> CloseAnalysis {
  for edit piece in close.pieces { piece.inputs.retain(input => input.name != name) }

  if edit close.bad_input is some(bad) {
    bad.values.retain((key, _) => key != name)
    bad.remainders.retain((key, _) => key != name)
  }

  close
}

// A case has other unused ranges too, whose entries have to stay as they are.
test "an unused range changes nothing in any answer but its own entries" (seed: u32) {
  var rng = random.new(seed)
  for _ in 0..6 {
    Case { formula, inputs, precision } = random_case(edit rng)
    spare = pick(edit rng, [real("s", 0, 1), real("s", -1e300, 1e300), float("s", 0.5, 3.3)])
    var more = copy inputs
    more.insert(rng.below(inputs.size + 1), spare)
    expect analyze(formula, more, precision) == analyze(formula, inputs, precision)
    expect improve(formula, more, precision) == improve(formula, inputs, precision)

    limit = rng.between(1, 12)
    expect without(analyze_closely(formula, more, precision, limit), "s")
      == analyze_closely(formula, inputs, precision, limit)
    expect improve_closely(formula, more, precision, limit)
        .map(rewrite => CloseRewrite { ..rewrite, analysis: without(rewrite.analysis, "s") })
      == improve_closely(formula, inputs, precision, limit)
  }
}
