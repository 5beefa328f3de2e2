fn reprint(text: Str) -> Text { "{parse(text)}" }

fn complaint(text: Str) -> Text {
  _ = parse(text) catch e { return "{e.column}: {e.message}" }
  "accepted"
}

test "operators have their usual precedence, and group from the left" {
  x = Formula.input("x")
  y = Formula.input("y_2")
  expect parse("x - y_2 - x") == x.minus(y).minus(x)
  expect parse("x + y_2 / x * x") == x.plus(y.over(x).times(x))
  expect parse("-x * sqrt(y_2 + 1.5e-3)") == x.negated().times(y.plus(:number(0.0015)).sqrt())
}

test reprint {
  " ((x))*-.5 "     => "x * -0.5"
  "x--y"            => "x - -y"
  "--2"             => "-(-2)"
  "-(2)"            => "-(2)"
  "1E+3/sqrt (x)"   => "1000 / sqrt(x)"
  "a-(b-c)/(d*e)-f" => "a - (b - c) / (d * e) - f"
}

test complaint {
  ""       => "1: expected a number, a name or a ("
  "x +"    => "4: expected a number, a name or a ("
  "2x"     => "2: expected an operator"
  "x ^ 2"  => "3: expected an operator"
  "(x"     => "3: expected a )"
  "x)"     => "2: this ) has no ("
  "sin(x)" => "1: the only function is sqrt"
  "1.2.3"  => "1: expected a finite number"
  "1e999"  => "1: expected a finite number"
}

type Step = start(Finite) | name | negate | root | join(Operator)
type Finite = F64 where it.is_finite()

test "what's printed reads back as the same tree" (steps: List<Step>) {
  var top = Formula.input("x"), below = List<Formula>()
  for step in steps {
    match step {
      :start(value) => below.push(replace(edit top, :number(value)))
      :name => below.push(replace(edit top, :input("y")))
      :negate => top = top.negated()
      :root => top = top.sqrt()
      :join(operator) => top = (below.pop() else Formula.input("z")).combine(operator, top)
    }
  }

  expect parse("{top}") == top
}

test "parentheses nest to any depth" {
  text = "x - (".repeat(50_000) + "x - y" + ")".repeat(50_000)
  expect reprint(text) == text
}
