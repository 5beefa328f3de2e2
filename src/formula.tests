const x = Formula.input("x")
const y = Formula.input("y")

test "a formula prints with the parentheses that its order of operations needs" {
  expect "{x.plus(y).plus(x)}" == "x + y + x"
  expect "{x.plus(y.plus(x))}" == "x + (y + x)"
  expect "{x.minus(y).times(x.over(y))}" == "(x - y) * (x / y)"
  expect "{x.times(y).minus(x.over(:number(-0.5)))}" == "x * y - x / -0.5"
  expect "{x.plus(y).sqrt().negated()}" == "-sqrt(x + y)"
  expect "{x.times(y).negated()}" == "-(x * y)"
}

test "a deep tree prints without running out of stack" {
  var sum = copy x
  for _ in 0..100_000 { sum = sum.plus(y) }

  expect "{sum}".size == 400_001
}
