// A formula as a tree, and the ways to build and print one.

pub table Operator | symbol: Str | precedence: Int {
  add              | "+"         | 1
  subtract         | "-"         | 1
  multiply         | "*"         | 2
  divide           | "/"         | 2
}

// What the hardware gives for two F64s.
pub spec fn Operator.apply(self, x: F64, y: F64) -> F64 {
  match self {
    :add => x + y
    :subtract => x - y
    :multiply => x * y
    :divide => x / y
  }
}

// Operands are shared, so copying any part of a formula takes constant time.
pub type Formula =
  | number(F64)
  | input(Text)
  | negation(Frozen<Formula>)
  | square_root(Frozen<Formula>)
  | binary(Operator, Frozen<Formula>, Frozen<Formula>)

pub fn Formula.plus(take self, take other: Formula) -> Formula { @combine(:add, other) }
pub fn Formula.minus(take self, take other: Formula) -> Formula { @combine(:subtract, other) }
pub fn Formula.times(take self, take other: Formula) -> Formula { @combine(:multiply, other) }
pub fn Formula.over(take self, take other: Formula) -> Formula { @combine(:divide, other) }
pub fn Formula.negated(take self) -> Formula { :negation(Frozen.of(self)) }
pub fn Formula.sqrt(take self) -> Formula { :square_root(Frozen.of(self)) }

pub fn Formula.combine(take self, operator: Operator, take other: Formula) -> Formula {
  :binary(operator, Frozen.of(self), Frozen.of(other))
}

// The subtrees from left to right, with each operation after its operands.
pub spec fn Formula.subtrees(self) -> [Formula] {
  match self {
    :number(_) | :input(_) => [self]
    :negation(operand) | :square_root(operand) => operand.value.subtrees() + [self]
    :binary(_, left, right) => left.value.subtrees() + right.value.subtrees() + [self]
  }
}

spec fn subtrees_of_all(formulas: [Formula]) -> [Formula] {
  last = formulas.last() else return []
  subtrees_of_all(formulas[..formulas.size - 1]) + last.subtrees()
}

// Lists the subtrees without recursion, since a long sum is a deep tree.
pub fn Formula.parts(self) -> List<Formula> {
  claim identical(result, @subtrees())

  var parts = List<Formula>(), pending: List<Formula> = [self]
  while pending.pop() is some(part) {
    invariant identical(subtrees_of_all(pending) + parts.reversed(), @subtrees())

    match part {
      :number(_) | :input(_) => {}
      :negation(operand) | :square_root(operand) => pending.push(operand.value)
      :binary(_, left, right) => pending.append([left.value, right.value])
    }

    parts.push(part)
  }

  parts.reverse()
  parts
}

// What's left to print. A stack of these replaces recursion, since a long sum is a deep tree.
type Fragment = literal(Text) | part(Formula)

// Keeps every parenthesis that affects the order of operations, since that affects the rounding.
pub Formula is Shown {
  fn text(self) -> Text {
    var output = "", pending: List<Fragment> = [:part(self)]
    while pending.pop() is some(fragment) {
      match fragment {
        :literal(text) => output.add(text)
        :part(part) => pending.append(part.fragments().reversed())
      }
    }

    output
  }
}

fn Formula.fragments(self) -> List<Fragment> {
  match self {
    :number(value) => [:literal("{value}")]
    :input(name) => [:literal(name)]
    :square_root(operand) => [Fragment.literal("sqrt")] + enclosed_if(true, operand.value)
    :negation(operand) => {
      is_bare = operand.value is :input(_) | :square_root(_)
      [Fragment.literal("-")] + enclosed_if(not is_bare, operand.value)
    }
    :binary(operator, left, right) => {
      encloses_left = left.value is :binary(inner, _, _) and inner.precedence < operator.precedence
      encloses_right =
        right.value is :binary(inner, _, _) and inner.precedence <= operator.precedence
      enclosed_if(encloses_left, left.value)
        + [Fragment.literal(" {operator.symbol} ")]
        + enclosed_if(encloses_right, right.value)
    }
  }
}

fn enclosed_if(has_parentheses: Bool, part: Formula) -> List<Fragment> {
  if has_parentheses { [:literal("("), :part(part), :literal(")")] } else { [:part(part)] }
}
