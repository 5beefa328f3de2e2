// Reads a formula from text, by the shunting-yard algorithm, so that it can nest to any depth.

import scan
import ./formula { Formula, Operator }

const digits = ascii_set("0123456789")
const mantissa_bytes = ascii_set("0123456789.")
const name_bytes = ascii_set_where(c => c is 'a'..='z' | 'A'..='Z' | '0'..='9' | '_')

// Something that has been read, and is waiting for the operand on its right.
type Waiting = parenthesis | square_root | negation | binary(Operator, Formula)

pub fn parse(text: Str) -> Formula {
  var input = scan.new(text), waiting = List<Waiting>()
  var operand = read_operand(edit input, edit waiting)
  while input.skip_to_token() is not none {
    start = input.offset()
    if input.eat(")") {
      operand = apply_waiting(edit waiting, operand)
      opener = waiting.pop() else fail input.error_at(start, "this ) has no (")
      if opener is :square_root { operand = operand.sqrt() }
    } else {
      operator = read_operator(edit input) else fail input.error("expected an operator")
      left = apply_waiting(edit waiting, operand, operator.precedence)
      waiting.push(:binary(operator, left))
      operand = read_operand(edit input, edit waiting)
    }
  }

  whole = apply_waiting(edit waiting, operand)
  if not waiting.is_empty() { fail input.error("expected a )") }
  whole
}

// Gives `operand` to the waiting operations that bind at least as tightly as `precedence`, back to
// the last open parenthesis.
fn apply_waiting(
  edit waiting: List<Waiting>,
  take operand: Formula,
  precedence: Int = 0,
) -> Formula {
  var applied = operand
  while waiting.last() is some(last) {
    applied = match last {
      :negation => applied.negated()
      :binary(operator, left) if operator.precedence >= precedence =>
        left.combine(operator, applied)
      else => break
    }

    _ = waiting.pop()
  }

  applied
}

fn read_operator(edit input: scan.Scanner) -> Operator? {
  for operator in Operator.all {
    if input.eat(operator.symbol) { return operator }
  }

  none
}

// Reads up to the next number or name, and leaves the signs and parentheses before it waiting.
fn read_operand(edit input: scan.Scanner, edit waiting: List<Waiting>) -> Formula {
  loop {
    is_negative = input.eat_token("-")
    if input.skip_to_token() is some(byte) and mantissa_bytes.has(byte) {
      value = read_number(edit input)
      return :number(if is_negative { -value } else { value })
    }

    start = input.offset()
    if is_negative {
      waiting.push(:negation)
    } else if input.eat("(") {
      waiting.push(:parenthesis)
    } else {
      name = input.eat_while(name_bytes)
      if name.is_empty() { fail input.error("expected a number, a name or a (") }
      if not input.eat_token("(") { return :input(name) }
      if name != "sqrt" { fail input.error_at(start, "the only function is sqrt") }
      waiting.push(:square_root)
    }
  }
}

fn read_number(edit input: scan.Scanner) -> F64 {
  start = input.offset()
  input.skip_while(mantissa_bytes)
  if input.eat("e") or input.eat("E") {
    _ = input.eat("+") or input.eat("-")
    input.skip_while(digits)
  }

  input.text_since(start).to_float() else fail input.error_at(start, "expected a finite number")
}
