import random
import ./exact { awkward_float, decimal, exactly }

fn both_ways(x: F64) -> Text { "{three_digits(x, :down)} {three_digits(x, :up)}" }

test "a number that has three digits isn't moved" {
  expect both_ways(8.0) == "8.00e0 8.00e0"
  expect both_ways(-15.0) == "-1.50e1 -1.50e1"
  expect both_ways(0.125) == "1.25e-1 1.25e-1"
  expect both_ways(1e22) == "1.00e22 1.00e22"
  for n in 100..=999 {
    text = "{n / 100}.{(n % 100).zero_pad(2)}e2"
    expect both_ways(F64(n)) == "{text} {text}"
  }
}

test "any other goes to the side that's asked for, whatever its sign" {
  expect both_ways(1.2345) == "1.23e0 1.24e0"
  expect both_ways(-1.2345) == "-1.24e0 -1.23e0"
  expect both_ways(9.9990234375) == "9.99e0 1.00e1"
  expect both_ways(-0.9995) == "-1.00e0 -9.99e-1"
}

test "what's rounded is the F64's exact value, and not the way that it prints" {
  expect both_ways(0.1) == "1.00e-1 1.01e-1"
  expect both_ways(0.3) == "2.99e-1 3.00e-1"
  expect both_ways(1e23) == "9.99e22 1.00e23"
  expect both_ways(5e-324) == "4.94e-324 4.95e-324"
}

test "zero has no sign, and only an infinity is infinite" {
  expect both_ways(each(0.0, -0.0)) == "0 0"
  expect both_ways(F64.infinity()) == "inf inf" and both_ways(-F64.infinity()) == "-inf -inf"
  expect both_ways(F64.max_value()) == "1.79e308 1.80e308"
  expect both_ways(-F64.max_value()) == "-1.80e308 -1.79e308"
}

// Returns the digits and their power of ten, or none if the text isn't in just the right form.
fn read_back(text: Str) -> (Int, Int)? {
  (front, back) = text.cut('e')
  digits = try front.replace(".", "").to_int()
  exponent = try (try back).to_int()
  expected = "{digits / 100}.{(digits.abs() % 100).zero_pad(2)}e{exponent}"
  if 100 <= digits.abs() <= 999 and text == expected { (digits, exponent - 2) } else { none }
}

// Whether this is the least three-digit number that's at least `x`, and is within 1% of it.
fn is_just_above(digits: Int, exponent: Int, x: F64) -> Bool {
  previous = if digits == 100 { decimal(999, exponent - 1) } else { decimal(digits - 1, exponent) }
  gap = decimal(digits, exponent).minus(exactly(x))
  gap.is_at_least(0.0)
    and gap.times(exactly(100.0)).is_at_most(x.abs())
    and not previous.is_at_least(x)
}

fn is_enclosed_tightly(x: F64) -> Bool {
  if x == 0.0 { return both_ways(x) == "0 0" }
  (low, low_exponent) = read_back(three_digits(x, :down)) else return false
  (high, high_exponent) = read_back(three_digits(x, :up)) else return false
  is_just_above(high, high_exponent, x) and is_just_above(-low, low_exponent, -x)
}

test "each result is the closest on its side, and within 1%" (seed: u32) {
  var rng = random.new(seed)
  for _ in 0..20 { expect is_enclosed_tightly(awkward_float(edit rng)) }
}

test "that holds around every power of ten, where 1% is the hardest to meet" {
  for exponent in -323..=308 {
    power = F64.from_decimal(1, exponent)
    for x in [power.nextafter(0.0), power, power.nextafter(F64.infinity())] {
      expect is_enclosed_tightly(x) and is_enclosed_tightly(-x)
    }
  }
}

test "that holds for the smallest F64s, which have fewer than three digits of their own" {
  for bits in 1..=300 { expect is_enclosed_tightly(F64.from_bits(u64(bits))) }
}
