type Denominator = i16 where it != 0

test "a fraction is kept in its lowest terms" (top: i16, bottom: Denominator, scale: Denominator) {
  fraction = Fraction(top, bottom)
  expect Fraction(Int(top) * scale, Int(bottom) * scale) == fraction
  expect fraction.numerator.magnitude.gcd(fraction.denominator.magnitude).to_u64() == 1
}

expect Fraction(1, 2).add(Fraction(1, 3)) == Fraction(5, 6)
expect Fraction(1, 2).sub(Fraction(1, 2)) == Fraction(0)
expect Fraction(-2, 3).mul(Fraction(9, 4)) == Fraction(-3, 2)
expect Fraction(1, 2).div(Fraction(-1, 4)) == Fraction(-2)
expect Fraction(1, 2).div(Fraction(0)) is none
expect Fraction(1, 3).compare(Fraction(1, 2)) == -1
expect Fraction(1, -3).compare(Fraction(-1, 2)) == 1
expect "{Fraction(Int.min_value(), -1)}" == "9223372036854775808"

expect Fraction.parse("12") == Fraction(12)
expect Fraction.parse("-0.25") == Fraction(-1, 4)
expect Fraction.parse("-.5") == Fraction(-1, 2)
expect Fraction.parse("+44/14") == Fraction(22, 7)

test "what isn't a number is refused" {
  text = each("", "-", ".", ".-5", "1/0", "1/", "/2", "1/-2", "1.5/2", "1.2.3", "1e3", " 1", "x")
  expect Fraction.parse(text) is none
}

test "what's printed reads back" (top: Int, bottom: Denominator) {
  fraction = Fraction(top, bottom)
  expect Fraction.parse("{fraction}") == fraction
}

test "a number of any length reads back" {
  text = "1/" + "3".repeat(6_000)
  expect Fraction.parse(text).map(fraction => "{fraction}") == text
}

expect Fraction.from_float(0.1) == Fraction(3_602_879_701_896_397, 1 << 55)
expect Fraction.parse("1" + "0".repeat(400))?.to_float() is none

test "a finite float is converted exactly" (x: F64) {
  expect Fraction.from_float(x)?.to_float() == if x.is_finite() { some(x) } else { none }
}

test "the extreme floats are converted exactly" {
  x = each(F64.from_bits(1), F64.max_value(), -F64.max_value(), 0.0)
  expect Fraction.from_float(x)?.to_float() == x
}
