// Exact fractions of any size.

import big { Integer }

// A fraction is always in its lowest terms, so `==` compares values.
pub type Fraction { pub readonly numerator: Integer, pub readonly denominator: Integer }
  claim @denominator.value() > 0

Fraction is Equal

// Whether this fraction is the number `top / bottom`.
pub spec fn Fraction.is_ratio(self, top: Int, bottom: Int) -> Bool {
  @numerator.value() * bottom == top * @denominator.value()
}

// Returns `numerator / denominator`, as in `Fraction(1, 3)`. The denominator mustn't be 0.
pub fn Fraction.new(numerator: Int, denominator: Int = 1) -> Fraction {
  require denominator != 0
  claim result.is_ratio(numerator, denominator)

  Fraction.ratio(Integer.from_int(numerator), Integer.from_int(denominator))
}

// The same as `new`, for numbers of any size.
pub fn Fraction.ratio(numerator: Integer, denominator: Integer) -> Fraction {
  require not denominator.is_zero()
  claim result.is_ratio(numerator.value(), denominator.value())

  common = numerator.magnitude.gcd(denominator.magnitude)
  divisor = Integer.from_sign_and_magnitude(denominator.negative, common)
  Fraction {
    numerator: divide_exactly(numerator, divisor),
    denominator: divide_exactly(denominator, divisor),
  }
}

// Divides `n` by one of its factors.
pub fn divide_exactly(n: Integer, factor: Integer) -> Integer {
  claim factor.value() != 0 and result.value() * factor.value() == n.value()

  division = n.div_rem_truncated(factor) else panic("a factor isn't 0")
  if not division.remainder.is_zero() { panic("a factor leaves no remainder") }
  division.quotient
}

pub fn Fraction.add(self, other: Fraction) -> Fraction {
  claim result.is_ratio(
    @numerator.value() * other.denominator.value() + other.numerator.value() * @denominator.value(),
    @denominator.value() * other.denominator.value(),
  )

  top = @numerator.mul(other.denominator).add(other.numerator.mul(@denominator))
  Fraction.ratio(top, @denominator.mul(other.denominator))
}

pub fn Fraction.sub(self, other: Fraction) -> Fraction {
  claim result.is_ratio(
    @numerator.value() * other.denominator.value() - other.numerator.value() * @denominator.value(),
    @denominator.value() * other.denominator.value(),
  )

  top = @numerator.mul(other.denominator).sub(other.numerator.mul(@denominator))
  Fraction.ratio(top, @denominator.mul(other.denominator))
}

pub fn Fraction.mul(self, other: Fraction) -> Fraction {
  claim result.is_ratio(
    @numerator.value() * other.numerator.value(),
    @denominator.value() * other.denominator.value(),
  )

  Fraction.ratio(@numerator.mul(other.numerator), @denominator.mul(other.denominator))
}

// Returns none if `other` is 0.
pub fn Fraction.div(self, other: Fraction) -> Fraction? {
  claim (result is none) == (other.numerator.value() == 0)
  claim if result is some(quotient) {
    quotient.is_ratio(
      @numerator.value() * other.denominator.value(),
      @denominator.value() * other.numerator.value(),
    )
  }

  if other.numerator.is_zero() { return none }
  Fraction.ratio(@numerator.mul(other.denominator), @denominator.mul(other.numerator))
}

// Returns -1, 0 or 1, as this fraction is less than, equal to or greater than `other`.
pub fn Fraction.compare(self, other: Fraction) -> Int {
  claim result
    == (
      @numerator.value() * other.denominator.value()
        - other.numerator.value() * @denominator.value()
    ).sign()

  @numerator.mul(other.denominator).compare(other.numerator.mul(@denominator))
}

// Returns the exact value of a float, or none for an infinity or NaN. The float 0.1 isn't quite a
// tenth, so use `parse` for a number that was written in decimal.
pub fn Fraction.from_float(x: F64) -> Fraction? {
  if not x.is_finite() { return none }

  // An F64 has 53 significant bits, so scaling by 2^53 makes a whole number of its mantissa.
  (mantissa, exponent) = x.frexp()
  digits = Integer.from_float(mantissa * F64(1 << 53)) else panic("a mantissa is finite")
  shift = exponent - 53
  one = Integer.from_int(1)
  if shift >= 0 {
    Fraction.ratio(digits.shl(shift), one)
  } else {
    Fraction.ratio(digits, one.shl(-shift))
  }
}

// Returns the nearest float, or none if the fraction is too large for one.
pub fn Fraction.to_float(self) -> F64? { @numerator.divide_to_float(@denominator) }

// Reads a whole number, a decimal or a ratio, such as "12", "-0.25" or "22/7". Returns none for
// anything else, including a ratio over 0.
pub fn Fraction.parse(text: Str) -> Fraction? {
  (top, bottom) = text.cut('/')
  if bottom is some(digits) {
    denominator = (try big.Nat.parse_decimal(digits, digits.size)).to_integer()
    if denominator.is_zero() { return none }
    return Fraction.ratio(try Integer.parse_decimal(top, top.size), denominator)
  }

  (whole, rest) = text.cut('.')
  places = rest else ""
  if not places.bytes.all(byte => byte.is_digit()) { return none }
  numerator = try Integer.parse_decimal(whole + places, text.size)
  Fraction.ratio(numerator, Integer.from_int(10).pow(places.size))
}

// Prints as "12" or "-1/4", which `parse` reads back.
pub Fraction is Shown {
  fn text(self) -> Text {
    if @denominator.to_int() == 1 { "{@numerator}" } else { "{@numerator}/{@denominator}" }
  }
}
