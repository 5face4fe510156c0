// Exact fractions. Bounds are worked out in these, so that a float's last digit can't push a bound
// that's exactly on the edge of its band over to the next basis point.
import big { Integer }

// It isn't kept in lowest terms, so use `is_less_than` to compare two, and not `==`.
pub type Fraction { pub readonly numerator: Integer, pub readonly denominator: Integer }
  claim @denominator.value() > 0

// Whether this is the same number as top / bottom, where bottom isn't zero.
pub spec fn Fraction.equals(self, top: Int, bottom: Int) -> Bool {
  @numerator.value() * bottom == top * @denominator.value()
}

pub spec fn Fraction.is_at_most(self, other: Fraction) -> Bool {
  @numerator.value() * other.denominator.value() <= other.numerator.value() * @denominator.value()
}

pub fn Fraction.whole(take number: Integer) -> Fraction {
  Fraction { numerator: number, denominator: Integer.from_int(1) }
}

// Returns none if the denominator is zero.
pub fn Fraction.of(numerator: Integer, denominator: Integer) -> Fraction? {
  claim (result is none) == (denominator.value() == 0)
  claim if result is some(fraction) { fraction.equals(numerator.value(), denominator.value()) }

  if denominator.is_zero() { return none }
  if denominator.negative {
    return Fraction { numerator: numerator.neg(), denominator: denominator.neg() }
  }

  Fraction { numerator, denominator }
}

// Returns the float's exact value, or none for an infinity or NaN.
pub fn Fraction.from_float(number: F64) -> Fraction? {
  (mantissa, exponent) = number.frexp()
  digits = try Integer.from_float(mantissa.ldexp(53))
  shift = exponent - 53
  if shift >= 0 { return Fraction.whole(digits.shl(shift)) }
  Fraction.of(digits, Integer.from_int(1).shl(-shift))
}

// Reads digits with an optional decimal point between them, such as 12 or 0.25.
pub fn Fraction.read(text: Str) -> Fraction? {
  (whole, after_point) = text.cut('.')
  places = after_point else "0"
  if not is_digits(whole) or not is_digits(places) { return none }
  digits = "{whole}{places}"
  Fraction.of(try Integer.parse_decimal(digits, digits.size), Integer.from_int(10).pow(places.size))
}

fn is_digits(text: Str) -> Bool {
  not text.is_empty() and text.bytes.all(byte => byte.is_digit())
}

// Returns the nearest float, or none if it's too large for one.
pub fn Fraction.to_float(self) -> F64? { @numerator.divide_to_float(@denominator) }

pub fn Fraction.sign(self) -> Int {
  claim result == @numerator.value().sign()

  @numerator.sign()
}

pub fn Fraction.is_less_than(self, other: Fraction) -> Bool {
  claim result == not other.is_at_most(self)

  @numerator.mul(other.denominator).compare(other.numerator.mul(@denominator)) < 0
}

pub fn Fraction.negated(self) -> Fraction {
  claim result.equals(-@numerator.value(), @denominator.value())

  Fraction { numerator: @numerator.neg(), denominator: @denominator }
}

pub fn Fraction.plus(self, other: Fraction) -> Fraction {
  claim if @numerator.value() >= 0 and other.numerator.value() >= 0 {
    result.numerator.value() >= 0
  }

  claim if @numerator.value() <= 0 and other.numerator.value() <= 0 {
    result.numerator.value() <= 0
  }

  Fraction {
    numerator: @numerator.mul(other.denominator).add(other.numerator.mul(@denominator)),
    denominator: @denominator.mul(other.denominator),
  }
}

pub fn Fraction.times(self, other: Fraction) -> Fraction {
  Fraction {
    numerator: @numerator.mul(other.numerator),
    denominator: @denominator.mul(other.denominator),
  }
}

// Returns none if the divisor is zero.
pub fn Fraction.over(self, divisor: Fraction) -> Fraction? {
  Fraction.of(@numerator.mul(divisor.denominator), @denominator.mul(divisor.numerator))
}
