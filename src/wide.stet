// Floats with as many bits as they're asked for, and an exponent that can't overflow. Unlike exact
// fractions, they don't grow with each term of a long formula.
import big { Integer }
import ./fraction { Fraction }
import ./overflow { Overflow }

// It's digits × 2^exponent. A result keeps the leading `bits` of its digits.
pub type Wide { digits: Integer, exponent: Int, bits: Size }

fn Wide.truncated(take digits: Integer, exponent: Int, bits: Size) -> Wide {
  excess = digits.magnitude.bit_length() - bits
  if excess <= 0 { return Wide { digits, exponent, bits } }
  Wide { digits: digits.shr(excess), exponent: exponent + excess, bits }
}

pub fn Wide.from_float(number: F64, bits: Size) -> Wide {
  (mantissa, exponent) = number.frexp()
  digits = Integer.from_float(mantissa.ldexp(53)) else fail Overflow {}
  Wide { digits, exponent: exponent - 53, bits }
}

pub fn Wide.from_fraction(number: Fraction, bits: Size) -> Wide {
  Wide { digits: number.numerator, exponent: 0, bits }.over(Wide {
    digits: number.denominator,
    exponent: 0,
    bits,
  })
}

pub fn Wide.to_float(self) -> F64 {
  short = Wide.truncated(@digits, @exponent, 64)
  number = (short.digits.to_float() else panic("64 bits fit in a float")).ldexp(short.exponent)
  if not number.is_finite() { fail Overflow {} }
  number
}

pub fn Wide.negated(self) -> Wide {
  Wide { digits: @digits.neg(), exponent: @exponent, bits: @bits }
}

pub fn Wide.plus(self, other: Wide) -> Wide {
  gap = @exponent - other.exponent
  if gap < 0 { return other.plus(self) }
  Wide.truncated(@digits.shl(gap).add(other.digits), other.exponent, @bits)
}

pub fn Wide.times(self, other: Wide) -> Wide {
  Wide.truncated(@digits.mul(other.digits), @exponent + other.exponent, @bits)
}

pub fn Wide.over(self, divisor: Wide) -> Wide {
  shift = max(@bits + divisor.digits.magnitude.bit_length() - @digits.magnitude.bit_length(), 0)
  division = @digits.shl(shift).div_rem_truncated(divisor.digits) else fail Overflow {}
  Wide.truncated(division.quotient, @exponent - shift - divisor.exponent, @bits)
}
