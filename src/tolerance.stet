// Whole basis points, outward rounding, and the rule for when an interval is inside its band.
import big { Integer }
import ./fraction { Fraction }

const points_per_unit = 10_000
const decimal_places = 4

// A basis point is 0.0001 of a formula's value.
pub data BasisPoints { count: Integer }

// Both ends are included. This is an interval after rounding, or a metric's tolerance band.
pub data Span { low: BasisPoints, high: BasisPoints }

// Whether `points` basis points are no more than `number`.
pub spec fn is_at_most(points: Int, number: Fraction) -> Bool {
  points * number.denominator.value() <= 10_000 * number.numerator.value()
}

// Whether `points` basis points are no less than `number`.
pub spec fn is_at_least(points: Int, number: Fraction) -> Bool {
  points * number.denominator.value() >= 10_000 * number.numerator.value()
}

pub fn BasisPoints.rounded(number: Fraction, rounding: Round) -> BasisPoints {
  count = number.numerator.mul_int(points_per_unit).div_rounded(number.denominator, rounding)
    else panic("a fraction's denominator is above zero")
  BasisPoints { count }
}

// Returns none unless the number is a whole count of basis points.
pub fn BasisPoints.exactly(number: Fraction) -> BasisPoints? {
  claim if result is some(points) { number.equals(points.count.value(), 10_000) }

  span = round_outward(number, number)
  if span.low == span.high { span.low } else { none }
}

pub fn BasisPoints.is_above(self, other: BasisPoints) -> Bool { @count.compare(other.count) > 0 }

// Writes the value in the formula's own unit, so that 25 basis points are 0.0025.
pub fn BasisPoints.decimal(self) -> Text {
  digits = @count.magnitude.decimal().pad_start(decimal_places + 1, '0')
  point = digits.size - decimal_places
  sign = if @count.negative { "-" } else { "" }
  "{sign}{digits[..point]}.{digits[point..]}"
}

// Neither bound has moved inward, and neither has moved further than it had to.
pub spec fn is_rounded_outward(bounds: Span, low: Fraction, high: Fraction) -> Bool {
  is_at_most(bounds.low.count.value(), low)
    and is_at_least(bounds.high.count.value(), high)
    and not is_at_most(bounds.low.count.value() + 1, low)
    and not is_at_least(bounds.high.count.value() - 1, high)
}

pub fn round_outward(low: Fraction, high: Fraction) -> Span {
  claim is_rounded_outward(result, low, high)

  Span { low: BasisPoints.rounded(low, :floor), high: BasisPoints.rounded(high, :ceiling) }
}

pub spec fn lies_within(bound: BasisPoints, band: Span) -> Bool {
  band.low.count.value() <= bound.count.value() <= band.high.count.value()
}

pub fn Span.contains(self, bounds: Span) -> Bool {
  claim result == (lies_within(bounds.low, self) and lies_within(bounds.high, self))

  [bounds.low, bounds.high].all(bound => not @low.is_above(bound) and not bound.is_above(@high))
}

// Whether the band takes in all of an interval that hasn't been rounded.
pub spec fn takes_in(band: Span, low: Fraction, high: Fraction) -> Bool {
  opaque
  is_at_most(band.low.count.value(), low) and is_at_least(band.high.count.value(), high)
}

pub proof fn rounding_never_decides(bounds: Span, low: Fraction, high: Fraction, band: Span) {
  require is_rounded_outward(bounds, low, high)

  // An interval that sticks out of its band never passes, however little it sticks out.
  claim if band.contains(bounds) { takes_in(band, low, high) }

  // One that's inside its band is never held back, however near the edge it is.
  claim if low.is_at_most(high) and takes_in(band, low, high) { band.contains(bounds) }

  // The low bound is below the interval's high end too, so it can't be above the band.
  prove if low.is_at_most(high) { is_at_most(bounds.low.count.value(), high) }
}
