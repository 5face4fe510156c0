// A total as the decimal that it prints as, so that 0.1 is exactly a tenth.
import big { Integer }
import ./counters { Total }
import ./fraction { Fraction }

// No float prints with more decimal places than this. A unit is a 1 in the last of them.
const max_places = 324

const powers_of_ten: List<Integer> =
  List.filled_by(max_places + 1, n => Integer.from_int(10).pow(n))

pub const units_in_one: Integer = powers_of_ten[max_places]

type Places = Int where 0 <= it <= max_places

// It's digits / 10^places.
type Written { digits: Integer, places: Places }

fn Written.of(total: Total) -> Written? {
  text = total.without_exponent()
  (whole, after_point) = text.cut('.')
  decimals = after_point else ""
  Written {
    digits: try Integer.parse_decimal("{whole}{decimals}"),
    places: try Places.of(decimals.size),
  }
}

pub fn as_fraction(total: Total) -> Fraction {
  Written { digits, places } = Written.of(total) else panic("a total prints as a decimal")
  Fraction.of(digits, powers_of_ten[places]) else panic("a power of ten isn't zero")
}

// This is never none. It's optional because the claims about sums can't call code that may panic.
pub fn in_units(total: Total) -> Integer? {
  Written { digits, places } = try Written.of(total)
  digits.mul(powers_of_ten[max_places - places])
}
