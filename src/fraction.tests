import ./fixtures { exact }

fn is_same(a: Fraction, b: Fraction) -> Bool { not a.is_less_than(b) and not b.is_less_than(a) }

test "decimals are exact" {
  expect is_same(exact("0.1").plus(exact("0.2")), exact("0.3"))
  expect exact("0.3").is_less_than(exact("0.30000000000000000000001"))
}

test "anything but plain digits is refused" {
  expect Fraction.read(each("", ".", "1.", ".5", "1.2.3", "-1", "+1", "1e3", " 1")) is none
}

test "arithmetic agrees with floats on small whole numbers" (a: i16, b: i16) {
  (x, y) = (exact("{a}"), exact("{b}"))
  expect x.plus(y).to_float() == F64(a) + F64(b)
  expect x.times(y).to_float() == F64(a) * F64(b)
  expect x.is_less_than(y) == (a < b)
  if x.over(y) is some(quotient) {
    expect quotient.to_float() == F64(a) / F64(b)
    expect quotient.sign() == Int(a).sign() * Int(b).sign()
  } else {
    expect b == 0
  }
}

test "sums and order are right when the denominators differ" (a: i16, b: i16) {
  x = Fraction.of(Integer.from_int(Int(a)), Integer.from_int(4)) else panic("4 isn't zero")
  y = Fraction.of(Integer.from_int(Int(b)), Integer.from_int(-32)) else panic("-32 isn't zero")
  (near_x, near_y) = (F64(a) / 4.0, F64(b) / -32.0)  // These are exact too.
  expect x.plus(y).to_float() == near_x + near_y
  expect x.times(y).to_float() == near_x * near_y
  expect x.is_less_than(y) == (near_x < near_y)
  if b != 0 { expect x.over(y)?.to_float() == near_x / near_y }
}

test "a finite float converts without loss" (number: F64) {
  if Fraction.from_float(number) is some(fraction) {
    expect fraction.to_float() == number
  } else {
    expect not number.is_finite()
  }
}
