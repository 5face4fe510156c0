import ./fixtures { exact }

fn widened(number: F64) -> Wide { Wide.from_float(number, 128) }

test "arithmetic agrees with floats, at any scale" (a: i16, b: i16, left: i8, right: i8) {
  (x, y) = (F64(a).ldexp(left), F64(b).ldexp(right))
  for (found, expected) in [
    (widened(x).plus(widened(y)), x + y),
    (widened(x).plus(widened(y).negated()), x - y),
    (widened(x).times(widened(y)), x * y),
  ] {
    expect (found.to_float() - expected).abs() <= expected.abs() * F64.epsilon()
  }

  if b == 0 {
    expect widened(x).over(widened(y)) fails Overflow {}
  } else {
    expect (widened(x).over(widened(y)).to_float() - x / y).abs() <= (x / y).abs() * F64.epsilon()
  }
}

test "a wide float keeps as many bits as it's asked for" {
  (bits, kept) = each((64, 0.0), (256, 0.1))
  large = Wide.from_float(1e30, bits)
  sum = large.plus(Wide.from_fraction(exact("0.1"), bits)).plus(large.negated())
  expect sum.to_float() == kept
}

test "a number can leave a float's range and come back" {
  far = widened(each(1e-300, 1e300))
  expect widened(3.0).times(far).times(far).over(far).over(far).to_float() == 3.0
  expect widened(1e300).times(widened(1e300)).to_float() fails Overflow {}
}
