test is_too_small {
  9_900_000.0, 100_000.0, 1000.0 => false
  9_899_999.0, 100_000.0, 1000.0 => true
  0.0099, 0.1, 1.0               => false
  9.9, 1.0, 0.1                  => false
  0.0, 0.0, 5.0                  => false
  1.0, -0.0, 5.0                 => false
  0.0, 1.0, 5.0                  => true
}

test "a limit is right where total * total is beyond a float" {
  expect not is_too_small(0.99e200, 1e200, 1e200) and is_too_small(0.98e200, 1e200, 1e200)
  expect is_too_small(F64.max_value(), 1e200, 1.0)
  expect is_too_small(0.0, 1e-200, 1.0)
}

test "exactly 99% is accepted even with more digits than a float has" (total: u32) {
  written = "{i128(total) * i128(total) * 99}e-5"
  sum = written.to_float() else panic("it's a number")
  expect not is_too_small(sum, F64(total), 1000.0)
}

test "the true squares of any requests are accepted" (first: u16, others: List<u16>) {
  amounts = [F64(first) / 10.0] + others.map(amount => F64(amount) / 10.0)
  expect not is_too_small(amounts.sum(x => x * x), amounts.sum(), F64(amounts.size))
}
