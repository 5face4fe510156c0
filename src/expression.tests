import extra/dual { Dual }
import ./fixtures { exact, from_postfix }

test "the value, and the gradient, of (3x - y) / (y + 2)" {
  expression = from_postfix("3 x * y - y 2 + /")
  expect expression.value([4.0, 2.0]) == 2.5
  expect expression.exact_value([exact("4"), exact("2")])?.to_float() == 2.5
  expect expression.gradient([4.0, 2.0]) == [0.75, -0.875]
}

test "the gradient is that of dual numbers, in floats of either kind" (a: u8, b: u8) {
  expression =
    from_postfix(each("x y - x y * 1 + /", "2 x / y / y x x * - -", "x 0.5 y x / - * y +", "7"))
  point = [F64(a) + 0.5, F64(b) + 0.25]
  expected = dual.gradient(duals => expression.value<Dual<F64, 1>>(duals), point)
  for found in [expression.gradient(point), expression.wide_gradient(point, 128)] {
    for i, slope in expected {
      expect (found[i] - slope).abs() <= (slope.abs() + 1.0) / 1e12
    }
  }
}

test "dividing by zero has no exact value, even where floats would hide it" {
  expect from_postfix("1 1 x / /").exact_value([exact("0")]) is none
  expect from_postfix("1 0.1 0.2 + 0.3 - /").exact_value([]) is none
}

test "divisors are listed from the inside out" {
  expect divisors(from_postfix("x 2 / 1 x y / + /").steps)
    == ["2", "y", "1 x y / +"].map(words => from_postfix(words).steps)
}
