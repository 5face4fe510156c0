// Formulas that ordinary floats would blur.
import ../fraction { Fraction }
import ../interval { NoInterval, bounds, float, interval_of, per_thousand }

fn expect_same_bound(found: Fraction, expected: Fraction, estimate: Fraction) {
  change = (float(expected) - float(estimate)).abs()
  expect (float(found) - float(expected)).abs() <= change / 1e5 + 1e-7
}

test "a small term isn't lost beside a large one" {
  rows = "requests,1000,1 errors,10,0"
  large = "1{"0".repeat(30)}"
  expect bounds("{large} + {per_thousand} - {large}", rows) == bounds(per_thousand, rows)
}

test "a curved term isn't lost beside a large one, or by passing too near to 0 for a float" {
  rows = "requests,1000,1000 errors,3,2 zero,0,0"
  term = each("canary.errors / baseline.errors", "canary.zero * baseline.zero", "canary.errors")
  (large, small) = ("1{"0".repeat(200)}", "0.{"0".repeat(199)}1")
  formula = each(
    "1{"0".repeat(15)} + {term} - 1{"0".repeat(15)}",
    "{large} + {term} - {large}",
    "{term} * {small} * {small} * {large} * {large}",
  )

  expect bounds(formula, rows) == bounds(term, rows)
}

test "a term that decides the low bound isn't lost beside one that only moves the high bound" {
  large = "1{"0".repeat(21)}"
  formula = "{large} - canary.zero * baseline.zero - {large} + 10000000 * canary.errors"
  expect bounds(formula, "requests,1000,1000 errors,0,0 zero,0,0") == "-3.6928 38451480.2217"
}

test "constants that cancel move neither bound, whatever else is in the formula" {
  rows = "requests,1000,1000 errors,3,2 zero,0,0 other,0,0"
  term = each("canary.errors / baseline.errors", "-canary.zero * baseline.zero")
  rest = "{each("+", "-")} 1{"0".repeat(each(0, 7, 12))} * canary.other"
  (large, huge, small) = ("1{"0".repeat(14)}", "1{"0".repeat(30)}", "0.{"0".repeat(169)}1")
  disguised = each(
    "{large} + {term} - {large}",
    "{huge} + {term} - {huge}",
    "{term} * {small} * {small} / {small} / {small}",
  )

  (found, plain) = (interval_of("{disguised} {rest}", rows), interval_of("{term} {rest}", rows))
  expect_same_bound(found.low, plain.low, plain.estimate)
  expect_same_bound(found.high, plain.high, plain.estimate)
}

test "a divisor that floats see as flat can still reach zero" {
  large = "1{"0".repeat(30)}"
  expect interval_of(
    "1 / ({large} + canary.zero * baseline.zero - {large} - 1)",
    "requests,1000,1000 zero,0,0",
  ) fails NoInterval.divisor_may_be_zero
}
