// Textbook intervals and the basic rules. The tests in interval_tests/ use the same helpers for the
// other subjects.
import random
import ./fixtures { export_of }
import ./metrics
import ./tolerance

const z_95 = 1.959963984540054

pub const per_thousand = "1000 * canary.errors / canary.requests"
pub const rate_gap = "canary.errors / canary.requests - baseline.errors / baseline.requests"
pub const rate_ratio = "(canary.errors / canary.requests) / (baseline.errors / baseline.requests)"
pub const latency_ratio = "(canary.ms / canary.requests) / (baseline.ms / baseline.requests)"

pub fn interval_of(formula: Str, rows: Str, declarations: Str = "") -> Interval {
  file = metrics.parse("{declarations}\nm = {formula} within 0 to 1")
  compute(file.metrics[0].formula, file.declared, export_of(rows), z_95)
}

pub fn bounds(formula: Str, rows: Str, declarations: Str = "") -> Text {
  interval = interval_of(formula, rows, declarations)
  span = tolerance.round_outward(interval.low, interval.high)
  "{span.low.decimal()} {span.high.decimal()}"
}

pub fn float(number: Fraction) -> F64 { number.to_float() else panic("a test's numbers are small") }

test "a rate has the textbook score interval" {
  expect bounds(per_thousand, "requests,1000,1 errors,10,0") == "5.4319 18.4095"
}

test "a difference of rates has the textbook score interval, by Miettinen and Nurminen's method" {
  expect bounds(rate_gap, "requests,1000,1000 errors,10,3") == "-0.0004 0.0159"
}

test "no errors in ten requests doesn't show a low rate" {
  expect bounds(per_thousand, "requests,10,1 errors,0,0") == "0.0000 384.1459"
}

test "more traffic at the same rates narrows the interval" (canary: u8, more_baseline: u8) {
  formula = each(per_thousand, rate_gap, rate_ratio)
  baseline = Int(more_baseline) + 1
  thin = interval_of(formula, "requests,1000,1000 errors,{canary},{baseline}")
  thick = interval_of(formula, "requests,10000,10000 errors,{canary}0,{baseline}0")
  expect float(thin.low) <= float(thick.low) and float(thick.high) < float(thin.high)
}

test "a counter that appears twice is one quantity" {
  rows = "requests,1000,1 errors,10,0"
  expect bounds("canary.errors - canary.errors", rows) == "0.0000 0.0000"
  expect bounds("canary.errors + canary.errors", rows) == bounds("2 * canary.errors", rows)
}

test "a bound that's exactly on a basis point stays there" (more_successes: u16) {
  successes = Int(more_successes) + 100
  rows = "requests,{successes},1 ok,{successes},0 errors,0,0"
  expect bounds("100 * canary.ok / (canary.ok + canary.errors)", rows).ends_with(" 100.0000")
  expect bounds("0.3 + canary.errors / canary.requests", rows).starts_with("0.3000 ")
}

test "a formula that can't be negative has no bound below 0, at any size" {
  formula = each(per_thousand, "canary.errors", "canary.errors + 3 * baseline.errors")
  var rng = random.new(4)
  for _ in 0..600 {
    total = (1.0 + rng.float()).ldexp(-40 - rng.below(60))
    expect interval_of(formula, "requests,50000,1000 errors,{total},{total}").low.sign() >= 0
  }
}

test "a divisor that could be zero gives no interval" {
  formula = each(
    "canary.errors / baseline.timeouts",
    "1 / (canary.errors - baseline.errors)",
    "1 / (1 / (baseline.errors - canary.errors))",
    "1 / ((canary.errors - baseline.errors) * (canary.errors - baseline.errors))",
    "1 / ((canary.errors - baseline.errors) * (baseline.errors - canary.errors))",
    "0 * (1 / 0)",
  )
  expect interval_of(
    formula,
    "requests,1000,1000 errors,12,10 timeouts,0,0",
  ) fails NoInterval.divisor_may_be_zero
}

test "a divisor that's safely negative gives an interval" {
  expect bounds("1000 * canary.errors / -canary.requests", "requests,1000,1 errors,10,0")
    == "-18.4095 -5.4319"
}

test "numbers beyond a float give no interval" {
  expect interval_of("canary.a * canary.a", "requests,1000,1 a,1e200,0") fails NoInterval.overflow
  expect interval_of("canary.a", "requests,1e-300,1 a,1e300,0") fails NoInterval.overflow
}
