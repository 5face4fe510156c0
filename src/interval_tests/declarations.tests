// The intervals of declared shares and amounts.
import ../fixtures
import ../interval { Interval, bounds, float, interval_of, latency_ratio }

const hit_rate = "canary.hits / canary.lookups"
const hits_of_lookups = "share hits of lookups"
const mean_ratio = "(canary.ms / canary.calls) / (baseline.ms / baseline.calls)"
const total_ratio = "canary.ms / baseline.ms"

fn hit_rate_bounds(hits: Int, lookups: Int) -> Text {
  bounds(hit_rate, "requests,500,1 lookups,{lookups},0 hits,{hits},0", hits_of_lookups)
}

// The first two are from Newcombe's paper of 1998, which gives 0.2553 to 0.3662 and 0.0624 to
// 0.1605.
test hit_rate_bounds {
  81, 263  => "0.2552 0.3663"
  15, 148  => "0.0623 0.1605"
  182, 263 => "0.6337 0.7448"
  0, 100   => "0.0000 0.0370"
  100, 100 => "0.9630 1.0000"
}

test "a share's squares only count where its base is below 100, and it's as if undeclared" {
  lookups = each(99.5, 100.0)
  rows = "requests,500,1 lookups,{lookups},0 hits,60,0"
  squared = bounds(hit_rate, "{rows} hits_squares,3000,0", hits_of_lookups)
  expect (squared == bounds(hit_rate, rows, hits_of_lookups)) == (lookups == 100.0)
  expect (squared == bounds(hit_rate, "{rows} hits_squares,3000,0")) == (lookups < 100.0)
}

fn expect_ratio_from_0_to_1(total: F64, base: F64) {
  (base_name, least) = each(("requests", 0.0), ("lookups", 100.0))
  rows = "requests,{base + least},1 lookups,{base + least},0 hits,{total + each(0.0, least)},0"
  interval = interval_of("canary.hits / canary.{base_name}", rows, "share hits of {base_name}")
  expect interval.low.sign() >= 0 and not fixtures.exact("1").is_less_than(interval.high)
}

test "a share's ratio to its base stays from 0 to 1, even before rounding" (a: u16, b: u16) {
  scale = each(0.1, 1.0, 1e9)
  expect_ratio_from_0_to_1(F64(a) * scale, (F64(a) + F64(b)) * scale + each(0.1, 1.0))
}

test "the ratio of a share that's nearly or exactly none or all of its base stays from 0 to 1" {
  base = each(0.3, 1.0, 3.3, 50_000.0, 1e17, 1e300)
  expect_ratio_from_0_to_1(base * each(0.0, 1e-300, 3e-16, 0.5, 1.0 - F64.epsilon(), 1.0), base)
}

test "a share that's all of its base isn't lost beside a large term, or in a huge base" {
  rows = "requests,{each("1000", "1e15")},1"
  rows_of_all = "{rows} {rows.replace("requests", "a")} {rows.replace("requests", "b")}"
  (large, shares) = ("1{"0".repeat(30)}", "share a of requests\nshare b of requests")
  misses = "(canary.requests - canary.a) * (canary.requests - canary.b)"
  expect bounds("{large} + {misses} - {large}", rows_of_all, shares)
    == bounds("canary.a * canary.b", "{rows} a,0,0 b,0,0", shares)
}

// The canary's amount is `canary` in 100 calls, and the baseline's is 1,000 in 5,000.
fn amount_ratio(formula: Str, spread: Str, canary: Int, squares: Int?, exponent: Int) -> Interval {
  var rows = "requests,5000,90000 calls,100,5000 ms,{canary}e{exponent},1000e{exponent}"
  if squares is some(sum) {
    rows.add(" ms_squares,{sum}e{2 * exponent},900e{2 * exponent}")
  }

  interval_of(formula, rows, "amount ms per calls spread {spread}")
}

fn expect_same_in_unit(formula: Str, spread: Str, canary: Int, squares: Int?, exponent: Int) {
  plain = amount_ratio(formula, spread, canary, squares, 0)
  scaled = amount_ratio(formula, spread, canary, squares, exponent)
  expect (float(scaled.low) - float(plain.low)).abs() < 0.0001
  expect (float(scaled.high) - float(plain.high)).abs() < 0.0001
}

test "an amount's unit doesn't move its ratio's bounds" (size: u16, tail: u8, exponent: i8) {
  canary = Int(size) + 1
  squares = canary * canary * (Int(tail) + 1) / 100 + 1
  expect_same_in_unit(
    each(latency_ratio, mean_ratio, total_ratio),
    "0.5",
    canary,
    squares,
    exponent,
  )
}

test "a unit near the ends of a float's range doesn't move an amount's ratio, with any spread" {
  formula = each(latency_ratio, mean_ratio, total_ratio)
  (spread, exponent) = (each("0.000000000001", "1", "100"), each(-300, -170, -3, 170, 300))
  expect_same_in_unit(formula, spread, 25, none, exponent)
}

test "a tiny spread gives a narrow interval, and not an overflow" {
  rows = "requests,1e9,1 bytes,1e21,0"
  amount = "amount bytes per requests spread 0.{"0".repeat(each(12, 30, 400))}1"
  expect bounds("0.00005 + canary.bytes / canary.requests", rows, amount)
    == "1000000000000.0000 1000000000000.0001"
}
