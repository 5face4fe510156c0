import random
import ./fixtures { export_of }
import ./metrics
import ./tolerance

const z_95 = 1.959963984540054

fn interval_of(formula: Str, rows: Str, declarations: Str = "") -> Interval {
  file = metrics.parse("{declarations}\nm = {formula} within 0 to 1")
  compute(file.metrics[0].formula, file.declared, export_of(rows), z_95)
}

fn bounds(formula: Str, rows: Str, declarations: Str = "") -> Text {
  interval = interval_of(formula, rows, declarations)
  span = tolerance.round_outward(interval.low, interval.high)
  "{span.low.decimal()} {span.high.decimal()}"
}

fn float(number: Fraction) -> F64 { number.to_float() else panic("a test's numbers are small") }

const per_thousand = "1000 * canary.errors / canary.requests"
const rate_gap = "canary.errors / canary.requests - baseline.errors / baseline.requests"
const rate_ratio = "(canary.errors / canary.requests) / (baseline.errors / baseline.requests)"
const latency_ratio = "(canary.ms / canary.requests) / (baseline.ms / baseline.requests)"

test "a rate has the textbook score interval" {
  expect bounds(per_thousand, "requests,1000,1 errors,10,0") == "5.4319 18.4095"
}

test "no errors in ten requests doesn't show a low rate" {
  expect bounds(per_thousand, "requests,10,1 errors,0,0") == "0.0000 384.1459"
}

test "a difference of rates has the textbook score interval, by Miettinen and Nurminen's method" {
  expect bounds(rate_gap, "requests,1000,1000 errors,10,3") == "-0.0004 0.0159"
}

test "a counter that appears twice is one quantity" {
  rows = "requests,1000,1 errors,10,0"
  expect bounds("canary.errors - canary.errors", rows) == "0.0000 0.0000"
  expect bounds("canary.errors + canary.errors", rows) == bounds("2 * canary.errors", rows)
}

test "a bound that's exactly on a basis point stays there" (more_successes: u16) {
  successes = Int(more_successes) + 100
  rows = "requests,{successes},1 ok,{successes},0 errors,0,0"
  expect bounds("100 * canary.ok / (canary.ok + canary.errors)", rows).ends_with(" 100.0000")
  expect bounds("0.3 + canary.errors / canary.requests", rows).starts_with("0.3000 ")
}

test "a small term isn't lost beside a large one" {
  rows = "requests,1000,1 errors,10,0"
  large = "1{"0".repeat(30)}"
  expect bounds("{large} + {per_thousand} - {large}", rows) == bounds(per_thousand, rows)
}

test "nor is a curved term, or one that's too near to zero for a float on the way" {
  rows = "requests,1000,1000 errors,3,2 zero,0,0"
  term = each("canary.errors / baseline.errors", "canary.zero * baseline.zero", "canary.errors")
  (large, small) = ("1{"0".repeat(200)}", "0.{"0".repeat(199)}1")
  formula = each(
    "1{"0".repeat(15)} + {term} - 1{"0".repeat(15)}",
    "{large} + {term} - {large}",
    "{term} * {small} * {small} * {large} * {large}",
  )

  expect bounds(formula, rows) == bounds(term, rows)
}

test "nor is one that decides the low bound, beside a term that only moves the high one" {
  large = "1{"0".repeat(21)}"
  formula = "{large} - canary.zero * baseline.zero - {large} + 10000000 * canary.errors"
  expect bounds(formula, "requests,1000,1000 errors,0,0 zero,0,0") == "-3.6928 38451480.2217"
}

fn expect_same_bound(found: Fraction, expected: Fraction, estimate: Fraction) {
  distance = (float(expected) - float(estimate)).abs()
  expect (float(found) - float(expected)).abs() <= distance / 1e5 + 1e-7
}

fn expect_same_range(found: Interval, expected: Interval) {
  slack = (float(expected.high) - float(expected.low)) / 1e8
  expect (float(found.low) - float(expected.low)).abs() <= slack
  expect (float(found.high) - float(expected.high)).abs() <= slack
}

test "constants that cancel move neither bound, whatever else is in the formula" {
  rows = "requests,1000,1000 errors,3,2 zero,0,0 other,0,0"
  term = each("canary.errors / baseline.errors", "-canary.zero * baseline.zero")
  rest = "{each("+", "-")} 1{"0".repeat(each(0, 7, 12))} * canary.other"
  (large, huge, small) = ("1{"0".repeat(14)}", "1{"0".repeat(30)}", "0.{"0".repeat(169)}1")
  disguised = each(
    "{large} + {term} - {large}",
    "{huge} + {term} - {huge}",
    "{term} * {small} * {small} / {small} / {small}",
  )

  (found, plain) = (interval_of("{disguised} {rest}", rows), interval_of("{term} {rest}", rows))
  expect_same_bound(found.low, plain.low, plain.estimate)
  expect_same_bound(found.high, plain.high, plain.estimate)
}

test "a divisor that floats see as flat can still reach zero" {
  large = "1{"0".repeat(30)}"
  expect interval_of(
    "1 / ({large} + canary.zero * baseline.zero - {large} - 1)",
    "requests,1000,1000 zero,0,0",
  ) fails NoInterval.divisor_may_be_zero
}

const zero_counts = "requests,1000000000000,1 a,0,0 b,0,0 c,0,0 d,0,0 e,0,0 f,0,0 g,0,0 h,0,0"

// Each count alone reaches z² = 3.841459, and n that move together each reach that over n.
test "a product of many counts that are zero still has room above it" {
  product = "a b c d e f g h".words().map(name => "canary.{name}").join(" * ")
  expect bounds("10000 * {product}", zero_counts) == "0.0000 28.2651"
}

// This is flat wherever one count moves alone, and wherever they all move alike.
test "so does a product of differences, which only a scattered start can climb" {
  formula = "(canary.a - canary.b) * (canary.c - canary.d) * (canary.e - canary.f)"
  expect bounds(formula, zero_counts) == "-2.0996 2.0996"
}

// This is only below zero where canary.a is near its limit and both other counts have moved too.
test "a dip that few of the scattered starts lead to is found" {
  expect bounds("(3 - canary.a) * baseline.a * baseline.b", "requests,1000,1000 a,0,0 b,0,0")
    == "-0.0223 11.0889"
}

const product_rows = "requests,1000,1000 a,0,0 b,0,0 c,0,0 d,1,2 e,50,50"

fn draw_factor(edit rng: random.Rng) -> Text {
  names =
    List.filled_by(2, _ => "{["canary", "baseline"][rng.below(2)]}.{Char(u8(97 + rng.below(5)))}")
  match rng.below(5) {
    0 => "({1 + rng.below(3)} - {names[0]} * {names[1]})"
    1 => "({1 + rng.below(3)} - {names[0]})"
    2 => "({names[0]} - {names[1]})"
    else => names[0]
  }
}

test "the order of a product moves neither bound" {
  set_time_limit(120s)
  var rng = random.new(6)
  for _ in 0..150 {
    var factors = List.filled_by(3 + rng.below(3), _ => draw_factor(edit rng))
    first = interval_of(factors.join(" * "), product_rows)
    rng.shuffle(edit factors)
    expect_same_range(interval_of(factors.join(" * "), product_rows), first)
  }
}

// Counts of zero can all be a little above it, at almost no distance.
test "a factor that can be negative gives a dip, however many counts of zero it's multiplied by" {
  bracket = each(
    "(3.8 - canary.a)",
    "(3.5 - canary.a * canary.b)",
    "(2 - canary.a * canary.b * canary.c)",
    "(canary.e - baseline.e + 19)",
    "(canary.d + baseline.d + canary.e - 41)",
  )

  var factors: List<Text> = ["baseline.a", "baseline.b", "baseline.c"]
  factors.truncate(each(1..=3))
  factors.insert(each(0..=factors.size), bracket)
  expect interval_of(bracket, product_rows).low.sign() < 0
  expect interval_of(factors.join(" * "), product_rows).low.sign() < 0
}

test "so does one among more counts of zero than the search has starts for" {
  terms = List.filled_by(40, i => "baseline.a{i} * (3 - canary.a{i}) * baseline.b{i}")
  rows = List.filled_by(40, i => "a{i},0,0 b{i},0,0")
  expect bounds(terms.join(" + "), "requests,1000,1000 {rows.join(" ")}") == "-0.0223 11.0889"
}

test "the highest and lowest of several peaks are found, wherever they are" {
  (highest, lowest) = (each(0..4), each(0..4))
  if highest == lowest { return }

  var formula = "0"
  for i, (x, y) in [("a", "b"), ("c", "d"), ("e", "f"), ("g", "h")] {
    weight = if i == highest { 2 } else if i == lowest { -2 } else { 1 }
    formula.add(" + {weight} * canary.{x} * canary.{y}")
  }

  expect bounds(formula, zero_counts) == "-7.3785 7.3785"
}

const score = "500 * {latency_ratio} + {rate_ratio}"
const score_rows = "requests,500,1000 ms,50000,100000 errors,5,1"

test "a small divisor shares the room with large totals" {
  expect bounds(score, score_rows) == "456.5131 584.5657"
  expect interval_of("1 / (584.5 - ({score}))", score_rows) fails NoInterval.divisor_may_be_zero
}

// The gradient leads to a broad peak of 616.9631, where mostly the canary's 5,000 events have
// moved. A higher, sharp one lies where the baseline's one error is near its low limit.
fn two_peaks(counter_count: Int) -> (Text, Text) {
  names = List.filled_by(counter_count, i => "c{i}")
  terms = names.map(name => "canary.{name} / canary.requests * 120000")
  errors = "(baseline.errors / baseline.requests * 1000000)"
  rows = names.map(name => "{name},{5000 / counter_count},0")
  (
    "{terms.join(" + ")} + 0.09 / {errors} / {errors} / {errors}",
    "requests,1000000,1000000 errors,0,1 {rows.join(" ")}",
  )
}

test "a sharp peak beside a broad one is found, even among more counters than there are starts" {
  (formula, rows) = two_peaks(each(1, 100))
  expect bounds(formula, rows).ends_with(" 618.4860")
}

test "a divisor that reaches zero only on a sharp peak gives no interval" {
  (formula, rows) = two_peaks(1)
  expect interval_of("1 / (618 - ({formula}))", rows) fails NoInterval.divisor_may_be_zero
}

test "a divisor that could be zero gives no interval" {
  formula = each(
    "canary.errors / baseline.timeouts",
    "1 / (canary.errors - baseline.errors)",
    "1 / (1 / (baseline.errors - canary.errors))",
    "1 / ((canary.errors - baseline.errors) * (canary.errors - baseline.errors))",
    "1 / ((canary.errors - baseline.errors) * (baseline.errors - canary.errors))",
    "0 * (1 / 0)",
  )
  expect interval_of(
    formula,
    "requests,1000,1000 errors,12,10 timeouts,0,0",
  ) fails NoInterval.divisor_may_be_zero
}

test "a divisor that's safely negative is fine" {
  expect bounds("1000 * canary.errors / -canary.requests", "requests,1000,1 errors,10,0")
    == "-18.4095 -5.4319"
}

test "numbers beyond a float give no interval" {
  expect interval_of("canary.a * canary.a", "requests,1000,1 a,1e200,0") fails NoInterval.overflow
  expect interval_of("canary.a", "requests,1e-300,1 a,1e300,0") fails NoInterval.overflow
}

test "more traffic at the same rates narrows the interval" (canary: u8, more_baseline: u8) {
  formula = each(per_thousand, rate_gap, rate_ratio)
  baseline = Int(more_baseline) + 1
  thin = interval_of(formula, "requests,1000,1000 errors,{canary},{baseline}")
  thick = interval_of(formula, "requests,10000,10000 errors,{canary}0,{baseline}0")
  expect float(thin.low) <= float(thick.low) and float(thick.high) < float(thin.high)
}

// The totals of a window whose requests are drawn one at a time, with none of the model's formulas.
data Drawn { requests: Int = 0, errors: Int = 0, ms: F64 = 0.0 }

fn draw_window(edit rng: random.Rng, error_rate: F64, mean_ms: F64) -> Drawn {
  var drawn = Drawn {}
  for _ in 0..4000 {
    if not rng.chance(0.1) { continue }
    drawn.requests += 1
    if rng.chance(error_rate) { drawn.errors += 1 }
    drawn.ms -= mean_ms * (1.0 - rng.float()).ln()
  }

  drawn
}

test "a 95% interval holds the true value in about 95% of simulated windows" {
  (formula, truth) = each(
    (per_thousand, 20.0),
    (rate_gap, -0.02),
    (rate_ratio, 0.5),
    (latency_ratio, 1.2),
    ("canary.ms / baseline.ms", 1.2),
  )

  var rng = random.new(1), hits = 0
  for _ in 0..500 {
    (c, b) = (draw_window(edit rng, 0.02, 120.0), draw_window(edit rng, 0.04, 100.0))
    rows = "requests,{c.requests},{b.requests} errors,{c.errors},{b.errors} ms,{c.ms},{b.ms}"
    interval = interval_of(formula, rows)
    if float(interval.low) <= truth <= float(interval.high) { hits += 1 }
  }

  // 475 are expected, with a standard deviation of 5.
  expect 460 <= hits <= 490
}

test "with its sum of squares, a long-tailed latency's interval holds the true mean" {
  var rng = random.new(2), hits = 0
  for _ in 0..500 {
    // One request in twenty takes a second, and the rest take 20 ms, for a mean of 69 ms.
    latencies = List.filled_by(1000, _ => if rng.chance(0.05) { 1000 } else { 20 })
    rows = "requests,1000,1 ms,{latencies.sum()},0 ms_squares,{latencies.sum(ms => ms * ms)},0"
    interval = interval_of("canary.ms / canary.requests", rows)
    if float(interval.low) <= 69.0 <= float(interval.high) { hits += 1 }
  }

  expect 460 <= hits <= 490
}

const hit_rate = "canary.hits / canary.lookups"
const hits_of_lookups = "share hits of lookups"

fn hit_rate_bounds(hits: Int, lookups: Int) -> Text {
  bounds(hit_rate, "requests,500,1 lookups,{lookups},0 hits,{hits},0", hits_of_lookups)
}

// The first two are from Newcombe's paper of 1998, which gives 0.2553 to 0.3662 and 0.0624 to
// 0.1605.
test hit_rate_bounds {
  81, 263  => "0.2552 0.3663"
  15, 148  => "0.0623 0.1605"
  182, 263 => "0.6337 0.7448"
  0, 100   => "0.0000 0.0370"
  100, 100 => "0.9630 1.0000"
}

test "a share's squares only count where its base is below 100, and it's as if undeclared" {
  lookups = each(99.5, 100.0)
  rows = "requests,500,1 lookups,{lookups},0 hits,60,0"
  squared = bounds(hit_rate, "{rows} hits_squares,3000,0", hits_of_lookups)
  expect (squared == bounds(hit_rate, rows, hits_of_lookups)) == (lookups == 100.0)
  expect (squared == bounds(hit_rate, "{rows} hits_squares,3000,0")) == (lookups < 100.0)
}

fn expect_ratio_from_0_to_1(total: F64, base: F64) {
  (base_name, least) = each(("requests", 0.0), ("lookups", 100.0))
  rows = "requests,{base + least},1 lookups,{base + least},0 hits,{total + each(0.0, least)},0"
  interval = interval_of("canary.hits / canary.{base_name}", rows, "share hits of {base_name}")
  expect interval.low.sign() >= 0 and not fixtures.exact("1").is_less_than(interval.high)
}

test "a share's ratio to its base stays from 0 to 1, even before rounding" (a: u16, b: u16) {
  scale = each(0.1, 1.0, 1e9)
  expect_ratio_from_0_to_1(F64(a) * scale, (F64(a) + F64(b)) * scale + each(0.1, 1.0))
}

test "so does that of a share that's nearly or exactly none or all of its base" {
  base = each(0.3, 1.0, 3.3, 50_000.0, 1e17, 1e300)
  expect_ratio_from_0_to_1(base * each(0.0, 1e-300, 3e-16, 0.5, 1.0 - F64.epsilon(), 1.0), base)
}

test "a share that's all of its base isn't lost beside a large term, or in a huge base" {
  rows = "requests,{each("1000", "1e15")},1"
  rows_of_all = "{rows} {rows.replace("requests", "a")} {rows.replace("requests", "b")}"
  (large, shares) = ("1{"0".repeat(30)}", "share a of requests\nshare b of requests")
  misses = "(canary.requests - canary.a) * (canary.requests - canary.b)"
  expect bounds("{large} + {misses} - {large}", rows_of_all, shares)
    == bounds("canary.a * canary.b", "{rows} a,0,0 b,0,0", shares)
}

// The canary's amount is `canary` in 100 calls, and the baseline's is 1,000 in 5,000.
fn amount_ratio(formula: Str, spread: Str, canary: Int, squares: Int?, exponent: Int) -> Interval {
  var rows = "requests,5000,90000 calls,100,5000 ms,{canary}e{exponent},1000e{exponent}"
  if squares is some(sum) {
    rows.add(" ms_squares,{sum}e{2 * exponent},900e{2 * exponent}")
  }

  interval_of(formula, rows, "amount ms per calls spread {spread}")
}

fn expect_same_in_unit(formula: Str, spread: Str, canary: Int, squares: Int?, exponent: Int) {
  plain = amount_ratio(formula, spread, canary, squares, 0)
  scaled = amount_ratio(formula, spread, canary, squares, exponent)
  expect (float(scaled.low) - float(plain.low)).abs() < 0.0001
  expect (float(scaled.high) - float(plain.high)).abs() < 0.0001
}

const mean_ratio = "(canary.ms / canary.calls) / (baseline.ms / baseline.calls)"
const total_ratio = "canary.ms / baseline.ms"

test "an amount's unit doesn't move its ratio's bounds" (size: u16, tail: u8, exponent: i8) {
  canary = Int(size) + 1
  squares = canary * canary * (Int(tail) + 1) / 100 + 1
  expect_same_in_unit(
    each(latency_ratio, mean_ratio, total_ratio),
    "0.5",
    canary,
    squares,
    exponent,
  )
}

test "nor does a unit that's near the ends of a float's range, with any spread" {
  formula = each(latency_ratio, mean_ratio, total_ratio)
  (spread, exponent) = (each("0.000000000001", "1", "100"), each(-300, -170, -3, 170, 300))
  expect_same_in_unit(formula, spread, 25, none, exponent)
}

test "a tiny spread gives a narrow interval, and not an overflow" {
  rows = "requests,1e9,1 bytes,1e21,0"
  amount = "amount bytes per requests spread 0.{"0".repeat(each(12, 30, 400))}1"
  expect bounds("0.00005 + canary.bytes / canary.requests", rows, amount)
    == "1000000000000.0000 1000000000000.0001"
}

test "with one database call in 50 requests, a 95% interval holds the truth about 95% of the time" {
  (formula, truth) = each(
    ("canary.ms / canary.calls", 100.0),
    ("canary.ms / canary.requests", 2.0),
    ("canary.slow / canary.calls", F64(-1).exp()),
    ("(canary.calls - canary.slow) / canary.requests", 0.02 * (1.0 - F64(-1).exp())),
  )

  declarations = "share calls of requests\nshare slow of calls\namount ms per calls spread 1"
  var rng = random.new(3), hits = 0
  for _ in 0..500 {
    var times = List<F64>()
    for _ in 0..10_000 {
      if rng.chance(0.02) { times.push(-100.0 * (1.0 - rng.float()).ln()) }
    }

    rows = "requests,10000,1 calls,{times.size},0 ms,{times.sum()},0"
    interval = interval_of(formula, "{rows} slow,{times.count(ms => ms > 100.0)},0", declarations)
    if float(interval.low) <= truth <= float(interval.high) { hits += 1 }
  }

  expect 460 <= hits <= 490
}

test "a formula that can't be negative has no bound below 0, at any size" {
  formula = each(per_thousand, "canary.errors", "canary.errors + 3 * baseline.errors")
  var rng = random.new(4)
  for _ in 0..600 {
    total = (1.0 + rng.float()).ldexp(-40 - rng.below(60))
    expect interval_of(formula, "requests,50000,1000 errors,{total},{total}").low.sign() >= 0
  }
}

// `SUM` stands for the count. Each of these has the same traffic in all of its parts.
table Use     | formula: Str {
  rate        | "1000 * SUM / canary.requests"
  total       | "SUM"
  gap         | "SUM / canary.requests - baseline.errors / baseline.requests"
  divisor     | "baseline.errors / (1 + SUM)"
  weighted    | "5 * canary.other - 2 * SUM"
  squared_gap | "(SUM - baseline.errors) * (SUM - baseline.errors)"
}

test "splitting a count into counters that are added up doesn't move its interval" (
  use: Use,
  seed: Int,
) {
  var rng = random.new(seed)
  sizes = [0.0, 0.0, 1e-9, 0.25, 1.0, 2.0, 7.0, 300.0]
  parts = List.filled_by(2 + rng.below(12), _ => sizes[rng.below(8)])
  var rows = "requests,10000,9000 errors,0,{rng.below(30)} other,{rng.below(3)},0"
  for i, part in parts { rows.add(" part_{i},{part},0") }

  sum = List.filled_by(parts.size, i => "canary.part_{i}").join(" + ")
  split = interval_of(use.formula.replace("SUM", "({sum})"), rows)
  whole = interval_of(use.formula.replace("SUM", "canary.all"), "{rows} all,{parts.sum()},0")
  expect_same_range(split, whole)
}

test "nor does splitting the count that a sharp peak or a dip depends on" {
  (formula, total) = each(
    ("0.12 * canary.many * 1000000 / canary.requests + 1.76 / SUM / SUM / SUM / SUM", 2),
    ("baseline.a * (3 - SUM) * (baseline.a - SUM) * (baseline.c - canary.b)", 0),
    ("(SUM - 85) * baseline.a * baseline.b", 100),
  )

  (rows, count) = ("requests,1000000,1000 many,5000,0 a,0,0 b,0,0 c,0,1", each(2, 100))
  parts = List.filled_by(count, i => "part_{i},{(total + i) / count},0")
  sum = List.filled_by(count, i => "canary.part_{i}").join(" + ")
  expect_same_range(
    interval_of(formula.replace("SUM", "({sum})"), "{rows} {parts.join(" ")}"),
    interval_of(formula.replace("SUM", "canary.all"), "{rows} all,{total},0"),
  )
}

test "the true rate is seldom below the low bound of a weighted sum of small counts" {
  names = List.filled_by(12, i => "c{i}")
  terms = List.filled_by(12, i => "{1 + i % 2} * canary.c{i}")
  var rng = random.new(5), misses = 0
  for _ in 0..300 {
    // Each counter has 200 chances of 1%, so the weighted sum is 36 on average.
    counts =
      names.map(name => "{name},{List.filled_by(200, _ => rng.chance(0.01)).count(hit => hit)},0")
    interval = interval_of(
      "1000 * ({terms.join(" + ")}) / canary.requests",
      "requests,1000,1 {counts.join(" ")}",
    )
    if 36.0 < float(interval.low) { misses += 1 }
  }

  // 7.5 are expected, with a standard deviation of 2.7.
  expect misses <= 15
}
