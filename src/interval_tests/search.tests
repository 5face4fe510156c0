// Peaks and dips that are hard to find, and rearrangements that mustn't hide them.
import random
import ../interval { Interval, NoInterval, bounds, float, interval_of, latency_ratio, rate_ratio }

const zero_counts = "requests,1000000000000,1 a,0,0 b,0,0 c,0,0 d,0,0 e,0,0 f,0,0 g,0,0 h,0,0"
const product_rows = "requests,1000,1000 a,0,0 b,0,0 c,0,0 d,1,2 e,50,50"
const score = "500 * {latency_ratio} + {rate_ratio}"
const score_rows = "requests,500,1000 ms,50000,100000 errors,5,1"

fn expect_same_range(found: Interval, expected: Interval) {
  slack = (float(expected.high) - float(expected.low)) / 1e8
  expect (float(found.low) - float(expected.low)).abs() <= slack
  expect (float(found.high) - float(expected.high)).abs() <= slack
}

// Each count alone reaches z² = 3.841459, and n that move together each reach that over n.
test "a product of many counts that are zero still has room above it" {
  product = "a b c d e f g h".words().map(name => "canary.{name}").join(" * ")
  expect bounds("10000 * {product}", zero_counts) == "0.0000 28.2651"
}

// This is flat wherever one count moves alone, and wherever they all move alike.
test "a product of differences between counts of zero has room on both sides" {
  formula = "(canary.a - canary.b) * (canary.c - canary.d) * (canary.e - canary.f)"
  expect bounds(formula, zero_counts) == "-2.0996 2.0996"
}

test "the highest and lowest of several peaks are found, wherever they are" {
  (highest, lowest) = (each(0..4), each(0..4))
  if highest == lowest { return }

  var formula = "0"
  for i, (x, y) in [("a", "b"), ("c", "d"), ("e", "f"), ("g", "h")] {
    weight = if i == highest { 2 } else if i == lowest { -2 } else { 1 }
    formula.add(" + {weight} * canary.{x} * canary.{y}")
  }

  expect bounds(formula, zero_counts) == "-7.3785 7.3785"
}

// This is only below zero where canary.a is near its limit and both other counts have moved too.
test "a dip that few of the scattered starts lead to is found" {
  expect bounds("(3 - canary.a) * baseline.a * baseline.b", "requests,1000,1000 a,0,0 b,0,0")
    == "-0.0223 11.0889"
}

// Counts of zero can all be a little above it, at almost no distance.
test "a factor that can be negative gives a dip, however many counts of zero it's multiplied by" {
  bracket = each(
    "(3.8 - canary.a)",
    "(3.5 - canary.a * canary.b)",
    "(2 - canary.a * canary.b * canary.c)",
    "(canary.e - baseline.e + 19)",
    "(canary.d + baseline.d + canary.e - 41)",
  )

  var factors: List<Text> = ["baseline.a", "baseline.b", "baseline.c"]
  factors.truncate(each(1..=3))
  factors.insert(each(0..=factors.size), bracket)
  expect interval_of(bracket, product_rows).low.sign() < 0
  expect interval_of(factors.join(" * "), product_rows).low.sign() < 0
}

test "a dip is found among more counts of zero than the search has starts for" {
  terms = List.filled_by(40, i => "baseline.a{i} * (3 - canary.a{i}) * baseline.b{i}")
  rows = List.filled_by(40, i => "a{i},0,0 b{i},0,0")
  expect bounds(terms.join(" + "), "requests,1000,1000 {rows.join(" ")}") == "-0.0223 11.0889"
}

test "a small divisor shares the room with large totals" {
  expect bounds(score, score_rows) == "456.5131 584.5657"
  expect interval_of("1 / (584.5 - ({score}))", score_rows) fails NoInterval.divisor_may_be_zero
}

// The gradient leads to a broad peak of 616.9631, where mostly the canary's 5,000 events have
// moved. A higher, sharp one lies where the baseline's one error is near its low limit.
fn two_peaks(counter_count: Int) -> (Text, Text) {
  names = List.filled_by(counter_count, i => "c{i}")
  terms = names.map(name => "canary.{name} / canary.requests * 120000")
  errors = "(baseline.errors / baseline.requests * 1000000)"
  rows = names.map(name => "{name},{5000 / counter_count},0")
  (
    "{terms.join(" + ")} + 0.09 / {errors} / {errors} / {errors}",
    "requests,1000000,1000000 errors,0,1 {rows.join(" ")}",
  )
}

test "a sharp peak beside a broad one is found, even among more counters than there are starts" {
  (formula, rows) = two_peaks(each(1, 100))
  expect bounds(formula, rows).ends_with(" 618.4860")
}

test "a divisor that reaches zero only on a sharp peak gives no interval" {
  (formula, rows) = two_peaks(1)
  expect interval_of("1 / (618 - ({formula}))", rows) fails NoInterval.divisor_may_be_zero
}

fn draw_factor(edit rng: random.Rng) -> Text {
  names =
    List.filled_by(2, _ => "{["canary", "baseline"][rng.below(2)]}.{Char(u8(97 + rng.below(5)))}")
  match rng.below(5) {
    0 => "({1 + rng.below(3)} - {names[0]} * {names[1]})"
    1 => "({1 + rng.below(3)} - {names[0]})"
    2 => "({names[0]} - {names[1]})"
    else => names[0]
  }
}

test "the order of a product moves neither bound" {
  set_time_limit(120s)
  var rng = random.new(6)
  for _ in 0..150 {
    var factors = List.filled_by(3 + rng.below(3), _ => draw_factor(edit rng))
    first = interval_of(factors.join(" * "), product_rows)
    rng.shuffle(edit factors)
    expect_same_range(interval_of(factors.join(" * "), product_rows), first)
  }
}

// `SUM` stands for the count. Each of these has the same traffic in all of its parts.
table Use     | formula: Str {
  rate        | "1000 * SUM / canary.requests"
  total       | "SUM"
  gap         | "SUM / canary.requests - baseline.errors / baseline.requests"
  divisor     | "baseline.errors / (1 + SUM)"
  weighted    | "5 * canary.other - 2 * SUM"
  squared_gap | "(SUM - baseline.errors) * (SUM - baseline.errors)"
}

test "splitting a count into counters that are added up doesn't move its interval" (
  use: Use,
  seed: Int,
) {
  var rng = random.new(seed)
  sizes = [0.0, 0.0, 1e-9, 0.25, 1.0, 2.0, 7.0, 300.0]
  parts = List.filled_by(2 + rng.below(12), _ => sizes[rng.below(8)])
  var rows = "requests,10000,9000 errors,0,{rng.below(30)} other,{rng.below(3)},0"
  for i, part in parts { rows.add(" part_{i},{part},0") }

  sum = List.filled_by(parts.size, i => "canary.part_{i}").join(" + ")
  split = interval_of(use.formula.replace("SUM", "({sum})"), rows)
  whole = interval_of(use.formula.replace("SUM", "canary.all"), "{rows} all,{parts.sum()},0")
  expect_same_range(split, whole)
}

test "splitting the count that a sharp peak or a dip depends on doesn't move the interval" {
  (formula, total) = each(
    ("0.12 * canary.many * 1000000 / canary.requests + 1.76 / SUM / SUM / SUM / SUM", 2),
    ("baseline.a * (3 - SUM) * (baseline.a - SUM) * (baseline.c - canary.b)", 0),
    ("(SUM - 85) * baseline.a * baseline.b", 100),
  )

  (rows, count) = ("requests,1000000,1000 many,5000,0 a,0,0 b,0,0 c,0,1", each(2, 100))
  parts = List.filled_by(count, i => "part_{i},{(total + i) / count},0")
  sum = List.filled_by(count, i => "canary.part_{i}").join(" + ")
  expect_same_range(
    interval_of(formula.replace("SUM", "({sum})"), "{rows} {parts.join(" ")}"),
    interval_of(formula.replace("SUM", "canary.all"), "{rows} all,{total},0"),
  )
}
