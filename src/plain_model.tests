// Compares the gate's bounds with a slow model of README.md's method, which shares no code with it.
import math { tau }
import random
import ./counters { Export, Window }
import ./gate
import ./metrics

// These are from published tables of the normal distribution.
table Level | percent: F64 | z: F64 {
  lowest    | 50.0         | 0.674489750196
  low       | 80.0         | 1.281551565545
  usual     | 95.0         | 1.959963984540
  high      | 99.0         | 2.575829303549
  higher    | 99.5         | 2.807033768344
  highest   | 99.99        | 3.890591886413
}

type Requests = Int where 1 <= it <= 1_000_000

// A window with one counter, x. `spread` is its sum of squares divided by its total.
data Totals { requests: Requests, x: u16, spread: u16? }

fn Totals.squares_cell(self) -> Text {
  if @spread is some(spread) { "{Int(spread) * Int(@x)}" } else { "" }
}

fn Totals.has_broken_squares(self, other: Totals) -> Bool {
  spread = @spread else return other.spread is not none
  100 * Int(spread) * Int(@x) * @requests < 99 * Int(@x) * Int(@x)
}

fn Totals.has_too_few_requests(self) -> Bool { @x > @requests and @requests < 100 }

// Returns totals like these, with enough requests and with squares that are possible.
fn Totals.made_sound(self) -> Totals {
  requests = if @has_too_few_requests() { @requests + 99 } else { @requests }
  Totals { requests, x: @x, spread: max(@spread else 0, u16(Int(@x).ceil_div(requests))) }
}

data Windows { canary: Totals, baseline: Totals }

fn Windows.export(self) -> Export {
  counters.parse(
    "counter,canary,baseline\nrequests,{@canary.requests},{@baseline.requests}\n"
      + "x,{@canary.x},{@baseline.x}\n"
      + "x_squares,{@canary.squares_cell()},{@baseline.squares_cell()}\n"
  )
}

fn Windows.refuses(self, formula: Str) -> Bool {
  (formula.contains("canary.x") and @canary.has_broken_squares(@baseline))
    or (formula.contains("baseline.x") and @baseline.has_broken_squares(@canary))
}

data Limits { low: F64, observed: F64, high: F64 }

// Finds by bisection the mean from which `count` is z standard deviations away.
fn score_limit(count: F64, z: F64, beyond: F64) -> F64 {
  var inside = count, outside = beyond
  for _ in 0..100 {
    mean = (inside + outside) / 2.0
    if (count - mean).abs() <= z * mean.sqrt() { inside = mean } else { outside = mean }
  }

  inside
}

fn limits_of_events(total: F64, event_size: F64, z: F64) -> Limits {
  count = total / event_size
  Limits {
    low: score_limit(count, z, 0.0) * event_size,
    observed: total,
    high: score_limit(count, z, 1e9) * event_size,
  }
}

fn Totals.traffic(self, z: F64) -> Limits { limits_of_events(F64(@requests), 1.0, z) }

fn Totals.rate(self, z: F64) -> Limits {
  mean = F64(@x) / F64(@requests)
  var variance = if mean <= 1.0 { mean } else { mean * mean }
  if @spread is some(spread) { variance = max(variance, F64(spread) * mean - mean * mean) }
  event_size = if @x == 0 { 1.0 } else { variance / mean }
  limits_of_events(mean, event_size / F64(@requests), z)
}

fn Limits.moved(self, share: F64) -> F64 {
  @observed + share.abs() * ((if share < 0.0 { @low } else { @high }) - @observed)
}

// Walks around the edge of the region, which is where each formula here has its extremes.
fn combined(a: Limits, b: Limits, combine: fn(F64, F64) -> F64) -> Limits {
  observed = combine(a.observed, b.observed)
  var low = observed, high = observed
  for spoke in 0..20_000 {
    angle = tau * F64(spoke) / 20_000.0
    value = combine(a.moved(angle.cos()), b.moved(angle.sin()))
    low = min(low, value)
    high = max(high, value)
  }

  Limits { low, observed, high }
}

fn outcome_of(formula: Str, export: Export, level: Level) -> gate.Outcome {
  gate.review(
    metrics.parse("m = 1000 * ({formula}) within 0 to 1"),
    export,
    level.percent,
  )[0].outcome
}

fn bounds_of(formula: Str, export: Export, level: Level) -> (F64, F64) {
  :measured(_, bounds) = outcome_of(formula, export, level) else panic("{formula} has no data")
  low = bounds.low.decimal().to_float() else panic("a bound is a number")
  high = bounds.high.decimal().to_float() else panic("a bound is a number")
  (low, high)
}

// `model` is none if the formula has a divisor that could be zero.
fn expect_outcome(formula: Str, windows: Windows, level: Level, model: Limits?) {
  export = windows.export()
  if windows.refuses(formula) {
    expect outcome_of(formula, export, level) fails gate.BrokenCounters { .. }
  } else if formula.contains("canary.x") and windows.canary.has_too_few_requests() {
    expect outcome_of(formula, export, level) == :no_data(:too_few_requests(:canary))
  } else if formula.contains("baseline.x") and windows.baseline.has_too_few_requests() {
    expect outcome_of(formula, export, level) == :no_data(:too_few_requests(:baseline))
  } else if model is some(limits) {
    expect_bounds(formula, export, level, limits)
  } else {
    expect outcome_of(formula, export, level) == :no_data(:no_interval(:divisor_may_be_zero))
  }
}

fn expect_bounds(formula: Str, export: Export, level: Level, model: Limits) {
  (low, high) = bounds_of(formula, export, level)

  // This allows for rounding to a basis point, and for the gaps between the model's spokes.
  slack = 0.0001 + 1000.0 * (model.high - model.low) / 1e5
  expect (low - 1000.0 * model.low).abs() <= slack
  expect (high - 1000.0 * model.high).abs() <= slack
}

fn expect_same_as_model(canary: Totals, baseline: Totals, level: Level) {
  windows = Windows { canary, baseline }
  z = level.z
  for (window, totals) in [(Window.canary, canary), (Window.baseline, baseline)] {
    (x, requests) = ("{window.name}.x", "{window.name}.requests")
    expect_outcome(requests, windows, level, totals.traffic(z))
    expect_outcome("{x} / {requests}", windows, level, totals.rate(z))
    expect_outcome(x, windows, level, combined(totals.rate(z), totals.traffic(z), (a, b) => a * b))
  }

  share = combined(canary.traffic(z), baseline.traffic(z), (a, b) => a / b)
  expect_outcome("canary.requests / baseline.requests", windows, level, share)

  (canary_rate, baseline_rate) = ("canary.x / canary.requests", "baseline.x / baseline.requests")
  gap = combined(canary.rate(z), baseline.rate(z), (a, b) => a - b)
  expect_outcome("{canary_rate} - {baseline_rate}", windows, level, gap)

  ratio = "{canary_rate} / ({baseline_rate} + 0.01)"
  divisor = baseline.rate(z)
  if divisor.low + 0.01 <= (divisor.high - divisor.low) / 1e6 {
    expect_outcome(ratio, windows, level, none)
  } else {
    expect_outcome(
      ratio,
      windows,
      level,
      combined(canary.rate(z), divisor, (a, b) => a / (b + 0.01)),
    )
  }
}

test "each window has its own traffic and its own sum of squares, at every confidence" {
  busy = Totals { requests: 9000, x: 40, spread: 1 }
  thin = Totals { requests: each(30, 100), x: 3000, spread: 900 }
  (canary, baseline) = each((busy, thin), (thin, busy))
  expect_same_as_model(canary, baseline, each(Level.all))
}

test "a divisor that gets within a millionth of its width of zero gives no data" {
  // The rate reaches about 15 times the spread, so the divisor's 0.01 is a millionth of it at 660.
  baseline = Totals { requests: 1, x: 1, spread: u16(each(640, 669)) }
  expect_same_as_model(Totals { requests: 1, x: 0, spread: 0 }, baseline, :highest)
}

test "the bounds are those of the plain model" (canary: Totals, baseline: Totals, level: Level) {
  expect_same_as_model(canary, baseline, level)
}

// Many of the windows that are drawn above get no interval.
test "so are those of windows that are sound" (canary: Totals, baseline: Totals, level: Level) {
  expect_same_as_model(canary.made_sound(), baseline.made_sound(), level)
}

fn rate_of(count: Int, level: Level) -> Limits {
  Totals { requests: 50_000, x: u16(count), spread: none }.rate(level.z)
}

// Chance could have moved any one term alone, so the sum's interval has to leave room for that.
fn expect_room_for_each_term(edit rng: random.Rng, term_count: Int, level: Level) {
  counts = [0, 0, 1, 1, 2, 3, 5, 50]
  var formula = "0", rows = "counter,canary,baseline\nrequests,50000,50000\n"
  var terms = List<Limits>()
  for i in 0..term_count {
    weight = (1 + rng.below(30)) * if rng.chance(0.5) { 1 } else { -1 }
    (canary, baseline) = (counts[rng.below(8)], counts[2 + rng.below(6)])
    formula.add(" + {weight} * (canary.x{i} / canary.requests)")
    formula.add(" / (baseline.x{i} / baseline.requests)")
    rows.add("x{i},{canary},{baseline}\n")
    terms.push(
      combined(rate_of(canary, level), rate_of(baseline, level), (a, b) => F64(weight) * a / b)
    )
  }

  (low, high) = bounds_of(formula, counters.parse(rows), level)
  estimate = terms.sum(term => term.observed)
  slack = (high - low) / 1e6
  for term in terms {
    expect low - slack <= 1000.0 * (estimate - term.observed + term.low)
    expect high + slack >= 1000.0 * (estimate - term.observed + term.high)
  }
}

test "a weighted sum of ratios leaves room for the extremes of each one" {
  set_time_limit(120s)
  (term_count, draws) = each((2, 12), (5, 12), (12, 12), (25, 2))
  level = each(Level.usual, Level.high, Level.highest)
  var rng = random.new(term_count)
  for _ in 0..draws { expect_room_for_each_term(edit rng, term_count, level) }
}
