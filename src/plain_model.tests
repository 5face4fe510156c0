// Compares the gate's bounds with a slow model of README.md's method, which shares no code with it.
import math { tau }
import random
import ./counters { Export, Window }
import ./faults { Fault }
import ./gate
import ./metrics
import ./regions

// These are from published tables of the normal distribution.
table Level | percent: F64 | z: F64 {
  lowest    | 50.0         | 0.674489750196
  low       | 80.0         | 1.281551565545
  usual     | 95.0         | 1.959963984540
  high      | 99.0         | 2.575829303549
  higher    | 99.5         | 2.807033768344
  highest   | 99.99        | 3.890591886413
}

type Requests = Int where 1 <= it <= 1_000_000

// A window with one counter, x. `spread` is its sum of squares divided by its total.
data Totals { requests: Requests, x: u16, spread: u16? }

fn Totals.squares_cell(self) -> Text {
  if @spread is some(spread) { "{Int(spread) * Int(@x)}" } else { "" }
}

fn Totals.has_broken_squares(self, other: Totals) -> Bool {
  spread = @spread else return other.spread is not none
  100 * Int(spread) * Int(@x) * @requests < 99 * Int(@x) * Int(@x)
}

fn Totals.has_too_few_requests(self) -> Bool { @x > @requests and @requests < 100 }

// Returns totals like these, with enough requests and with squares that are possible.
fn Totals.made_sound(self) -> Totals {
  requests = if @has_too_few_requests() { @requests + 99 } else { @requests }
  Totals { requests, x: @x, spread: max(@spread else 0, u16(Int(@x).ceil_div(requests))) }
}

data Windows { canary: Totals, baseline: Totals }

fn Windows.export(self) -> Export {
  counters.parse(
    "counter,canary,baseline\nrequests,{@canary.requests},{@baseline.requests}\n"
      + "x,{@canary.x},{@baseline.x}\n"
      + "x_squares,{@canary.squares_cell()},{@baseline.squares_cell()}\n"
  )
}

fn Windows.refuses(self, formula: Str) -> Bool {
  (formula.contains("canary.x") and @canary.has_broken_squares(@baseline))
    or (formula.contains("baseline.x") and @baseline.has_broken_squares(@canary))
}

data Limits { low: F64, observed: F64, high: F64 }

// Something that chance acts on. It has limits at every z.
type Varying = events(total: F64, event_size: F64) | share(rate: F64, items: F64)

fn Varying.limits(self, z: F64) -> Limits {
  Limits { low: @moved(-z), observed: @moved(0.0), high: @moved(z) }
}

// Finds by bisection the mean from which `count` is z standard deviations away.
fn score_limit(count: F64, z: F64, beyond: F64) -> F64 {
  var inside = count, outside = beyond
  for _ in 0..100 {
    mean = (inside + outside) / 2.0
    if (count - mean).abs() <= z * mean.sqrt() { inside = mean } else { outside = mean }
  }

  inside
}

fn Totals.traffic(self) -> Varying { :events(F64(@requests), 1.0) }

fn Totals.rate(self) -> Varying {
  mean = F64(@x) / F64(@requests)
  var variance = if mean <= 1.0 { mean } else { mean * mean }
  if @spread is some(spread) { variance = max(variance, F64(spread) * mean - mean * mean) }
  event_size = if @x == 0 { 1.0 } else { variance / mean }
  :events(mean, event_size / F64(@requests))
}

// The value at a distance, which is below the observed one if the distance is negative.
fn Varying.moved(self, distance: F64) -> F64 {
  (is_down, z) = (distance < 0.0, distance.abs())
  match self {
    :events(total, size) => score_limit(total / size, z, if is_down { 0.0 } else { 1e9 }) * size
    :share(rate, items) => wilson_limit(rate, items, z, if is_down { 0.0 } else { 1.0 })
  }
}

// Looks all around a circle for the highest value, and then ever more closely around the best.
fn highest_around(height: fn(F64) -> F64) -> F64 {
  var best = 0.0, highest = height(0.0), step = tau / 64.0
  for reach in [32, 4, 4, 4, 4, 4, 4, 4] {
    middle = best
    for spoke in -reach..=reach {
      angle = middle + F64(spoke) * step
      value = height(angle)
      if value > highest { (best, highest) = (angle, value) }
    }

    step /= 4.0
  }

  highest
}

// Each formula here has its extremes where the two squared distances add up to z².
fn combined(a: Varying, b: Varying, z: F64, combine: fn(F64, F64) -> F64) -> Limits {
  Limits {
    low: -highest_around(angle => -combine(a.moved(z * angle.cos()), b.moved(z * angle.sin()))),
    observed: combine(a.moved(0.0), b.moved(0.0)),
    high: highest_around(angle => combine(a.moved(z * angle.cos()), b.moved(z * angle.sin()))),
  }
}

fn outcome_of(formula: Str, export: Export, level: Level) -> gate.Outcome {
  gate.review(
    metrics.parse("m = 1000 * ({formula}) within 0 to 1"),
    export,
    level.percent,
  )[0].outcome
}

fn bounds_of(outcome: gate.Outcome) -> (F64, F64) {
  :measured(_, bounds) = outcome else panic("the metric has no data")
  low = bounds.low.decimal().to_float() else panic("a bound is a number")
  high = bounds.high.decimal().to_float() else panic("a bound is a number")
  (low, high)
}

// `model` is none if the formula has a divisor that could be zero.
fn expect_outcome(formula: Str, windows: Windows, level: Level, model: Limits?) {
  export = windows.export()
  if windows.refuses(formula) {
    expect outcome_of(formula, export, level) fails Fault.broken(_)
  } else if formula.contains("canary.x") and windows.canary.has_too_few_requests() {
    expect outcome_of(formula, export, level) == :no_data(:too_few_requests(:canary))
  } else if formula.contains("baseline.x") and windows.baseline.has_too_few_requests() {
    expect outcome_of(formula, export, level) == :no_data(:too_few_requests(:baseline))
  } else if model is some(limits) {
    expect_limits(outcome_of(formula, export, level), limits)
  } else {
    expect outcome_of(formula, export, level) == :no_data(:no_interval(:divisor_may_be_zero))
  }
}

fn expect_limits(outcome: gate.Outcome, model: Limits) {
  (low, high) = bounds_of(outcome)

  // This allows for rounding to a basis point, and for the gaps between the model's spokes.
  slack = 0.0001 + 1000.0 * (model.high - model.low) / 1e5
  expect (low - 1000.0 * model.low).abs() <= slack
  expect (high - 1000.0 * model.high).abs() <= slack
}

fn expect_same_as_model(canary: Totals, baseline: Totals, level: Level) {
  windows = Windows { canary, baseline }
  z = level.z
  for (window, totals) in [(Window.canary, canary), (Window.baseline, baseline)] {
    (x, requests) = ("{window.name}.x", "{window.name}.requests")
    expect_outcome(requests, windows, level, totals.traffic().limits(z))
    expect_outcome("{x} / {requests}", windows, level, totals.rate().limits(z))
    expect_outcome(x, windows, level, combined(totals.rate(), totals.traffic(), z, (a, b) => a * b))
  }

  share = combined(canary.traffic(), baseline.traffic(), z, (a, b) => a / b)
  expect_outcome("canary.requests / baseline.requests", windows, level, share)

  (canary_rate, baseline_rate) = ("canary.x / canary.requests", "baseline.x / baseline.requests")
  gap = combined(canary.rate(), baseline.rate(), z, (a, b) => a - b)
  expect_outcome("{canary_rate} - {baseline_rate}", windows, level, gap)

  ratio = "{canary_rate} / ({baseline_rate} + 0.01)"
  divisor = baseline.rate().limits(z)
  if divisor.low + 0.01 <= (divisor.high - divisor.low) / 1e6 {
    expect_outcome(ratio, windows, level, none)
  } else {
    expect_outcome(
      ratio,
      windows,
      level,
      combined(canary.rate(), baseline.rate(), z, (a, b) => a / (b + 0.01)),
    )
  }
}

test "each window has its own traffic and its own sum of squares, at every confidence" {
  busy = Totals { requests: 9000, x: 40, spread: 1 }
  thin = Totals { requests: each(30, 100), x: 3000, spread: 900 }
  (canary, baseline) = each((busy, thin), (thin, busy))
  expect_same_as_model(canary, baseline, each(Level.all))
}

test "a divisor that gets within a millionth of its width of zero gives no data" {
  // The rate reaches about 15 times the spread, so the divisor's 0.01 is a millionth of it at 660.
  baseline = Totals { requests: 1, x: 1, spread: u16(each(640, 669)) }
  expect_same_as_model(Totals { requests: 1, x: 0, spread: 0 }, baseline, :highest)
}

test "the bounds are those of the plain model" (canary: Totals, baseline: Totals, level: Level) {
  expect_same_as_model(canary, baseline, level)
}

// Many of the windows that are drawn above get no interval.
test "the bounds of sound windows are those of the plain model" (
  canary: Totals,
  baseline: Totals,
  level: Level,
) {
  expect_same_as_model(canary.made_sound(), baseline.made_sound(), level)
}

fn rate_of(count: Int) -> Varying {
  Totals { requests: 50_000, x: u16(count), spread: none }.rate()
}

// Chance could have moved any one term alone, so the sum's interval has to leave room for that.
fn expect_room_for_each_term(edit rng: random.Rng, term_count: Int, level: Level) {
  counts = [0, 0, 1, 1, 2, 3, 5, 50]
  var formula = "0", rows = "counter,canary,baseline\nrequests,50000,50000\n"
  var terms = List<Limits>()
  for i in 0..term_count {
    weight = (1 + rng.below(30)) * if rng.chance(0.5) { 1 } else { -1 }
    (canary, baseline) = (counts[rng.below(8)], counts[2 + rng.below(6)])
    formula.add(" + {weight} * (canary.x{i} / canary.requests)")
    formula.add(" / (baseline.x{i} / baseline.requests)")
    rows.add("x{i},{canary},{baseline}\n")
    terms.push(combined(rate_of(canary), rate_of(baseline), level.z, (a, b) => F64(weight) * a / b))
  }

  (low, high) = bounds_of(outcome_of(formula, counters.parse(rows), level))
  estimate = terms.sum(term => term.observed)
  slack = (high - low) / 1e6
  for term in terms {
    expect low - slack <= 1000.0 * (estimate - term.observed + term.low)
    expect high + slack >= 1000.0 * (estimate - term.observed + term.high)
  }
}

test "a weighted sum of ratios leaves room for the extremes of each one" {
  set_time_limit(120s)
  (term_count, draws) = each((2, 12), (5, 12), (12, 12), (25, 2))
  level = each(Level.usual, Level.high, Level.highest)
  var rng = random.new(term_count)
  for _ in 0..draws { expect_room_for_each_term(edit rng, term_count, level) }
}

// Finds by bisection the rate from which the observed one is z standard deviations away.
fn wilson_limit(rate: F64, items: F64, z: F64, beyond: F64) -> F64 {
  var inside = rate, outside = beyond
  for _ in 0..100 {
    truth = (inside + outside) / 2.0
    is_near = (rate - truth).abs() <= z * (truth * (1.0 - truth) / items).sqrt()
    if is_near { inside = truth } else { outside = truth }
  }

  inside
}

fn share_of(total: Int, items: Int) -> Varying { :share(F64(total) / F64(items), F64(items)) }

// A canary whose x is declared over its calls. Those are a share of the requests, or undeclared.
// `tail` is x's sum of squares as a multiple of the least.
data Calls { requests: Requests, calls: u16, is_share: Bool, x: u16, tail: u8? }

fn Calls.squares(self) -> F64? { F64(try @tail) * F64(@x) * F64(@x) / max(F64(@calls), 1.0) }

fn Calls.outcome(self, declaration: Str, formula: Str, level: Level) -> gate.Outcome {
  squares_row = if @squares() is some(sum) { "x_squares,{sum},\n" } else { "" }
  export = counters.parse(
    "counter,canary,baseline\nrequests,{@requests},0\ncalls,{@calls},\nx,{@x},\n{squares_row}"
  )

  calls = if @is_share { "share calls of requests" } else { "" }
  file = metrics.parse("{calls}\n{declaration}\nm = 1000 * {formula} within 0 to 1")
  gate.review(file, export, level.percent)[0].outcome
}

fn Calls.has_too_many(self) -> Bool { @is_share and @calls > @requests }

fn Calls.has_too_few_requests(self) -> Bool { @requests < 100 and max(@calls, @x) > @requests }

fn Calls.per_request(self) -> Varying {
  if @is_share { return share_of(@calls, @requests) }
  Totals { requests: @requests, x: @calls, spread: none }.rate()
}

fn Calls.expect_figure(self, declaration: Str, level: Level, figure: Varying) {
  expect_limits(@outcome(declaration, "canary.x / canary.calls", level), figure.limits(level.z))
  expect_limits(
    @outcome(declaration, "canary.x / canary.requests", level),
    combined(figure, @per_request(), level.z, (a, b) => a * b),
  )
}

fn expect_share_as_modeled(window: Calls, level: Level) {
  Calls { requests, calls, x, .. } = window
  (share, formula) = ("share x of calls", "canary.x / canary.requests")
  has_broken_squares =
    window.tail is some(tail) and x > 0 and 100 * Int(tail) * requests < 99 * max(Int(calls), 1)
  if x > calls or window.has_too_many() or has_broken_squares {
    expect window.outcome(share, formula, level) fails Fault.broken(_)
  } else if window.has_too_few_requests() {
    expect window.outcome(share, formula, level) == :no_data(:too_few_requests(:canary))
  } else if calls < 100 {
    expect window.outcome(share, formula, level) == window.outcome("", formula, level)
  } else {
    window.expect_figure(share, level, share_of(x, calls))
  }
}

fn expect_amount_as_modeled(window: Calls, spread: F64?, level: Level) {
  Calls { calls, x, tail, .. } = window
  amount = if spread is some(given) {
    "amount x per calls spread {given}"
  } else {
    "amount x per calls"
  }

  has_broken_squares = (tail is none and spread is none) or (tail == 0 and x > 0 and calls > 0)
  if window.has_too_many() or has_broken_squares {
    expect window.outcome(amount, "canary.x", level) fails Fault.broken(_)
  } else if window.has_too_few_requests() {
    expect window.outcome(amount, "canary.x", level) == :no_data(:too_few_requests(:canary))
  } else if calls < 100 {
    expect window.outcome(amount, "canary.x", level) is :no_data(:scarce(:too_few(_)))
  } else if x == 0 {
    expect window.outcome(amount, "canary.x", level) is :no_data(:scarce(:zero(_)))
  } else {
    mean = F64(x) / F64(calls)
    var deviation = (spread else 1.0) * mean
    if window.squares() is some(sum) {
      deviation = max(deviation, max(sum / F64(calls) - mean * mean, 0.0).sqrt())
    }

    events = F64(calls) * (mean / deviation).powi(2)
    window.expect_figure(amount, level, :events(mean, mean / events))
  }
}

test "a declared counter has the outcome of the plain model" (window: Calls, level: Level) {
  expect_share_as_modeled(window, level)
  expect_amount_as_modeled(window, each(none, 0.25, 3.0), level)
}

// Most of the windows that are drawn above are refused or have no data.
test "a declared counter with enough items has the plain model's outcome" (
  drawn: Calls,
  level: Level,
) {
  calls = max(drawn.calls, 100)
  requests = max(drawn.requests, if drawn.is_share { Int(calls) } else { 100 })
  window = Calls { ..drawn, requests, calls, tail: drawn.tail.map(tail => max(tail, 1)) }
  expect_share_as_modeled(Calls { ..window, x: min(window.x, calls), tail: none }, level)
  expect_amount_as_modeled(window, each(none, 0.25, 3.0), level)
}

// One region's canary, in tenths. Its baseline is idle, and has squares if the canary does.
data Region { requests: Int, x: Int?, squares: Int? }

fn tenths(count: Int?) -> Text {
  if count is some(n) { "{n / 10}.{n % 10}" } else { "" }
}

fn Region.export(self) -> Export {
  counters.parse(
    "counter,canary,baseline\nrequests,{tenths(@requests)},0\nx,{tenths(@x)},0\n"
      + "x_squares,{tenths(@squares)},{tenths(@squares.map(_ => 0))}\n"
  )
}

// Adds them up as a spreadsheet would.
fn added_by_hand(parts: [Region]) -> Region {
  squares = parts.filter_map(part => part.squares)
  Region {
    requests: parts.sum(part => part.requests),
    x: parts.filter_map(part => part.x).sum(),
    squares: if squares.is_empty() { none } else { squares.sum() },
  }
}

fn Region.refuses(self, declaration: Str, whole: Region) -> Bool {
  x = @x else return true
  if whole.requests == 0 or (@requests == 0 and x == 0) { return false }
  if @requests == 0 or (declaration.starts_with("share") and x > @requests) { return true }
  if @squares is some(squares) { return 100 * squares * @requests < 99 * x * x }

  declaration == "amount x per requests" or (x > 0 and whole.squares is not none)
}

// Most of these are sound, so that a few of them together often are.
fn draw_region(edit rng: random.Rng, has_squares: Bool) -> Region {
  requests = if rng.chance(0.2) { 0 } else { rng.below(1500) }
  x = if rng.chance(0.1) { rng.below(3000) } else { rng.below(requests + 1) }
  squares = x * x / max(requests, 1) * rng.below(20) + 1
  Region {
    requests,
    x: if rng.chance(0.03) { none } else { x },
    squares: if has_squares != rng.chance(0.05) { squares } else { none },
  }
}

// Returns none if they're refused.
fn findings_of(file: metrics.MetricsFile, parts: [Region]) -> List<gate.Finding>? {
  exports = parts.map(part => part.export())
  regions.review(file, exports, 95.0) catch _ { return none }
}

test "regions in any order are refused as modeled, or else judged as their sum is" (seed: Int) {
  declaration =
    each("", "share x of requests", "amount x per requests", "amount x per requests spread 1")
  file = metrics.parse("{declaration}\nm = 1000 * canary.x / canary.requests within 0 to 700")

  var rng = random.new(seed), parts = List<Region>()
  has_squares = rng.chance(0.7)
  for _ in 0..=rng.below(4) { parts.push(draw_region(edit rng, has_squares)) }

  whole = added_by_hand(parts)
  is_refused = (parts + [whole]).any(part => part.refuses(declaration, whole))
  expected: List<gate.Finding>? = if is_refused {
    none
  } else {
    gate.review(file, whole.export(), 95.0)
  }

  expect findings_of(file, parts) == expected

  rng.shuffle(edit parts)
  expect findings_of(file, parts) == expected
}
