// Compares intervals with the true values of simulated traffic.
import random
import ../interval {
  Interval, float, interval_of, latency_ratio, per_thousand, rate_gap, rate_ratio,
}

// Expects about 95% of the intervals that are drawn to hold the truth.
fn expect_coverage<E>(truth: F64, draw: fn() -> Interval fails E) {
  var hits = 0
  for _ in 0..500 {
    interval = draw()
    if float(interval.low) <= truth <= float(interval.high) { hits += 1 }
  }

  // 475 are expected, with a standard deviation of 5.
  expect 460 <= hits <= 490
}

// The totals of a window whose requests are drawn one at a time, with none of the model's formulas.
data Drawn { requests: Int = 0, errors: Int = 0, ms: F64 = 0.0 }

fn draw_window(edit rng: random.Rng, error_rate: F64, mean_ms: F64) -> Drawn {
  var drawn = Drawn {}
  for _ in 0..4000 {
    if not rng.chance(0.1) { continue }
    drawn.requests += 1
    if rng.chance(error_rate) { drawn.errors += 1 }
    drawn.ms -= mean_ms * (1.0 - rng.float()).ln()
  }

  drawn
}

test "a 95% interval holds the true value in about 95% of simulated windows" {
  (formula, truth) = each(
    (per_thousand, 20.0),
    (rate_gap, -0.02),
    (rate_ratio, 0.5),
    (latency_ratio, 1.2),
    ("canary.ms / baseline.ms", 1.2),
  )

  var rng = random.new(1)
  expect_coverage(truth, () => {
    (c, b) = (draw_window(edit rng, 0.02, 120.0), draw_window(edit rng, 0.04, 100.0))
    rows = "requests,{c.requests},{b.requests} errors,{c.errors},{b.errors} ms,{c.ms},{b.ms}"
    interval_of(formula, rows)
  })
}

test "with its sum of squares, a long-tailed latency's interval holds the true mean" {
  var rng = random.new(2)
  expect_coverage(69.0, () => {
    // One request in twenty takes a second, and the rest take 20 ms, for a mean of 69 ms.
    latencies = List.filled_by(1000, _ => if rng.chance(0.05) { 1000 } else { 20 })
    rows = "requests,1000,1 ms,{latencies.sum()},0 ms_squares,{latencies.sum(ms => ms * ms)},0"
    interval_of("canary.ms / canary.requests", rows)
  })
}

test "with one database call in 50 requests, a 95% interval holds the truth about 95% of the time" {
  (formula, truth) = each(
    ("canary.ms / canary.calls", 100.0),
    ("canary.ms / canary.requests", 2.0),
    ("canary.slow / canary.calls", F64(-1).exp()),
    ("(canary.calls - canary.slow) / canary.requests", 0.02 * (1.0 - F64(-1).exp())),
  )

  declarations = "share calls of requests\nshare slow of calls\namount ms per calls spread 1"
  var rng = random.new(3)
  expect_coverage(truth, () => {
    var times = List<F64>()
    for _ in 0..10_000 {
      if rng.chance(0.02) { times.push(-100.0 * (1.0 - rng.float()).ln()) }
    }

    rows = "requests,10000,1 calls,{times.size},0 ms,{times.sum()},0"
    interval_of(formula, "{rows} slow,{times.count(ms => ms > 100.0)},0", declarations)
  })
}

test "the true rate is seldom below the low bound of a weighted sum of small counts" {
  names = List.filled_by(12, i => "c{i}")
  terms = List.filled_by(12, i => "{1 + i % 2} * canary.c{i}")
  var rng = random.new(5), misses = 0
  for _ in 0..300 {
    // Each counter has 200 chances of 1%, so the weighted sum is 36 on average.
    counts =
      names.map(name => "{name},{List.filled_by(200, _ => rng.chance(0.01)).count(hit => hit)},0")
    interval = interval_of(
      "1000 * ({terms.join(" + ")}) / canary.requests",
      "requests,1000,1 {counts.join(" ")}",
    )
    if 36.0 < float(interval.low) { misses += 1 }
  }

  // 7.5 are expected, with a standard deviation of 2.7.
  expect misses <= 15
}
