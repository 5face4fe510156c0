import random
import ./fixtures { export_of }

const canary_x = Counter { window: :canary, name: "x" }

fn with_x(total: Total) -> Export { Export { totals: Map.of_pairs([(canary_x, total)]) } }

// Returns none if the sum is too large.
fn sum_of(totals: [Total]) -> F64? {
  sum = add_up(totals.map(total => with_x(total))) catch _ { return none }
  sum.total(canary_x)
}

test "each counter is added up in its own window, over the exports that have it" {
  exports = [
    export_of("requests,60,5000 ms,7100,600000 ms_squares,1e6,9e7 retries,,4"),
    export_of("ms_squares,2e6,1e7 requests,60,8000 ms,7650,950000 retries,,5 hits,3,"),
    export_of("requests,0,1 ms,0,0.5 ms_squares,0,0.25"),
  ]
  expect add_up(exports) == export_of(
    "requests,120,13001 ms,14750,1550000.5 ms_squares,3e6,100000000.25 retries,,9 hits,3,"
  )
}

test "decimals add up as they're written" {
  expect sum_of([0.1, 0.2]) == 0.3
  expect sum_of(List.filled(1000, 0.1)) == 100.0
  expect sum_of([1e16, 1.0, 1.0]) == 10_000_000_000_000_002.0
  expect sum_of([5e-324, 5e-324]) == 1e-323
  expect sum_of([-0.0, -0.0]) == 0.0
}

test "any thousandths add up as they're written" (first: u32, others: List<u32>) {
  all = [first] + others
  expect sum_of(all.map(n => F64(n) / 1000.0)) == F64(all.sum(n => Int(n))) / 1000.0
}

test "adding a zero changes no total, of any size" {
  var rng = random.new(1)
  for exponent in -1074..=1023 {
    total = (1.0 + rng.float() * 0.999).ldexp(exponent)
    expect sum_of([total, 0.0]) == total
  }

  expect sum_of([0.0, F64.max_value()]) == F64.max_value()
}

test "every sum that's too large is named, and no other" {
  export = export_of("requests,9,9 bytes,1e308,8e307 bits,1,1e308")
  expect add_up([export, export]) fails TooLarge {
    all: [Counter { window: :canary, name: "bytes" }, Counter { window: :baseline, name: "bits" }],
  }
}

test "the order doesn't decide whether a sum is too large" {
  // A float would round each small one away, if it met the largest first.
  (largest, small) = (F64.max_value(), 9e291)
  expect sum_of([largest, small]) == largest
  expect sum_of([largest, small, small]) is none and sum_of([small, small, largest]) is none
}

test "the order doesn't change a sum" (first: Total, others: List<Total>, seed: Int) {
  totals = [first] + others
  var shuffled = copy totals, rng = random.new(seed)
  rng.shuffle(edit shuffled)
  expect sum_of(shuffled) == sum_of(totals)
}
