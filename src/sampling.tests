import math { tau }
import random

fn z_to_four_places(confidence: Confidence) -> Text { z_score(confidence).to_fixed(4) }

test z_to_four_places {
  50.0    => "0.6745"
  95.0    => "1.9600"
  99.0    => "2.5758"
  99.9999 => "4.8916"
}

// The chance that a normal variable is more than z from its mean, by the midpoint rule.
fn chance_beyond(z: F64) -> F64 {
  step = 0.001
  var area = 0.0
  for i in 0..10_000 {
    x = z + (F64(i) + 0.5) * step
    area += step * (-x * x / 2.0).exp()
  }

  2.0 * area / tau.sqrt()
}

fn expect_right_tails(confidence: Confidence) {
  allowed = (100.0 - confidence) / 100.0
  expect (chance_beyond(z_score(confidence)) - allowed).abs() <= allowed / 1e5
}

test "z leaves the right chance outside at every tenth of a percent" {
  for tenths in 500..1000 { expect_right_tails(F64(tenths) / 10.0) }
}

test "z leaves the right chance outside however near to 100% the confidence is" {
  for nines in 1..=14 { expect_right_tails(100.0 - F64(0.1).powi(nines)) }
}

fn limits(number: Uncertain) -> Text {
  "{(number.observed - number.down).to_fixed(3)} {(number.observed + number.up).to_fixed(3)}"
}

test "a count's limits are the means from which it's z standard deviations away" {
  expect limits(at_same_traffic(0.0, 1000.0, 2.0)) == "0.000 4.000"
  expect limits(at_same_traffic(3.0, 1000.0, 2.0)) == "1.000 9.000"
  expect limits(at_same_traffic(99.0, 1000.0, 2.0)) == "81.000 121.000"
  expect limits(traffic(99.0, 2.0)) == "0.818 1.222"
}

test "a sum's limits depend on its requests, and not on its unit" {
  expect limits(at_same_traffic(990.0, 99.0, 2.0)) == "810.000 1210.000"
  expect limits(at_same_traffic(990_000.0, 99.0, 2.0)) == "810000.000 1210000.000"
}

test "a sum of squares widens the limits, and never narrows them" {
  // Three of a million requests added 100 each.
  expect limits(at_same_traffic(300.0, 1e6, 2.0, squares: 30_000.0)) == "100.000 899.999"

  alike = at_same_traffic(990.0, 99.0, 2.0, squares: each(0.0, 9900.0, 19_800.0))
  expect limits(alike) == "810.000 1210.000"
  expect limits(at_same_traffic(0.0, 99.0, 2.0, squares: each(0.0, 5.0))) == "0.000 4.000"
}

test "a total could always be higher, and never negative" (total: u32, more_requests: u32) {
  number = at_same_traffic(F64(total), F64(more_requests) + 1.0, z_score(each(50.0, 95.0, 99.999)))
  expect number.up > 0.0 and 0.0 <= number.down <= number.observed
}

// Each power of two that a total can have is about as likely as any other.
fn draw_total(edit rng: random.Rng) -> F64 { (1.0 + rng.float()).ldexp(rng.below(2090) - 1074) }

// A limit that isn't a number gives no data, so it does no harm.
fn is_below_zero(number: Uncertain, anchor: F64 = 0.0) -> Bool {
  anchor + (number.observed - number.down) < 0.0
}

test "no low limit is below 0, at any size" (seed: Int) {
  var rng = random.new(seed)
  z = z_score(each(50.0, 95.0, 99.999))
  for _ in 0..100 {
    (total, base, other) = (draw_total(edit rng), draw_total(edit rng), draw_total(edit rng))
    expect not is_below_zero(traffic(base, z))
    expect not is_below_zero(at_same_traffic(total, base, z))
    expect not is_below_zero(at_same_traffic(total, base, z, squares: other))
    expect not is_below_zero(share(min(total, base), max(total, base), z).offset)
    expect not is_below_zero(amount(total, base, z, spread: other).offset, anchor: total)
  }
}

fn of_each_kind(total: F64, base: F64, z: F64) -> List<Uncertain> {
  [
    traffic(base, z),
    at_same_traffic(total, base, z),
    at_same_traffic(total, base, z, squares: total * 40.0),
    share(min(total, base), base, z).offset,
    amount(total + 1.0, base, z, spread: 3.0).offset,
  ]
}

test "a limit part of the way out is the limit at that part of z" (total: u16, more_items: u16) {
  (base, z, part) = (F64(more_items) + 0.5, each(0.7, 4.0), each(0.0, 0.001, 0.4, 0.99))
  nearer = of_each_kind(F64(total), base, z * max(part, 1e-12))
  for i, number in of_each_kind(F64(total), base, z) {
    slack = number.up / 1e9
    expect (number.limit_at(-part) - (number.observed - nearer[i].down)).abs() <= slack
    expect (number.limit_at(part) - (number.observed + nearer[i].up)).abs() <= slack
  }
}

test "a limit's slope is how fast it moves with the distance" (total: u8, more_items: u8) {
  distance = each(-0.9, -0.2, 0.1, 0.8)
  for number in of_each_kind(F64(total), F64(more_items) + 0.5, 2.0) {
    rise = number.limit_at(distance + 1e-6) - number.limit_at(distance - 1e-6)
    expect (number.slope_at(distance) - rise / 2e-6).abs() <= number.up / 1e6
  }
}

test "a limit gets exactly to each end and never past it, at any size" (seed: Int) {
  var rng = random.new(seed)
  for _ in 0..20 {
    for number in of_each_kind(draw_total(edit rng).sqrt(), draw_total(edit rng).cbrt(), 2.0) {
      (low, high) = (number.observed - number.down, number.observed + number.up)
      expect number.limit_at(-1.0) == low and number.limit_at(1.0) == high
      for size in [0.0, 1e-200, rng.float(), 1.0 - rng.float() / 1e15] {
        for distance in [-size, size] {
          expect low <= number.limit_at(distance) <= high and number.slope_at(distance).is_finite()
        }
      }
    }
  }
}
