// The statistical model: how far chance alone could have moved a total.
import extra/dual
import ./counters { Total }
import ./expression { Operator }

// In percent. The lower limit refuses 0.95, which would otherwise give a very narrow interval.
pub type Confidence = F64 where 50.0 <= it < 100.0, "must be a percentage from 50 to below 100"

// A number that was observed, and how far below and above it the truth could be. `weight` is the
// Wilson interval's, and is 1 for events, which have no ceiling.
pub data Uncertain { observed: F64, down: F64, up: F64, weight: F64 = 1.0 }

// Returns the limit that it would have at `distance` times the z that it was made for. That's the
// low limit for a distance down to -1, and the high one for a distance up to 1.
pub fn Uncertain.limit_at(self, distance: F64) -> F64 {
  @observed + @move_at(distance, is_down: distance < 0.0)
}

pub fn Uncertain.slope_at(self, distance: F64) -> F64 {
  dual.derivative(at => @move_at(at, is_down: distance < 0.0), distance)
}

// At any z, both kinds of score interval end where move² = part × (move² + (up - move) × (move +
// down)), for a `part` that goes from 0 to 1 with z. This solves that without subtracting, so that
// the ends are exactly `down` and `up`, and no move gets past them.
fn Uncertain.move_at<T: Float>(self, distance: T, is_down: Bool) -> T {
  (one, squared) = (T(1.0), distance * distance)
  size = if is_down { -distance } else { distance }
  root = size / (squared + (one - squared) * T(@weight)).sqrt()
  part = root * root

  lean = if @down == 0.0 { 0.0 } else { @down / @up }
  if lean == 0.0 {
    return if is_down { T(0.0) } else { T(@up) * part }
  }

  (both, rest) = (root * T(1.0 + lean), T(lean) * (one - part))
  stretch = root + T(2.0) * rest / ((both * both + T(4.0) * rest).sqrt() + both)
  if is_down { T(-@down) * (root / stretch) } else { T(@up) * (root * stretch) }
}

// Returns z such that a normal variable is within z standard deviations with this confidence.
pub fn z_score(confidence: Confidence) -> F64 {
  outside = (100.0 - confidence) / 100.0
  var low = 0.0, high = 10.0
  for _ in 0..64 {
    middle = (low + high) / 2.0
    if (middle / F64(2).sqrt()).erfc() > outside { low = middle } else { high = middle }
  }

  high
}

// `part_down` is a part of the count, and at most 1. So however it's scaled or rounded, it can't
// come to more than the whole.
type Reach { part_down: F64, up: F64 }

// The score interval for a Poisson count. Unlike count ± z √count, it leaves room above a count of
// zero, and never reaches below zero.
fn count_of_events(count: F64, z: F64) -> Reach {
  up = z * z / 2.0 + z * (count + z * z / 4.0).sqrt()
  Reach { part_down: up / (count + up), up }
}

// The factor by which a window's traffic could differ. It moves all of the window's totals
// together, so it cancels in a figure per request.
pub fn traffic(requests: Total, z: F64) -> Uncertain {
  require requests > 0.0

  count = count_of_events(requests, z)
  Uncertain { observed: 1.0, down: count.part_down, up: count.up / requests }
}

// How a total could differ if the traffic were the same. `squares` is the sum of the square of what
// each request added, if that's known.
pub fn at_same_traffic(total: Total, requests: Total, z: F64, squares: Total? = none) -> Uncertain {
  require requests > 0.0

  // A million microseconds from ten requests are ten pieces of evidence, and not a million.
  mean = total / requests
  var event_size = max(1.0, mean)

  // The total's variance is modeled as total * event_size, and measured as squares - total * mean.
  // A measured one only ever widens the interval, since a few requests can be alike by luck.
  if squares is some(sum) and total > 0.0 { event_size = max(event_size, sum / total - mean) }

  count = count_of_events(total / event_size, z)
  Uncertain { observed: total, down: count.part_down * total, up: count.up * event_size }
}

// How a total could differ if its base were the same: `anchor`, plus or minus `offset`.
pub data Anchored { anchor: F64, operator: Operator, offset: Uncertain }

// What varies is the smaller of the share and the rest of its base. So floats can't take it past 0
// or its whole base, and it reaches further up than down, as the search expects of any count.
pub fn share(total: Total, base: Total, z: F64) -> Anchored {
  require base > 0.0, total <= base

  rest = base - total
  if total <= rest {
    Anchored { anchor: 0.0, operator: :add, offset: count_among(total, base, z) }
  } else {
    Anchored { anchor: base, operator: :subtract, offset: count_among(rest, base, z) }
  }
}

// The Wilson score interval, as a number of items. `count` is at most half of them.
fn count_among(count: F64, items: F64, z: F64) -> Uncertain {
  (rate, weight) = (count / items, items / (items + z * z))
  up = weight * (z * z * (0.5 - rate) + z * (count * (1.0 - rate) + z * z / 4.0).sqrt())

  // The two limits multiply to weight * count², which gives a low one that's never below zero.
  low = count * weight * (count / (count + up))
  Uncertain { observed: count, down: count - low, up, weight }
}

// `spread` is the least deviation per item, as a multiple of the mean. What varies is the change
// from the total, which floats can still see if the spread is tiny.
pub fn amount(total: Total, base: Total, z: F64, spread: F64, squares: Total? = none) -> Anchored {
  require base > 0.0, total > 0.0

  // This is a multiple of the mean too, so the unit drops out before anything is squared.
  var deviation = spread
  if squares is some(sum) {
    measured = sum / total / (total / base) - 1.0
    if measured > 0.0 { deviation = max(deviation, measured.sqrt()) }
  }

  // Scaled to the same size, n events have the limits that one event has at z / √n.
  factor = count_of_events(1.0, z * deviation / base.sqrt())
  offset = Uncertain { observed: 0.0, down: factor.part_down * total, up: factor.up * total }
  Anchored { anchor: total, operator: :add, offset }
}
