// Climbs to a summit of a smooth function on a sphere of radius 1.
//
// This is the L-BFGS method. It learns the ground's curvature from its last few steps, so that it
// doesn't zigzag along a ridge or crawl across a plateau.
import ./overflow { Overflow }

const max_steps = 1000

// A climb can close in on a height of 0 for ever, with gains that are never small beside it.
const max_steps_below_zero = 25

const remembered_steps = 8
const first_step_length = 0.25
const least_step_length = 1e-12

pub data Position { place: List<F64>, height: F64 }

// Heights are measured from one that's already been reached, so only a summit above 0 matters. A
// gain counts as none if it's less than `tolerance` times the height.
pub fn climb(
  take start: List<F64>,
  tolerance: F64,
  height_at: fn([F64]) -> F64 fails Overflow,
  gradient_at: fn([F64]) -> List<F64> fails Overflow,
) -> Position {
  var here = Position { height: height_at(start), place: start }
  var slope = along_sphere(gradient_at(here.place), here.place), history = List<Bend>()
  for steps in 0..max_steps {
    if here.height < 0.0 and steps >= max_steps_below_zero { break }

    least_gain = here.height.abs() * tolerance
    next = step_from(here, slope, best_step(slope, history), least_gain, place => height_at(place))
    if next.height - here.height <= least_gain {
      // What was learned on other ground may be misleading, so this only ends without it.
      if history.is_empty() { return next }
      history.clear()
      continue
    }

    next_slope = along_sphere(gradient_at(next.place), next.place)
    if Bend.of(plus(next.place, -1.0, here.place), plus(slope, -1.0, next_slope)) is some(bend) {
      history.push(bend)
      if history.size > remembered_steps { _ = history.remove(0) }
    } else {
      history.clear()
    }

    (here, slope) = (next, next_slope)
  }

  here
}

// Over `step`, the slope fell by `fall` in the direction `turn`, which has a length of 1. That
// keeps products of slopes, which could overflow, out of the arithmetic.
type Bend { step: List<F64>, turn: List<F64>, fall: F64, overlap: F64 }

// Returns none unless the ground curves down along the step.
fn Bend.of(take step: List<F64>, change: [F64]) -> Bend? {
  turn = normalized(change)
  overlap = dot(step, turn)
  if overlap > length(step) / 1e8 {
    Bend { step, turn, fall: length(change), overlap }
  } else {
    none
  }
}

// Returns the step to the top of the dome that the history suggests.
fn best_step(slope: [F64], history: [Bend]) -> List<F64> {
  latest = history.last() else return normalized(slope).map(part => part * first_step_length)

  var step = copy slope, shares = List.filled(history.size, 0.0)
  for i, bend in reverse history {
    shares[i] = dot(bend.step, step) / bend.overlap
    step = plus(step, -shares[i], bend.turn)
  }

  for edit part in step { part = part / latest.fall * latest.overlap }
  for i, bend in history {
    step = plus(step, shares[i] / bend.fall - dot(bend.turn, step) / bend.overlap, bend.step)
  }

  step
}

// Shortens the step until it goes up, or else lengthens it for as long as that helps. It stays
// where it is if even the slope promises no more than `least_gain`.
fn step_from(
  here: Position,
  slope: [F64],
  step: [F64],
  least_gain: F64,
  height_at: fn([F64]) -> F64 fails Overflow,
) -> Position {
  (size, heading) = (length(step), normalized(step))
  rise = dot(slope, heading)
  var best = here, reach = min(size, 1.0), may_lengthen = true
  while least_step_length < reach <= 4.0 and rise * reach > least_gain {
    place = normalized(plus(here.place, reach, heading))
    height = height_at(place)
    if height > best.height {
      best = Position { place, height }

      // A dome's top is half as high as its tangent, so there's little to gain beyond that.
      if not may_lengthen or height - here.height < 0.7 * rise * reach { break }
      reach *= 2.0
    } else if best.height > here.height {
      break
    } else {
      (reach, may_lengthen) = (reach / 4.0, false)
    }
  }

  best
}

fn along_sphere(gradient: [F64], place: [F64]) -> List<F64> {
  plus(gradient, -dot(gradient, place), place)
}

// Returns a + times × b.
pub fn plus(a: [F64], times: F64, b: [F64]) -> List<F64> {
  List.filled_by(a.size, i => a[i] + times * b[i])
}

fn dot(a: [F64], b: [F64]) -> F64 {
  var sum = 0.0
  for i, part in a { sum += part * b[i] }
  sum
}

// It's never less than any one part, even after rounding.
fn length(vector: [F64]) -> F64 {
  var largest = 0.0, squares = 0.0
  for part in vector {
    if not part.is_finite() { fail Overflow {} }
    largest = max(largest, part.abs())
  }

  if largest == 0.0 { return 0.0 }
  for part in vector { squares += (part / largest) * (part / largest) }
  largest * squares.sqrt()
}

// A vector of zeros stays as it is.
pub fn normalized(vector: [F64]) -> List<F64> {
  size = length(vector)
  vector.map(part => if size == 0.0 { 0.0 } else { part / size })
}
