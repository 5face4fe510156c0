// Searches for the points at which an expression is lowest and highest.
//
// A *place* gives each variable's distance from what was observed, as a signed part of z. It has
// one more number, for the distance that's left unused, so the plausible places are those on a
// sphere of radius 1. The search climbs on that from many starts.
import random
import ./ascent { Position, normalized, plus }
import ./expression { Expression }
import ./sampling { Uncertain }
import ./wide { Overflow, Wide }

const scattered_starts = 8
const max_lone_starts = 64
const least_wide_bits = 128

// Every start gets a rough climb, and the best summit gets a fine one.
const rough_tolerance = 1e-8
const fine_tolerance = 1e-15

const nudge_length = 0.01
const lift = 0.001

table Goal | sign: F64 {
  lowest   | -1.0
  highest  | 1.0
}

// Returns plausible points, among which are the lowest and the highest that were found. It fails if
// the expression or its gradient is too large for a float at a plausible point.
pub fn candidates(expression: Expression, variables: [Uncertain]) -> List<List<F64>> {
  observed = variables.map(variable => variable.observed)
  trial = try_floats(expression, variables, observed)

  // The slope against a tiny operand can overflow, though the operand's own slope makes up for it.
  is_blurred = trial.blurs(trial.change)
    or (trial.error.is_finite()
      and not expression.gradient(trial.probe).all(slope => slope.is_finite()))

  var found = List<List<F64>>()
  for goal in Goal.all {
    var climber = Climber { expression, variables, goal, estimate: expression.value(observed) }
    if is_blurred {
      climber.precision = trial.enough_precision(expression, observed)
    }

    var best = climber.highest_summit()

    // One bound can be far nearer than the other, and the floats have to be good enough for each.
    if not is_blurred and trial.blurs(best.height) {
      climber.precision = trial.enough_precision(expression, observed)
      best = climber.highest_summit()
    }

    // Floats can lose a small term beside a large one, and then misjudge which summit is best.
    found.append([point_at(variables, climber.steepest()), point_at(variables, best.place)])
  }

  found
}

// The exact change from the observed point to `probe`, and how far floats are from it.
type FloatTrial { probe: List<F64>, change: F64, error: F64 }

// Floats can lose a term beside a far larger one, or flush it to zero, and a climb would then see
// flat ground. This tries one point, where every variable has moved.
fn try_floats(expression: Expression, variables: [Uncertain], observed: [F64]) -> FloatTrial {
  probe = point_at(variables, all_up(variables.size + 1))
  change = expression.exact_change(observed, probe) else fail Overflow {}
  error = (expression.value(probe) - expression.value(observed) - change).abs()
  FloatTrial { probe, change, error }
}

// Wide floats are slow, so they aren't worth it for an error that's far below a basis point.
fn FloatTrial.blurs(self, distance: F64) -> Bool { @error > max(distance.abs() / 1e6, 1e-8) }

// How many bits to work in, and the expression's value at the observed point in that many.
type Precision { bits: Size, estimate: Wide }

// A value is taken relative to the estimate, so that its float keeps the difference.
fn Precision.change(self, expression: Expression, point: [F64]) -> F64 {
  expression.wide_value(point, @bits).plus(@estimate.negated()).to_float()
}

// Doubles the bits until they give the exact change, as nearly as a float can tell.
fn FloatTrial.enough_precision(self, expression: Expression, observed: [F64]) -> Precision {
  var bits = least_wide_bits
  loop {
    {
      precision = Precision { bits, estimate: expression.wide_value(observed, bits) }
      error = (precision.change(expression, @probe) - @change).abs()
      if error <= max(@change.abs(), 1.0) * 1e-15 { return precision }
    } catch Overflow {} {}  // With too few bits, a divisor can round to zero.

    bits *= 2
  }
}

fn point_at(variables: [Uncertain], place: [F64]) -> List<F64> {
  List.filled_by(variables.size, i => variables[i].limit_at(place[i]))
}

// The variables move unequally, so that they don't cancel.
fn all_up(size: Size) -> List<F64> { normalized(List.filled_by(size, i => F64(i + 1).sqrt())) }

// A count of zero has no slope until it has moved a little, so a climb would never move it.
fn nudged(place: [F64]) -> List<F64> { normalized(plus(place, nudge_length, all_up(place.size))) }

// The gradient is zero for a square of equal counts, or a product of counts that are zero, and it
// can lead to the lesser of two summits. So climbs start in these directions too.
fn fixed_starts(variables: [Uncertain]) -> List<List<F64>> {
  var starts: List<List<F64>> = [all_up(variables.size + 1)]
  var rng = random.new(0)  // The same input has to give the same interval.
  for _ in 0..scattered_starts {
    place = normalized(List.filled_by(variables.size + 1, _ => rng.normal()))
    starts.append([place, place.map(part => -part)])
  }

  // Otherwise half of the counts of zero would start at zero, and any one of them flattens a
  // product.
  for edit start in starts {
    for i, variable in variables {
      if is_near_zero(variable) { start[i] = start[i].abs() }
    }
  }

  starts
}

fn is_near_zero(variable: Uncertain) -> Bool { variable.down < variable.up * lift }

type Climber {
  expression: read Expression,
  variables: [Uncertain],
  goal: Goal,
  estimate: F64,
  precision: Precision? = none,      // This is none where ordinary floats will do.
  lifted_toward: List<F64>? = none,  // Every point moves a little of the way to this one.
}

// A point that's between two plausible ones is plausible too.
fn Climber.lifted(self, take point: List<F64>) -> List<F64> {
  toward = @lifted_toward else return point
  plus(point, lift, plus(toward, -1.0, point))
}

// How far the expression is from its estimate, toward the goal.
fn Climber.height(self, take point: List<F64>) -> F64 {
  at = @lifted(point)
  change = if @precision is some(precision) {
    precision.change(@expression, at)
  } else {
    @expression.value(at) - @estimate
  }

  if not change.is_finite() { fail Overflow {} }
  @goal.sign * change
}

fn Climber.gradient(self, take point: List<F64>) -> List<F64> {
  at = @lifted(point)
  gradient = if @precision is some(precision) {
    @expression.wide_gradient(at, precision.bits)
  } else {
    @expression.gradient(at)
  }

  gradient.map(slope => @goal.sign * slope)
}

// This is where ordinary propagation of errors would go. It's the summit if just one thing varies.
fn Climber.steepest(self) -> List<F64> {
  gradient = @gradient(@variables.map(variable => variable.observed))
  gains = List.filled_by(gradient.size, i => {
    gradient[i] * if gradient[i] > 0.0 { @variables[i].up } else { @variables[i].down }
  })

  normalized(gains + [0.0])
}

// A small count in a divisor makes a sharp peak near its low limit, which a climb from anywhere
// else can pass by. So climbs also start where one variable alone gets furthest toward the goal.
fn Climber.lone_starts(self) -> List<List<F64>> {
  var tried = List<(Size, F64, F64)>(), point = @variables.map(variable => variable.observed)
  for index, variable in @variables {
    for distance in [-1.0, 1.0] {
      point[index] = variable.limit_at(distance)
      if point[index] != variable.observed { tried.push((index, distance, @height(copy point))) }
    }

    point[index] = variable.observed
  }

  tried.sort_by(((_, _, height)) => -height)
  tried.first_items(max_lone_starts).map(((index, distance, _)) => {
    List.filled_by(@variables.size + 1, i => if i == index { distance } else { 0.0 })
  })
}

// A product is flat where one of its counts is zero, so nothing there shows that another factor
// could change sign. These starts come from ground on which no count quite gets to zero.
fn Climber.lifted_starts(self, fixed: [List<F64>]) -> List<List<F64>> {
  lifted = Climber { ..self, lifted_toward: point_at(@variables, all_up(@variables.size + 1)) }
  lifted.lone_starts() + fixed.map(start => lifted.climb(start, rough_tolerance).place)
}

fn Climber.highest_summit(self) -> Position {
  fixed = fixed_starts(@variables)
  chosen = if @variables.any(is_near_zero) { @lifted_starts(fixed) } else { @lone_starts() }
  var best = @climb(@steepest(), rough_tolerance)
  for start in fixed + chosen.map(place => nudged(place)) {
    summit = @climb(start, rough_tolerance)
    if summit.height > best.height { best = summit }
  }

  (summit, other) = (@climb(best.place, fine_tolerance), @climb(nudged(best.place), fine_tolerance))
  if other.height > summit.height { other } else { summit }
}

fn Climber.climb(self, start: [F64], tolerance: F64) -> Position {
  ascent.climb(
    start,
    tolerance,
    place => @height(point_at(@variables, place)),
    place => {
      gradient = @gradient(point_at(@variables, place))
      List.filled_by(gradient.size, i => gradient[i] * @variables[i].slope_at(place[i])) + [0.0]
    },
  )
}
