// Searches for the points at which an expression is lowest and highest.
//
// The plausible points form an ellipsoid around the observed one. A variable that moves alone can
// go as far as its own limit, and several share that distance in a sum of squares. For a linear
// expression, one step along the gradient reaches the extreme, which is ordinary propagation of
// errors. That's too narrow for a ratio of small counts, so the search goes on climbing from there.
import random
import ./expression { Expression }
import ./sampling { Uncertain }
import ./wide { Overflow, Wide }

const scattered_starts = 8
const max_lone_starts = 64
const max_climbing_steps = 5000
const max_step_halvings = 20

// A climb ends when a step adds less than this share of all that the climb has gained.
const negligible_gain = 1e-9

const least_wide_bits = 128

table Goal | sign: F64 {
  lowest   | -1.0
  highest  | 1.0
}

// Returns plausible points, among which are the lowest and the highest that were found. It fails if
// the expression or its gradient is too large for a float at a plausible point.
pub fn candidates(expression: Expression, variables: [Uncertain]) -> List<List<F64>> {
  observed = variables.map(variable => variable.observed)
  trial = try_floats(expression, variables, observed)

  // The slope against a tiny operand can overflow, though the operand's own slope makes up for it.
  is_blurred = trial.blurs(trial.change)
    or (trial.error.is_finite()
      and not expression.gradient(trial.probe).all(slope => slope.is_finite()))

  var found = List<List<F64>>()
  for goal in Goal.all {
    var climber = Climber { expression, variables, observed, goal }
    if is_blurred {
      climber.precision = trial.enough_precision(expression, observed)
    }

    var best = climber.highest_summit()

    // One bound can be far nearer than the other, and the floats have to be good enough for each.
    if not is_blurred and trial.blurs(expression.value(best.point) - expression.value(observed)) {
      climber.precision = trial.enough_precision(expression, observed)
      best = climber.highest_summit()
    }

    // Floats can lose a small term beside a large one, and then misjudge which summit is best.
    found.append([climber.steepest_edge(observed), best.point])
  }

  found
}

// The exact change from the observed point to `probe`, and how far floats are from it.
type FloatTrial { probe: List<F64>, change: F64, error: F64 }

// Floats can lose a term beside a far larger one, or flush it to zero, and a climb would then see
// flat ground. This tries one point, where the variables move unequally so that they don't cancel.
fn try_floats(expression: Expression, variables: [Uncertain], observed: [F64]) -> FloatTrial {
  probe = edge(variables, List.filled_by(variables.size, i => F64(i + 1).sqrt()))
  change = expression.exact_change(observed, probe) else fail Overflow {}
  error = (expression.value(probe) - expression.value(observed) - change).abs()
  FloatTrial { probe, change, error }
}

// Wide floats are slow, so they aren't worth it for an error that's far below a basis point.
fn FloatTrial.blurs(self, distance: F64) -> Bool { @error > max(distance.abs() / 1e6, 1e-8) }

// How many bits to work in, and the expression's value at the observed point in that many.
type Precision { bits: Size, estimate: Wide }

// A value is taken relative to the estimate, so that its float keeps the difference.
fn Precision.change(self, expression: Expression, point: [F64]) -> F64 {
  expression.wide_value(point, @bits).plus(@estimate.negated()).to_float()
}

// Doubles the bits until they give the exact change, as nearly as a float can tell.
fn FloatTrial.enough_precision(self, expression: Expression, observed: [F64]) -> Precision {
  var bits = least_wide_bits
  loop {
    {
      precision = Precision { bits, estimate: expression.wide_value(observed, bits) }
      error = (precision.change(expression, @probe) - @change).abs()
      if error <= max(@change.abs(), 1.0) * 1e-15 { return precision }
    } catch Overflow {} {}  // With too few bits, a divisor can round to zero.

    bits *= 2
  }
}

// The gradient is zero for a square of equal counts, or a product of counts that are zero, and it
// can lead to the lesser of two summits. So climbs start in these directions too.
fn fixed_directions(size: Size) -> List<List<F64>> {
  var directions: List<List<F64>> = [List.filled(size, 1.0)]
  var rng = random.new(0)  // The same input has to give the same interval.
  for _ in 0..scattered_starts {
    direction = List.filled_by(size, _ => rng.normal())
    directions.append([direction, direction.map(part => -part)])
  }

  directions
}

fn reach(variable: Uncertain, direction: F64) -> F64 {
  if direction > 0.0 { variable.up } else { variable.down }
}

// Returns the furthest plausible point in a direction, which is in units of each variable's reach.
fn edge(variables: [Uncertain], direction: [F64]) -> List<F64> {
  var length = 0.0
  for part in direction { length = length.hypot(part) }
  if not length.is_finite() { fail Overflow {} }
  if length == 0.0 { return variables.map(variable => variable.observed) }

  List.filled_by(variables.size, i => {
    variables[i].observed + direction[i] / length * reach(variables[i], direction[i])
  })
}

type Climber {
  expression: read Expression,
  variables: [Uncertain],
  observed: [F64],
  goal: Goal,
  precision: Precision? = none,  // This is none where ordinary floats will do.
}

fn Climber.value(self, point: [F64]) -> F64 {
  precision = @precision else return @expression.value(point)
  precision.change(@expression, point)
}

fn Climber.gradient(self, point: [F64]) -> List<F64> {
  precision = @precision else return @expression.gradient(point)
  @expression.wide_gradient(point, precision.bits)
}

// `height` is the climber's value, negated if the goal is the lowest.
type Position { point: List<F64>, height: F64 }

fn Climber.position(self, take point: List<F64>) -> Position {
  height = @goal.sign * @value(point)
  if not height.is_finite() { fail Overflow {} }
  Position { point, height }
}

// One variable goes to a limit, and the others stay as they were observed.
type LoneMove { index: Size, limit: F64 }

fn Climber.point_after(self, move: LoneMove) -> List<F64> {
  var point = copy @observed
  point[move.index] = move.limit
  point
}

// A small count in a divisor makes a sharp peak near its low limit, which a climb from anywhere
// else can pass by. So climbs also start from the lone moves that get furthest toward the goal.
fn Climber.lone_starts(self) -> List<List<F64>> {
  var tried = List<(LoneMove, F64)>()
  for index, variable in @variables {
    for limit in [variable.observed - variable.down, variable.observed + variable.up] {
      move = LoneMove { index, limit }
      tried.push((move, @position(@point_after(move)).height))
    }
  }

  tried.sort_by(((_, height)) => -height)
  tried.first_items(max_lone_starts).map(((move, _)) => @point_after(move))
}

// Returns the best plausible point for the expression's tangent at `point`.
fn Climber.steepest_edge(self, point: [F64]) -> List<F64> {
  gradient = @gradient(point)
  direction = List.filled_by(gradient.size, i => {
    slope = @goal.sign * gradient[i]
    slope * reach(@variables[i], slope)
  })

  edge(@variables, direction)
}

fn Climber.highest_summit(self) -> Position {
  scattered = fixed_directions(@variables.size).map(direction => edge(@variables, direction))
  var best = @climb(@steepest_edge(@observed))
  for start in scattered + @lone_starts() {
    summit = @climb(start)
    if summit.height > best.height { best = summit }
  }

  best
}

// This is the Frank-Wolfe method. The region is convex, so every step stays inside it.
fn Climber.climb(self, start: [F64]) -> Position {
  var here = @position(copy start), gained = 0.0
  for _ in 0..max_climbing_steps {
    next = @best_toward(here, @steepest_edge(here.point))
    gain = next.height - here.height
    gained += gain
    here = next
    if gain <= gained * negligible_gain { break }
  }

  here
}

// Tries going all the way to `target`, half of the way, a quarter and so on.
fn Climber.best_toward(self, from: Position, target: [F64]) -> Position {
  var best = from, share = 1.0
  for _ in 0..=max_step_halvings {
    tried = @position(
      List.filled_by(target.size, i => from.point[i] + share * (target[i] - from.point[i]))
    )
    if tried.height > best.height { best = tried }
    share /= 2.0
  }

  best
}
