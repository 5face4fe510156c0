// Searches for the points at which an expression is lowest and highest.
//
// The plausible points form an ellipsoid around the observed one. A variable that moves alone can
// go as far as its own limit, and several share that distance in a sum of squares. For a linear
// expression, one step along the gradient reaches the extreme, which is ordinary propagation of
// errors. That's too narrow for a ratio of small counts, so the search goes on climbing from there.
import random
import ./expression { Expression }
import ./sampling { Uncertain }

// The expression or its gradient was too large for a float at a plausible point.
pub type Overflow {}

const scattered_starts = 8
const max_lone_starts = 64  // A climb's cost grows as the square of the formula's size.
const max_climbing_steps = 5000
const max_step_halvings = 20

// A climb ends when a step adds less than this share of all that the climb has gained.
const negligible_gain = 1e-9

// An exact slope is measured over this share of a variable's reach.
const slope_step = 1e-6

table Goal | sign: F64 {
  lowest   | -1.0
  highest  | 1.0
}

// Returns plausible points, among which are the lowest and the highest that were found.
pub fn candidates(expression: Expression, variables: [Uncertain]) -> List<List<F64>> {
  observed = variables.map(variable => variable.observed)
  trial = try_floats(expression, variables, observed)
  is_exact = trial.blurs(trial.change)

  var found = List<List<F64>>()
  for goal in Goal.all {
    var climber = Climber { expression, variables, observed, goal, is_exact }
    var best = climber.highest_summit()

    // One bound can be far nearer than the other, and the floats have to be good enough for each.
    if not is_exact and trial.blurs(expression.value(best.point) - expression.value(observed)) {
      climber.is_exact = true
      best = climber.highest_summit()
    }

    // Floats can lose a small term beside a large one, and then misjudge which summit is best.
    found.append([climber.steepest_edge(observed), best.point])
  }

  found
}

// The exact change from the observed point to another, and how far floats are from it.
type FloatTrial { change: F64, error: F64 }

// Floats can lose a term beside a far larger one, or flush it to zero, and a climb would then see
// flat ground. This tries one point, where the variables move unequally so that they don't cancel.
fn try_floats(expression: Expression, variables: [Uncertain], observed: [F64]) -> FloatTrial {
  probe = edge(variables, List.filled_by(variables.size, i => F64(i + 1).sqrt()))
  change = expression.exact_change(observed, probe) else fail Overflow {}
  error = (expression.value(probe) - expression.value(observed) - change).abs()
  FloatTrial { change, error }
}

// Exact climbs are slow, so they aren't worth it for an error that's far below a basis point.
fn FloatTrial.blurs(self, distance: F64) -> Bool { @error > max(distance.abs() / 1e6, 1e-8) }

// The gradient is zero for a square of equal counts, or a product of counts that are zero, and it
// can lead to the lesser of two summits. So climbs start in these directions too.
fn fixed_directions(size: Size) -> List<List<F64>> {
  var directions: List<List<F64>> = [List.filled(size, 1.0)]
  var rng = random.new(0)  // The same input has to give the same interval.
  for _ in 0..scattered_starts {
    direction = List.filled_by(size, _ => rng.normal())
    directions.append([direction, direction.map(part => -part)])
  }

  directions
}

fn reach(variable: Uncertain, direction: F64) -> F64 {
  if direction > 0.0 { variable.up } else { variable.down }
}

// Returns the furthest plausible point in a direction, which is in units of each variable's reach.
fn edge(variables: [Uncertain], direction: [F64]) -> List<F64> {
  var length = 0.0
  for part in direction { length = length.hypot(part) }
  if not length.is_finite() { fail Overflow {} }
  if length == 0.0 { return variables.map(variable => variable.observed) }

  List.filled_by(variables.size, i => {
    variables[i].observed + direction[i] / length * reach(variables[i], direction[i])
  })
}

type Climber {
  expression: read Expression,
  variables: [Uncertain],
  observed: [F64],
  goal: Goal,
  is_exact: Bool,
}

// An exact value is taken relative to the observed point, so that its float keeps the difference.
fn Climber.value(self, point: [F64]) -> F64 {
  if not @is_exact { return @expression.value(point) }
  @expression.exact_change(@observed, point) else fail Overflow {}
}

fn Climber.gradient(self, point: [F64]) -> List<F64> {
  if not @is_exact { return @expression.gradient(point) }
  List.filled_by(point.size, i => {
    var nearby = copy point
    nearby[i] += @variables[i].up * slope_step
    change = @expression.exact_change(point, nearby) else fail Overflow {}
    change / (nearby[i] - point[i])
  })
}

// `height` is the climber's value, negated if the goal is the lowest.
type Position { point: List<F64>, height: F64 }

fn Climber.position(self, take point: List<F64>) -> Position {
  height = @goal.sign * @value(point)
  if not height.is_finite() { fail Overflow {} }
  Position { point, height }
}

// One variable goes to a limit, and the others stay as they were observed.
type LoneMove { index: Size, limit: F64 }

fn Climber.point_after(self, move: LoneMove) -> List<F64> {
  var point = copy @observed
  point[move.index] = move.limit
  point
}

// A small count in a divisor makes a sharp peak near its low limit, which a climb from anywhere
// else can pass by. So climbs also start from the lone moves that get furthest toward the goal.
fn Climber.lone_starts(self) -> List<List<F64>> {
  var tried = List<(LoneMove, F64)>()
  for index, variable in @variables {
    for limit in [variable.observed - variable.down, variable.observed + variable.up] {
      move = LoneMove { index, limit }
      tried.push((move, @position(@point_after(move)).height))
    }
  }

  tried.sort_by(((_, height)) => -height)
  tried.first_items(max_lone_starts).map(((move, _)) => @point_after(move))
}

// Returns the best plausible point for the expression's tangent at `point`.
fn Climber.steepest_edge(self, point: [F64]) -> List<F64> {
  gradient = @gradient(point)
  direction = List.filled_by(gradient.size, i => {
    slope = @goal.sign * gradient[i]
    slope * reach(@variables[i], slope)
  })

  edge(@variables, direction)
}

fn Climber.highest_summit(self) -> Position {
  scattered = fixed_directions(@variables.size).map(direction => edge(@variables, direction))
  var best = @climb(@steepest_edge(@observed))
  for start in scattered + @lone_starts() {
    summit = @climb(start)
    if summit.height > best.height { best = summit }
  }

  best
}

// This is the Frank-Wolfe method. The region is convex, so every step stays inside it.
fn Climber.climb(self, start: [F64]) -> Position {
  var here = @position(copy start), gained = 0.0
  for _ in 0..max_climbing_steps {
    next = @best_toward(here, @steepest_edge(here.point))
    gain = next.height - here.height
    gained += gain
    here = next
    if gain <= gained * negligible_gain { break }
  }

  here
}

// Tries going all the way to `target`, half of the way, a quarter and so on.
fn Climber.best_toward(self, from: Position, target: [F64]) -> Position {
  var best = from, share = 1.0
  for _ in 0..=max_step_halvings {
    tried = @position(
      List.filled_by(target.size, i => from.point[i] + share * (target[i] - from.point[i]))
    )
    if tried.height > best.height { best = tried }
    share /= 2.0
  }

  best
}
