// Searches for the points at which an expression is lowest and highest.
//
// A *place* gives each variable's distance from what was observed, as a signed part of z. It has
// one more number, for the distance that's left unused, so the plausible places are those on a
// sphere of radius 1. The search climbs on that from many starts.
import random
import ./ascent { Position, normalized, plus }
import ./expression { Expression }
import ./overflow { Overflow }
import ./precision { FloatTrial, Precision }
import ./sampling { Uncertain }

const scattered_starts = 8
const max_lone_starts = 64

// Every start gets a rough climb, and the best summit gets a fine one.
const rough_tolerance = 1e-8
const fine_tolerance = 1e-15

const nudge_length = 0.01
const lift = 0.001

table Goal | sign: F64 {
  lowest   | -1.0
  highest  | 1.0
}

// Returns plausible points, among which are the lowest and the highest that were found. It fails if
// the expression or its gradient is too large for a float at a plausible point.
pub fn candidates(expression: Expression, variables: [Uncertain]) -> List<List<F64>> {
  (observed, probe) = (observed_point(variables), probe_point(variables))
  trial = FloatTrial.of(expression, observed, probe)
  Goal.all.flat_map(goal => candidates_for(goal, expression, variables, trial))
}

// Searches in ordinary floats if they'll do, and otherwise in wide ones.
fn candidates_for(
  goal: Goal,
  expression: Expression,
  variables: [Uncertain],
  trial: FloatTrial,
) -> List<List<F64>> {
  if trial.ordinary is some(precision) {
    climber = Climber { expression, variables, goal, precision }
    best = climber.highest_summit()

    // One bound can be far nearer than the other, and the floats have to be good enough for each.
    if not trial.blurs(best.height) { return points_to_judge(climber, best) }
  }

  climber = Climber { expression, variables, goal, precision: trial.wide_enough() }
  points_to_judge(climber, climber.highest_summit())
}

// Floats can lose a small term beside a large one, and then misjudge which summit is best. So the
// steepest place is offered too.
fn points_to_judge(climber: Climber, best: Position) -> List<List<F64>> {
  [point_at(climber.variables, climber.steepest()), point_at(climber.variables, best.place)]
}

fn point_at(variables: [Uncertain], place: [F64]) -> List<F64> {
  List.filled_by(variables.size, i => variables[i].limit_at(place[i]))
}

fn observed_point(variables: [Uncertain]) -> List<F64> {
  variables.map(variable => variable.observed)
}

// A plausible point where every variable has moved, so that no count is zero and no term is hidden.
fn probe_point(variables: [Uncertain]) -> List<F64> {
  point_at(variables, all_up(variables.size + 1))
}

// The variables move unequally, so that they don't cancel.
fn all_up(size: Size) -> List<F64> { normalized(List.filled_by(size, i => F64(i + 1).sqrt())) }

// A count of zero has no slope until it has moved a little, so a climb would never move it.
fn nudged(place: [F64]) -> List<F64> { normalized(plus(place, nudge_length, all_up(place.size))) }

// Variables that the expression only adds together. A start moves them as it would one count, so
// that splitting a count doesn't hide a peak. `parts` shares a distance out among `members`.
type Group { members: List<Size>, parts: List<F64>, is_near_zero: Bool }

fn Group.of(take members: List<Size>, variables: [Uncertain]) -> Group {
  // Counts get furthest for their distance when they all change in the same proportion.
  sizes = members.map(index => variables[index].observed.sqrt())
  parts = normalized(if sizes.all(size => size == 0.0) { sizes.map(_ => 1.0) } else { sizes })
  is_near_zero = members.all(index => variables[index].down < variables[index].up * lift)
  Group { members, parts, is_near_zero }
}

fn Group.move(self, edit place: [F64], distance: F64) {
  for i, index in @members { place[index] = distance * @parts[i] }
}

type Climber {
  expression: read Expression,
  variables: [Uncertain],
  goal: Goal,
  precision: Precision,
  lifted_toward: List<F64>? = none,  // Every point moves a little of the way to this one.
}

// A point that's between two plausible ones is plausible too.
fn Climber.lifted(self, take point: List<F64>) -> List<F64> {
  toward = @lifted_toward else return point
  plus(point, lift, plus(toward, -1.0, point))
}

// How far the expression is from its estimate, toward the goal.
fn Climber.height(self, take point: List<F64>) -> F64 {
  change = @precision.change(@expression, @lifted(point))
  if not change.is_finite() { fail Overflow {} }
  @goal.sign * change
}

fn Climber.gradient(self, take point: List<F64>) -> List<F64> {
  @precision.gradient(@expression, @lifted(point)).map(slope => @goal.sign * slope)
}

// This is where ordinary propagation of errors would go. It's the summit if just one thing varies.
fn Climber.steepest(self) -> List<F64> {
  gradient = @gradient(observed_point(@variables))
  gains = List.filled_by(gradient.size, i => {
    gradient[i] * if gradient[i] > 0.0 { @variables[i].up } else { @variables[i].down }
  })

  normalized(gains + [0.0])
}

// Those that are only added together have the same slope everywhere, and others seldom do anywhere.
fn Climber.groups(self) -> List<Group> {
  var by_slope = Map<u64, List<Size>>(), flat = List<List<Size>>()
  for index, slope in @gradient(probe_point(@variables)) {
    // Traffic that cancels has a slope of 0 or nearly so, as the formula's rounding happens to
    // fall.
    if slope == 0.0 {
      flat.push([index])
    } else {
      by_slope.get_or_insert(slope.bits(), []).push(index)
    }
  }

  (by_slope.values() + flat)
    .sorted_by(members => members[0])
    .map(members => Group.of(members, @variables))
}

// The gradient is zero for a square of equal counts, or a product of counts that are zero, and it
// can lead to the lesser of two summits. So climbs start in these directions too.
fn Climber.fixed_starts(self, groups: [Group]) -> List<List<F64>> {
  var directions: List<List<F64>> = [all_up(groups.size + 1)]
  var rng = random.new(0)  // The same input has to give the same interval.
  for _ in 0..scattered_starts {
    direction = normalized(List.filled_by(groups.size + 1, _ => rng.normal()))
    directions.append([direction, direction.map(part => -part)])
  }

  directions.map(direction => {
    var place = List.filled(@variables.size, 0.0) + [direction[groups.size]]
    for i, group in groups {
      // Going down would leave a count of zero where it is, and any one of those flattens a
      // product.
      group.move(edit place, if group.is_near_zero { direction[i].abs() } else { direction[i] })
    }

    place
  })
}

fn Climber.lone_place(self, group: Group, distance: F64) -> List<F64> {
  var place = List.filled(@variables.size + 1, 0.0)
  group.move(edit place, distance)
  place
}

// A small count in a divisor makes a sharp peak near its low limit, which a climb from anywhere
// else can pass by. So climbs also start where one group alone gets furthest toward the goal.
fn Climber.lone_starts(self, groups: [Group]) -> List<List<F64>> {
  observed = observed_point(@variables)
  var tried = List<(Size, F64, F64)>()
  for at, group in groups {
    for distance in [-1.0, 1.0] {
      var point = copy observed
      for i, index in group.members {
        point[index] = @variables[index].limit_at(distance * group.parts[i])
      }

      if point != observed { tried.push((at, distance, @height(point))) }
    }
  }

  tried.sort_by(((_, _, height)) => -height)
  tried.first_items(max_lone_starts).map(((at, distance, _)) => @lone_place(groups[at], distance))
}

// A product is flat where one of its counts is zero, so nothing there shows that another factor
// could change sign. These starts come from ground on which no count quite gets to zero.
fn Climber.lifted_starts(self, groups: [Group], fixed: [List<F64>]) -> List<List<F64>> {
  lifted = Climber { ..self, lifted_toward: probe_point(@variables) }
  lifted.lone_starts(groups) + fixed.map(start => lifted.climb(start, rough_tolerance).place)
}

fn Climber.highest_summit(self) -> Position {
  groups = @groups()
  fixed = @fixed_starts(groups)
  chosen = if groups.any(group => group.is_near_zero) {
    @lifted_starts(groups, fixed)
  } else {
    @lone_starts(groups)
  }

  var best = @climb(@steepest(), rough_tolerance)
  for start in fixed + chosen.map(place => nudged(place)) {
    summit = @climb(start, rough_tolerance)
    if summit.height > best.height { best = summit }
  }

  (summit, other) = (@climb(best.place, fine_tolerance), @climb(nudged(best.place), fine_tolerance))
  if other.height > summit.height { other } else { summit }
}

fn Climber.climb(self, start: [F64], tolerance: F64) -> Position {
  ascent.climb(
    start,
    tolerance,
    place => @height(point_at(@variables, place)),
    place => {
      gradient = @gradient(point_at(@variables, place))
      List.filled_by(gradient.size, i => gradient[i] * @variables[i].slope_at(place[i])) + [0.0]
    },
  )
}
