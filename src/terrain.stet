// An expression as ground to climb on, whose summit is the expression's lowest or highest value.
import ./ascent { Position, plus }
import ./expression { Expression }
import ./overflow { Overflow }
import ./places { point_at, probe_point }
import ./precision { Precision }
import ./sampling { Uncertain }

// On lifted terrain, every point moves this part of the way to the probe point.
const lift = 0.001

pub table Goal | sign: F64 {
  lowest       | -1.0
  highest      | 1.0
}

// A climb ends when it gains less than this part of its height.
pub table Effort | tolerance: F64 {
  rough          | 1e-8
  fine           | 1e-15
}

pub data Terrain {
  expression: read Expression,
  variables: [Uncertain],
  goal: Goal,
  precision: Precision,
  lifted_toward: List<F64>? = none,
}

// Returns nearly the same terrain, but with no point at which a count quite gets to zero.
pub fn Terrain.lifted(self) -> Terrain {
  Terrain { ..self, lifted_toward: probe_point(@variables) }
}

// A point that's between two plausible ones is plausible too.
fn Terrain.after_lift(self, take point: List<F64>) -> List<F64> {
  toward = @lifted_toward else return point
  plus(point, lift, plus(toward, -1.0, point))
}

// How far the expression is from its estimate, toward the goal.
pub fn Terrain.height(self, take point: List<F64>) -> F64 {
  change = @precision.change(@expression, @after_lift(point))
  if not change.is_finite() { fail Overflow {} }
  @goal.sign * change
}

pub fn Terrain.gradient(self, take point: List<F64>) -> List<F64> {
  @precision.gradient(@expression, @after_lift(point)).map(slope => @goal.sign * slope)
}

pub fn Terrain.climb(self, start: [F64], effort: Effort) -> Position {
  ascent.climb(
    start,
    effort.tolerance,
    place => @height(point_at(@variables, place)),
    place => {
      gradient = @gradient(point_at(@variables, place))
      List.filled_by(gradient.size, i => gradient[i] * @variables[i].slope_at(place[i])) + [0.0]
    },
  )
}
