// Searches for the points at which an expression is lowest and highest, by climbing from many
// starts.
import ./ascent { Position }
import ./expression { Expression }
import ./places { nudged, observed_point, point_at, probe_point }
import ./precision { FloatTrial }
import ./sampling { Uncertain }
import ./starts
import ./terrain { Goal, Terrain }

// Returns plausible points, among which are the lowest and the highest that were found. It fails if
// the expression or its gradient is too large for a float at a plausible point.
pub fn candidates(expression: Expression, variables: [Uncertain]) -> List<List<F64>> {
  (observed, probe) = (observed_point(variables), probe_point(variables))
  trial = FloatTrial.of(expression, observed, probe)
  Goal.all.flat_map(goal => candidates_for(goal, expression, variables, trial))
}

// Searches in ordinary floats if they'll do, and otherwise in wide ones.
fn candidates_for(
  goal: Goal,
  expression: Expression,
  variables: [Uncertain],
  trial: FloatTrial,
) -> List<List<F64>> {
  if trial.ordinary is some(precision) {
    terrain = Terrain { expression, variables, goal, precision }
    best = highest_summit(terrain)

    // One bound can be far nearer than the other, and the floats have to be good enough for each.
    if not trial.blurs(best.height) { return points_to_judge(terrain, best) }
  }

  terrain = Terrain { expression, variables, goal, precision: trial.wide_enough() }
  points_to_judge(terrain, highest_summit(terrain))
}

// Every start gets a rough climb, and the best summit gets a fine one.
fn highest_summit(terrain: Terrain) -> Position {
  var best = terrain.climb(starts.steepest(terrain), :rough)
  for start in starts.others(terrain) {
    summit = terrain.climb(start, :rough)
    if summit.height > best.height { best = summit }
  }

  (summit, other) = (terrain.climb(best.place, :fine), terrain.climb(nudged(best.place), :fine))
  if other.height > summit.height { other } else { summit }
}

// Floats can lose a small term beside a large one, and then misjudge which summit is best. So the
// steepest place is offered too.
fn points_to_judge(terrain: Terrain, best: Position) -> List<List<F64>> {
  [point_at(terrain.variables, starts.steepest(terrain)), point_at(terrain.variables, best.place)]
}
