// Chooses the places from which the search climbs.
import random
import ./ascent { normalized }
import ./places { all_up, nudged, observed_point, probe_point }
import ./sampling { Uncertain }
import ./terrain { Terrain }

const scattered_pairs = 8
const max_lone_starts = 64

// A count is near zero if its room to fall is less than this part of its room to rise.
const near_zero_ratio = 0.001

// This is where ordinary propagation of errors would go. It's the summit if just one thing varies.
pub fn steepest(terrain: Terrain) -> List<F64> {
  variables = terrain.variables
  gradient = terrain.gradient(observed_point(variables))
  gains = List.filled_by(gradient.size, i => {
    gradient[i] * if gradient[i] > 0.0 { variables[i].up } else { variables[i].down }
  })

  normalized(gains + [0.0])
}

// The gradient is zero for a square of equal counts, or a product of counts that are zero, and it
// can lead to the lesser of two summits. So climbs start from these places too.
pub fn others(terrain: Terrain) -> List<List<F64>> {
  groups = groups_in(terrain)
  scattered = scattered_starts(groups, terrain.variables.size)
  chosen = if groups.any(group => group.is_near_zero) {
    lifted_starts(terrain, groups, scattered)
  } else {
    lone_starts(terrain, groups)
  }

  scattered + chosen.map(place => nudged(place))
}

// Variables that the expression only adds together. A start moves them as it would one count, so
// that splitting a count doesn't hide a peak. `parts` shares a distance out among `members`.
type Group { members: List<Size>, parts: List<F64>, is_near_zero: Bool }

fn Group.of(take members: List<Size>, variables: [Uncertain]) -> Group {
  // Counts get furthest for their distance when they all change in the same proportion.
  sizes = members.map(index => variables[index].observed.sqrt())
  parts = normalized(if sizes.all(size => size == 0.0) { sizes.map(_ => 1.0) } else { sizes })
  Group { members, parts, is_near_zero: members.all(index => is_near_zero(variables[index])) }
}

fn is_near_zero(variable: Uncertain) -> Bool { variable.down < variable.up * near_zero_ratio }

fn Group.move(self, edit place: [F64], distance: F64) {
  for i, index in @members { place[index] = distance * @parts[i] }
}

// The gradient hands a sum's slope on to each of its terms unchanged, so variables that are only
// added together have the same slope, bit for bit. Others seldom do, so no tolerance is needed.
//
// A slope of 0 stands alone, since it's no sign of a sum. Each window's traffic can cancel by
// itself, and then has a slope of 0 or nearly 0, as the rounding happens to fall. If zeros were
// grouped, the number of groups, and so every scattered start, would depend on how the formula is
// arranged.
fn groups_in(terrain: Terrain) -> List<Group> {
  var by_slope = Map<u64, List<Size>>(), alone = List<List<Size>>()
  for index, slope in terrain.gradient(probe_point(terrain.variables)) {
    if slope == 0.0 {
      alone.push([index])
    } else {
      by_slope.get_or_insert(slope.bits(), []).push(index)
    }
  }

  (by_slope.values() + alone)
    .sorted_by(members => members[0])
    .map(members => Group.of(members, terrain.variables))
}

// All of the groups move at once: first all up, and then in pairs of opposite directions.
fn scattered_starts(groups: [Group], variable_count: Size) -> List<List<F64>> {
  var directions: List<List<F64>> = [all_up(groups.size + 1)]
  var rng = random.new(0)  // The same input has to give the same interval.
  for _ in 0..scattered_pairs {
    direction = normalized(List.filled_by(groups.size + 1, _ => rng.normal()))
    directions.append([direction, direction.map(part => -part)])
  }

  directions.map(direction => {
    var place = List.filled(variable_count, 0.0) + [direction[groups.size]]
    for i, group in groups {
      // Going down would leave a count of zero where it is, and any one of those flattens a
      // product.
      group.move(edit place, if group.is_near_zero { direction[i].abs() } else { direction[i] })
    }

    place
  })
}

// A small count in a divisor makes a sharp peak near its low limit, which a climb from anywhere
// else can pass by. So climbs also start where one group alone gets furthest toward the goal.
fn lone_starts(terrain: Terrain, groups: [Group]) -> List<List<F64>> {
  variables = terrain.variables
  observed = observed_point(variables)
  var tried = List<(Size, F64, F64)>()
  for at, group in groups {
    for distance in [-1.0, 1.0] {
      var point = copy observed
      for i, index in group.members {
        point[index] = variables[index].limit_at(distance * group.parts[i])
      }

      if point != observed { tried.push((at, distance, terrain.height(point))) }
    }
  }

  tried.sort_by(((_, _, height)) => -height)
  tried.first_items(max_lone_starts).map(((at, distance, _)) => {
    var place = List.filled(variables.size + 1, 0.0)
    groups[at].move(edit place, distance)
    place
  })
}

// A product is flat where one of its counts is zero, so nothing there shows that another factor
// could change sign. These starts come from ground on which no count quite gets to zero.
fn lifted_starts(terrain: Terrain, groups: [Group], scattered: [List<F64>]) -> List<List<F64>> {
  lifted = terrain.lifted()
  lone_starts(lifted, groups) + scattered.map(start => lifted.climb(start, :rough).place)
}
