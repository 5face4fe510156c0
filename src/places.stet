// The two ways in which the search says where it is.
//
// A *point* gives each variable's value. A *place* gives each one's distance from what was
// observed, as a signed part of z. It has one more number, for the distance that's left unused, so
// the plausible places are those on a sphere of radius 1.
import ./ascent { normalized, plus }
import ./sampling { Uncertain }

const nudge_length = 0.01

pub fn point_at(variables: [Uncertain], place: [F64]) -> List<F64> {
  List.filled_by(variables.size, i => variables[i].limit_at(place[i]))
}

pub fn observed_point(variables: [Uncertain]) -> List<F64> {
  variables.map(variable => variable.observed)
}

// A plausible point where every variable has moved, so that no count is zero and no term is hidden.
pub fn probe_point(variables: [Uncertain]) -> List<F64> {
  point_at(variables, all_up(variables.size + 1))
}

// The variables move unequally, so that they don't cancel.
pub fn all_up(size: Size) -> List<F64> { normalized(List.filled_by(size, i => F64(i + 1).sqrt())) }

// A count of zero has no slope until it has moved a little, so a climb would never move it.
pub fn nudged(place: [F64]) -> List<F64> {
  normalized(plus(place, nudge_length, all_up(place.size)))
}
