// What the metrics file says that its counters are: shares or amounts, each of some base.
import ./counters { requests_name }
import ./problem { Problem }

// A share counts some of its base's items, and an amount adds up a size for each of them.
pub type Kind = share | amount(spread: F64?)

pub data Declaration { kind: Kind, base: Text, line: Int }

// No base is an amount, and every chain of bases ends.
pub type Declarations { pub readonly by_name: Map<Text, Declaration> }

pub fn Declarations.of(take by_name: Map<Text, Declaration>) -> Declarations {
  claim if succeeds { identical(result.by_name, old by_name) }

  for name, Declaration { base, line, .. } in by_name {
    if name == requests_name { fail Problem { line, message: "{name} can't be declared" } }
    if by_name.get(base)?.kind is some(:amount(_)) {
      fail Problem { line, message: "{base} is an amount, so it can't be a base" }
    }
  }

  refuse_loops(by_name)
  Declarations { by_name }
}

fn refuse_loops(by_name: Map<Text, Declaration>) {
  // A walk stops where it joins an earlier one, so that a long chain is only followed once.
  var first_walk_at = Map<Text, Size>()
  for walk, start in by_name.keys() {
    var name = start[..]
    while by_name.get(name) is some(declaration) {
      if first_walk_at.get(name) is some(earlier) {
        if earlier < walk { break }
        fail Problem { line: declaration.line, message: "the bases of {name} form a loop" }
      }

      first_walk_at[name] = walk
      name = declaration.base
    }
  }
}
