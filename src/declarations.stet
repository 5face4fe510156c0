// What the metrics file says that its counters are: shares or amounts, each of some base.
import ./counters { Counter, requests_name }
import ./expression { Step }
import ./problem { Problem }

// A share counts some of its base's items, and an amount adds up a size for each of them.
pub type Kind = share | amount(spread: F64?)

pub data Declaration { kind: Kind, base: Text, line: Int }

// No base is an amount, and every chain of bases ends.
pub type Declarations { pub readonly by_name: Map<Text, Declaration> }

pub fn Declarations.of(take by_name: Map<Text, Declaration>) -> Declarations {
  claim if succeeds { identical(result.by_name, old by_name) }

  for name, Declaration { base, line, .. } in by_name {
    if name == requests_name { fail Problem { line, message: "{name} can't be declared" } }
    if by_name.get(base)?.kind is some(:amount(_)) {
      fail Problem { line, message: "{base} is an amount, so it can't be a base" }
    }
  }

  refuse_loops(by_name)
  Declarations { by_name }
}

fn refuse_loops(by_name: Map<Text, Declaration>) {
  // A walk stops where it joins an earlier one, so that a long chain is only followed once.
  var first_walk_at = Map<Text, Size>()
  for walk, start in by_name.keys() {
    var name = start[..]
    while by_name.get(name) is some(declaration) {
      if first_walk_at.get(name) is some(earlier) {
        if earlier < walk { break }
        fail Problem { line: declaration.line, message: "the bases of {name} form a loop" }
      }

      first_walk_at[name] = walk
      name = declaration.base
    }
  }
}

// Returns none if the counter isn't declared.
pub fn Declarations.kind_of(self, counter: Counter) -> Kind? { @by_name.get(counter.name)?.kind }

// A base is in the same window. Returns none if the counter isn't declared.
pub fn Declarations.base_of(self, counter: Counter) -> Counter? {
  claim match @by_name.get(counter.name) {
    some(declaration) => result == Counter { window: counter.window, name: declaration.base }
    none => result is none
  }

  Counter { ..counter, name: (try @by_name.get(counter.name)).base }
}

// Returns the formula's counters in order, each followed by its whole chain of bases.
pub fn Declarations.named_by(self, formula: [Step<Counter>]) -> List<Counter> {
  claim every step in formula {
    if step is :variable(counter) { result.has(counter) }
  }

  claim every counter in result {
    if @base_of(counter) is some(base) { result.has(base) }
  }

  // It has nothing else.
  claim every i, counter in result {
    formula.has(:variable(counter)) or (i > 0 and @base_of(result[i - 1]) == counter)
  }

  var named = List<Counter>()
  for step in formula {
    invariant every earlier in named {
      if @base_of(earlier) is some(base) { named.has(base) }
    }

    if step is :variable(counter) {
      named.push(counter)
      while @base_of(named[named.size - 1]) is some(next) {
        invariant every i in 0..named.size - 1 {
          if @base_of(named[i]) is some(base) { named.has(base) }
        }

        named.push(next)
      }
    }
  }

  named
}
