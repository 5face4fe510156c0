// Rewrites each declared counter as its figure per item times its base, and so on down its chain.
import ./counters { Counter, Export, requests_name }
import ./declarations { Declaration, Declarations }
import ./expression { Step }

const min_base_for_shares = 100.0

// A `count` is a counter's whole total, measured as an undeclared one is. A `figure` is its total
// divided by its base's.
pub type Factor = count(Counter) | figure(Counter)

pub fn Factor.counter(self) -> Counter {
  match self {
    :count(counter) | :figure(counter) => counter
  }
}

// Each counter that the formula names has to be in the export.
pub fn expand(
  formula: [Step<Counter>],
  declared: Declarations,
  export: Export,
) -> List<Step<Factor>> {
  // No step is lost, added or moved.
  claim identical(result, formula.flat_map(step => expand_step(step, declared, export)))

  formula.flat_map(step => expand_step(step, declared, export))
}

fn expand_step(step: Step<Counter>, declared: Declarations, export: Export) -> List<Step<Factor>> {
  claim match step {
    :constant(written) => result is [:constant(constant)] and identical(constant, written)
    :apply(written) => result is [:apply(operator)] and operator == written
    :variable(counter) => identical(result, product_for(counter, declared, export))
  }

  match step {
    :constant(constant) => [:constant(constant)]
    :apply(operator) => [:apply(operator)]
    :variable(counter) => product_for(counter, declared, export)
  }
}

spec fn has_figure(counter: Counter, declared: Declarations, export: Export) -> Bool {
  Declaration { kind, base, .. } = declared.by_name.get(counter.name) else return false
  has_few = export.totals.get(Counter { ..counter, name: base }) is some(items) and items < 100.0
  not (kind is :share and base != "requests" and has_few)
}

spec fn is_factor_of(step: Step<Factor>, counter: Counter?) -> Bool {
  step is :variable(:count(own) | :figure(own)) and counter == own
}

// The first `links` steps are the figures of this counter and of its bases in turn.
spec fn starts_with_figures(
  steps: [Step<Factor>],
  links: Int,
  counter: Counter,
  declared: Declarations,
  export: Export,
) -> Bool {
  0 <= links < steps.size and is_factor_of(steps[0], counter) and every i in 0..links {
    steps[i] is :variable(:figure(own))
      and has_figure(own, declared, export)
      and is_factor_of(steps[i + 1], declared.base_of(own))
  }
}

fn product_for(counter: Counter, declared: Declarations, export: Export) -> List<Step<Factor>> {
  // It's the figures down the chain, times the count of the first counter there that has no figure.
  spec links = result.size / 2
  claim result.size == 2 * links + 1
    and starts_with_figures(result, links, counter, declared, export)
  claim result[links] is :variable(:count(last)) and not has_figure(last, declared, export)
  claim every i in links + 1..result.size { result[i] is :apply(:multiply) }

  var steps = List<Step<Factor>>(), next = counter
  while base_of_figure(next, declared, export) is some(base) {
    steps.push(:variable(:figure(next)))
    next = base
  }

  figures = steps.size
  steps.push(:variable(:count(next)))
  steps.grow_by(figures, :apply(:multiply))
  steps
}

// Returns none if the counter is measured as an undeclared one.
fn base_of_figure(counter: Counter, declared: Declarations, export: Export) -> Counter? {
  base = try declared.base_of(counter)
  has_few = base.name != requests_name and export.total(base) < min_base_for_shares
  if declared.kind_of(counter) is some(:share) and has_few { none } else { base }
}
