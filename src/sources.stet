// Rewrites a formula over its sources, which are the independent things that chance acts on.
import ./counters { Counter, Export, Total, Window, requests_name }
import ./declarations { Declarations }
import ./expression { Constant, Expression, Step }
import ./factors { Factor }
import ./fraction { Fraction }
import ./sampling { Anchored, Uncertain }

// A window's traffic, or a counter's total if its traffic or its base were the same.
type Source = traffic(Window) | at_same_traffic(Counter) | at_same_base(Counter)

// A formula that's rewritten over its sources. `indexes` gives each one's place in `variables`.
pub type Model {
  pub readonly expression: Expression = Expression { steps: [] },
  pub readonly variables: List<Uncertain> = [],
  indexes: Map<Source, Size> = Map(),
}

pub fn Model.of(formula: [Step<Factor>], declared: Declarations, export: Export, z: F64) -> Model {
  claim result.describes(declared, export, z)

  // It has the formula's own numbers, operators and factors, in their order, and nothing else.
  claim result.expression.steps.size == rewritten_size(formula) and every i, step in formula {
    result.has_step_at(rewritten_size(formula[..i]), step, declared, export, z)
  }

  var model = Model.with_variables_of(formula, declared, export, z)
  for done, step in formula {
    invariant model.expression.steps.size == rewritten_size(formula[..done])
    invariant every i in 0..done {
      model.has_step_at(rewritten_size(formula[..i]), formula[i], declared, export, z)
    }

    match step {
      :constant(constant) => model.expression.steps.push(:constant(constant))
      :apply(operator) => model.expression.steps.push(:apply(operator))
      :variable(:count(counter)) => model.add_counter(counter, export)
      :variable(:figure(counter)) => model.add_figure(counter, declared, export, z)
    }
  }

  model
}

// The variables are in order of name, and there are no steps yet. The search's starts go by that
// order, so they're the same however the formula is arranged.
fn Model.with_variables_of(
  formula: [Step<Factor>],
  declared: Declarations,
  export: Export,
  z: F64,
) -> Model {
  claim result.describes(declared, export, z) and result.expression.steps.is_empty()

  named = formula.filter_map(step => if step is :variable(factor) { factor } else { none })
  by_name = named.sorted_by(factor => factor.counter().full_name())
  var model = Model {}
  for source in by_name.flat_map(factor => sources_of(factor)) {
    invariant model.describes(declared, export, z)

    // A source that appears twice is one variable, so that its errors can cancel or reinforce.
    if model.indexes.has(source) { continue }
    model.indexes[source] = model.variables.size
    model.variables.push(limits_of(source, declared, export, z))
  }

  model
}

fn sources_of(factor: Factor) -> List<Source> {
  match factor {
    :count(counter) if counter.name == requests_name => [:traffic(counter.window)]
    :count(counter) => [:at_same_traffic(counter), :traffic(counter.window)]
    :figure(counter) => [:at_same_base(counter)]
  }
}

fn limits_of(source: Source, declared: Declarations, export: Export, z: F64) -> Uncertain {
  claim has_limits_of(result, source, declared, export, z)

  match source {
    :traffic(window) => sampling.traffic(export.requests(window), z)
    :at_same_traffic(counter) => {
      requests = export.requests(counter.window)
      sampling.at_same_traffic(export.total(counter), requests, z, export.squares(counter))
    }
    :at_same_base(counter) => anchored_total(counter, declared, export, z).offset
  }
}

// A counter becomes its total at the observed traffic, times its window's traffic factor.
fn Model.add_counter(edit self, counter: Counter, export: Export) {
  claim @only_adds_steps_to(old self, 3)
    and @has_counter_at((old @expression.steps).size, counter, export)

  if counter.name == requests_name {
    @add_constant(export.requests(counter.window))
  } else {
    @add_variable(:at_same_traffic(counter))
  }

  @add_variable(:traffic(counter.window))
  @expression.steps.push(:apply(:multiply))
}

// A figure becomes its counter's total at the observed base, divided by that base.
fn Model.add_figure(edit self, counter: Counter, declared: Declarations, export: Export, z: F64) {
  claim @only_adds_steps_to(old self, 5)
    and @has_figure_at((old @expression.steps).size, counter, declared, export, z)

  total = anchored_total(counter, declared, export, z)
  @add_constant(total.anchor)
  @add_variable(:at_same_base(counter))
  @expression.steps.push(:apply(total.operator))
  @add_constant(base_total(counter, declared, export))
  @expression.steps.push(:apply(:divide))
}

fn anchored_total(counter: Counter, declared: Declarations, export: Export, z: F64) -> Anchored {
  claim identical(some(result), declared_total(counter, declared, export, z))

  (total, base) = (export.total(counter), base_total(counter, declared, export))
  match declared.kind_of(counter) else panic("only a declared counter has a figure") {
    :share => sampling.share(total, base, z)
    :amount(spread) => sampling.amount(total, base, z, spread else 1.0, export.squares(counter))
  }
}

fn base_total(counter: Counter, declared: Declarations, export: Export) -> Total {
  export.total(declared.base_of(counter) else panic("only a declared counter has a figure"))
}

fn Model.add_constant(edit self, number: F64) {
  exact = Fraction.from_float(number) else panic("a total is finite")
  @expression.steps.push(:constant(Constant { exact, nearest: number }))
}

fn Model.add_variable(edit self, source: Source) {
  @expression.steps.push(:variable(@indexes.get(source) else panic("every source has a variable")))
}

// The rest of this file defines the terms that the claims above use.

spec fn Model.describes(self, declared: Declarations, export: Export, z: F64) -> Bool {
  every source, index in @indexes {
    index < @variables.size and has_limits_of(@variables[index], source, declared, export, z)
  }
}

// A source's limits come from its own window's totals, and never from the other window's.
spec fn has_limits_of(
  variable: Uncertain,
  source: Source,
  declared: Declarations,
  export: Export,
  z: F64,
) -> Bool {
  match source {
    :traffic(window) => export.totals.get(Counter { window, name: "requests" }) is some(requests)
      and requests > 0.0
      and identical(variable, sampling.traffic(requests, z))
    :at_same_traffic(counter) => export.totals.get(Counter { ..counter, name: "requests" })
        is some(requests)
      and requests > 0.0
      and export.totals.get(counter) is some(total)
      and identical(variable, sampling.at_same_traffic(total, requests, z, export.squares(counter)))
    :at_same_base(counter) => declared_total(counter, declared, export, z) is some(total)
      and identical(variable, total.offset)
  }
}

// It comes from the counter's own declaration, and its own window's total, base and squares.
spec fn declared_total(
  counter: Counter,
  declared: Declarations,
  export: Export,
  z: F64,
) -> Anchored? {
  declaration = try declared.by_name.get(counter.name)
  total = try export.totals.get(counter)
  base = try export.totals.get(Counter { ..counter, name: declaration.base })
  match declaration.kind {
    :share if base > 0.0 and total <= base => sampling.share(total, base, z)
    :amount(spread) if base > 0.0 and total > 0.0 => {
      sampling.amount(total, base, z, spread else 1.0, export.squares(counter))
    }
    else => none
  }
}

// It's `before` with `count` more steps at the end, and nothing else has changed.
spec fn Model.only_adds_steps_to(self, before: Model, count: Int) -> Bool {
  identical(@variables, before.variables)
    and identical(@indexes, before.indexes)
    and @expression.steps.size == before.expression.steps.size + count
    and every i, step in before.expression.steps { identical(@expression.steps[i], step) }
}

spec fn rewritten_size(formula: [Step<Factor>]) -> Int {
  formula.sum(step => match step {
    :variable(:count(_)) => 3
    :variable(:figure(_)) => 5
    else => 1
  })
}

spec fn Model.has_step_at(
  self,
  at: Int,
  step: Step<Factor>,
  declared: Declarations,
  export: Export,
  z: F64,
) -> Bool {
  steps = @expression.steps
  0 <= at < steps.size and match step {
    :constant(written) => steps[at] is :constant(constant) and identical(constant, written)
    :apply(written) => steps[at] is :apply(operator) and operator == written
    :variable(:count(counter)) => @has_counter_at(at, counter, export)
    :variable(:figure(counter)) => @has_figure_at(at, counter, declared, export, z)
  }
}

// The three steps from `at` are this counter's total, times its own window's traffic factor.
spec fn Model.has_counter_at(self, at: Int, counter: Counter, export: Export) -> Bool {
  steps = @expression.steps
  0 <= at
    and at + 3 <= steps.size
    and @reads(steps[at + 1], :traffic(counter.window))
    and steps[at + 2] is :apply(:multiply)
    and if counter.name == "requests" {
      export.totals.get(counter) is some(requests) and is_constant(steps[at], requests)
    } else {
      @reads(steps[at], :at_same_traffic(counter))
    }
}

// The five steps from `at` are this counter's total, divided by its base's observed one.
spec fn Model.has_figure_at(
  self,
  at: Int,
  counter: Counter,
  declared: Declarations,
  export: Export,
  z: F64,
) -> Bool {
  steps = @expression.steps
  declared_total(counter, declared, export, z) is some(total)
    and 0 <= at
    and at + 5 <= steps.size
    and is_constant(steps[at], total.anchor)
    and @reads(steps[at + 1], :at_same_base(counter))
    and steps[at + 2] is :apply(operator)
    and operator == total.operator
    and declared.base_of(counter) is some(base)
    and export.totals.get(base) is some(items)
    and is_constant(steps[at + 3], items)
    and steps[at + 4] is :apply(:divide)
}

spec fn Model.reads(self, step: Step<Size>, source: Source) -> Bool {
  step is :variable(index) and @indexes.get(source) == index
}

spec fn is_constant(step: Step<Size>, number: F64) -> Bool {
  step is :constant(constant)
    and identical(constant.nearest, number)
    and Fraction.from_float(number) == constant.exact
}
