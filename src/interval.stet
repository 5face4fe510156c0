// A formula's confidence interval: its least and greatest value over the plausible totals.
import big { Integer }
import ./counters { Counter, Export }
import ./declarations { Declarations }
import ./expression { Step }
import ./extremes
import ./factors
import ./fraction { Fraction }
import ./overflow { Overflow }
import ./places { observed_point }
import ./sources { Model }

// These are exact, and haven't been rounded yet. `estimate` is the value at the observed totals.
pub data Interval { estimate: Fraction, low: Fraction, high: Fraction }

pub spec fn Interval.takes_in(self, value: Fraction) -> Bool {
  @low.is_at_most(value) and value.is_at_most(@high)
}

pub type NoInterval = divisor_may_be_zero | overflow

// Each counter that the formula names has to be in the export, in a window that has requests. No
// share may be larger than its base, and no amount or its base may be 0.
pub fn compute(
  formula: [Step<Counter>],
  declared: Declarations,
  export: Export,
  z: F64,
) -> Interval {
  claim if succeeds {
    plausible_range(formula, declared, export, z) returns range and result == range
  }

  claim if succeeds { result.takes_in(result.estimate) }

  // There's no interval if that of any divisor takes in zero.
  claim if succeeds {
    every divisor in expression.divisors(formula) {
      plausible_range(divisor, declared, export, z) returns range
        and (range.low.numerator.value() > 0 or range.high.numerator.value() < 0)
    }
  }

  // Near a zero divisor the formula has no bounds, however tame it looks at the observed totals.
  for divisor in expression.divisors(formula) {
    if plausible_range(divisor, declared, export, z).reaches_zero() {
      fail NoInterval.divisor_may_be_zero
    }
  }

  plausible_range(formula, declared, export, z)
}

// A square touches zero without crossing it, and the search only gets very near to such a point. So
// an end that's within a millionth of the interval's width from zero counts as reaching it.
fn Interval.reaches_zero(self) -> Bool {
  claim if @low.numerator.value() <= 0 <= @high.numerator.value() { result }

  width = @high.plus(@low.negated())
  prove if @low.numerator.value() <= 0 <= @high.numerator.value() { width.numerator.value() >= 0 }
  slack = width.over(Fraction.whole(Integer.from_int(1_000_000))) else panic("a million isn't zero")
  prove if width.numerator.value() >= 0 { slack.numerator.value() >= 0 }
  @low.plus(slack.negated()).sign() <= 0 <= @high.plus(slack).sign()
}

fn plausible_range(
  formula: [Step<Counter>],
  declared: Declarations,
  export: Export,
  z: F64,
) -> Interval {
  claim if succeeds { result.takes_in(result.estimate) }

  // It takes in the exact value at each point that the search of this formula's model found.
  claim if succeeds
      and Model.of(factors.expand(formula, declared, export), declared, export, z) returns model {
    extremes.candidates(model.expression, model.variables) returns points
      and every point in points {
        exact_value(model, point) returns value and result.takes_in(value)
      }
  }

  model = Model.of(factors.expand(formula, declared, export), declared, export, z)
  estimate = exact_value(model, observed_point(model.variables))
  points = extremes.candidates(model.expression, model.variables) catch Overflow {} {
    fail NoInterval.overflow
  }

  Interval.spanning(estimate, points.map(point => exact_value(model, point)))
}

fn Interval.spanning(estimate: Fraction, values: [Fraction]) -> Interval {
  claim result.estimate == estimate and result.takes_in(estimate)
  claim every value in values { result.takes_in(value) }

  var range = Interval { estimate, low: estimate, high: estimate }
  for at, value in values {
    invariant every earlier in values[..at] { range.takes_in(earlier) }

    if value.is_less_than(range.low) { range.low = value }
    if range.high.is_less_than(value) { range.high = value }
  }

  range
}

fn exact_value(model: Model, point: [F64]) -> Fraction {
  exact_point = point.map(number => Fraction.from_float(number) else fail NoInterval.overflow)
  model.expression.exact_value(exact_point) else fail NoInterval.divisor_may_be_zero
}
