// The decision: which metrics pass, and whether the release does.
import ./counters { Counter, Export, Window }
import ./declarations { Declaration, Declarations }
import ./expression { Step }
import ./faults { Fault }
import ./interval { NoInterval }
import ./metrics { Metric, MetricsFile }
import ./sampling { Confidence }
import ./tolerance { BasisPoints, Span, lies_within }

// With fewer requests or other items, the high bound of a total such as a latency sum is much too
// low.
const min_items_for_sums = 100.0

// Why an amount can't be measured.
pub type Scarcity = too_few(base: Counter) | zero(amount: Counter)

pub type NoData =
  | no_requests(Window)
  | too_few_requests(Window)
  | scarce(Scarcity)
  | no_interval(NoInterval)

pub type Outcome = measured(estimate: BasisPoints, bounds: Span) | no_data(NoData)

pub data Finding { name: Text, band: Span, outcome: Outcome }

pub fn Finding.passes(self) -> Bool {
  claim result == match @outcome {
    :measured(_, bounds) => lies_within(bounds.low, @band) and lies_within(bounds.high, @band)
    :no_data(_) => false
  }

  @outcome is :measured(_, bounds) and @band.contains(bounds)
}

pub fn release_passes(findings: [Finding]) -> Bool {
  claim result == (findings.size > 0 and every finding in findings { finding.passes() })

  not findings.is_empty() and findings.all(finding => finding.passes())
}

pub fn review(file: MetricsFile, export: Export, confidence: Confidence) -> List<Finding> {
  // It fails with the export's fault exactly when there is one, and nothing is computed first.
  claim fails == (faults.find(file, export, export) is not none)
  claim if fails Fault(fault) { identical(some(fault), faults.find(file, export, export)) }
  claim if fails { interval.compute never called }

  // Every metric gets a finding, against its own band.
  claim if succeeds {
    result.size == file.metrics.size and every i, metric in file.metrics {
      result[i].name == metric.name and result[i].band == metric.band
    }
  }

  // Its bounds come from its own formula, this export and the confidence that was asked for.
  claim if succeeds {
    every i, metric in file.metrics {
      is_outcome_of(result[i].outcome, metric, file.declared, export, sampling.z_score(confidence))
    }
  }

  // No interval that sticks out of its band passes, and no interval that's inside it is held.
  claim if succeeds {
    every i, metric in file.metrics {
      result[i].passes()
        == is_within_tolerance(metric, file.declared, export, sampling.z_score(confidence))
    }
  }

  // No metric passes on a counter from a window without requests, on a share that's larger than its
  // base, however few requests or items there are, or on an amount that has none of its base.
  claim if succeeds {
    every i, metric in file.metrics {
      every counter in file.declared.named_by(metric.formula) {
        if export.has_no_requests(counter.window)
            or faults.exceeds_base(counter, file.declared, export)
            or (is_amount_in(metric, counter, file.declared)
              and has_no_base(counter, file.declared, export)) {
          not result[i].passes()
        }
      }
    }
  }

  if faults.find(file, export, whole: export) is some(fault) { fail fault }

  z = sampling.z_score(confidence)
  file.metrics.map(metric => {
    Finding {
      name: metric.name,
      band: metric.band,
      outcome: measure(metric, file.declared, export, z),
    }
  })
}

fn measure(metric: Metric, declared: Declarations, export: Export, z: F64) -> Outcome {
  claim is_outcome_of(result, metric, declared, export, z)
  claim (result is :measured(_, bounds) and metric.band.contains(bounds))
    == is_within_tolerance(metric, declared, export, z)
  claim every counter: Counter {
    if is_amount_in(metric, counter, declared) and has_no_base(counter, declared, export) {
      result is :no_data(_)
    }
  }

  if empty_window(metric, export) is some(window) { return :no_data(:no_requests(window)) }
  for window in [Window.canary, :baseline] {
    if is_thin_window(window, metric, declared, export) {
      return :no_data(:too_few_requests(window))
    }
  }

  for window in [Window.canary, :baseline] {
    if first_scarcity(window, metric, declared, export) is some(reason) {
      return :no_data(:scarce(reason))
    }
  }

  exact = interval.compute(metric.formula, declared, export, z) catch reason {
    return :no_data(:no_interval(reason))
  }

  estimate = BasisPoints.rounded(exact.estimate, :half_even)
  bounds = tolerance.round_outward(exact.low, exact.high)
  proof tolerance.rounding_never_decides(bounds, exact.low, exact.high, metric.band)
  :measured(estimate, bounds)
}

// Every metric needs the canary, since a formula over the baseline alone says nothing about it.
fn empty_window(metric: Metric, export: Export) -> Window? {
  claim (result is not none) == has_empty_window(metric, export)
  claim if result is some(window) { export.has_no_requests(window) }

  if export.requests(:canary) == 0.0 { return :canary }
  reads_baseline = metric.formula.any(step => step is :variable(Counter { window: :baseline, .. }))
  if reads_baseline and export.requests(:baseline) == 0.0 { :baseline } else { none }
}

fn is_thin_window(window: Window, metric: Metric, declared: Declarations, export: Export) -> Bool {
  claim result == has_too_few_requests(window, metric, declared, export)

  requests = export.requests(window)
  requests < min_items_for_sums and declared.named_by(metric.formula).any(counter => {
    counter.window == window and export.total(counter) > requests
  })
}

fn first_scarcity(
  window: Window,
  metric: Metric,
  declared: Declarations,
  export: Export,
) -> Scarcity? {
  claim (result is not none) == has_scarce_amount(window, metric, declared, export)
  claim if result is some(reason) { is_first_scarcity(reason, window, metric, declared, export) }

  // No base is an amount, so the formula's own counters are the only ones to look at.
  for step in metric.formula {
    if step is :variable(amount)
        and amount.window == window
        and declared.kind_of(amount) is some(:amount(_))
        and declared.base_of(amount) is some(base) {
      if export.total(base) < min_items_for_sums { return :too_few(base) }
      if export.total(amount) == 0.0 { return :zero(amount) }
    }
  }

  none
}

// The rest of this file defines the terms that the claims above use.

// What a pass promises, in terms of the inputs and the interval before it's rounded.
pub spec fn is_within_tolerance(
  metric: Metric,
  declared: Declarations,
  export: Export,
  z: F64,
) -> Bool {
  not has_empty_window(metric, export)
    and not has_too_few_requests(:canary, metric, declared, export)
    and not has_too_few_requests(:baseline, metric, declared, export)
    and not has_scarce_amount(:canary, metric, declared, export)
    and not has_scarce_amount(:baseline, metric, declared, export)
    and interval.compute(metric.formula, declared, export, z) returns exact
    and tolerance.takes_in(metric.band, exact.low, exact.high)
}

// The outcome is this formula's own interval over this export, rounded outward, if it has one.
spec fn is_outcome_of(
  outcome: Outcome,
  metric: Metric,
  declared: Declarations,
  export: Export,
  z: F64,
) -> Bool {
  if has_empty_window(metric, export) {
    outcome is :no_data(:no_requests(window)) and export.has_no_requests(window)
  } else if has_too_few_requests(:canary, metric, declared, export) {
    outcome is :no_data(:too_few_requests(:canary))
  } else if has_too_few_requests(:baseline, metric, declared, export) {
    outcome is :no_data(:too_few_requests(:baseline))
  } else if has_scarce_amount(:canary, metric, declared, export) {
    outcome is :no_data(:scarce(reason))
      and is_first_scarcity(reason, :canary, metric, declared, export)
  } else if has_scarce_amount(:baseline, metric, declared, export) {
    outcome is :no_data(:scarce(reason))
      and is_first_scarcity(reason, :baseline, metric, declared, export)
  } else if interval.compute(metric.formula, declared, export, z) returns exact {
    outcome is :measured(_, bounds) and tolerance.is_rounded_outward(bounds, exact.low, exact.high)
  } else {
    outcome is :no_data(:no_interval(_))
  }
}

spec fn has_empty_window(metric: Metric, export: Export) -> Bool {
  opaque
  export.has_no_requests(:canary) or any step in metric.formula {
    step is :variable(counter) and export.has_no_requests(counter.window)
  }
}

spec fn is_thin(counter: Counter, export: Export) -> Bool {
  export.totals.get(Counter { ..counter, name: "requests" }) is some(requests)
    and export.totals.get(counter) is some(total)
    and total > requests
    and requests < 100.0
}

spec fn has_too_few_requests(
  window: Window,
  metric: Metric,
  declared: Declarations,
  export: Export,
) -> Bool {
  opaque
  any counter in declared.named_by(metric.formula) {
    counter.window == window and is_thin(counter, export)
  }
}

// Whether this step reads an amount of this window whose base is below 100, or whose total is 0.
spec fn is_scarce(
  step: Step<Counter>,
  window: Window,
  declared: Declarations,
  export: Export,
) -> Bool {
  step is :variable(counter)
    and counter.window == window
    and declared.by_name.get(counter.name) is some(Declaration { kind: :amount(_), base, .. })
    and export.totals.get(Counter { window, name: base }) is some(items)
    and (items < 100.0 or (export.totals.get(counter) is some(total) and total == 0.0))
}

spec fn has_scarce_amount(
  window: Window,
  metric: Metric,
  declared: Declarations,
  export: Export,
) -> Bool {
  opaque
  any step in metric.formula { is_scarce(step, window, declared, export) }
}

// The reason is about the formula's first such amount, and blames its base if that's below 100.
spec fn is_first_scarcity(
  reason: Scarcity,
  window: Window,
  metric: Metric,
  declared: Declarations,
  export: Export,
) -> Bool {
  opaque
  any i, step in metric.formula {
    is_scarce(step, window, declared, export)
      and (every j in 0..i { not is_scarce(metric.formula[j], window, declared, export) })
      and step is :variable(amount)
      and declared.base_of(amount) is some(base)
      and export.totals.get(base) is some(items)
      and reason == if items < 100.0 { :too_few(base) } else { :zero(amount) }
  }
}

// No base is an amount, so a formula only names the amounts that are written in it.
pub spec fn is_amount_in(metric: Metric, counter: Counter, declared: Declarations) -> Bool {
  declared.by_name.get(counter.name) is some(Declaration { kind: :amount(_), .. })
    and any step in metric.formula { step is :variable(written) and written == counter }
}

spec fn has_no_base(counter: Counter, declared: Declarations, export: Export) -> Bool {
  declared.base_of(counter) is some(base)
    and export.totals.get(base) is some(items)
    and items == 0.0
}
