// The decision: which metrics pass, and whether the release does.
import ./counters { Counter, Export, Window, requests_name }
import ./declarations { Declaration, Declarations }
import ./expression { Step }
import ./interval { NoInterval }
import ./metrics { Metric, MetricsFile }
import ./sampling { Confidence }
import ./squares { Flaw }
import ./tolerance { BasisPoints, Span, lies_within }

// With fewer requests or other items, the high bound of a total such as a latency sum is much too
// low.
const min_items_for_sums = 100.0

pub data Unknown { metric: Text, counter: Counter }

// `declared` has the declared names that both windows lack.
pub data UnknownCounters { all: Set<Unknown>, declared: List<Text> }

// `counter` is the one that a formula names, and the flaw is in its sum of squares.
pub data Broken { counter: Counter, flaw: Flaw }
pub data Oversized { share: Counter, base: Counter }

// An export has some of `total`, but none of the requests or the base that would have produced it.
pub data Stray { total: Counter, lacks: Counter }

pub data BrokenCounters { shares: Set<Oversized>, sums: Set<Broken>, strays: Set<Stray> = Set() }

// Why an amount can't be measured.
pub type Scarcity = too_few(base: Counter) | zero(amount: Counter)

pub type NoData =
  | no_requests(Window)
  | too_few_requests(Window)
  | scarce(Scarcity)
  | no_interval(NoInterval)

pub type Outcome = measured(estimate: BasisPoints, bounds: Span) | no_data(NoData)

pub data Finding { name: Text, band: Span, outcome: Outcome }

pub fn Finding.passes(self) -> Bool {
  claim result == match @outcome {
    :measured(_, bounds) => lies_within(bounds.low, @band) and lies_within(bounds.high, @band)
    :no_data(_) => false
  }

  @outcome is :measured(_, bounds) and @band.contains(bounds)
}

pub fn release_passes(findings: [Finding]) -> Bool {
  claim result == (findings.size > 0 and every finding in findings { finding.passes() })

  not findings.is_empty() and findings.all(finding => finding.passes())
}

spec fn is_named(counter: Counter, file: MetricsFile) -> Bool {
  any metric in file.metrics { file.declared.named_by(metric.formula).has(counter) }
}

pub spec fn names_unknown_counter(metric: Metric, declared: Declarations, export: Export) -> Bool {
  any counter in declared.named_by(metric.formula) { not export.totals.has(counter) }
}

spec fn is_in_neither_window(name: Text, export: Export) -> Bool {
  not export.totals.has(Counter { window: :canary, name })
    and not export.totals.has(Counter { window: :baseline, name })
}

pub spec fn has_unknown_counter(file: MetricsFile, export: Export) -> Bool {
  (any metric in file.metrics { names_unknown_counter(metric, file.declared, export) })
    or any name, _ in file.declared.by_name { is_in_neither_window(name, export) }
}

pub spec fn names_broken_counter(
  metric: Metric,
  declared: Declarations,
  export: Export,
  whole: Export,
) -> Bool {
  any counter in declared.named_by(metric.formula) {
    (exceeds_base(counter, declared, export) and not has_no_requests(counter.window, whole))
      or squares.flaw(counter, declared, export, whole) is not none
      or is_stray(counter, declared, export, whole)
  }
}

// The export has none of this counter, though the sum of all the exports has some.
spec fn is_only_elsewhere(counter: Counter, export: Export, whole: Export) -> Bool {
  export.totals.get(counter) is some(own)
    and own == 0.0
    and whole.totals.get(counter) is some(sum)
    and sum > 0.0
}

spec fn is_stray(counter: Counter, declared: Declarations, export: Export, whole: Export) -> Bool {
  export.totals.get(counter) is some(total)
    and total > 0.0
    and not has_no_requests(counter.window, whole)
    and (has_no_requests(counter.window, export)
      or (declared.by_name.get(counter.name) is some(Declaration { kind: :amount(_), base, .. })
        and is_only_elsewhere(Counter { ..counter, name: base }, export, whole)))
}

pub spec fn exceeds_base(counter: Counter, declared: Declarations, export: Export) -> Bool {
  declared.by_name.get(counter.name) is some(Declaration { kind: :share, base, .. })
    and export.totals.get(counter) is some(total)
    and export.totals.get(Counter { ..counter, name: base }) is some(items)
    and total > items
}

spec fn has_no_requests(window: Window, export: Export) -> Bool {
  export.totals.get(Counter { window, name: "requests" }) is some(requests) and requests == 0.0
}

spec fn has_squares(window: Window, name: Text, export: Export) -> Bool {
  export.squares(Counter { window, name }) is not none
}

spec fn lacks_own_squares(counter: Counter, export: Export) -> Bool {
  counter.name != "requests"
    and not has_no_requests(counter.window, export)
    and (has_squares(:canary, counter.name, export) or has_squares(:baseline, counter.name, export))
    and not has_squares(counter.window, counter.name, export)
}

spec fn has_no_known_spread(counter: Counter, declared: Declarations, export: Export) -> Bool {
  counter.name != "requests"
    and not has_no_requests(counter.window, export)
    and declared.by_name.get(counter.name) is some(Declaration { kind: :amount(none), .. })
    and not has_squares(counter.window, counter.name, export)
}

spec fn has_empty_window(metric: Metric, export: Export) -> Bool {
  opaque
  has_no_requests(:canary, export) or any step in metric.formula {
    step is :variable(counter) and has_no_requests(counter.window, export)
  }
}

spec fn is_thin(counter: Counter, export: Export) -> Bool {
  export.totals.get(Counter { ..counter, name: "requests" }) is some(requests)
    and export.totals.get(counter) is some(total)
    and total > requests
    and requests < 100.0
}

spec fn has_too_few_requests(
  window: Window,
  metric: Metric,
  declared: Declarations,
  export: Export,
) -> Bool {
  opaque
  any counter in declared.named_by(metric.formula) {
    counter.window == window and is_thin(counter, export)
  }
}

// Whether this step reads an amount of this window whose base is below 100, or whose total is 0.
spec fn is_scarce(
  step: Step<Counter>,
  window: Window,
  declared: Declarations,
  export: Export,
) -> Bool {
  step is :variable(counter)
    and counter.window == window
    and declared.by_name.get(counter.name) is some(Declaration { kind: :amount(_), base, .. })
    and export.totals.get(Counter { window, name: base }) is some(items)
    and (items < 100.0 or (export.totals.get(counter) is some(total) and total == 0.0))
}

spec fn has_scarce_amount(
  window: Window,
  metric: Metric,
  declared: Declarations,
  export: Export,
) -> Bool {
  opaque
  any step in metric.formula { is_scarce(step, window, declared, export) }
}

// No base is an amount, so a formula only names the amounts that are written in it.
pub spec fn is_amount_in(metric: Metric, counter: Counter, declared: Declarations) -> Bool {
  declared.by_name.get(counter.name) is some(Declaration { kind: :amount(_), .. })
    and any step in metric.formula { step is :variable(written) and written == counter }
}

spec fn has_no_base(counter: Counter, declared: Declarations, export: Export) -> Bool {
  declared.base_of(counter) is some(base)
    and export.totals.get(base) is some(items)
    and items == 0.0
}

// The reason is about the formula's first such amount, and blames its base if that's below 100.
spec fn is_first_scarcity(
  reason: Scarcity,
  window: Window,
  metric: Metric,
  declared: Declarations,
  export: Export,
) -> Bool {
  opaque
  any i, step in metric.formula {
    is_scarce(step, window, declared, export)
      and (every j in 0..i { not is_scarce(metric.formula[j], window, declared, export) })
      and step is :variable(amount)
      and declared.base_of(amount) is some(base)
      and export.totals.get(base) is some(items)
      and reason == if items < 100.0 { :too_few(base) } else { :zero(amount) }
  }
}

// The outcome is this formula's own interval over this export, rounded outward, if it has one.
spec fn is_outcome_of(
  outcome: Outcome,
  metric: Metric,
  declared: Declarations,
  export: Export,
  z: F64,
) -> Bool {
  if has_empty_window(metric, export) {
    outcome is :no_data(:no_requests(window)) and has_no_requests(window, export)
  } else if has_too_few_requests(:canary, metric, declared, export) {
    outcome is :no_data(:too_few_requests(:canary))
  } else if has_too_few_requests(:baseline, metric, declared, export) {
    outcome is :no_data(:too_few_requests(:baseline))
  } else if has_scarce_amount(:canary, metric, declared, export) {
    outcome is :no_data(:scarce(reason))
      and is_first_scarcity(reason, :canary, metric, declared, export)
  } else if has_scarce_amount(:baseline, metric, declared, export) {
    outcome is :no_data(:scarce(reason))
      and is_first_scarcity(reason, :baseline, metric, declared, export)
  } else if interval.compute(metric.formula, declared, export, z) returns exact {
    outcome is :measured(_, bounds) and tolerance.is_rounded_outward(bounds, exact.low, exact.high)
  } else {
    outcome is :no_data(:no_interval(_))
  }
}

// What a pass promises, in terms of the inputs and the interval before it's rounded.
pub spec fn is_within_tolerance(
  metric: Metric,
  declared: Declarations,
  export: Export,
  z: F64,
) -> Bool {
  not has_empty_window(metric, export)
    and not has_too_few_requests(:canary, metric, declared, export)
    and not has_too_few_requests(:baseline, metric, declared, export)
    and not has_scarce_amount(:canary, metric, declared, export)
    and not has_scarce_amount(:baseline, metric, declared, export)
    and interval.compute(metric.formula, declared, export, z) returns exact
    and tolerance.takes_in(metric.band, exact.low, exact.high)
}

pub fn review(file: MetricsFile, export: Export, confidence: Confidence) -> List<Finding> {
  // An unknown counter is refused, and failing that, a share that's larger than its base or a
  // broken sum of squares is. Nothing else is, and nothing is computed first.
  claim if has_unknown_counter(file, export) {
    fails UnknownCounters
  } else if any metric in file.metrics {
    names_broken_counter(metric, file.declared, export, export)
  } {
    fails BrokenCounters
  } else {
    succeeds
  }

  claim if fails { interval.compute never called }
  claim if fails BrokenCounters { shares, sums, strays } {
    identical(shares, oversized_shares(file, export, export))
      and identical(sums, broken_squares(file, export, export))
      and strays.is_empty()
  }

  claim if fails UnknownCounters { all, declared } {
    identical(all, unknown_counters(file, export))
      and declared == unknown_declared(file.declared, export)
  }

  // No counter is judged without its sum of squares if either window has one, and nor is an amount
  // without `spread`.
  claim if succeeds {
    every metric in file.metrics {
      every counter in file.declared.named_by(metric.formula) {
        not lacks_own_squares(counter, export)
          and not has_no_known_spread(counter, file.declared, export)
      }
    }
  }

  // Every metric gets a finding, against its own band.
  claim if succeeds { result.size == file.metrics.size }
  claim if succeeds {
    every i, metric in file.metrics {
      result[i].name == metric.name and result[i].band == metric.band
    }
  }

  // Its bounds come from its own formula, this export and the confidence that was asked for.
  claim if succeeds {
    every i, metric in file.metrics {
      is_outcome_of(result[i].outcome, metric, file.declared, export, sampling.z_score(confidence))
    }
  }

  // No interval that sticks out of its band passes, and no interval that's inside it is held.
  claim if succeeds {
    every i, metric in file.metrics {
      result[i].passes()
        == is_within_tolerance(metric, file.declared, export, sampling.z_score(confidence))
    }
  }

  // A release is never widened on the evidence of a window without requests.
  claim if succeeds {
    every i, metric in file.metrics {
      if has_empty_window(metric, export) { result[i].outcome is :no_data(:no_requests(_)) }
    }
  }

  claim if succeeds {
    every i, metric in file.metrics {
      every counter in file.declared.named_by(metric.formula) {
        if has_no_requests(counter.window, export) { not result[i].passes() }
      }
    }
  }

  // Nor on a total that's larger than its window's requests, if those are fewer than 100.
  claim if succeeds {
    every i, metric in file.metrics {
      every counter in file.declared.named_by(metric.formula) {
        if is_thin(counter, export) { not result[i].passes() }
      }
    }
  }

  // Nor on a share that's larger than its base, however few requests or items there are.
  claim if succeeds {
    every i, metric in file.metrics {
      every counter in file.declared.named_by(metric.formula) {
        if exceeds_base(counter, file.declared, export) { not result[i].passes() }
      }
    }
  }

  // Nor on an amount that has none of its base.
  claim if succeeds {
    every i, metric in file.metrics {
      every counter in file.declared.named_by(metric.formula) {
        if is_amount_in(metric, counter, file.declared)
            and has_no_base(counter, file.declared, export) {
          not result[i].passes()
        }
      }
    }
  }

  check_counters(file, export, whole: export)
  z = sampling.z_score(confidence)
  file.metrics.map(metric => {
    Finding {
      name: metric.name,
      band: metric.band,
      outcome: measure(metric, file.declared, export, z),
    }
  })
}

// `whole` is the sum of all the exports, and says which windows have requests, and which have a
// base.
pub fn check_counters(file: MetricsFile, export: Export, whole: Export) {
  claim if has_unknown_counter(file, export) {
    fails UnknownCounters
  } else if any metric in file.metrics {
    names_broken_counter(metric, file.declared, export, whole)
  } {
    fails BrokenCounters
  } else {
    succeeds
  }

  claim if succeeds {
    every metric in file.metrics {
      every counter in file.declared.named_by(metric.formula) {
        not squares.leaves_out(export, counter, whole)
      }
    }
  }

  unknown = UnknownCounters {
    all: unknown_counters(file, export),
    declared: unknown_declared(file.declared, export),
  }

  if not unknown.all.is_empty() or not unknown.declared.is_empty() { fail unknown }

  broken = BrokenCounters {
    shares: oversized_shares(file, export, whole),
    sums: broken_squares(file, export, whole),
    strays: stray_totals(file, export, whole),
  }

  if not broken.shares.is_empty() or not broken.sums.is_empty() or not broken.strays.is_empty() {
    fail broken
  }
}

fn unknown_counters(file: MetricsFile, export: Export) -> Set<Unknown> {
  // Every unknown name is reported, and no known one is.
  claim every metric in file.metrics {
    every counter in file.declared.named_by(metric.formula) {
      if not export.totals.has(counter) { result.has(Unknown { metric: metric.name, counter }) }
    }
  }

  claim every unknown in result {
    is_named(unknown.counter, file) and not export.totals.has(unknown.counter)
  }

  var found = Set<Unknown>()
  for metric in file.metrics {
    for counter in file.declared.named_by(metric.formula) {
      if not export.has(counter) { found.add(Unknown { metric: metric.name, counter }) }
    }
  }

  found
}

fn unknown_declared(declared: Declarations, export: Export) -> List<Text> {
  claim every name, _ in declared.by_name {
    if is_in_neither_window(name, export) { result.has(name) }
  }

  claim every name in result {
    declared.by_name.has(name) and is_in_neither_window(name, export)
  }

  declared.by_name.keys().filter(name => {
    not export.has(Counter { window: :canary, name })
      and not export.has(Counter { window: :baseline, name })
  })
}

fn oversized_shares(file: MetricsFile, export: Export, whole: Export) -> Set<Oversized> {
  // Every one that a formula names in a window with requests is reported, and no sound one is.
  claim every metric in file.metrics {
    every share in file.declared.named_by(metric.formula) {
      if exceeds_base(share, file.declared, export) and not has_no_requests(share.window, whole) {
        file.declared.base_of(share) is some(base) and result.has(Oversized { share, base })
      }
    }
  }

  claim every oversized in result {
    is_named(oversized.share, file)
      and exceeds_base(oversized.share, file.declared, export)
      and not has_no_requests(oversized.share.window, whole)
  }

  var found = Set<Oversized>()
  for metric in file.metrics {
    for share in file.declared.named_by(metric.formula) {
      if file.declared.kind_of(share) is some(:share)
          and file.declared.base_of(share) is some(base)
          and whole.requests(share.window) > 0.0
          and export.total(share) > export.total(base) {
        found.add(Oversized { share, base })
      }
    }
  }

  found
}

fn broken_squares(file: MetricsFile, export: Export, whole: Export) -> Set<Broken> {
  // Every broken one that a formula needs is reported, and no sound one is.
  claim every metric in file.metrics {
    every counter in file.declared.named_by(metric.formula) {
      if squares.flaw(counter, file.declared, export, whole) is some(flaw) {
        result.has(Broken { counter, flaw })
      }
    }
  }

  claim every metric in file.metrics {
    every counter in file.declared.named_by(metric.formula) {
      if lacks_own_squares(counter, export) and not has_no_requests(counter.window, whole) {
        result.has(Broken { counter, flaw: :one_sided })
      }
    }
  }

  claim every metric in file.metrics {
    every counter in file.declared.named_by(metric.formula) {
      if has_no_known_spread(counter, file.declared, export)
          and not has_no_requests(counter.window, whole) {
        not result.is_empty()
      }
    }
  }

  claim every metric in file.metrics {
    every counter in file.declared.named_by(metric.formula) {
      if squares.leaves_out(export, counter, whole) { not result.is_empty() }
    }
  }

  claim every broken in result {
    is_named(broken.counter, file)
      and squares.flaw(broken.counter, file.declared, export, whole) == broken.flaw
  }

  var found = Set<Broken>()
  for metric in file.metrics {
    for counter in file.declared.named_by(metric.formula) {
      if squares.flaw(counter, file.declared, export, whole) is some(flaw) {
        found.add(Broken { counter, flaw })
      }
    }
  }

  found
}

fn stray_totals(file: MetricsFile, export: Export, whole: Export) -> Set<Stray> {
  // Every one that a formula names is reported, and no other total is.
  claim every metric in file.metrics {
    every total in file.declared.named_by(metric.formula) {
      if is_stray(total, file.declared, export, whole) {
        lacking_source(total, file.declared, export, whole) is some(lacks)
          and result.has(Stray { total, lacks })
      }
    }
  }

  claim every stray in result {
    is_named(stray.total, file) and is_stray(stray.total, file.declared, export, whole)
  }

  var found = Set<Stray>()
  for metric in file.metrics {
    for total in file.declared.named_by(metric.formula) {
      if lacking_source(total, file.declared, export, whole) is some(lacks) {
        found.add(Stray { total, lacks })
      }
    }
  }

  found
}

// Returns the requests or the amount's base, if this export has the total without them. Where no
// export has any, the metric has no data instead.
fn lacking_source(
  total: Counter,
  declared: Declarations,
  export: Export,
  whole: Export,
) -> Counter? {
  claim (result is not none) == is_stray(total, declared, export, whole)

  if export.total(total) == 0.0 or whole.requests(total.window) == 0.0 { return none }
  if export.requests(total.window) == 0.0 { return Counter { ..total, name: requests_name } }
  if declared.kind_of(total) is not some(:amount(_)) { return none }

  base = try declared.base_of(total)
  if export.total(base) == 0.0 and whole.total(base) > 0.0 { base } else { none }
}

// Every metric needs the canary, since a formula over the baseline alone says nothing about it.
fn empty_window(metric: Metric, export: Export) -> Window? {
  claim (result is not none) == has_empty_window(metric, export)
  claim if result is some(window) { has_no_requests(window, export) }

  if export.requests(:canary) == 0.0 { return :canary }
  reads_baseline = metric.formula.any(step => step is :variable(Counter { window: :baseline, .. }))
  if reads_baseline and export.requests(:baseline) == 0.0 { :baseline } else { none }
}

fn is_thin_window(window: Window, metric: Metric, declared: Declarations, export: Export) -> Bool {
  claim result == has_too_few_requests(window, metric, declared, export)

  requests = export.requests(window)
  requests < min_items_for_sums and declared.named_by(metric.formula).any(counter => {
    counter.window == window and export.total(counter) > requests
  })
}

fn first_scarcity(
  window: Window,
  metric: Metric,
  declared: Declarations,
  export: Export,
) -> Scarcity? {
  claim (result is not none) == has_scarce_amount(window, metric, declared, export)
  claim if result is some(reason) { is_first_scarcity(reason, window, metric, declared, export) }

  // No base is an amount, so the formula's own counters are the only ones to look at.
  for step in metric.formula {
    if step is :variable(amount)
        and amount.window == window
        and declared.kind_of(amount) is some(:amount(_))
        and declared.base_of(amount) is some(base) {
      if export.total(base) < min_items_for_sums { return :too_few(base) }
      if export.total(amount) == 0.0 { return :zero(amount) }
    }
  }

  none
}

fn measure(metric: Metric, declared: Declarations, export: Export, z: F64) -> Outcome {
  claim (result is :no_data(:no_requests(_))) == has_empty_window(metric, export)
  claim is_outcome_of(result, metric, declared, export, z)
  claim (result is :measured(_, bounds) and metric.band.contains(bounds))
    == is_within_tolerance(metric, declared, export, z)
  claim every counter: Counter {
    if is_amount_in(metric, counter, declared) and has_no_base(counter, declared, export) {
      result is :no_data(_)
    }
  }

  if empty_window(metric, export) is some(window) { return :no_data(:no_requests(window)) }
  for window in [Window.canary, :baseline] {
    if is_thin_window(window, metric, declared, export) {
      return :no_data(:too_few_requests(window))
    }
  }

  for window in [Window.canary, :baseline] {
    if first_scarcity(window, metric, declared, export) is some(reason) {
      return :no_data(:scarce(reason))
    }
  }

  exact = interval.compute(metric.formula, declared, export, z) catch reason {
    return :no_data(:no_interval(reason))
  }

  estimate = BasisPoints.rounded(exact.estimate, :half_even)
  bounds = tolerance.round_outward(exact.low, exact.high)
  proof tolerance.rounding_never_decides(bounds, exact.low, exact.high, metric.band)
  :measured(estimate, bounds)
}
