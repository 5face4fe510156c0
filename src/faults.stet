// Finds the unknown and broken counters for which an export is refused.
//
// `whole` is the sum of all the exports. It says which windows have requests, and which have a
// base.
import ./counters { Counter, Export, Window, requests_name }
import ./declarations { Declaration, Declarations }
import ./metrics { Metric, MetricsFile }
import ./squares { Flaw }

pub type Fault = unknown(UnknownCounters) | broken(BrokenCounters)

// `named` has those that a formula names, and `declared` the declared names that both windows lack.
pub data UnknownCounters { named: Set<Unknown>, declared: List<Text> }

pub data BrokenCounters { shares: Set<Oversized>, squares: Set<BrokenSquares>, strays: Set<Stray> }

pub data Unknown { metric: Text, counter: Counter }

pub data Oversized { share: Counter, base: Counter }

// `counter` is the one that a formula names, and the flaw is in its sum of squares.
pub data BrokenSquares { counter: Counter, flaw: Flaw }

// An export has some of `total`, but none of the requests or the base that would have produced it.
pub data Stray { total: Counter, lacks: Counter }

// Returns none if the export is sound.
pub fn find(file: MetricsFile, export: Export, whole: Export) -> Fault? {
  // An unknown counter is a fault. Failing that, so is a share that's larger than its base, a
  // broken sum of squares or a stray total. Nothing else is.
  claim if has_unknown_counter(file, export) {
    result is some(:unknown(_))
  } else if has_broken_counter(file, export, whole) {
    result is some(:broken(_))
  } else {
    result is none
  }

  // It lists just the offenders. An export that stands alone has no strays.
  claim if result is some(:unknown(unknown)) {
    identical(unknown.named, unknown_counters(file, export))
      and unknown.declared == unknown_declared(file.declared, export)
  }

  claim if result is some(:broken(broken)) {
    identical(broken.shares, oversized_shares(file, export, whole))
      and identical(broken.squares, broken_squares(file, export, whole))
      and identical(broken.strays, stray_totals(file, export, whole))
      and if identical(export, whole) { broken.strays.is_empty() }
  }

  // No counter is judged without its sum of squares if either window or another export has one, and
  // nor is an amount without `spread`.
  claim if result is none {
    every metric in file.metrics {
      every counter in file.declared.named_by(metric.formula) {
        not squares.leaves_out(export, counter, whole)
          and if not whole.has_no_requests(counter.window) {
            not lacks_own_squares(counter, export)
              and not has_no_known_spread(counter, file.declared, export)
          }
      }
    }
  }

  unknown = UnknownCounters {
    named: unknown_counters(file, export),
    declared: unknown_declared(file.declared, export),
  }

  if not unknown.named.is_empty() or not unknown.declared.is_empty() { return :unknown(unknown) }

  broken = BrokenCounters {
    shares: oversized_shares(file, export, whole),
    squares: broken_squares(file, export, whole),
    strays: stray_totals(file, export, whole),
  }

  is_sound = broken.shares.is_empty() and broken.squares.is_empty() and broken.strays.is_empty()
  if is_sound { none } else { :broken(broken) }
}

pub spec fn is_faulty(file: MetricsFile, export: Export, whole: Export) -> Bool {
  has_unknown_counter(file, export) or has_broken_counter(file, export, whole)
}

spec fn has_unknown_counter(file: MetricsFile, export: Export) -> Bool {
  (any metric in file.metrics { names_unknown_counter(metric, file.declared, export) })
    or any name, _ in file.declared.by_name { is_in_neither_window(name, export) }
}

spec fn has_broken_counter(file: MetricsFile, export: Export, whole: Export) -> Bool {
  any metric in file.metrics {
    any counter in file.declared.named_by(metric.formula) {
      (exceeds_base(counter, file.declared, export) and not whole.has_no_requests(counter.window))
        or squares.flaw(counter, file.declared, export, whole) is not none
        or is_stray(counter, file.declared, export, whole)
    }
  }
}

spec fn is_named(counter: Counter, file: MetricsFile) -> Bool {
  any metric in file.metrics { file.declared.named_by(metric.formula).has(counter) }
}

pub spec fn names_unknown_counter(metric: Metric, declared: Declarations, export: Export) -> Bool {
  any counter in declared.named_by(metric.formula) { not export.totals.has(counter) }
}

fn unknown_counters(file: MetricsFile, export: Export) -> Set<Unknown> {
  // Every unknown name is reported, and no known one is.
  claim every metric in file.metrics {
    every counter in file.declared.named_by(metric.formula) {
      if not export.totals.has(counter) { result.has(Unknown { metric: metric.name, counter }) }
    }
  }

  claim every unknown in result {
    is_named(unknown.counter, file) and not export.totals.has(unknown.counter)
  }

  var found = Set<Unknown>()
  for metric in file.metrics {
    for counter in file.declared.named_by(metric.formula) {
      if not export.has(counter) { found.add(Unknown { metric: metric.name, counter }) }
    }
  }

  found
}

spec fn is_in_neither_window(name: Text, export: Export) -> Bool {
  not export.totals.has(Counter { window: :canary, name })
    and not export.totals.has(Counter { window: :baseline, name })
}

fn unknown_declared(declared: Declarations, export: Export) -> List<Text> {
  claim every name, _ in declared.by_name {
    if is_in_neither_window(name, export) { result.has(name) }
  }

  claim every name in result {
    declared.by_name.has(name) and is_in_neither_window(name, export)
  }

  declared.by_name.keys().filter(name => {
    not export.has(Counter { window: :canary, name })
      and not export.has(Counter { window: :baseline, name })
  })
}

pub spec fn exceeds_base(counter: Counter, declared: Declarations, export: Export) -> Bool {
  declared.by_name.get(counter.name) is some(Declaration { kind: :share, base, .. })
    and export.totals.get(counter) is some(total)
    and export.totals.get(Counter { ..counter, name: base }) is some(items)
    and total > items
}

fn oversized_shares(file: MetricsFile, export: Export, whole: Export) -> Set<Oversized> {
  // Every one that a formula names in a window with requests is reported, and no sound one is.
  claim every metric in file.metrics {
    every share in file.declared.named_by(metric.formula) {
      if exceeds_base(share, file.declared, export) and not whole.has_no_requests(share.window) {
        file.declared.base_of(share) is some(base) and result.has(Oversized { share, base })
      }
    }
  }

  claim every oversized in result {
    is_named(oversized.share, file)
      and exceeds_base(oversized.share, file.declared, export)
      and not whole.has_no_requests(oversized.share.window)
  }

  var found = Set<Oversized>()
  for metric in file.metrics {
    for share in file.declared.named_by(metric.formula) {
      if file.declared.kind_of(share) is some(:share)
          and file.declared.base_of(share) is some(base)
          and whole.requests(share.window) > 0.0
          and export.total(share) > export.total(base) {
        found.add(Oversized { share, base })
      }
    }
  }

  found
}

spec fn has_squares(window: Window, name: Text, export: Export) -> Bool {
  export.squares(Counter { window, name }) is not none
}

spec fn lacks_own_squares(counter: Counter, export: Export) -> Bool {
  counter.name != "requests"
    and not export.has_no_requests(counter.window)
    and (has_squares(:canary, counter.name, export) or has_squares(:baseline, counter.name, export))
    and not has_squares(counter.window, counter.name, export)
}

spec fn has_no_known_spread(counter: Counter, declared: Declarations, export: Export) -> Bool {
  counter.name != "requests"
    and not export.has_no_requests(counter.window)
    and declared.by_name.get(counter.name) is some(Declaration { kind: :amount(none), .. })
    and not has_squares(counter.window, counter.name, export)
}

fn broken_squares(file: MetricsFile, export: Export, whole: Export) -> Set<BrokenSquares> {
  // Every broken one that a formula needs is reported, and no sound one is.
  claim every metric in file.metrics {
    every counter in file.declared.named_by(metric.formula) {
      if squares.flaw(counter, file.declared, export, whole) is some(flaw) {
        result.has(BrokenSquares { counter, flaw })
      }
    }
  }

  claim every metric in file.metrics {
    every counter in file.declared.named_by(metric.formula) {
      if lacks_own_squares(counter, export) and not whole.has_no_requests(counter.window) {
        result.has(BrokenSquares { counter, flaw: :one_sided })
      }
    }
  }

  claim every metric in file.metrics {
    every counter in file.declared.named_by(metric.formula) {
      if has_no_known_spread(counter, file.declared, export)
          and not whole.has_no_requests(counter.window) {
        not result.is_empty()
      }
    }
  }

  claim every metric in file.metrics {
    every counter in file.declared.named_by(metric.formula) {
      if squares.leaves_out(export, counter, whole) { not result.is_empty() }
    }
  }

  claim every broken in result {
    is_named(broken.counter, file)
      and squares.flaw(broken.counter, file.declared, export, whole) == broken.flaw
  }

  var found = Set<BrokenSquares>()
  for metric in file.metrics {
    for counter in file.declared.named_by(metric.formula) {
      if squares.flaw(counter, file.declared, export, whole) is some(flaw) {
        found.add(BrokenSquares { counter, flaw })
      }
    }
  }

  found
}

// The export has none of this counter, though the sum of all the exports has some.
spec fn is_only_elsewhere(counter: Counter, export: Export, whole: Export) -> Bool {
  export.totals.get(counter) is some(own)
    and own == 0.0
    and whole.totals.get(counter) is some(sum)
    and sum > 0.0
}

spec fn is_stray(counter: Counter, declared: Declarations, export: Export, whole: Export) -> Bool {
  export.totals.get(counter) is some(total)
    and total > 0.0
    and not whole.has_no_requests(counter.window)
    and (export.has_no_requests(counter.window)
      or (declared.by_name.get(counter.name) is some(Declaration { kind: :amount(_), base, .. })
        and is_only_elsewhere(Counter { ..counter, name: base }, export, whole)))
}

fn stray_totals(file: MetricsFile, export: Export, whole: Export) -> Set<Stray> {
  // Every one that a formula names is reported, and no other total is.
  claim every metric in file.metrics {
    every total in file.declared.named_by(metric.formula) {
      if is_stray(total, file.declared, export, whole) {
        lacking_source(total, file.declared, export, whole) is some(lacks)
          and result.has(Stray { total, lacks })
      }
    }
  }

  claim every stray in result {
    is_named(stray.total, file) and is_stray(stray.total, file.declared, export, whole)
  }

  var found = Set<Stray>()
  for metric in file.metrics {
    for total in file.declared.named_by(metric.formula) {
      if lacking_source(total, file.declared, export, whole) is some(lacks) {
        found.add(Stray { total, lacks })
      }
    }
  }

  found
}

// Returns the requests or the amount's base, if this export has the total without them. Where no
// export has any, the metric has no data instead.
fn lacking_source(
  total: Counter,
  declared: Declarations,
  export: Export,
  whole: Export,
) -> Counter? {
  claim (result is not none) == is_stray(total, declared, export, whole)

  if export.total(total) == 0.0 or whole.requests(total.window) == 0.0 { return none }
  if export.requests(total.window) == 0.0 { return Counter { ..total, name: requests_name } }
  if declared.kind_of(total) is not some(:amount(_)) { return none }

  base = try declared.base_of(total)
  if export.total(base) == 0.0 and whole.total(base) > 0.0 { base } else { none }
}
