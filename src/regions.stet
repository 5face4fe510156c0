// Reviews the sums of several exports, one from each region.
import ./counters { Counter, Export }
import ./faults { Fault, is_faulty }
import ./gate { Finding }
import ./metrics { MetricsFile }
import ./sampling { Confidence }
import ./squares
import ./sums

// Each fault comes with its export's position.
pub data FaultyExports { all: List<(Size, Fault)> }

spec fn adds_its_squares(export: Export, file: MetricsFile, whole: Export) -> Bool {
  every metric in file.metrics {
    every counter in file.declared.named_by(metric.formula) {
      not squares.leaves_out(export, counter, whole)
    }
  }
}

// The export has some of this counter, and none of `other` in the same window.
spec fn has_without(export: Export, counter: Counter, other: Text) -> Bool {
  export.totals.get(counter) is some(total)
    and total > 0.0
    and export.totals.get(Counter { ..counter, name: other }) is some(items)
    and items == 0.0
}

pub fn review(file: MetricsFile, exports: [Export], confidence: Confidence) -> List<Finding> {
  // One export is judged as it stands.
  claim if exports is [only] {
    if gate.review(file, only, confidence) returns findings {
      succeeds and identical(result, findings)
    } else {
      fails
    }
  }

  // Several are judged by their sums, unless one of those is too large or an export is faulty.
  claim if exports.size != 1 {
    if sums.add_up(exports) returns whole
        and (every export in exports { not is_faulty(file, export, whole) })
        and gate.review(file, whole, confidence) returns findings {
      succeeds and identical(result, findings)
    } else {
      fails
    }
  }

  // No region is left out of a named counter's total, or out of its squares.
  claim if succeeds {
    every export in exports {
      every metric in file.metrics {
        not faults.names_unknown_counter(metric, file.declared, export)
      }
    }
  }

  claim if succeeds and exports.size != 1 and sums.add_up(exports) returns whole {
    every export in exports { adds_its_squares(export, file, whole) }
  }

  // A metric never passes on a share that's larger than its base in any one export.
  claim if succeeds {
    every export in exports {
      every i, metric in file.metrics {
        every counter in file.declared.named_by(metric.formula) {
          if faults.exceeds_base(counter, file.declared, export) { not result[i].passes() }
        }
      }
    }
  }

  // Nor on a total that an export has without requests, or an amount without its base.
  claim if succeeds {
    every export in exports {
      every i, metric in file.metrics {
        every counter in file.declared.named_by(metric.formula) {
          if has_without(export, counter, "requests")
              or (gate.is_amount_in(metric, counter, file.declared)
                and file.declared.base_of(counter) is some(base)
                and has_without(export, counter, base.name)) {
            not result[i].passes()
          }
        }
      }
    }
  }

  if exports is [only] { return gate.review(file, only, confidence) }

  whole = sums.add_up(exports)

  // The sums would count a region's missing errors as none, and could hide its impossible totals.
  check_each(file, exports, whole)
  gate.review(file, whole, confidence)
}

fn check_each(file: MetricsFile, exports: [Export], whole: Export) {
  claim fails == any export in exports { is_faulty(file, export, whole) }

  claim if succeeds {
    every export in exports { adds_its_squares(export, file, whole) }
  }

  // Every faulty export is blamed, and no other is.
  claim if fails FaultyExports { all } {
    every position, export in exports {
      is_faulty(file, export, whole) == any blamed in all { blamed.0 == position }
    }
  }

  var found = List<(Size, Fault)>()
  for position, export in exports {
    if faults.find(file, export, whole) is some(fault) { found.push((position, fault)) }
  }

  if not found.is_empty() { fail FaultyExports { all: found } }
}
