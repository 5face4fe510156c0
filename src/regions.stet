// Reviews the sums of several exports, one from each region.
import ./counters { Export }
import ./gate { BrokenCounters, Finding, UnknownCounters }
import ./metrics { MetricsFile }
import ./sampling { Confidence }
import ./sums

pub type Fault = unknown(UnknownCounters) | broken(BrokenCounters)

// Each fault comes with its export's position.
pub data FaultyExports { all: List<(Size, Fault)> }

pub fn review(file: MetricsFile, exports: [Export], confidence: Confidence) -> List<Finding> {
  if exports is [only] { return gate.review(file, only, confidence) }

  whole = sums.add_up(exports)

  // The sums would count a region's missing errors as none, and could hide its impossible totals.
  check_each(file, exports, whole)
  gate.review(file, whole, confidence)
}

fn check_each(file: MetricsFile, exports: [Export], whole: Export) {
  var faults = List<(Size, Fault)>()
  for position, export in exports {
    gate.check_counters(file, export, whole) catch e {
      fault: Fault = match e {
        UnknownCounters(unknown) => :unknown(unknown)
        BrokenCounters(broken) => :broken(broken)
      }

      faults.push((position, fault))
    }
  }

  if not faults.is_empty() { fail FaultyExports { all: faults } }
}
