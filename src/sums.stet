// Adds up the totals of several exports. Floats would round at each step, so their sum would depend
// on the order, and a share of 0.1 + 0.2 would exceed a base of 0.15 + 0.15. So each total is added
// exactly, as the decimal that it prints as, and the sum is rounded once.
import big { Integer }
import ./counters { Counter, Export, Total }
import ./written { in_units, units_in_one }

// The sums of these counters are beyond a float.
pub data TooLarge { all: List<Counter> }

spec fn units_in(export: Export, counter: Counter) -> Int {
  total = export.totals.get(counter) else return 0
  if in_units(total) is some(units) { units.value() } else { 0 }
}

spec fn is_in_any(counter: Counter, exports: [Export]) -> Bool {
  any export in exports { export.totals.has(counter) }
}

pub fn add_up(exports: [Export]) -> Export {
  // It has every counter that any of the exports has, at its exact sum rounded once, and no other.
  claim if succeeds {
    every counter: Counter { result.totals.has(counter) == is_in_any(counter, exports) }
  }

  claim if succeeds {
    exact_sums(exports) returns _ and every counter, units in exact_sums(exports) {
      nearest_total(units) is some(total) and identical(result.totals.get(counter), some(total))
    }
  }

  // It fails only for sums that are too large, and names them all.
  claim if fails TooLarge { all } {
    not all.is_empty() and exact_sums(exports) returns _ and every counter: Counter {
      all.has(counter)
        == (exact_sums(exports).get(counter) is some(units) and nearest_total(units) is none)
    }
  }

  var totals = Map<Counter, Total>(), too_large = List<Counter>()
  sums = exact_sums(exports)
  for counter, units in sums {
    invariant every other: Counter {
      if sums.get(other) is some(sum) and not _rest.has(other) {
        identical(totals.get(other), nearest_total(sum))
          and too_large.has(other) == (nearest_total(sum) is none)
      } else {
        not totals.has(other) and not too_large.has(other)
      }
    }

    if nearest_total(units) is some(total) {
      totals[counter] = total
    } else {
      too_large.push(counter)
    }
  }

  if not too_large.is_empty() { fail TooLarge { all: too_large } }
  Export { totals }
}

spec fn value_in(sums: Map<Counter, Integer>, counter: Counter) -> Int {
  if sums.get(counter) is some(sum) { sum.value() } else { 0 }
}

fn exact_sums(exports: [Export]) -> Map<Counter, Integer> {
  // Each export counts once, toward its own counter and window.
  claim every counter: Counter { result.has(counter) == is_in_any(counter, exports) }
  claim every counter, sum in result {
    sum.value() == exports.sum(export => units_in(export, counter))
  }

  var sums = Map<Counter, Integer>()
  for done, export in exports {
    invariant every counter: Counter { sums.has(counter) == is_in_any(counter, exports[..done]) }
    invariant every counter: Counter {
      value_in(sums, counter) == exports[..done].sum(earlier => units_in(earlier, counter))
    }

    spec before = sums
    for counter, total in export.totals {
      invariant every other: Counter {
        sums.has(other)
          == (before.has(other) or (export.totals.has(other) and not _rest.has(other)))
      }

      invariant every other: Counter {
        value_in(sums, other)
          == value_in(before, other) + if _rest.has(other) { 0 } else { units_in(export, other) }
      }

      units = in_units(total) else panic("a total prints as a decimal")
      sums[counter] = if sums.get(counter) is some(sum) { sum.add(units) } else { units }
    }
  }

  sums
}

// Returns none if it's too large for a total.
fn nearest_total(units: Integer) -> Total? { Total.of(try units.divide_to_float(units_in_one)) }

// The order of the exports changes no total, nor whether one is too large.
pub proof fn order_is_ignored(a: [Export], b: [Export], counter: Counter) {
  require is_permutation(a, b)

  claim if add_up(a) returns sum and add_up(b) returns other {
    identical(sum.totals.get(counter), other.totals.get(counter))
  }

  claim if add_up(a) fails TooLarge { all } and all.has(counter) { not add_up(b) returns _ }

  // The units are whole numbers, so their sum is the same in any order.
  permutation_sum(a, b, export => units_in(export, counter))
  prove is_in_any(counter, a) == is_in_any(counter, b)

  if exact_sums(a) returns x and exact_sums(b) returns y {
    if x.get(counter) is some(first) and y.get(counter) is some(second) {
      first.equals_by_value(second)
    }
  }
}
