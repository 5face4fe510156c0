// Adds up the totals of several exports. Floats would round at each step, so their sum would depend
// on the order, and a share of 0.1 + 0.2 would exceed a base of 0.15 + 0.15. So each total is added
// exactly, as the decimal that it prints as, and the sum is rounded once.
import big { Integer }
import ./counters { Counter, Export, Total }

// No float prints with more decimal places than this. A unit is a 1 in the last of them.
const places = 324
const units_in_one: Integer = Integer.from_int(10).pow(places)

// The sums of these counters are beyond a float.
pub data TooLarge { all: List<Counter> }

// The result has every counter that any of the exports has.
pub fn add_up(exports: [Export]) -> Export {
  var totals = Map<Counter, Total>(), too_large = List<Counter>()
  for counter, units in exact_sums(exports) {
    if nearest_total(units) is some(total) {
      totals[counter] = total
    } else {
      too_large.push(counter)
    }
  }

  if not too_large.is_empty() { fail TooLarge { all: too_large } }
  Export { totals }
}

fn exact_sums(exports: [Export]) -> Map<Counter, Integer> {
  var sums = Map<Counter, Integer>()
  for export in exports {
    for counter, total in export.totals {
      units = in_units(total) else panic("a total prints as a decimal")
      sums[counter] = if sums.get(counter) is some(sum) { sum.add(units) } else { units }
    }
  }

  sums
}

fn in_units(total: Total) -> Integer? {
  written = total.without_exponent()
  (whole, after_point) = written.cut('.')
  decimals = after_point else ""
  Integer.parse_decimal("{whole}{decimals}{"0".repeat(places - decimals.size)}")
}

// Returns none if it's too large for a total.
fn nearest_total(units: Integer) -> Total? { Total.of(try units.divide_to_float(units_in_one)) }
