// Whether a counter's sum of squares can be believed. A broken one would leave its interval too
// narrow, since squares only ever widen an interval.
import ./counters { Counter, Export, Total, requests_name }
import ./fraction { Fraction }

pub type Flaw = one_sided | too_small

// The counter has to be in the export.
pub fn flaw(counter: Counter, export: Export) -> Flaw? {
  // A sum is measured against its own window's total and requests.
  claim (result == :too_small)
    == (counter.name != "requests"
      and export.totals.get(Counter { ..counter, name: "requests" }) is some(requests)
      and requests > 0.0
      and export.totals.get(counter) is some(total)
      and export.squares(counter) is some(sum)
      and is_too_small(sum, total, requests))

  requests = export.requests(counter.window)
  if counter.name == requests_name or requests == 0.0 { return none }

  if export.squares(counter) is some(sum) {
    if is_too_small(sum, export.total(counter), requests) { :too_small } else { none }
  } else {
    twin = Counter { ..counter, window: counter.window.other() }
    if export.squares(twin) is none { none } else { :one_sided }
  }
}

// The sum is least, at total * total / requests, if all requests added the same. The limit is 99%
// of that, to allow for an exporter's rounding.
pub fn is_too_small(sum: Total, total: Total, requests: Total) -> Bool {
  require requests > 0.0

  // A tiny total's limit would round to zero.
  if sum == 0.0 { return total > 0.0 }

  // The limit is rounded just once, as the sum was when it was read, so that the two can be equal.
  limit = as_written(0.99)
      .times(as_written(total))
      .times(as_written(total))
      .over(as_written(requests))
    else panic("there are requests")
  sum < (limit.to_float() else F64.infinity())
}

// Returns the decimal that the float prints as, so that 0.1 is exactly a tenth.
fn as_written(number: Total) -> Fraction {
  Fraction.read(number.without_exponent()) else panic("a total is finite")
}
