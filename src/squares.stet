// Whether a counter's sum of squares can be believed. A broken one would leave its interval too
// narrow, since squares only ever widen an interval.
import ./counters { Counter, Export, Total, requests_name }
import ./declarations { Declaration, Declarations }
import ./written { as_fraction }

// `missing` is for an amount without `spread`, whose squares both windows lack. `partial` is for
// squares that another export has, and whose sum would leave out this export's part of the total.
pub type Flaw = one_sided | missing | partial | too_small(per: Text)

// The name of the counter whose items the squares are summed over.
spec fn items_name(counter: Counter, declared: Declarations) -> Text {
  if declared.by_name.get(counter.name) is some(Declaration { kind: :amount(_), base, .. }) {
    base
  } else {
    "requests"
  }
}

// The export adds to this counter's total in a window that has requests, but not to its squares.
pub spec fn leaves_out(export: Export, counter: Counter, whole: Export) -> Bool {
  counter.name != "requests"
    and whole.totals.get(Counter { ..counter, name: "requests" }) is some(requests)
    and requests > 0.0
    and export.totals.get(counter) is some(total)
    and total > 0.0
    and export.squares(counter) is none
    and whole.squares(counter) is not none
}

// The counter and its base have to be in the export. `whole` is the sum of all the exports.
pub fn flaw(counter: Counter, declared: Declarations, export: Export, whole: Export) -> Flaw? {
  // A sum is measured against its own window's total, and its base if it's an amount's, or else the
  // requests.
  claim (result is some(:too_small(_)))
    == (counter.name != "requests"
      and whole.totals.get(Counter { ..counter, name: "requests" }) is some(requests)
      and requests > 0.0
      and export.totals.get(Counter { ..counter, name: items_name(counter, declared) })
        is some(items)
      and items > 0.0
      and export.totals.get(counter) is some(total)
      and export.squares(counter) is some(sum)
      and is_too_small(sum, total, items))

  claim if leaves_out(export, counter, whole) { result is not none }

  if counter.name == requests_name or whole.requests(counter.window) == 0.0 { return none }

  if export.squares(counter) is some(sum) {
    per = summed_over(counter, declared)
    items = export.total(Counter { ..counter, name: per })
    if items > 0.0 and is_too_small(sum, export.total(counter), items) {
      :too_small(per)
    } else {
      none
    }
  } else if export.requests(counter.window) == 0.0 and export.total(counter) == 0.0 {
    none  // A region that hasn't had the canary yet needs no squares for it.
  } else if export.squares(Counter { ..counter, window: counter.window.other() }) is not none {
    :one_sided
  } else if declared.kind_of(counter) is some(:amount(none)) {
    :missing
  } else if export.total(counter) > 0.0 and whole.squares(counter) is not none {
    :partial
  } else {
    none
  }
}

fn summed_over(counter: Counter, declared: Declarations) -> Text {
  declaration = declared.by_name.get(counter.name) else return requests_name
  if declaration.kind is :amount(_) { declaration.base } else { requests_name }
}

// The sum is least, at total * total / items, if all items added the same. The limit is 99%
// of that, to allow for an exporter's rounding.
pub fn is_too_small(sum: Total, total: Total, items: Total) -> Bool {
  require items > 0.0

  // A tiny total's limit would round to zero.
  if sum == 0.0 { return total > 0.0 }

  // The limit is rounded just once, as the sum was when it was read, so that the two can be equal.
  limit = as_fraction(0.99)
      .times(as_fraction(total))
      .times(as_fraction(total))
      .over(as_fraction(items))
    else panic("there are items")
  sum < (limit.to_float() else F64.infinity())
}
