// These tests go through gate.review, which fails with the fault that's found.
import ./fixtures { export_of }
import ./gate { baseline_only, both, canary_only, findings_for, release_passes, review }

const timeouts: List<Text> = [
  "share timeouts of errors",
  "share errors of calls",
  "m = canary.timeouts within 0 to 1000",
]

test "each unknown counter is reported once for its metric, even if a window is empty" {
  typo = "typo = canary.erors + canary.erors within 0 to 1"
  expect findings_for(
    [canary_only, typo, both],
    "requests,{each(0, 9)},9 errors,0,",
  ) fails Fault.unknown(UnknownCounters {
    named: Set.of([
      Unknown { metric: "typo", counter: Counter { window: :canary, name: "erors" } },
      Unknown { metric: "gap", counter: Counter { window: :baseline, name: "errors" } },
    ]),
    declared: [],
  })
}

test "a counter's whole chain of bases has to be known, but only in the window that's named" {
  expect release_passes(findings_for(timeouts, "requests,900,9 timeouts,1, errors,2, calls,3,"))
  expect findings_for(
    timeouts,
    "requests,900,9 timeouts,1,1 errors,2,2 calls,,3",
  ) fails Fault.unknown(UnknownCounters {
    named: Set.of([Unknown { metric: "m", counter: Counter { window: :canary, name: "calls" } }]),
    declared: [],
  })
}

test "unknown counters are refused before any squares are checked" {
  rows = "requests,100,100 errors,9, errors_squares,0,"
  expect findings_for([canary_only, baseline_only], rows) fails Fault.unknown(_)
}

test "a named share is refused exactly when it's larger than its base, in a window with requests" {
  (calls, excess, requests) = (each(0.0, 0.5, 99.0, 5000.0), each(0.0, 1e-9, 1.0), each(0, 1, 900))
  rows = "requests,900,{requests} calls,0,{calls} errors,9,{calls + excess} timeouts,0,0"
  formula = each("baseline.errors", "baseline.timeouts", "baseline.calls")
  lines = copy timeouts[..2] + ["m = {formula} within 0 to 1"]
  is_broken = excess > 0.0 and requests > 0 and formula != "baseline.calls"
  expect (findings_for(lines, rows).is_empty() catch Fault.broken(_) { true }) == is_broken
}

fn is_refused(counter: Str, rows: Str) -> Bool {
  _ = findings_for(["m = {counter} within 0 to 1"], rows) catch _ { return true }
  false
}

// The total is requests * mean, so the least sum of squares is requests * mean * mean. Each number
// is written with an exponent, since a float can't hold most decimals exactly.
test "a sum of squares is accepted from exactly 99% of the least, in any unit" (a: u8, b: u16) {
  (requests, mean) = (Int(a) + 1, Int(b) + 1)
  (exponent, excess) = (each(-150, -3, -1, 0, 9, 145), each(-1, 0, 1))
  total = "{requests * mean}e{exponent}"
  squares = "{99 * requests * mean * mean + excess}e{2 * exponent - 2}"
  rows = "requests,{requests},{requests} x,{total},{total} x_squares,{squares},{squares}"
  expect is_refused(each("canary.x", "baseline.x"), rows) == (excess < 0)
}

// These are for a total of 1,000 in 100 requests.
table Squares | cell: Str {
  absent      | ""
  impossible  | "9000"
  sound       | "20000"
}

test "only the squares of a named counter, in a named window that has requests, can refuse a run" {
  (own, other) = (each(Squares.all), each(Squares.all))
  (requests, other_requests) = (each(0, 100), each(0, 100))
  (window, windows) = each(("canary", "canary,baseline"), ("baseline", "baseline,canary"))
  (named, squared) = (each("x", "y", "requests"), each("x", "requests"))
  totals = "requests,{requests},{other_requests} x,1000,1000 y,1000,1000"
  export = export_of("{totals} {squared}_squares,{own.cell},{other.cell}", windows)
  all = metrics.parse("first = 1 within 0 to 1\nm = 1 + {window}.{named} within 0 to 1")
  is_broken = own == :impossible or (own == :absent and other != :absent)
  is_checked = named == "x" and squared == "x" and requests > 0
  expect (review(all, export, 95.0).is_empty() catch _ { true }) == (is_broken and is_checked)
}

test "the rules about squares and too few requests cover the bases too" {
  rows = "timeouts,1,1 errors,2,2 calls,100,100"
  squares = "{each("errors", "calls")}_squares,{each("", "0")},500"
  expect findings_for(timeouts, "requests,900,9 {rows} {squares}") fails Fault.broken(_)
  expect findings_for(timeouts, "requests,99,900 {rows}")[0].outcome
    == :no_data(:too_few_requests(:canary))
}

// In 100 calls, the least sum of squares is 10,000. It's 1,000,000 in one request.
fn flaw_of(declaration: Str, requests: Int, calls: Int, squares: Str) -> Flaw? {
  rows = "requests,{requests},9 calls,{calls},9 x,1000,9 x_squares,{squares}"
  _ = findings_for([declaration, "m = canary.x within 0 to 1"], rows) catch Fault.broken(broken) {
    return broken.squares.keys()[0].flaw
  }

  none
}

test flaw_of {
  "amount x per calls", 5000, 100, "9900,"          => none
  "amount x per calls", 5000, 100, "9899,"          => :too_small("calls")
  "amount x per calls spread 2", 5000, 100, "9899," => :too_small("calls")
  "amount x per calls", 1, 100, "9900,"             => none
  "amount x per calls", 5000, 0, "0,"               => none
  "amount x per calls", 5000, 100, ","              => :missing
  "amount x per calls", 5000, 0, ","                => :missing
  "amount x per calls", 0, 100, ","                 => none
  "amount x per calls spread 1", 5000, 100, ","     => none
  "amount x per calls spread 1", 5000, 100, ",9"    => :one_sided
  "share x of calls", 5000, 2000, ","               => none
  "share x of calls", 5000, 2000, ",9"              => :one_sided
  "share x of calls", 5000, 2000, "198,"            => none
  "share x of calls", 5000, 2000, "197,"            => :too_small("requests")
}
