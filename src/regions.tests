import ./counters { Counter }
import ./faults { BrokenCounters, BrokenSquares, Oversized, Stray, Unknown, UnknownCounters }
import ./fixtures { export_of }
import ./metrics
import ./squares { Flaw }

const rate = "rate = canary.x / canary.requests within 0 to 1000"
const canary_x = Counter { window: :canary, name: "x" }
const canary_requests = Counter { window: :canary, name: "requests" }

fn findings_for(declaration: Str, exports: [Text]) -> List<Finding> {
  review(metrics.parse("{declaration}\n{rate}"), exports.map(rows => export_of(rows)), 95.0)
}

// Expects that only `faulty` is blamed, whichever of the two comes first.
fn expect_fault(declaration: Str, sound: Text, faulty: Text, fault: Fault) {
  expect findings_for(declaration, [faulty, sound]) fails FaultyExports { all: [(0, fault)] }
  expect findings_for(declaration, [sound, faulty]) fails FaultyExports { all: [(1, fault)] }
}

// Each of these counters is in an export that has no requests.
fn strays_of(names: [Text]) -> Set<Stray> {
  Set.of(names.map(name => Stray {
    total: Counter { window: :canary, name },
    lacks: canary_requests,
  }))
}

fn flawed(flaw: Flaw, strays: [Text] = []) -> Fault {
  squares = Set.of([BrokenSquares { counter: canary_x, flaw }])
  :broken(BrokenCounters { shares: Set(), squares, strays: strays_of(strays) })
}

fn oversized(strays: [Text] = []) -> Fault {
  shares = Set.of([Oversized { share: canary_x, base: canary_requests }])
  :broken(BrokenCounters { shares, squares: Set(), strays: strays_of(strays) })
}

test "regions that are too thin or idle by themselves are judged together" {
  declaration = each("", "amount x per requests spread 1")
  findings = findings_for(declaration, [
    "requests,60,9 x,700,1",
    "requests,0,9 x,0,1",
    "x,800,1 requests,60,9",
  ])
  expect findings == findings_for(declaration, ["requests,120,27 x,1500,3"])
  expect gate.release_passes(findings)
}

test "a named counter that one export lacks isn't counted as zero" {
  unknown = UnknownCounters {
    named: Set.of([Unknown { metric: "rate", counter: canary_x }]),
    declared: [],
  }

  lacking = "requests,{each(0, 900)},900{each("", " x,,5")}"
  expect_fault("", "requests,100,100 x,5,5", lacking, :unknown(unknown))
}

test "a declared counter has to be in every export, but an unused, undeclared one doesn't" {
  (sound, lacking) = ("requests,100,100 x,5,5 hits,1,1", "requests,100,100 x,5,5")
  unknown = UnknownCounters { named: Set(), declared: ["hits"] }
  expect_fault("share hits of requests", sound, lacking, :unknown(unknown))
  expect gate.release_passes(findings_for("", [sound, lacking]))
}

test "another region can't hide a share that's larger than its base" {
  expect_fault("share x of requests", "requests,900,9 x,800,9", "requests,10,9 x,11,9", oversized())
}

test "another region can't hide broken squares" {
  sound = "requests,100,100 x,500,500 x_squares,90000,90000"
  totals = "requests,100,100 x,500,500"
  expect_fault("", sound, "{totals} x_squares,2474,2500", flawed(:too_small("requests")))
  expect_fault("", sound, "{totals} x_squares,,2500", flawed(:one_sided))
  expect_fault("amount x per requests", sound, totals, flawed(:missing))
}

test "shares that fill their bases still do when they're added up" {
  exports: List<Text> = ["requests,0.1,1 x,0.1,1", "requests,0.2,1 x,0.2,1"]
  expect gate.release_passes(findings_for("share x of requests", exports))
}

test "squares that leave out one export's part of the total are refused" {
  declaration = each("", "amount x per requests spread 1", "share x of requests")
  lacking = "requests,100,100 x,50,50{each("", " x_squares,,")}"
  expect_fault(declaration, "requests,100,100 x,50,50 x_squares,900,900", lacking, flawed(:partial))
}

test "an export whose total is 0 leaves nothing out" {
  full = "requests,100,100 x,500,500 x_squares,90000,90000"
  expect findings_for("", [full, "requests,100,100 x,0,70"])
    == findings_for("", ["requests,200,200 x,500,570 x_squares,90000,90000"])

  // Without requests either, it needs no squares even for an amount.
  (declaration, idle) = (each("", "amount x per requests"), "requests,0,100 x,0,70")
  expect findings_for(declaration, [full, "{idle}{each("", " x_squares,,49", " x_squares,0,49")}"])
    == findings_for(declaration, [full])
}

test "a total from an export with no requests is still checked, if the window has some" {
  sound = "requests,900,9 calls,900,9 x,800,9 x_squares,800,9"
  stray = "requests,0,9 calls,5,9 x,50,9"
  too_small = flawed(:too_small("calls"), strays: ["x", "calls"])
  expect_fault("share x of requests", sound, "{stray} x_squares,500,9", oversized(strays: ["x"]))
  expect_fault("amount x per calls", sound, "{stray} x_squares,9,9", too_small)
  expect_fault("", sound, stray, flawed(:partial, strays: ["x"]))

  idle = findings_for("share x of requests", [stray, "requests,0,9 x,1,1 x_squares,1,1"])
  expect idle[0].outcome == :no_data(:no_requests(:canary))
}

test "a run is refused exactly when a region has a named total that nothing there produced" {
  (window, windows) = each(("canary", "canary,baseline"), ("baseline", "baseline,canary"))
  (requests, calls, x) = (each(0, 500), each(0, 200), each(0.0, 1e-300, 7.0))
  (other_requests, other_calls) = each((0, 0), (500, 0), (500, 200))
  exports = [(requests, calls, x), (other_requests, other_calls, 0.0)].map(((r, c, total)) => {
    export_of("requests,{r},9 calls,{c},0 x,{total},5 unnamed,3,3", windows)
  })

  is_amount = each(false, true)
  declaration = if is_amount { "amount x per calls spread 1" } else { "" }
  file = metrics.parse("{declaration}\nm = {window}.x within 0 to 1000")
  lacks_requests = requests == 0 and (x > 0.0 or (is_amount and calls > 0))
  lacks_base = is_amount and x > 0.0 and calls == 0 and other_calls > 0
  is_refused = review(file, exports, 95.0).is_empty() catch FaultyExports { .. } { true }
  expect is_refused == (other_requests > 0 and (lacks_requests or lacks_base))
}
