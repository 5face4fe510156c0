import ./counters { Counter }
import ./fixtures { export_of }
import ./gate { Broken, Oversized, Unknown }
import ./metrics
import ./squares { Flaw }

const rate = "rate = canary.x / canary.requests within 0 to 1000"
const canary_x = Counter { window: :canary, name: "x" }

fn findings_for(declaration: Str, exports: [Text]) -> List<Finding> {
  review(metrics.parse("{declaration}\n{rate}"), exports.map(rows => export_of(rows)), 95.0)
}

// Expects that only `faulty` is blamed, whichever of the two comes first.
fn expect_fault(declaration: Str, sound: Text, faulty: Text, fault: Fault) {
  expect findings_for(declaration, [faulty, sound]) fails FaultyExports { all: [(0, fault)] }
  expect findings_for(declaration, [sound, faulty]) fails FaultyExports { all: [(1, fault)] }
}

fn flawed(flaw: Flaw) -> Fault {
  :broken(BrokenCounters { shares: Set(), sums: Set.of([Broken { counter: canary_x, flaw }]) })
}

fn oversized() -> Fault {
  share = Oversized { share: canary_x, base: Counter { window: :canary, name: "requests" } }
  :broken(BrokenCounters { shares: Set.of([share]), sums: Set() })
}

test "regions that are too thin or idle by themselves are judged together" {
  declaration = each("", "amount x per requests spread 1")
  findings = findings_for(declaration, [
    "requests,60,9 x,700,1",
    "requests,0,9 x,0,1",
    "x,800,1 requests,60,9",
  ])
  expect findings == findings_for(declaration, ["requests,120,27 x,1500,3"])
  expect gate.release_passes(findings)
}

test "a named counter that one export lacks isn't counted as zero" {
  unknown = UnknownCounters {
    all: Set.of([Unknown { metric: "rate", counter: canary_x }]),
    declared: [],
  }

  lacking = "requests,{each(0, 900)},900{each("", " x,,5")}"
  expect_fault("", "requests,100,100 x,5,5", lacking, :unknown(unknown))
}

test "a declared one has to be in every export too, but no other does" {
  (sound, lacking) = ("requests,100,100 x,5,5 hits,1,1", "requests,100,100 x,5,5")
  unknown = UnknownCounters { all: Set(), declared: ["hits"] }
  expect_fault("share hits of requests", sound, lacking, :unknown(unknown))
  expect gate.release_passes(findings_for("", [sound, lacking]))
}

test "another region can't hide a share that's larger than its base" {
  expect_fault("share x of requests", "requests,900,9 x,800,9", "requests,10,9 x,11,9", oversized())
}

test "nor broken squares" {
  sound = "requests,100,100 x,500,500 x_squares,90000,90000"
  totals = "requests,100,100 x,500,500"
  expect_fault("", sound, "{totals} x_squares,2474,2500", flawed(:too_small("requests")))
  expect_fault("", sound, "{totals} x_squares,,2500", flawed(:one_sided))
  expect_fault("amount x per requests", sound, totals, flawed(:missing))
}

test "shares that fill their bases still do when they're added up" {
  exports: List<Text> = ["requests,0.1,1 x,0.1,1", "requests,0.2,1 x,0.2,1"]
  expect gate.release_passes(findings_for("share x of requests", exports))
}
