import ./fixtures { export_of }

pub const canary_only = "own = canary.errors within -1000 to 1000"
pub const baseline_only = "fleet = baseline.errors within -1000 to 1000"
pub const both = "gap = canary.errors - baseline.errors within -1000 to 1000"

pub fn findings_for(lines: [Text], rows: Str) -> List<Finding> {
  review(metrics.parse(lines.join("\n")), export_of(rows), 95.0)
}

fn passes_with_band(band: Str) -> Bool {
  metric = "m = 1000 * canary.errors / canary.requests within {band}"
  release_passes(findings_for([metric], "requests,1000,1 errors,10,0"))
}

// The estimate is 10, and the interval runs from 5.431986 to 18.409473.
test passes_with_band {
  "5.4319 to 18.4095" => true
  "5.4320 to 18.4095" => false
  "5.4319 to 18.4094" => false
  "9 to 11"           => false
}

test "one metric that doesn't pass holds the release, and so does having none" {
  rows = "requests,1000,1000 errors,10,0"
  expect release_passes(findings_for([canary_only, both], rows))
  bad = each("bad = canary.errors within 0 to 1", "bad = 1 / baseline.errors within -9 to 9")
  expect not release_passes(findings_for([canary_only, bad, both], rows))
  expect not release_passes([])
}

// With no errors in n requests, a true rate of 3 / n still has a 5% chance of showing none.
test "seeing no errors never shows a rate below the rule of three" (more_requests: u16) {
  requests = Int(more_requests) + 1
  formula = each(
    "canary.errors / canary.requests",
    "baseline.errors / baseline.requests",
    "canary.errors / canary.requests - baseline.errors / baseline.requests",
  )

  metric = "m = {requests} * ({formula}) within -1000 to 3"
  finding = findings_for([metric], "requests,{requests},{requests} errors,0,0")[0]
  expect finding.outcome is :measured(_, _) and not finding.passes()
}

fn estimate_of(formula: Str) -> Text {
  outcome = findings_for(["m = {formula} within 0 to 1"], "requests,3,3")[0].outcome
  if outcome is :measured(estimate, _) { estimate.decimal() } else { "no data" }
}

test estimate_of {
  "1 / canary.requests"  => "0.3333"
  "2 / canary.requests"  => "0.6667"
  "-2 / canary.requests" => "-0.6667"
}

test "an empty baseline gives no data to the metrics that name it" {
  findings = findings_for([canary_only, baseline_only, both], "requests,1000,0 errors,1,0")
  expect findings[0].passes()
  expect findings[1..].all(finding => finding.outcome == :no_data(:no_requests(:baseline)))
}

test "an empty canary gives no data to any metric" {
  findings = findings_for([canary_only, baseline_only, both], "requests,0,1000 errors,0,1")
  expect findings.map(finding => finding.outcome) == List.filled(3, :no_data(:no_requests(:canary)))
}

test "zero requests give no data however the zero is written" {
  rows = "requests,{each("0.0", "-0", "0e5", "1e-999")},1000 errors,0,1"
  expect findings_for([canary_only], rows)[0].outcome == :no_data(:no_requests(:canary))
}

test "a total passes the widest band unless it's larger than its requests, and they're below 100" {
  (requests, other_requests) = (each(0.5, 1.0, 10.0, 99.0, 99.5, 100.0, 101.0), each(1, 1000))
  total = each(0.0, requests, requests + 0.25, requests * 50.0)
  (window, windows) = each(("canary", "canary,baseline"), ("baseline", "baseline,canary"))
  totals = "requests,{requests},{other_requests} x,{total},5000 unused,5000,5000"
  export = export_of("{totals}{each("", " x_squares,{total * total * 3.0},0")}", windows)
  formula = each("{window}.x", "1 + 0 * {window}.x / {window}.requests")
  findings = review(metrics.parse("m = {formula} within 0 to 1000000000"), export, 95.0)
  expect release_passes(findings) == (total <= requests or requests >= 100.0)
}

fn outcome_with_few_requests(formula: Str) -> Outcome {
  findings_for(["m = {formula} within 0 to 1"], "requests,99,99 ms,100,100 errors,0,0")[0].outcome
}

test outcome_with_few_requests {
  "baseline.ms - canary.ms"     => :no_data(:too_few_requests(:canary))
  "baseline.ms / canary.errors" => :no_data(:too_few_requests(:baseline))
  "1 / canary.errors"           => :no_data(:no_interval(:divisor_may_be_zero))
}

// `a` is per `calls`, and `b` is per request.
fn reason_for(formula: Str, rows: Str) -> Text {
  lines: List<Text> = [
    "amount a per calls spread 1",
    "amount b per requests spread 1",
    "m = {formula} within 0 to 1",
  ]
  match findings_for(lines, rows)[0].outcome {
    :measured(_, _) => "measured"
    :no_data(:no_requests(window)) => "empty {window.name}"
    :no_data(:too_few_requests(window)) => "thin {window.name}"
    :no_data(:scarce(:too_few(base))) => "few {base.full_name()}"
    :no_data(:scarce(:zero(amount))) => "no {amount.full_name()}"
    :no_data(:no_interval(_)) => "no interval"
  }
}

test reason_for {
  "canary.a", "requests,100,9 calls,100,0 a,0.001,0 b,0,0"         => "measured"
  "canary.a", "requests,900,9 calls,99.5,0 a,5,0 b,0,0"            => "few canary.calls"
  "canary.a", "requests,900,9 calls,0,0 a,0,0 b,0,0"               => "few canary.calls"
  "canary.a + canary.b", "requests,900,9 calls,99,0 a,5,0 b,0,0"   => "few canary.calls"
  "canary.b + canary.a", "requests,900,9 calls,99,0 a,5,0 b,0,0"   => "no canary.b"
  "baseline.a + canary.b", "requests,900,9 calls,9,9 a,5,5 b,0,0"  => "no canary.b"
  "1 / baseline.a", "requests,900,900 calls,0,100 a,0,0 b,0,0"     => "no baseline.a"
  "canary.b + baseline.a", "requests,900,9 calls,9,9 a,5,10 b,0,0" => "thin baseline"
  "canary.b + baseline.a", "requests,900,0 calls,9,0 a,5,0 b,0,0"  => "empty baseline"
}
