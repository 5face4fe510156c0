// The intervals of formulas over counts.
import server/scenarios { CommandResult }
import ../main { run_on, with_tool }

test "a total near 0 has the bounds of no errors" with scenarios {
  lines = ["errors", "timeouts", "resets"].map(name => {
    "{name}_per_1000 = 1000 * canary.{name} / canary.requests within 0 to 2"
  })

  rows = "requests,50000,950000 errors,2.7e-17,990 timeouts,4.2e-22,120 resets,2.964393875e-314,14"
  expected = """
    metric             estimate  95% interval      tolerance         result
    errors_per_1000      0.0000  0.0000 to 0.0769  0.0000 to 2.0000  pass
    timeouts_per_1000    0.0000  0.0000 to 0.0769  0.0000 to 2.0000  pass
    resets_per_1000      0.0000  0.0000 to 0.0769  0.0000 to 2.0000  pass

    PASS: 3 of 3 metrics passed

    """
  with_tool(() => {
    expect run_on(lines, rows) == CommandResult { stdout: expected }
  })
}

test "100 orders have the same interval as one counter and as 50" with scenarios {
  stores = List.filled_by(50, i => "orders_{i}")
  sum = stores.map(name => "canary.{name}").join(" + ")
  lines: List<Text> = [
    "by_store = 1000 * ({sum}) / canary.requests within 8.8 to 20",
    "in_all = 1000 * canary.orders / canary.requests within 8.8 to 20",
  ]
  rows = "requests,10000,190000 orders,100,1900 {stores.map(name => "{name},2,38").join(" ")}"
  expected = """
    metric    estimate  95% interval       tolerance          result
    by_store   10.0000  8.2227 to 12.1615  8.8000 to 20.0000  fail
    in_all     10.0000  8.2227 to 12.1615  8.8000 to 20.0000  fail

    HOLD: 0 of 2 metrics passed

    """
  with_tool(() => {
    expect run_on(lines, rows) == CommandResult { exit_code: 1, stdout: expected }
  })
}

test "weighted sums, sums of shares and ratios are bounded by their squared distances"
    with scenarios {
  lines: List<Text> = [
    "share basic of requests",
    "share plus of requests",
    "share pro of requests",
    "signups = 1000 * (canary.basic + canary.plus + canary.pro) / canary.requests within 1.2 to 10",
    "harm = 1000 * (canary.errors + 3 * canary.timeouts + 10 * canary.crashes) / canary.requests within 0 to 15",
    "quiet = 1000 * (canary.e500 + canary.e502 + canary.e503) / canary.requests within 0 to 1.5",
    "error_ratio = (canary.errors / canary.requests) / (baseline.errors / baseline.requests) within 0 to 3.5",
  ]
  rows = "requests,5000,20000 basic,6,30 plus,4,14 pro,2,9 errors,8,28 timeouts,3,11 crashes,1,2"
    + " e500,0,1 e502,0,0 e503,0,2"
  expected = """
    metric       estimate  99% interval       tolerance          result
    signups        2.4000  1.1597 to 4.9641   1.2000 to 10.0000  fail
    harm           5.4000  2.2325 to 20.6340  0.0000 to 15.0000  fail
    quiet          0.0000  0.0000 to 1.3270   0.0000 to 1.5000   pass
    error_ratio    1.1429  0.4152 to 3.1453   0.0000 to 3.5000   pass

    HOLD: 2 of 4 metrics passed

    """
  with_tool(() => {
    expect run_on(lines, rows, "--confidence 99")
      == CommandResult { exit_code: 1, stdout: expected }
  })
}

test "a huge constant that cancels changes nothing in a metric's row" with scenarios {
  huge = "1{"0".repeat(30)}"
  lines: List<Text> = [
    "plain = canary.errors / baseline.errors within 0 to 9",
    "padded = {huge} + canary.errors / baseline.errors - {huge} within 0 to 9",
  ]
  expected = """
    metric  estimate  95% interval      tolerance         result
    plain     1.5000  0.2653 to 8.4782  0.0000 to 9.0000  pass
    padded    1.5000  0.2653 to 8.4782  0.0000 to 9.0000  pass

    PASS: 2 of 2 metrics passed

    """
  with_tool(() => {
    expect run_on(lines, "requests,1000,1000 errors,3,2") == CommandResult { stdout: expected }
  })
}

test "a - that can't be a hyphen subtracts, and a dip below the band holds the release"
    with scenarios {
  lines: List<Text> = [
    "product = (3-canary.a) * baseline.a * baseline.b within 0 to 25",
    "spaced = 1000 * (canary.errors - 404) / canary.requests within 0 to 200",
    "unspaced = (canary.errors-baseline.errors) / canary.requests within -0.1 to 0.1",
  ]
  expected = """
    metric    estimate  95% interval         tolerance           result
    product     0.0000  -0.0223 to 11.0889   0.0000 to 25.0000   fail
    spaced     76.0000  27.4428 to 127.0280  0.0000 to 200.0000  pass
    unspaced    0.0100  -0.0652 to 0.0817    -0.1000 to 0.1000   pass

    HOLD: 2 of 3 metrics passed

    """
  with_tool(() => {
    expect run_on(lines, "requests,1000,1000 a,0,0 b,0,0 errors,480,470")
      == CommandResult { exit_code: 1, stdout: expected }
  })
}

test "a product's dip holds the release in any order, even if two counts make it together"
    with scenarios {
  lines: List<Text> = [
    "middle = baseline.a * (3 - canary.a) * baseline.b within 0 to 25",
    "last = baseline.a * baseline.b * (3 - canary.a) within 0 to 25",
  ]
  expected = """
    metric  estimate  95% interval        tolerance          result
    middle    0.0000  -0.0223 to 11.0889  0.0000 to 25.0000  fail
    last      0.0000  -0.0223 to 11.0889  0.0000 to 25.0000  fail

    HOLD: 0 of 2 metrics passed

    """
  with_tool(() => {
    rows = "requests,1000,1000 a,0,0 b,0,0"
    expect run_on(lines, rows) == CommandResult { exit_code: 1, stdout: expected }

    product = "baseline.a * (3 - canary.a * canary.b) * baseline.b"
    expect run_on(["m = {product} within 0 to 25"], rows).exit_code == 1
  })
}

test "a sharp peak above the band holds the release" with scenarios {
  errors = "(1000000 * baseline.errors / baseline.requests)"
  formula = "120000 * canary.slow / canary.requests + 0.09 / {errors} / {errors} / {errors}"
  rows = "requests,1000000,1000000 slow,5000,0 errors,0,1"
  expected = """
    metric  estimate  95% interval          tolerance           result
    score   600.0900  583.6807 to 618.4860  0.0000 to 618.0000  fail

    HOLD: 0 of 1 metric passed

    """
  with_tool(() => {
    expect run_on(["score = {formula} within 0 to 618"], rows)
      == CommandResult { exit_code: 1, stdout: expected }
  })
}
