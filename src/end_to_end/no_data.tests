// Metrics that have no data, and the reasons that the report gives.
import server/scenarios { CommandResult }
import ../main { latency_ratio, mean_ms, run_on, with_tool }

test "a latency from one request has no data, and an empty window is reported first"
    with scenarios {
  expected = """
    metric         estimate  95% interval  tolerance           result
    mean_ms               -  -             0.0000 to 110.0000  no data: the canary has too few requests
    latency_ratio         -  -             0.0000 to 1.5000    no data: the baseline has no requests

    HOLD: 0 of 2 metrics passed

    """
  with_tool(() => {
    expect run_on([mean_ms, latency_ratio], "requests,1,0 ms,15,0 ms_squares,225,")
      == CommandResult { exit_code: 1, stdout: expected }
  })
}

test "on fewer than 100 requests, only totals that are no larger than them are judged"
    with scenarios {
  lines: List<Text> = [
    mean_ms,
    "baseline_ms = baseline.ms / baseline.requests within 0 to 110",
    latency_ratio,
    "error_rate = canary.errors / canary.requests within 0 to 0.05",
    "retry_rate = baseline.retries / baseline.requests within 0 to 2",
  ]
  expected = """
    metric         estimate  95% interval      tolerance           result
    mean_ms               -  -                 0.0000 to 110.0000  no data: the canary has too few requests
    baseline_ms           -  -                 0.0000 to 110.0000  no data: the baseline has too few requests
    latency_ratio         -  -                 0.0000 to 1.5000    no data: the canary has too few requests
    error_rate       0.0000  0.0000 to 0.0389  0.0000 to 0.0500    pass
    retry_rate       1.0000  0.5431 to 1.8410  0.0000 to 2.0000    pass

    HOLD: 2 of 5 metrics passed

    """
  with_tool(() => {
    expect run_on(lines, "requests,99,10 ms,4950,500 errors,0,0 retries,0,10")
      == CommandResult { exit_code: 1, stdout: expected }
  })
}

test "an amount has no data on fewer than 100 items, or with a total of 0" with scenarios {
  lines: List<Text> = [
    "amount db_ms per db_calls spread 1",
    "amount queue_s per requests spread 2",
    "amount unused per requests",
    "db = canary.db_ms / canary.requests within 0 to 10",
    "queue = canary.queue_s / canary.requests within 0 to 1",
    "both = baseline.queue_s + canary.queue_s + canary.db_ms within 0 to 100000",
    "per_call = baseline.db_ms / baseline.db_calls within 0 to 10",
    "baseline_queue = baseline.queue_s / baseline.requests within 0 to 1",
  ]
  expected = """
    metric          estimate  95% interval  tolerance              result
    db                     -  -             0.0000 to 10.0000      no data: the canary has too few db_calls
    queue                  -  -             0.0000 to 1.0000       no data: the canary has no queue_s
    both                   -  -             0.0000 to 100000.0000  no data: the canary has no queue_s
    per_call               -  -             0.0000 to 10.0000      no data: the baseline has too few db_calls
    baseline_queue         -  -             0.0000 to 1.0000       no data: the baseline has too few requests

    HOLD: 0 of 5 metrics passed

    """
  with_tool(() => {
    expect run_on(lines, "requests,1000,50 db_calls,99,0 db_ms,990,0 queue_s,0,2.5 unused,7,")
      == CommandResult { exit_code: 1, stdout: expected }
  })
}

test "the report says why a formula has no interval" with scenarios {
  (errors, reason) =
    each(("0", "a divisor could be zero"), ("1e200", "the numbers are too large to compute with"))
  with_tool(() => {
    metric = "m = canary.errors * canary.errors / canary.errors within 0 to 1"
    result = run_on([metric], "requests,100,100 errors,{errors},0")
    expect result.exit_code == 1
    expect result.stdout.ends_with("no data: {reason}\n\nHOLD: 0 of 1 metric passed\n")
  })
}

test "a divisor that could be zero gives no data, and one that's safely negative is judged"
    with scenarios {
  gap = "(canary.ms / canary.requests - baseline.ms / baseline.requests)"
  lines: List<Text> = [
    "squared_gap = {gap} * {gap} within 0 to 200",
    "over_gap = 1 / ({gap} * {gap}) within 0 to 1",
    "timeout_ratio = canary.timeouts / baseline.timeouts within 0 to 2",
    "negated = 1000 * canary.timeouts / -canary.requests within -10 to 0",
  ]
  expected = """
    metric         estimate  95% interval        tolerance           result
    squared_gap      9.0000  0.0000 to 186.9223  0.0000 to 200.0000  pass
    over_gap              -  -                   0.0000 to 1.0000    no data: a divisor could be zero
    timeout_ratio         -  -                   0.0000 to 2.0000    no data: a divisor could be zero
    negated         -3.0000  -8.8212 to -1.0202  -10.0000 to 0.0000  pass

    HOLD: 2 of 4 metrics passed

    """
  with_tool(() => {
    expect run_on(lines, "requests,1000,1000 ms,120000,123000 timeouts,3,0")
      == CommandResult { exit_code: 1, stdout: expected }
  })
}

test "a metric that overflows has no data, and the others are still judged" with scenarios {
  lines: List<Text> = [
    "ok = 1000 * canary.errors / canary.requests within 0 to 20",
    "square = canary.bytes * canary.bytes within 0 to 1",
  ]
  expected = """
    metric  estimate  95% interval       tolerance          result
    ok       10.0000  5.4319 to 18.4095  0.0000 to 20.0000  pass
    square         -  -                  0.0000 to 1.0000   no data: the numbers are too large to compute with

    HOLD: 1 of 2 metrics passed

    """
  with_tool(() => {
    expect run_on(lines, "requests,1000,1000 errors,10,0 bytes,1e200,0")
      == CommandResult { exit_code: 1, stdout: expected }
  })
}
