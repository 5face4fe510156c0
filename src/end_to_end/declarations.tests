// The intervals of declared shares and amounts.
import server/scenarios { CommandResult }
import ../main { run_on, with_tool }

test "a share of the requests has the Wilson interval, however few they are" with scenarios {
  lines: List<Text> = [
    "share ok of requests  # each request succeeds or doesn't",
    "success = canary.ok / canary.requests within 0.99 to 1",
    "share = baseline.ok / baseline.requests within 0.7 to 1",
    "amount = baseline.errors / baseline.requests within 0 to 0.3",
    "share errors of requests",
  ]
  expected = """
    metric   estimate  95% interval      tolerance         result
    success    0.9989  0.9985 to 0.9992  0.9900 to 1.0000  pass
    share      1.0000  0.7224 to 1.0000  0.7000 to 1.0000  pass
    amount     0.0000  0.0000 to 0.2776  0.0000 to 0.3000  pass

    PASS: 3 of 3 metrics passed

    """
  with_tool(() => {
    expect run_on(lines, "requests,50000,10 ok,49945,10 errors,55,0")
      == CommandResult { stdout: expected }
  })
}

test "a share of another counter varies with it, unless that's below 100" with scenarios {
  lines: List<Text> = [
    "share hits of lookups",
    "share errors of requests",
    "share timeouts of errors",
    "hit_rate = canary.hits / canary.lookups within 0.94 to 1",
    "hits_per_request = canary.hits / canary.requests within 4 to 5",
    "other_errors = 1000 * (canary.errors - canary.timeouts) / canary.requests within 0 to 10",
    "baseline_other = 1000 * (baseline.errors - baseline.timeouts) / baseline.requests within 0 to 10",
  ]
  rows = "requests,2000,2000 lookups,10000,10000 hits,9520,9400 errors,100,99 timeouts,90,90"
  expected = """
    metric            estimate  95% interval        tolerance          result
    hit_rate            0.9520  0.9476 to 0.9561    0.9400 to 1.0000   pass
    hits_per_request    4.7600  4.5548 to 4.9744    4.0000 to 5.0000   pass
    other_errors        5.0000  2.6788 to 9.0208    0.0000 to 10.0000  pass
    baseline_other      4.5000  -8.9787 to 17.9168  0.0000 to 10.0000  fail

    HOLD: 3 of 4 metrics passed

    """
  with_tool(() => {
    expect run_on(lines, rows) == CommandResult { exit_code: 1, stdout: expected }
  })
}

test "an amount has the same interval in seconds and in milliseconds" with scenarios {
  lines: List<Text> = [
    "amount seconds per requests",
    "amount ms per requests",
    "in_seconds = (canary.seconds / canary.requests) / (baseline.seconds / baseline.requests) within 0.9 to 1.05",
    "in_ms = (canary.ms / canary.requests) / (baseline.ms / baseline.requests) within 0.9 to 1.05",
  ]
  rows = "requests,50000,950000 seconds,1020,19000 seconds_squares,104,400"
    + " ms,1020000,19000000 ms_squares,104000000,400000000"
  expected = """
    metric      estimate  99% interval      tolerance         result
    in_seconds    1.0200  0.9966 to 1.0440  0.9000 to 1.0500  pass
    in_ms         1.0200  0.9966 to 1.0440  0.9000 to 1.0500  pass

    PASS: 2 of 2 metrics passed

    """
  with_tool(() => {
    expect run_on(lines, rows, "--confidence 99") == CommandResult { stdout: expected }
  })
}

test "an amount varies with its base, by the larger of its spread and its squares" with scenarios {
  lines: List<Text> = [
    "amount db_ms per db_calls spread 1.5",
    "amount bytes per chunks spread 0.5",
    "per_call = canary.db_ms / canary.db_calls within 0 to 140",
    "per_request = canary.db_ms / canary.requests within 0 to 2.2",
    "chunk = canary.bytes / canary.chunks within 0 to 11",
    "baseline_chunk = baseline.bytes / baseline.chunks within 0 to 11",
  ]
  rows = "requests,5000,5000 db_calls,100,100 db_ms,10200,9000"
    + " chunks,40000,40000 bytes,400000,400000 bytes_squares,3960000,40000000"
  expected = """
    metric          estimate  95% interval         tolerance           result
    per_call        102.0000  76.0983 to 136.7178  0.0000 to 140.0000  pass
    per_request       2.0400  1.4337 to 2.9027     0.0000 to 2.2000    fail
    chunk            10.0000  9.9511 to 10.0492    0.0000 to 11.0000   pass
    baseline_chunk   10.0000  9.7102 to 10.2984    0.0000 to 11.0000   pass

    HOLD: 3 of 4 metrics passed

    """
  with_tool(() => {
    expect run_on(lines, rows) == CommandResult { exit_code: 1, stdout: expected }
  })
}
