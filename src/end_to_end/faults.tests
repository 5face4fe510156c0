// Unknown and broken counters in a single export.
import server/scenarios { CommandResult, run_command }
import ../fixtures { csv_of }
import ../main { latency_ratio, mean_ms, refused, run_on, with_tool }

test "unknown counters are named, and no result is printed" with scenarios {
  with_tool(() => {
    expect run_command("metrics -", input: csv_of("requests,9,9 errors,0, latency_ms,,5"))
      == refused([
        "extra_errors: unknown counter baseline.errors",
        "latency_ratio: unknown counter canary.latency_ms",
      ])
  })
}

test "a base that a named window lacks is unknown" with scenarios {
  lines: List<Text> = [
    "amount db_ms per db_calls spread 1",
    "db_ratio = (canary.db_ms / canary.requests) / (baseline.db_ms / baseline.requests) within 0 to 2",
  ]
  with_tool(() => {
    expect run_on(lines, "requests,5000,5000 db_calls,400, db_ms,10000,9000")
      == refused(["db_ratio: unknown counter baseline.db_calls"])
  })
}

test "a declared name that both windows lack is unknown, even if no formula names it"
    with scenarios {
  lines: List<Text> = ["share hits of lookups", "m = 1 within 0 to 1"]
  with_tool(() => {
    expect run_on(lines, "requests,9,9{each("", " hits,,")}") == refused([
      "unknown counter hits: it's declared, but there's no canary.hits or baseline.hits",
    ])
    expect run_on(lines, "requests,9,9 hits,{each("5,", ",5")}").exit_code == 0
  })
}

test "an unknown counter is reported in place of a share that's too large" with scenarios {
  lines: List<Text> = [
    "share hits of lookups",
    "hit_rate = canary.hits / canary.lookups within 0.9 to 1",
    "retry_rate = canary.retries / canary.requests within 0 to 0.1",
  ]
  with_tool(() => {
    expect run_on(lines, "requests,5000,90000 lookups,400,7000 hits,401,6500")
      == refused(["retry_rate: unknown counter canary.retries"])
  })
}

test "a share that's larger than its base is refused, with every other offender" with scenarios {
  lines: List<Text> = [
    "share hits of lookups",
    "hits_per_request = canary.hits / canary.requests within 0 to 1",
  ]
  too_large = "canary.hits is larger than its base, canary.lookups"
  with_tool(() => {
    expect run_on(lines, "requests,1000,1000 lookups,40,40 hits,41,30") == refused([too_large])
    expect run_on(
      lines + ["gap = baseline.hits - canary.hits within 0 to 1"],
      "requests,1000,1000 lookups,40,0 hits,41,30 hits_squares,41,",
    )
      == refused([
        too_large,
        "baseline.hits is larger than its base, baseline.lookups",
        "baseline.hits_squares is missing, though the canary has it",
      ])
  })
}

test "a sum of squares that's one-sided or too small is refused" with scenarios {
  missing = "canary.ms_squares is missing, though the baseline has it"
  too_small = "baseline.ms_squares is too small to be possible for its total and requests"
  totals = "requests,1000,1000 ms,100000,100000"
  with_tool(() => {
    expect run_on([mean_ms], "{totals} ms_squares,,10000000000") == refused([missing])
    expect run_on([latency_ratio], "{totals} ms_squares,20000000,9899999") == refused([too_small])
    expect run_on([mean_ms, latency_ratio], "{totals} ms_squares,,5")
      == refused([missing, too_small])
  })
}

test "squares of exactly 99% of the least are accepted, and unused ones aren't checked"
    with scenarios {
  rows = "requests,100,1000 ms,10000,100000 ms_squares,990000,5 bytes,70000,700000 bytes_squares,,1"
  expected = """
    metric   estimate  95% interval         tolerance           result
    mean_ms  100.0000  82.2272 to 121.6143  0.0000 to 125.0000  pass

    PASS: 1 of 1 metric passed

    """
  with_tool(() => {
    expect run_on(["mean_ms = canary.ms / canary.requests within 0 to 125"], rows)
      == CommandResult { stdout: expected }
  })
}

test "an amount without a spread needs its squares, and they're held to its base" with scenarios {
  with_tool(() => {
    expect run_on(["amount ms per requests", mean_ms], "requests,1000,1000 ms,100000,100000")
      == refused([
        "canary.ms_squares is missing, and an amount needs it unless it's declared with a spread",
      ])
    expect run_on(["amount ms per calls", mean_ms], "requests,900,9 calls,9, ms,90, ms_squares,90,")
      == refused(["canary.ms_squares is too small to be possible for its total and calls"])
  })
}
