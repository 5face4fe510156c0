// These tests run the real main on a simulated machine.
import tasks
import server/scenarios { CommandResult, run_command, start_command, write_file }
import ./fixtures { csv_of }

const example_metrics: [u8] = embed "../example/metrics.txt"
const example_counters: [u8] = embed "../example/counters.csv"
const example_eu: [u8] = embed "../example/eu.csv"
const example_us: [u8] = embed "../example/us.csv"

fn with_tool(scene: fn()) {
  scenarios.run(main, autostart: false, () => {
    write_file("metrics", example_metrics)
    write_file("counters", example_counters)
    scene()
  })
}

fn write_metrics(lines: [Text]) { write_file("metrics", "{lines.join("\n")}\n") }

fn write_export(name: Str, rows: Str) { write_file(name, csv_of(rows)) }

// Runs the tool on these lines of metrics, and one export.
fn run_on(lines: [Text], rows: Str, options: Str = "") -> CommandResult {
  write_metrics(lines)
  write_export("counters", rows)
  run_command("metrics counters {options}".trim())
}

fn refused(messages: [Text]) -> CommandResult {
  CommandResult { exit_code: 2, stderr: messages.map(line => "canary-ratio: {line}\n").join("") }
}

test "the example passes" with scenarios {
  expected = """
    metric           estimate  95% interval       tolerance          result
    errors_per_1000    1.1000  0.8451 to 1.4317   0.0000 to 2.0000   pass
    extra_errors       0.0001  -0.0003 to 0.0004  -1.0000 to 0.0010  pass
    latency_ratio      1.0250  1.0158 to 1.0343   0.9000 to 1.0500   pass

    PASS: 3 of 3 metrics passed

    """
  with_tool(() => {
    expect run_command("metrics counters") == CommandResult { stdout: expected }
    expect run_command("metrics -", input: example_counters) == CommandResult { stdout: expected }

    write_file("eu", example_eu)
    write_file("us", example_us)
    expect run_command("metrics eu us") == CommandResult { stdout: expected }
  })
}

test "a failed metric or one with no data holds the release" with scenarios {
  expected = """
    metric           estimate  95% interval       tolerance          result
    errors_per_1000    0.0000  0.0000 to 38.4146  0.0000 to 2.0000   fail
    extra_errors            -  -                  -1.0000 to 0.0010  no data: the baseline has no requests
    latency_ratio           -  -                  0.9000 to 1.0500   no data: the baseline has no requests

    HOLD: 0 of 3 metrics passed

    """
  with_tool(() => {
    expect run_command("metrics -", input: csv_of("requests,100,0 errors,0,0 latency_ms,900,0"))
      == CommandResult { exit_code: 1, stdout: expected }
  })
}

test "the report says why a formula has no interval" with scenarios {
  (errors, reason) =
    each(("0", "a divisor could be zero"), ("1e200", "the numbers are too large to compute with"))
  with_tool(() => {
    metric = "m = canary.errors * canary.errors / canary.errors within 0 to 1"
    result = run_on([metric], "requests,100,100 errors,{errors},0")
    expect result.exit_code == 1
    expect result.stdout.ends_with("no data: {reason}\n\nHOLD: 0 of 1 metric passed\n")
  })
}

test "a higher confidence widens the interval" with scenarios {
  with_tool(() => {
    result = run_command("metrics counters --confidence 99.9999")
    expect result.exit_code == 1
    expect result.stdout.contains("99.9999% interval")
    expect result.stdout.ends_with("HOLD: 1 of 3 metrics passed\n")

    expect run_command("metrics counters --confidence {each("0.95", "49.9", "100")}")
      == refused(["--confidence: must be a percentage from 50 to below 100 (see --help)"])
  })
}

test "the confidence that's printed is the one that's applied" with scenarios {
  (percent, bounds, exit_code) = each(
    ("50", "8.0824 to 12.3725", 0),
    ("94.9", "5.4459 to 18.3624", 0),
    ("95", "5.4319 to 18.4095", 0),
    ("95.1", "5.4178 to 18.4576", 1),
    ("99", "4.5223 to 22.1126", 1),
  )

  with_tool(() => {
    metric = "m = 1000 * canary.errors / canary.requests within 0 to 18.41"
    result = run_on([metric], "requests,1000,1 errors,10,0", "--confidence {percent}")
    expect result.stdout.contains("{percent}% interval") and result.stdout.contains(bounds)
    expect result.exit_code == exit_code
  })
}

test "one failing metric holds the release, wherever it is in the file" with scenarios {
  failing = each(0, 3, 39)
  with_tool(() => {
    lines = List.filled_by(40, i => "m{i} = {if i == failing { 2 } else { 1 }} within 0 to 1")
    write_metrics(lines)
    result = run_command("metrics counters")
    expect result.exit_code == 1
    expect result.stdout.ends_with("HOLD: 39 of 40 metrics passed\n")
    expect result.stdout.lines()[failing + 1].ends_with("fail")
  })
}

test "unknown counters are named, and no result is printed" with scenarios {
  with_tool(() => {
    expect run_command("metrics -", input: csv_of("requests,9,9 errors,0, latency_ms,,5"))
      == refused([
        "extra_errors: unknown counter baseline.errors",
        "latency_ratio: unknown counter canary.latency_ms",
      ])
  })
}

test "input that can't be used is refused, with its file and line" with scenarios {
  with_tool(() => {
    expect run_command("metrics gone") == refused(["gone: no such file or folder"])
    expect run_command("metrics -", input: [0xff])
      == refused(["standard input: it isn't UTF-8 text"])
    expect run_command("metrics -", input: csv_of("requests,-1,1"))
      == refused(["standard input:2: canary.requests isn't a number of 0 or more"])

    write_file("metrics", "")
    expect run_command("metrics counters") == refused(["metrics: there are no metrics"])
  })
}

const cut_short = "it doesn't end with a line feed, so it may have been cut short"

test "an export that lost its last digit is refused, from a file or standard input" with scenarios {
  export = "counter,baseline,canary\nrequests,950000,50000\nerrors,990,55"
  with_tool(() => {
    write_metrics(["errors_per_1000 = 1000 * canary.errors / canary.requests within 0 to 2"])
    write_file("counters", export)
    expect run_command("metrics -", input: export) == refused(["standard input: {cut_short}"])
    expect run_command("metrics counters") == refused(["counters: {cut_short}"])
    expect run_command("metrics -", input: "{export}0\n").exit_code == 1
  })
}

test "so is one that was cut in the middle of a character" with scenarios {
  with_tool(() => {
    expect run_command("metrics -", input: concat([example_counters, "é".bytes[..1]]))
      == refused(["standard input: it isn't UTF-8 text, and may have been cut short"])
  })
}

const mean_ms = "mean_ms = canary.ms / canary.requests within 0 to 110"
const latency_ratio = "latency_ratio = (canary.ms / canary.requests) / (baseline.ms / baseline.requests) within 0 to 1.5"

test "a sum of squares that's one-sided or too small is refused" with scenarios {
  missing = "canary.ms_squares is missing, though the baseline has it"
  too_small = "baseline.ms_squares is too small to be possible for its total and requests"
  totals = "requests,1000,1000 ms,100000,100000"
  with_tool(() => {
    expect run_on([mean_ms], "{totals} ms_squares,,10000000000") == refused([missing])
    expect run_on([latency_ratio], "{totals} ms_squares,20000000,9899999") == refused([too_small])
    expect run_on([mean_ms, latency_ratio], "{totals} ms_squares,,5")
      == refused([missing, too_small])
  })
}

test "exactly 99% of the least is accepted, and squares that aren't used aren't checked"
    with scenarios {
  rows = "requests,100,1000 ms,10000,100000 ms_squares,990000,5 bytes,70000,700000 bytes_squares,,1"
  expected = """
    metric   estimate  95% interval         tolerance           result
    mean_ms  100.0000  82.2272 to 121.6143  0.0000 to 125.0000  pass

    PASS: 1 of 1 metric passed

    """
  with_tool(() => {
    expect run_on(["mean_ms = canary.ms / canary.requests within 0 to 125"], rows)
      == CommandResult { stdout: expected }
  })
}

test "a latency from one request has no data, and an empty window is reported first"
    with scenarios {
  expected = """
    metric         estimate  95% interval  tolerance           result
    mean_ms               -  -             0.0000 to 110.0000  no data: the canary has too few requests
    latency_ratio         -  -             0.0000 to 1.5000    no data: the baseline has no requests

    HOLD: 0 of 2 metrics passed

    """
  with_tool(() => {
    expect run_on([mean_ms, latency_ratio], "requests,1,0 ms,15,0 ms_squares,225,")
      == CommandResult { exit_code: 1, stdout: expected }
  })
}

test "on fewer than 100 requests, only totals that are no larger than them are judged"
    with scenarios {
  lines: List<Text> = [
    mean_ms,
    "baseline_ms = baseline.ms / baseline.requests within 0 to 110",
    latency_ratio,
    "error_rate = canary.errors / canary.requests within 0 to 0.05",
    "retry_rate = baseline.retries / baseline.requests within 0 to 2",
  ]
  expected = """
    metric         estimate  95% interval      tolerance           result
    mean_ms               -  -                 0.0000 to 110.0000  no data: the canary has too few requests
    baseline_ms           -  -                 0.0000 to 110.0000  no data: the baseline has too few requests
    latency_ratio         -  -                 0.0000 to 1.5000    no data: the canary has too few requests
    error_rate       0.0000  0.0000 to 0.0389  0.0000 to 0.0500    pass
    retry_rate       1.0000  0.5431 to 1.8410  0.0000 to 2.0000    pass

    HOLD: 2 of 5 metrics passed

    """
  with_tool(() => {
    expect run_on(lines, "requests,99,10 ms,4950,500 errors,0,0 retries,0,10")
      == CommandResult { exit_code: 1, stdout: expected }
  })
}

test "a name with a hyphen isn't read as a subtraction, whatever the export has" with scenarios {
  rows = "requests,50000,1000{each(" errors,480,10", "")}{each(" errors-404,400,1", "")}"
  reason = "a name can't have a hyphen, and a subtraction needs a space before the -"
  with_tool(() => {
    expect run_on(["not_found = 1000 * (canary.errors-404) / canary.requests within 0 to 3"], rows)
      == refused(["metrics:1: column 34: {reason}"])
  })
}

test "any other - subtracts, and a dip below the band holds the release" with scenarios {
  lines: List<Text> = [
    "product = (3-canary.a) * baseline.a * baseline.b within 0 to 25",
    "spaced = 1000 * (canary.errors - 404) / canary.requests within 0 to 200",
    "unspaced = (canary.errors-baseline.errors) / canary.requests within -0.1 to 0.1",
  ]
  expected = """
    metric    estimate  95% interval         tolerance           result
    product     0.0000  -0.0223 to 11.0889   0.0000 to 25.0000   fail
    spaced     76.0000  27.4428 to 127.0280  0.0000 to 200.0000  pass
    unspaced    0.0100  -0.0652 to 0.0817    -0.1000 to 0.1000   pass

    HOLD: 2 of 3 metrics passed

    """
  with_tool(() => {
    expect run_on(lines, "requests,1000,1000 a,0,0 b,0,0 errors,480,470")
      == CommandResult { exit_code: 1, stdout: expected }
  })
}

test "so does that dip in any other order, and one that two counts make together" with scenarios {
  lines: List<Text> = [
    "middle = baseline.a * (3 - canary.a) * baseline.b within 0 to 25",
    "last = baseline.a * baseline.b * (3 - canary.a) within 0 to 25",
  ]
  expected = """
    metric  estimate  95% interval        tolerance          result
    middle    0.0000  -0.0223 to 11.0889  0.0000 to 25.0000  fail
    last      0.0000  -0.0223 to 11.0889  0.0000 to 25.0000  fail

    HOLD: 0 of 2 metrics passed

    """
  with_tool(() => {
    rows = "requests,1000,1000 a,0,0 b,0,0"
    expect run_on(lines, rows) == CommandResult { exit_code: 1, stdout: expected }

    product = "baseline.a * (3 - canary.a * canary.b) * baseline.b"
    expect run_on(["m = {product} within 0 to 25"], rows).exit_code == 1
  })
}

test "a base that a named window lacks is unknown" with scenarios {
  lines: List<Text> = [
    "amount db_ms per db_calls spread 1",
    "db_ratio = (canary.db_ms / canary.requests) / (baseline.db_ms / baseline.requests) within 0 to 2",
  ]
  with_tool(() => {
    expect run_on(lines, "requests,5000,5000 db_calls,400, db_ms,10000,9000")
      == refused(["db_ratio: unknown counter baseline.db_calls"])
  })
}

test "so is a declared name that both windows lack, even if no formula names it" with scenarios {
  lines: List<Text> = ["share hits of lookups", "m = 1 within 0 to 1"]
  with_tool(() => {
    expect run_on(lines, "requests,9,9{each("", " hits,,")}") == refused([
      "unknown counter hits: it's declared, but there's no canary.hits or baseline.hits",
    ])
    expect run_on(lines, "requests,9,9 hits,{each("5,", ",5")}").exit_code == 0
  })
}

test "an amount without a spread needs its squares, and they're held to its base" with scenarios {
  with_tool(() => {
    expect run_on(["amount ms per requests", mean_ms], "requests,1000,1000 ms,100000,100000")
      == refused([
        "canary.ms_squares is missing, and an amount needs it unless it's declared with a spread",
      ])
    expect run_on(["amount ms per calls", mean_ms], "requests,900,9 calls,9, ms,90, ms_squares,90,")
      == refused(["canary.ms_squares is too small to be possible for its total and calls"])
  })
}

test "a share that's larger than its base is refused, with every other offender" with scenarios {
  lines: List<Text> = [
    "share hits of lookups",
    "hits_per_request = canary.hits / canary.requests within 0 to 1",
  ]
  too_large = "canary.hits is larger than its base, canary.lookups"
  with_tool(() => {
    expect run_on(lines, "requests,1000,1000 lookups,40,40 hits,41,30") == refused([too_large])
    expect run_on(
      lines + ["gap = baseline.hits - canary.hits within 0 to 1"],
      "requests,1000,1000 lookups,40,0 hits,41,30 hits_squares,41,",
    )
      == refused([
        too_large,
        "baseline.hits is larger than its base, baseline.lookups",
        "baseline.hits_squares is missing, though the canary has it",
      ])
  })
}

test "an amount has no data on fewer than 100 items, or with a total of 0" with scenarios {
  lines: List<Text> = [
    "amount db_ms per db_calls spread 1",
    "amount queue_s per requests spread 2",
    "amount unused per requests",
    "db = canary.db_ms / canary.requests within 0 to 10",
    "queue = canary.queue_s / canary.requests within 0 to 1",
    "both = baseline.queue_s + canary.queue_s + canary.db_ms within 0 to 100000",
    "per_call = baseline.db_ms / baseline.db_calls within 0 to 10",
    "baseline_queue = baseline.queue_s / baseline.requests within 0 to 1",
  ]
  expected = """
    metric          estimate  95% interval  tolerance              result
    db                     -  -             0.0000 to 10.0000      no data: the canary has too few db_calls
    queue                  -  -             0.0000 to 1.0000       no data: the canary has no queue_s
    both                   -  -             0.0000 to 100000.0000  no data: the canary has no queue_s
    per_call               -  -             0.0000 to 10.0000      no data: the baseline has too few db_calls
    baseline_queue         -  -             0.0000 to 1.0000       no data: the baseline has too few requests

    HOLD: 0 of 5 metrics passed

    """
  with_tool(() => {
    expect run_on(lines, "requests,1000,50 db_calls,99,0 db_ms,990,0 queue_s,0,2.5 unused,7,")
      == CommandResult { exit_code: 1, stdout: expected }
  })
}

test "a share of the requests has the Wilson interval, however few they are" with scenarios {
  lines: List<Text> = [
    "share ok of requests  # each request succeeds or doesn't",
    "success = canary.ok / canary.requests within 0.99 to 1",
    "share = baseline.ok / baseline.requests within 0.7 to 1",
    "amount = baseline.errors / baseline.requests within 0 to 0.3",
    "share errors of requests",
  ]
  expected = """
    metric   estimate  95% interval      tolerance         result
    success    0.9989  0.9985 to 0.9992  0.9900 to 1.0000  pass
    share      1.0000  0.7224 to 1.0000  0.7000 to 1.0000  pass
    amount     0.0000  0.0000 to 0.2776  0.0000 to 0.3000  pass

    PASS: 3 of 3 metrics passed

    """
  with_tool(() => {
    expect run_on(lines, "requests,50000,10 ok,49945,10 errors,55,0")
      == CommandResult { stdout: expected }
  })
}

test "a share of another counter varies with it, unless that's below 100" with scenarios {
  lines: List<Text> = [
    "share hits of lookups",
    "share errors of requests",
    "share timeouts of errors",
    "hit_rate = canary.hits / canary.lookups within 0.94 to 1",
    "hits_per_request = canary.hits / canary.requests within 4 to 5",
    "other_errors = 1000 * (canary.errors - canary.timeouts) / canary.requests within 0 to 10",
    "baseline_other = 1000 * (baseline.errors - baseline.timeouts) / baseline.requests within 0 to 10",
  ]
  rows = "requests,2000,2000 lookups,10000,10000 hits,9520,9400 errors,100,99 timeouts,90,90"
  expected = """
    metric            estimate  95% interval        tolerance          result
    hit_rate            0.9520  0.9476 to 0.9561    0.9400 to 1.0000   pass
    hits_per_request    4.7600  4.5548 to 4.9744    4.0000 to 5.0000   pass
    other_errors        5.0000  2.6788 to 9.0208    0.0000 to 10.0000  pass
    baseline_other      4.5000  -8.9787 to 17.9168  0.0000 to 10.0000  fail

    HOLD: 3 of 4 metrics passed

    """
  with_tool(() => {
    expect run_on(lines, rows) == CommandResult { exit_code: 1, stdout: expected }
  })
}

test "a total near 0 has the bounds of no errors" with scenarios {
  lines = ["errors", "timeouts", "resets"].map(name => {
    "{name}_per_1000 = 1000 * canary.{name} / canary.requests within 0 to 2"
  })

  rows = "requests,50000,950000 errors,2.7e-17,990 timeouts,4.2e-22,120 resets,2.964393875e-314,14"
  expected = """
    metric             estimate  95% interval      tolerance         result
    errors_per_1000      0.0000  0.0000 to 0.0769  0.0000 to 2.0000  pass
    timeouts_per_1000    0.0000  0.0000 to 0.0769  0.0000 to 2.0000  pass
    resets_per_1000      0.0000  0.0000 to 0.0769  0.0000 to 2.0000  pass

    PASS: 3 of 3 metrics passed

    """
  with_tool(() => {
    expect run_on(lines, rows) == CommandResult { stdout: expected }
  })
}

test "100 orders have the same interval as one counter and as 50" with scenarios {
  stores = List.filled_by(50, i => "orders_{i}")
  sum = stores.map(name => "canary.{name}").join(" + ")
  lines: List<Text> = [
    "by_store = 1000 * ({sum}) / canary.requests within 8.8 to 20",
    "in_all = 1000 * canary.orders / canary.requests within 8.8 to 20",
  ]
  rows = "requests,10000,190000 orders,100,1900 {stores.map(name => "{name},2,38").join(" ")}"
  expected = """
    metric    estimate  95% interval       tolerance          result
    by_store   10.0000  8.2227 to 12.1615  8.8000 to 20.0000  fail
    in_all     10.0000  8.2227 to 12.1615  8.8000 to 20.0000  fail

    HOLD: 0 of 2 metrics passed

    """
  with_tool(() => {
    expect run_on(lines, rows) == CommandResult { exit_code: 1, stdout: expected }
  })
}

test "weighted sums, sums of shares and ratios follow the same rule" with scenarios {
  lines: List<Text> = [
    "share basic of requests",
    "share plus of requests",
    "share pro of requests",
    "signups = 1000 * (canary.basic + canary.plus + canary.pro) / canary.requests within 1.2 to 10",
    "harm = 1000 * (canary.errors + 3 * canary.timeouts + 10 * canary.crashes) / canary.requests within 0 to 15",
    "quiet = 1000 * (canary.e500 + canary.e502 + canary.e503) / canary.requests within 0 to 1.5",
    "error_ratio = (canary.errors / canary.requests) / (baseline.errors / baseline.requests) within 0 to 3.5",
  ]
  rows = "requests,5000,20000 basic,6,30 plus,4,14 pro,2,9 errors,8,28 timeouts,3,11 crashes,1,2"
    + " e500,0,1 e502,0,0 e503,0,2"
  expected = """
    metric       estimate  99% interval       tolerance          result
    signups        2.4000  1.1597 to 4.9641   1.2000 to 10.0000  fail
    harm           5.4000  2.2325 to 20.6340  0.0000 to 15.0000  fail
    quiet          0.0000  0.0000 to 1.3270   0.0000 to 1.5000   pass
    error_ratio    1.1429  0.4152 to 3.1453   0.0000 to 3.5000   pass

    HOLD: 2 of 4 metrics passed

    """
  with_tool(() => {
    expect run_on(lines, rows, "--confidence 99")
      == CommandResult { exit_code: 1, stdout: expected }
  })
}

test "an amount has the same interval in seconds and in milliseconds" with scenarios {
  lines: List<Text> = [
    "amount seconds per requests",
    "amount ms per requests",
    "in_seconds = (canary.seconds / canary.requests) / (baseline.seconds / baseline.requests) within 0.9 to 1.05",
    "in_ms = (canary.ms / canary.requests) / (baseline.ms / baseline.requests) within 0.9 to 1.05",
  ]
  rows = "requests,50000,950000 seconds,1020,19000 seconds_squares,104,400"
    + " ms,1020000,19000000 ms_squares,104000000,400000000"
  expected = """
    metric      estimate  99% interval      tolerance         result
    in_seconds    1.0200  0.9966 to 1.0440  0.9000 to 1.0500  pass
    in_ms         1.0200  0.9966 to 1.0440  0.9000 to 1.0500  pass

    PASS: 2 of 2 metrics passed

    """
  with_tool(() => {
    expect run_on(lines, rows, "--confidence 99") == CommandResult { stdout: expected }
  })
}

test "an amount varies with its base, by the larger of its spread and its squares" with scenarios {
  lines: List<Text> = [
    "amount db_ms per db_calls spread 1.5",
    "amount bytes per chunks spread 0.5",
    "per_call = canary.db_ms / canary.db_calls within 0 to 140",
    "per_request = canary.db_ms / canary.requests within 0 to 2.2",
    "chunk = canary.bytes / canary.chunks within 0 to 11",
    "baseline_chunk = baseline.bytes / baseline.chunks within 0 to 11",
  ]
  rows = "requests,5000,5000 db_calls,100,100 db_ms,10200,9000"
    + " chunks,40000,40000 bytes,400000,400000 bytes_squares,3960000,40000000"
  expected = """
    metric          estimate  95% interval         tolerance           result
    per_call        102.0000  76.0983 to 136.7178  0.0000 to 140.0000  pass
    per_request       2.0400  1.4337 to 2.9027     0.0000 to 2.2000    fail
    chunk            10.0000  9.9511 to 10.0492    0.0000 to 11.0000   pass
    baseline_chunk   10.0000  9.7102 to 10.2984    0.0000 to 11.0000   pass

    HOLD: 3 of 4 metrics passed

    """
  with_tool(() => {
    expect run_on(lines, rows) == CommandResult { exit_code: 1, stdout: expected }
  })
}

const error_rate = "errors_per_1000 = 1000 * canary.errors / canary.requests within 0 to 1.5"
const close_latency = "latency_ratio = (canary.ms / canary.requests) / (baseline.ms / baseline.requests) within 0.9 to 1.1"

fn with_regions(scene: fn()) {
  with_tool(() => {
    write_metrics([error_rate])
    write_export("eu.csv", "requests,20000,400000 errors,23,410 ms,2480000,48000000")
    write_file(
      "us.csv",
      "baseline,counter,canary\n66500000,ms,3670000\n550000,requests,30000\n580,errors,32\n",
    )
    scene()
  })
}

test "exports are added up, whatever the order of them and of their rows and columns"
    with scenarios {
  expected = """
    metric           estimate  95% interval      tolerance         result
    errors_per_1000    1.1000  0.8451 to 1.4317  0.0000 to 1.5000  pass
    latency_ratio      1.0205  1.0113 to 1.0298  0.9000 to 1.1000  pass

    PASS: 2 of 2 metrics passed

    """
  with_regions(() => {
    write_metrics([error_rate, close_latency])
    expect run_command("metrics {each("eu.csv us.csv", "us.csv eu.csv")}")
      == CommandResult { stdout: expected }
  })
}

test "any of them may be standard input, and their squares are added too" with scenarios {
  lines = """
    share ok of requests
    amount seconds per db_calls

    success = canary.ok / canary.requests within 0.995 to 1
    db_per_call = canary.seconds / canary.db_calls within 0 to 0.15
    """
  input = csv_of(
    "requests,7000,120000 ok,6992,119870 db_calls,260,4400 seconds,27.5,431.25 seconds_squares,14.75,180.5"
  )
  expected = """
    metric       estimate  99% interval      tolerance         result
    success        0.9988  0.9977 to 0.9994  0.9950 to 1.0000  pass
    db_per_call    0.1048  0.0845 to 0.1299  0.0000 to 0.1500  pass

    PASS: 2 of 2 metrics passed

    """
  with_tool(() => {
    write_file("metrics", lines)
    write_export(
      "eu",
      "requests,4000,90000 ok,3995,89900 db_calls,150,3100 seconds,15.25,300.5 seconds_squares,6.5,120.25",
    )
    write_export(
      "asia",
      "seconds_squares,5.125,70 seconds,11.75,190.5 db_calls,110,2000 ok,2497,54950 requests,2500,55000",
    )
    exports = each("eu - asia", "- asia eu", "asia eu -")
    expect run_command("metrics {exports} --confidence 99", input: input)
      == CommandResult { stdout: expected }
  })
}

test "two exports of 60 requests make a window of 120" with scenarios {
  expected = """
    metric   estimate  95% interval          tolerance           result
    mean_ms  122.9167  102.8040 to 146.9641  0.0000 to 160.0000  pass

    PASS: 1 of 1 metric passed

    """
  with_tool(() => {
    write_metrics(["mean_ms = canary.ms / canary.requests within 0 to 160"])
    write_export("eu", "requests,60,5000 ms,7100,600000")
    write_export("us", "requests,60,8000 ms,7650,950000")
    expect run_command("metrics eu us") == CommandResult { stdout: expected }
  })
}

test "a region that hasn't had the canary just adds to the baseline" with scenarios {
  extra_errors = "extra_errors = canary.errors / canary.requests - baseline.errors / baseline.requests within -1 to 0.001"
  expected = """
    metric         estimate  95% interval      tolerance          result
    extra_errors     0.0022  0.0015 to 0.0032  -1.0000 to 0.0010  fail
    latency_ratio    1.0297  1.0152 to 1.0443  0.9000 to 1.1000   pass

    HOLD: 1 of 2 metrics passed

    """
  with_tool(() => {
    write_metrics([extra_errors, close_latency])
    write_export("asia", "requests,0,300000 errors,0,290 ms,0,36300000")
    write_export("eu", "requests,20000,400000 errors,64,397 ms,2480000,48000000")
    expect run_command("metrics asia eu") == CommandResult { exit_code: 1, stdout: expected }
  })
}

test "there's no data if no region has had it" with scenarios {
  expected = """
    metric           estimate  95% interval  tolerance         result
    errors_per_1000         -  -             0.0000 to 1.5000  no data: the canary has no requests

    HOLD: 0 of 1 metric passed

    """
  with_regions(() => {
    write_export("eu.csv", "requests,0,400000 errors,0,410")
    write_export("us.csv", "requests,0,550000 errors,0,580")
    expect run_command("metrics eu.csv us.csv") == CommandResult { exit_code: 1, stdout: expected }
  })
}

test "an export that's given twice is refused, going by how it's written" with scenarios {
  with_regions(() => {
    expect run_command("metrics eu.csv us.csv eu.csv")
      == refused(["the export eu.csv is given twice"])
    expect run_command("metrics - eu.csv -") == refused(["the export - is given twice"])

    write_export("doubled", "requests,40000,800000 errors,46,820")
    expect run_command("metrics eu.csv ./eu.csv") == run_command("metrics doubled")
  })
}

test "there has to be an export" with scenarios {
  with_tool(() => { expect run_command("metrics").exit_code == 2 })
}

test "the first export that can't be read or is malformed is named" with scenarios {
  with_regions(() => {
    write_export("us.csv", "requests,30000,550000 errors,-32,580 ms,3670000,66500000")
    write_export("asia.csv", "requests,many,300000 errors,9,290 ms,1200000,36300000")
    expect run_command("metrics eu.csv us.csv {each("asia.csv", "gone")}")
      == refused(["us.csv:3: canary.errors isn't a number of 0 or more"])
    expect run_command("metrics eu.csv gone us.csv") == refused(["gone: no such file or folder"])
    expect run_command("metrics eu.csv - us.csv", input: csv_of("requests,9,9").trim_end())
      == refused(["standard input: {cut_short}"])
  })
}

test "a sum that's too large is refused, even if no formula names it" with scenarios {
  with_tool(() => {
    write_metrics(["m = {each("canary.bytes / baseline.bytes", "1")} within 0 to 2"])
    write_export("eu", "requests,20000,400000 bytes,1e308,5000000")
    write_export("us", "requests,30000,550000 bytes,1e308,7000000")
    expect run_command("metrics eu us")
      == refused(["the sum of canary.bytes is too large to be a total"])

    // A later export that's malformed still comes first.
    expect run_command("metrics eu us gone") == refused(["gone: no such file or folder"])
  })
}

test "each export with an unknown or broken counter is named" with scenarios {
  with_regions(() => {
    write_export("asia.csv", "requests,900,900 errors,1,1 errors_squares,1,1")
    expect run_command("metrics asia.csv - eu.csv", input: csv_of("requests,90000,900"))
      == refused([
        "standard input: errors_per_1000: unknown counter canary.errors",
        "eu.csv: canary.errors_squares is missing, though another export has it",
      ])
  })
}

test "a region can't add to an amount without adding to its base" with scenarios {
  with_tool(() => {
    write_metrics(["amount ms per calls", "mean_ms = canary.ms / canary.calls within 0 to 110"])
    write_export(
      "eu.csv",
      "requests,20000,400000 calls,20000,400000 ms,2000000,40000000 ms_squares,400000000,8000000000",
    )
    write_export(
      "us.csv",
      "requests,500,400000 calls,0,400000 ms,100000,40000000 ms_squares,0,8000000000",
    )
    expect run_command("metrics eu.csv us.csv")
      == refused(["us.csv: canary.ms is above 0, though canary.calls is 0"])
  })
}

test "nor to any named total without requests" with scenarios {
  with_tool(() => {
    write_metrics(["success = canary.ok / canary.requests within 0.97 to 1.1"])
    write_export("eu.csv", "requests,20000,400000 ok,18000,399000")
    write_export("us.csv", "requests,0,400000 ok,2000,399000")
    expect run_command("metrics eu.csv us.csv")
      == refused(["us.csv: canary.ok is above 0, though canary.requests is 0"])
  })
}

test "zeros and unnamed counters are fine, and a base that's 0 everywhere gives no data"
    with scenarios {
  lines = """
    amount db_ms per db_calls spread 1
    errors_per_1000 = 1000 * canary.errors / canary.requests within 0 to 2
    db_per_call = canary.db_ms / canary.db_calls within 0 to 140
    """
  expected = """
    metric           estimate  95% interval      tolerance           result
    errors_per_1000    1.1500  0.7663 to 1.7258  0.0000 to 2.0000    pass
    db_per_call             -  -                 0.0000 to 140.0000  no data: the canary has too few db_calls

    HOLD: 1 of 2 metrics passed

    """
  with_tool(() => {
    write_file("metrics", lines)
    write_export(
      "eu.csv",
      "requests,20000,400000 errors,23,410 db_calls,0,9000 db_ms,250,900000 restarts,0,1",
    )
    write_export(
      "us.csv",
      "requests,0,550000 errors,0,580 db_calls,0,12000 db_ms,0,1200000 restarts,3,2",
    )
    expect run_command("metrics eu.csv us.csv") == CommandResult { exit_code: 1, stdout: expected }
  })
}

test "an amount can't be a base, even if it has a spread" with scenarios {
  lines: List<Text> = [
    "amount db_ms per db_calls spread 2",
    "share hits of db_ms",
    "hit_rate = canary.hits / canary.db_ms within 0 to 1",
  ]
  with_tool(() => {
    expect run_on(lines, "requests,5000,90000 db_calls,400,7000 db_ms,9000,160000 hits,300,5200")
      == refused(["metrics:2: db_ms is an amount, so it can't be a base"])
  })
}

test "a divisor that could be zero gives no data, and one that's safely negative is judged"
    with scenarios {
  gap = "(canary.ms / canary.requests - baseline.ms / baseline.requests)"
  lines: List<Text> = [
    "squared_gap = {gap} * {gap} within 0 to 200",
    "over_gap = 1 / ({gap} * {gap}) within 0 to 1",
    "timeout_ratio = canary.timeouts / baseline.timeouts within 0 to 2",
    "negated = 1000 * canary.timeouts / -canary.requests within -10 to 0",
  ]
  expected = """
    metric         estimate  95% interval        tolerance           result
    squared_gap      9.0000  0.0000 to 186.9223  0.0000 to 200.0000  pass
    over_gap              -  -                   0.0000 to 1.0000    no data: a divisor could be zero
    timeout_ratio         -  -                   0.0000 to 2.0000    no data: a divisor could be zero
    negated         -3.0000  -8.8212 to -1.0202  -10.0000 to 0.0000  pass

    HOLD: 2 of 4 metrics passed

    """
  with_tool(() => {
    expect run_on(lines, "requests,1000,1000 ms,120000,123000 timeouts,3,0")
      == CommandResult { exit_code: 1, stdout: expected }
  })
}

test "a huge constant that cancels changes nothing in a metric's row" with scenarios {
  huge = "1{"0".repeat(30)}"
  lines: List<Text> = [
    "plain = canary.errors / baseline.errors within 0 to 9",
    "padded = {huge} + canary.errors / baseline.errors - {huge} within 0 to 9",
  ]
  expected = """
    metric  estimate  95% interval      tolerance         result
    plain     1.5000  0.2653 to 8.4782  0.0000 to 9.0000  pass
    padded    1.5000  0.2653 to 8.4782  0.0000 to 9.0000  pass

    PASS: 2 of 2 metrics passed

    """
  with_tool(() => {
    expect run_on(lines, "requests,1000,1000 errors,3,2") == CommandResult { stdout: expected }
  })
}

test "a sharp peak above the band holds the release" with scenarios {
  errors = "(1000000 * baseline.errors / baseline.requests)"
  formula = "120000 * canary.slow / canary.requests + 0.09 / {errors} / {errors} / {errors}"
  rows = "requests,1000000,1000000 slow,5000,0 errors,0,1"
  expected = """
    metric  estimate  95% interval          tolerance           result
    score   600.0900  583.6807 to 618.4860  0.0000 to 618.0000  fail

    HOLD: 0 of 1 metric passed

    """
  with_tool(() => {
    expect run_on(["score = {formula} within 0 to 618"], rows)
      == CommandResult { exit_code: 1, stdout: expected }
  })
}

test "a metric that overflows has no data, and the others are still judged" with scenarios {
  lines: List<Text> = [
    "ok = 1000 * canary.errors / canary.requests within 0 to 20",
    "square = canary.bytes * canary.bytes within 0 to 1",
  ]
  expected = """
    metric  estimate  95% interval       tolerance          result
    ok       10.0000  5.4319 to 18.4095  0.0000 to 20.0000  pass
    square         -  -                  0.0000 to 1.0000   no data: the numbers are too large to compute with

    HOLD: 1 of 2 metrics passed

    """
  with_tool(() => {
    expect run_on(lines, "requests,1000,1000 errors,10,0 bytes,1e200,0")
      == CommandResult { exit_code: 1, stdout: expected }
  })
}

test "fractions of requests add up to exactly 100, and the last confidence applies" with scenarios {
  expected = """
    metric   estimate  99% interval         tolerance           result
    mean_ms  122.0000  94.3626 to 157.7320  0.0000 to 170.0000  pass

    PASS: 1 of 1 metric passed

    """
  with_tool(() => {
    write_metrics(["mean_ms = canary.ms / canary.requests within 0 to 170"])
    write_export("eu", "requests,25.4,5000 ms,3100,600000")
    write_export("us", "requests,38.8,5000 ms,3900,600000")
    write_export("asia", "requests,35.8,5000 ms,5200,600000")
    expect run_command("metrics eu us asia --confidence 50 --confidence 99")
      == CommandResult { stdout: expected }
  })
}

test "an export that lacks the squares that another has is named" with scenarios {
  with_tool(() => {
    write_metrics(["mean_ms = canary.ms / canary.requests within 0 to 130"])
    write_export("eu", "requests,20000,400000 ms,2480000,48000000 ms_squares,900000000,17000000000")
    write_export("us", "requests,30000,550000 ms,3670000,66000000")
    expect run_command("metrics eu us")
      == refused(["us: canary.ms_squares is missing, though another export has it"])
  })
}

test "an unknown counter is reported in place of a share that's too large" with scenarios {
  lines: List<Text> = [
    "share hits of lookups",
    "hit_rate = canary.hits / canary.lookups within 0.9 to 1",
    "retry_rate = canary.retries / canary.requests within 0 to 0.1",
  ]
  with_tool(() => {
    expect run_on(lines, "requests,5000,90000 lookups,400,7000 hits,401,6500")
      == refused(["retry_rate: unknown counter canary.retries"])
  })
}

test "a report that can't be written is never a pass" with scenarios {
  with_tool(() => {
    process = start_command("metrics counters")
    process.close_output()
    expect process.wait_for_exit(1m) == 3
  })
}

// Changes one byte, or cuts the text off there.
fn damaged(original: [u8], position: u16, new_byte: u8?) -> Text {
  var bytes = copy original
  index = Int(position) % bytes.size
  if new_byte is some(byte) { bytes[index] = byte } else { bytes.truncate(index) }
  bytes.utf8_lossy()
}

fn count_findings(metrics_text: Str, export_text: Str) -> Int {
  gate.review(metrics.parse(metrics_text), counters.parse(export_text), 95.0).size catch _ { 0 }
}

test "damaged input neither hangs nor panics" (position: u16, new_byte: u8?) {
  _ = tasks.isolated(limits: tasks.Limits { cpu: :total(5s), memory: 1 << 28 }, () => {
    count_findings(damaged(example_metrics, position, new_byte), example_counters.utf8_lossy())
      + count_findings(example_metrics.utf8_lossy(), damaged(example_counters, position, new_byte))
  })
}

const declaring_metrics = """
  share errors of requests
  amount latency_ms per errors spread 1.5
  m = baseline.latency_ms / baseline.errors + canary.errors within 0 to 1
  """

test "nor do damaged declarations, or damaged counters under them" (position: u16, new_byte: u8?) {
  _ = tasks.isolated(limits: tasks.Limits { cpu: :total(5s), memory: 1 << 28 }, () => {
    count_findings(damaged(declaring_metrics, position, new_byte), example_counters.utf8_lossy())
      + count_findings(declaring_metrics, damaged(example_counters, position, new_byte))
  })
}
