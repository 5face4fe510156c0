// Several exports, one from each region.
import server/scenarios { CommandResult, run_command, write_file }
import ../fixtures { csv_of }
import ../main {
  cut_short, latency_ratio, mean_ms, refused, with_tool, write_export, write_metrics,
}

const error_rate = "errors_per_1000 = 1000 * canary.errors / canary.requests within 0 to 1.5"
const close_latency = "latency_ratio = (canary.ms / canary.requests) / (baseline.ms / baseline.requests) within 0.9 to 1.1"

fn with_regions(scene: fn()) {
  with_tool(() => {
    write_metrics([error_rate])
    write_export("eu.csv", "requests,20000,400000 errors,23,410 ms,2480000,48000000")
    write_file(
      "us.csv",
      "baseline,counter,canary\n66500000,ms,3670000\n550000,requests,30000\n580,errors,32\n",
    )
    scene()
  })
}

test "exports are added up, whatever the order of them and of their rows and columns"
    with scenarios {
  expected = """
    metric           estimate  95% interval      tolerance         result
    errors_per_1000    1.1000  0.8451 to 1.4317  0.0000 to 1.5000  pass
    latency_ratio      1.0205  1.0113 to 1.0298  0.9000 to 1.1000  pass

    PASS: 2 of 2 metrics passed

    """
  with_regions(() => {
    write_metrics([error_rate, close_latency])
    expect run_command("metrics {each("eu.csv us.csv", "us.csv eu.csv")}")
      == CommandResult { stdout: expected }
  })
}

test "any export may be standard input, and the exports' squares are added too" with scenarios {
  lines = """
    share ok of requests
    amount seconds per db_calls

    success = canary.ok / canary.requests within 0.995 to 1
    db_per_call = canary.seconds / canary.db_calls within 0 to 0.15
    """
  input = csv_of(
    "requests,7000,120000 ok,6992,119870 db_calls,260,4400 seconds,27.5,431.25 seconds_squares,14.75,180.5"
  )
  expected = """
    metric       estimate  99% interval      tolerance         result
    success        0.9988  0.9977 to 0.9994  0.9950 to 1.0000  pass
    db_per_call    0.1048  0.0845 to 0.1299  0.0000 to 0.1500  pass

    PASS: 2 of 2 metrics passed

    """
  with_tool(() => {
    write_file("metrics", lines)
    write_export(
      "eu",
      "requests,4000,90000 ok,3995,89900 db_calls,150,3100 seconds,15.25,300.5 seconds_squares,6.5,120.25",
    )
    write_export(
      "asia",
      "seconds_squares,5.125,70 seconds,11.75,190.5 db_calls,110,2000 ok,2497,54950 requests,2500,55000",
    )
    exports = each("eu - asia", "- asia eu", "asia eu -")
    expect run_command("metrics {exports} --confidence 99", input: input)
      == CommandResult { stdout: expected }
  })
}

test "two exports of 60 requests make a window of 120" with scenarios {
  expected = """
    metric   estimate  95% interval          tolerance           result
    mean_ms  122.9167  102.8040 to 146.9641  0.0000 to 160.0000  pass

    PASS: 1 of 1 metric passed

    """
  with_tool(() => {
    write_metrics(["mean_ms = canary.ms / canary.requests within 0 to 160"])
    write_export("eu", "requests,60,5000 ms,7100,600000")
    write_export("us", "requests,60,8000 ms,7650,950000")
    expect run_command("metrics eu us") == CommandResult { stdout: expected }
  })
}

test "fractions of requests add up to exactly 100, and the last confidence applies" with scenarios {
  expected = """
    metric   estimate  99% interval         tolerance           result
    mean_ms  122.0000  94.3626 to 157.7320  0.0000 to 170.0000  pass

    PASS: 1 of 1 metric passed

    """
  with_tool(() => {
    write_metrics(["mean_ms = canary.ms / canary.requests within 0 to 170"])
    write_export("eu", "requests,25.4,5000 ms,3100,600000")
    write_export("us", "requests,38.8,5000 ms,3900,600000")
    write_export("asia", "requests,35.8,5000 ms,5200,600000")
    expect run_command("metrics eu us asia --confidence 50 --confidence 99")
      == CommandResult { stdout: expected }
  })
}

test "a region that hasn't had the canary just adds to the baseline" with scenarios {
  extra_errors = "extra_errors = canary.errors / canary.requests - baseline.errors / baseline.requests within -1 to 0.001"
  expected = """
    metric         estimate  95% interval      tolerance          result
    extra_errors     0.0022  0.0015 to 0.0032  -1.0000 to 0.0010  fail
    latency_ratio    1.0297  1.0152 to 1.0443  0.9000 to 1.1000   pass

    HOLD: 1 of 2 metrics passed

    """
  with_tool(() => {
    write_metrics([extra_errors, close_latency])
    write_export("asia", "requests,0,300000 errors,0,290 ms,0,36300000")
    write_export("eu", "requests,20000,400000 errors,64,397 ms,2480000,48000000")
    expect run_command("metrics asia eu") == CommandResult { exit_code: 1, stdout: expected }
  })
}

test "there's no data if no region has had the canary" with scenarios {
  expected = """
    metric           estimate  95% interval  tolerance         result
    errors_per_1000         -  -             0.0000 to 1.5000  no data: the canary has no requests

    HOLD: 0 of 1 metric passed

    """
  with_regions(() => {
    write_export("eu.csv", "requests,0,400000 errors,0,410")
    write_export("us.csv", "requests,0,550000 errors,0,580")
    expect run_command("metrics eu.csv us.csv") == CommandResult { exit_code: 1, stdout: expected }
  })
}

test "an idle region's zeros and unnamed totals are fine, and a base of 0 gives no data"
    with scenarios {
  lines = """
    amount db_ms per db_calls spread 1
    errors_per_1000 = 1000 * canary.errors / canary.requests within 0 to 2
    db_per_call = canary.db_ms / canary.db_calls within 0 to 140
    """
  expected = """
    metric           estimate  95% interval      tolerance           result
    errors_per_1000    1.1500  0.7663 to 1.7258  0.0000 to 2.0000    pass
    db_per_call             -  -                 0.0000 to 140.0000  no data: the canary has too few db_calls

    HOLD: 1 of 2 metrics passed

    """
  with_tool(() => {
    write_file("metrics", lines)
    write_export(
      "eu.csv",
      "requests,20000,400000 errors,23,410 db_calls,0,9000 db_ms,250,900000 restarts,0,1",
    )
    write_export(
      "us.csv",
      "requests,0,550000 errors,0,580 db_calls,0,12000 db_ms,0,1200000 restarts,3,2",
    )
    expect run_command("metrics eu.csv us.csv") == CommandResult { exit_code: 1, stdout: expected }
  })
}

test "an export that's given twice is refused, going by how it's written" with scenarios {
  with_regions(() => {
    expect run_command("metrics eu.csv us.csv eu.csv")
      == refused(["the export eu.csv is given twice"])
    expect run_command("metrics - eu.csv -") == refused(["the export - is given twice"])

    write_export("doubled", "requests,40000,800000 errors,46,820")
    expect run_command("metrics eu.csv ./eu.csv") == run_command("metrics doubled")
  })
}

test "the first export that can't be read or is malformed is named" with scenarios {
  with_regions(() => {
    write_export("us.csv", "requests,30000,550000 errors,-32,580 ms,3670000,66500000")
    write_export("asia.csv", "requests,many,300000 errors,9,290 ms,1200000,36300000")
    expect run_command("metrics eu.csv us.csv {each("asia.csv", "gone")}")
      == refused(["us.csv:3: canary.errors isn't a number of 0 or more"])
    expect run_command("metrics eu.csv gone us.csv") == refused(["gone: no such file or folder"])
    expect run_command("metrics eu.csv - us.csv", input: csv_of("requests,9,9").trim_end())
      == refused(["standard input: {cut_short}"])
  })
}

test "a sum that's too large is refused, even if no formula names it" with scenarios {
  with_tool(() => {
    write_metrics(["m = {each("canary.bytes / baseline.bytes", "1")} within 0 to 2"])
    write_export("eu", "requests,20000,400000 bytes,1e308,5000000")
    write_export("us", "requests,30000,550000 bytes,1e308,7000000")
    expect run_command("metrics eu us")
      == refused(["the sum of canary.bytes is too large to be a total"])

    // A later export that's malformed still comes first.
    expect run_command("metrics eu us gone") == refused(["gone: no such file or folder"])
  })
}

test "each export with an unknown or broken counter is named" with scenarios {
  with_regions(() => {
    write_export("asia.csv", "requests,900,900 errors,1,1 errors_squares,1,1")
    expect run_command("metrics asia.csv - eu.csv", input: csv_of("requests,90000,900"))
      == refused([
        "standard input: errors_per_1000: unknown counter canary.errors",
        "eu.csv: canary.errors_squares is missing, though another export has it",
      ])
  })
}

test "an export that lacks the squares that another has is named" with scenarios {
  with_tool(() => {
    write_metrics(["mean_ms = canary.ms / canary.requests within 0 to 130"])
    write_export("eu", "requests,20000,400000 ms,2480000,48000000 ms_squares,900000000,17000000000")
    write_export("us", "requests,30000,550000 ms,3670000,66000000")
    expect run_command("metrics eu us")
      == refused(["us: canary.ms_squares is missing, though another export has it"])
  })
}

test "a region can't add to an amount without adding to its base" with scenarios {
  with_tool(() => {
    write_metrics(["amount ms per calls", "mean_ms = canary.ms / canary.calls within 0 to 110"])
    write_export(
      "eu.csv",
      "requests,20000,400000 calls,20000,400000 ms,2000000,40000000 ms_squares,400000000,8000000000",
    )
    write_export(
      "us.csv",
      "requests,500,400000 calls,0,400000 ms,100000,40000000 ms_squares,0,8000000000",
    )
    expect run_command("metrics eu.csv us.csv")
      == refused(["us.csv: canary.ms is above 0, though canary.calls is 0"])
  })
}

test "a region can't add to a named total without having requests" with scenarios {
  with_tool(() => {
    write_metrics(["success = canary.ok / canary.requests within 0.97 to 1.1"])
    write_export("eu.csv", "requests,20000,400000 ok,18000,399000")
    write_export("us.csv", "requests,0,400000 ok,2000,399000")
    expect run_command("metrics eu.csv us.csv")
      == refused(["us.csv: canary.ok is above 0, though canary.requests is 0"])
  })
}
