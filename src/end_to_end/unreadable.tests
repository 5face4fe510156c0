// Input that's refused as it's read.
import server/scenarios { run_command, write_file }
import ../fixtures { csv_of }
import ../main { cut_short, example_counters, refused, run_on, with_tool, write_metrics }

test "input that can't be used is refused, with its file and line" with scenarios {
  with_tool(() => {
    expect run_command("metrics gone") == refused(["gone: no such file or folder"])
    expect run_command("metrics -", input: [0xff])
      == refused(["standard input: it isn't UTF-8 text"])
    expect run_command("metrics -", input: csv_of("requests,-1,1"))
      == refused(["standard input:2: canary.requests isn't a number of 0 or more"])

    write_file("metrics", "")
    expect run_command("metrics counters") == refused(["metrics: there are no metrics"])
  })
}

test "an export that lost its last digit is refused, from a file or standard input" with scenarios {
  export = "counter,baseline,canary\nrequests,950000,50000\nerrors,990,55"
  with_tool(() => {
    write_metrics(["errors_per_1000 = 1000 * canary.errors / canary.requests within 0 to 2"])
    write_file("counters", export)
    expect run_command("metrics -", input: export) == refused(["standard input: {cut_short}"])
    expect run_command("metrics counters") == refused(["counters: {cut_short}"])
    expect run_command("metrics -", input: "{export}0\n").exit_code == 1
  })
}

test "an export that was cut in the middle of a character is refused" with scenarios {
  with_tool(() => {
    expect run_command("metrics -", input: concat([example_counters, "é".bytes[..1]]))
      == refused(["standard input: it isn't UTF-8 text, and may have been cut short"])
  })
}

test "a name with a hyphen isn't read as a subtraction, whatever the export has" with scenarios {
  rows = "requests,50000,1000{each(" errors,480,10", "")}{each(" errors-404,400,1", "")}"
  reason = "a name can't have a hyphen, and a subtraction needs a space before the -"
  with_tool(() => {
    expect run_on(["not_found = 1000 * (canary.errors-404) / canary.requests within 0 to 3"], rows)
      == refused(["metrics:1: column 34: {reason}"])
  })
}

test "an amount can't be a base, even if it has a spread" with scenarios {
  lines: List<Text> = [
    "amount db_ms per db_calls spread 2",
    "share hits of db_ms",
    "hit_rate = canary.hits / canary.db_ms within 0 to 1",
  ]
  with_tool(() => {
    expect run_on(lines, "requests,5000,90000 db_calls,400,7000 db_ms,9000,160000 hits,300,5200")
      == refused(["metrics:2: db_ms is an amount, so it can't be a base"])
  })
}
