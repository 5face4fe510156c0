// These tests run the real main on a simulated machine. They cover the verdict and the command
// line, and those in end_to_end/ use the same helpers for the other subjects.
import server/scenarios { CommandResult, run_command, start_command, write_file }
import ./fixtures { csv_of }

pub const example_metrics: [u8] = embed "../example/metrics.txt"
pub const example_counters: [u8] = embed "../example/counters.csv"
const example_eu: [u8] = embed "../example/eu.csv"
const example_us: [u8] = embed "../example/us.csv"
const readme: [u8] = embed "../README.md"

pub const mean_ms = "mean_ms = canary.ms / canary.requests within 0 to 110"
pub const latency_ratio = "latency_ratio = (canary.ms / canary.requests) / (baseline.ms / baseline.requests) within 0 to 1.5"
pub const cut_short = "it doesn't end with a line feed, so it may have been cut short"

// The example's files are there to begin with, as `metrics` and `counters`.
pub fn with_tool(scene: fn()) {
  scenarios.run(main, autostart: false, () => {
    write_file("metrics", example_metrics)
    write_file("counters", example_counters)
    scene()
  })
}

pub fn write_metrics(lines: [Text]) { write_file("metrics", "{lines.join("\n")}\n") }

pub fn write_export(name: Str, rows: Str) { write_file(name, csv_of(rows)) }

// Runs the tool on these lines of metrics, and one export.
pub fn run_on(lines: [Text], rows: Str, options: Str = "") -> CommandResult {
  write_metrics(lines)
  write_export("counters", rows)
  run_command("metrics counters {options}".trim())
}

pub fn refused(messages: [Text]) -> CommandResult {
  CommandResult { exit_code: 2, stderr: messages.map(line => "canary-ratio: {line}\n").join("") }
}

test "the example passes" with scenarios {
  expected = """
    metric           estimate  95% interval       tolerance          result
    errors_per_1000    1.1000  0.8451 to 1.4317   0.0000 to 2.0000   pass
    extra_errors       0.0001  -0.0003 to 0.0004  -1.0000 to 0.0010  pass
    latency_ratio      1.0250  1.0158 to 1.0343   0.9000 to 1.0500   pass

    PASS: 3 of 3 metrics passed

    """
  with_tool(() => {
    expect run_command("metrics counters") == CommandResult { stdout: expected }
    expect run_command("metrics -", input: example_counters) == CommandResult { stdout: expected }

    write_file("eu", example_eu)
    write_file("us", example_us)
    expect run_command("metrics eu us") == CommandResult { stdout: expected }
  })
}

fn as_code_block(text: Str) -> Text {
  text.lines().map(line => if line.is_empty() { "\n" } else { "    {line}\n" }).join("")
}

test "README.md shows the example's inputs, and the report that they get" with scenarios {
  with_tool(() => {
    expect readme.contains(as_code_block(example_metrics.utf8_lossy()))
    expect readme.contains(as_code_block(example_counters.utf8_lossy()))
    expect readme.contains(as_code_block(run_command("metrics counters").stdout))
  })
}

test "a failed metric or one with no data holds the release" with scenarios {
  expected = """
    metric           estimate  95% interval       tolerance          result
    errors_per_1000    0.0000  0.0000 to 38.4146  0.0000 to 2.0000   fail
    extra_errors            -  -                  -1.0000 to 0.0010  no data: the baseline has no requests
    latency_ratio           -  -                  0.9000 to 1.0500   no data: the baseline has no requests

    HOLD: 0 of 3 metrics passed

    """
  with_tool(() => {
    expect run_command("metrics -", input: csv_of("requests,100,0 errors,0,0 latency_ms,900,0"))
      == CommandResult { exit_code: 1, stdout: expected }
  })
}

test "one failing metric holds the release, wherever it is in the file" with scenarios {
  failing = each(0, 3, 39)
  with_tool(() => {
    lines = List.filled_by(40, i => "m{i} = {if i == failing { 2 } else { 1 }} within 0 to 1")
    write_metrics(lines)
    result = run_command("metrics counters")
    expect result.exit_code == 1
    expect result.stdout.ends_with("HOLD: 39 of 40 metrics passed\n")
    expect result.stdout.lines()[failing + 1].ends_with("fail")
  })
}

test "a report that can't be written is never a pass" with scenarios {
  with_tool(() => {
    process = start_command("metrics counters")
    process.close_output()
    expect process.wait_for_exit(1m) == 3
  })
}

test "a higher confidence widens the interval" with scenarios {
  with_tool(() => {
    result = run_command("metrics counters --confidence 99.9999")
    expect result.exit_code == 1
    expect result.stdout.contains("99.9999% interval")
    expect result.stdout.ends_with("HOLD: 1 of 3 metrics passed\n")

    expect run_command("metrics counters --confidence {each("0.95", "49.9", "100")}")
      == refused(["--confidence: must be a percentage from 50 to below 100 (see --help)"])
  })
}

test "the confidence that's printed is the one that's applied" with scenarios {
  (percent, bounds, exit_code) = each(
    ("50", "8.0824 to 12.3725", 0),
    ("94.9", "5.4459 to 18.3624", 0),
    ("95", "5.4319 to 18.4095", 0),
    ("95.1", "5.4178 to 18.4576", 1),
    ("99", "4.5223 to 22.1126", 1),
  )

  with_tool(() => {
    metric = "m = 1000 * canary.errors / canary.requests within 0 to 18.41"
    result = run_on([metric], "requests,1000,1 errors,10,0", "--confidence {percent}")
    expect result.stdout.contains("{percent}% interval") and result.stdout.contains(bounds)
    expect result.exit_code == exit_code
  })
}

test "a command line without an export is refused" with scenarios {
  with_tool(() => { expect run_command("metrics").exit_code == 2 })
}
