import cli
import io
import system
import ./counters
import ./gate { Finding, UnknownCounters }
import ./metrics
import ./report
import ./sampling { Confidence }

// Compares a canary with its baseline. Exits with 0 only if every metric's confidence interval is
// inside its tolerance.
data Options {
  metrics: cli.File,              // lines of NAME = FORMULA within LOW to HIGH
  counters: cli.FileOrDash,       // CSV with the columns counter, canary and baseline
  confidence: Confidence = 95.0,  // the confidence level of each interval
}

Options is cli.Cli {
  metrics as "METRICS", counters as "COUNTERS", confidence as "--confidence PERCENT"
}

const exit_passed: u8 = 0
const exit_held: u8 = 1
const exit_refused: u8 = 2
const exit_output_lost: u8 = 3

// The input can't be used. There's a message for each thing that's wrong with it.
type Refusal { messages: List<Text> }

fn read_text(path: Path?, name: Str) -> Text {
  bytes = io.reader_or_stdin(path).read_all() catch e { fail Refusal { messages: [e.unquoted()] } }
  bytes.into_text() else fail Refusal { messages: ["{name}: it isn't UTF-8 text"] }
}

fn review_files(options: Options) -> List<Finding> {
  metrics_name = options.metrics.text()
  metrics_text = read_text(options.metrics.path(), metrics_name)
  all_metrics = metrics.parse(metrics_text) catch problem {
    fail Refusal { messages: [problem.in_file(metrics_name)] }
  }

  export_name = if options.counters.path() is none {
    "standard input"
  } else {
    options.counters.text()
  }

  export_text = read_text(options.counters.path(), export_name)
  export = counters.parse(export_text) catch problem {
    fail Refusal { messages: [problem.in_file(export_name)] }
  }

  gate.review(all_metrics, export, options.confidence) catch UnknownCounters { all } {
    fail Refusal {
      messages: all.map(
        unknown => "{unknown.metric}: unknown counter {unknown.counter.full_name()}"
      ),
    }
  }
}

fn print_error(message: Str) { Log.line("canary-ratio: {system.unquoted_line(message)}") }

fn run(options: Options) -> u8 {
  // A script that sees exit code 0 may widen the rollout.
  claim if result == 0 {
    any gate.review(_, _, _) returned findings {
      findings.size > 0 and every finding in findings { finding.passes() }
    }
  }

  findings = review_files(options) catch refusal {
    for message in refusal.messages { print_error(message) }
    return exit_refused
  }

  io.write_stdout(report.render(findings, options.confidence)) catch e {
    print_error("the report was lost: {e.unquoted()}")
    return exit_output_lost
  }

  if gate.release_passes(findings) { exit_passed } else { exit_held }
}

fn main() -> u8 {
  options = cli.read<Options>("canary-ratio") catch e { return cli.report(e) }
  run(options)
}
