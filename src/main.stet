import cli
import io
import system
import ./counters { Export }
import ./faults { BrokenSquares, Fault, Oversized, Stray, Unknown }
import ./gate { Finding }
import ./interval
import ./metrics { MetricsFile }
import ./regions { FaultyExports }
import ./report
import ./sampling { Confidence }
import ./sums { TooLarge }

type ExportFiles = List<cli.FileOrDash> where it.size > 0

// Compares a canary with its baseline. Exits with 0 only if every metric's confidence interval is
// inside its tolerance.
data Options {
  metrics: cli.File,              // lines of NAME = FORMULA within LOW to HIGH, and declarations
  counters: ExportFiles,          // CSV exports to add up, with columns counter, canary, baseline
  confidence: Confidence = 95.0,  // the confidence level of each interval
}

Options is cli.Cli {
  metrics as "METRICS", counters as "COUNTERS", confidence as "--confidence PERCENT"
}

const exit_passed: u8 = 0
const exit_held: u8 = 1
const exit_refused: u8 = 2
const exit_output_lost: u8 = 3

// The input can't be used. There's a message for each thing that's wrong with it.
type Refusal { messages: List<Text> }

fn read_text(path: Path?, name: Str) -> Text {
  claim before io.reader_or_stdin(opened) { opened == path }
  claim if succeeds {
    last io.Reader.read_all returned bytes and result.bytes == bytes
  }

  bytes = io.reader_or_stdin(path).read_all() catch e { fail Refusal { messages: [e.unquoted()] } }
  ends_mid_character = bytes.trim_partial_char().size < bytes.size
  hint = if ends_mid_character { ", and may have been cut short" } else { "" }
  bytes.into_text() else fail Refusal { messages: ["{name}: it isn't UTF-8 text{hint}"] }
}

fn read_metrics(file: cli.File) -> MetricsFile {
  claim if succeeds {
    any read_text(path, _) returned text {
      path == file.path() and metrics.parse(text) returns parsed and identical(result, parsed)
    }
  }

  name = file.text()
  text = read_text(file.path(), name)
  metrics.parse(text) catch problem { fail Refusal { messages: [problem.in_file(name)] } }
}

fn name_of(file: cli.FileOrDash) -> Str {
  if file.path() is none { "standard input" } else { file.text() }
}

fn read_export(file: cli.FileOrDash) -> Export {
  claim if succeeds {
    any read_text(path, _) returned text {
      path == file.path() and counters.parse(text) returns parsed and identical(result, parsed)
    }
  }

  name = name_of(file)
  text = read_text(file.path(), name)
  counters.parse(text) catch problem { fail Refusal { messages: [problem.in_file(name)] } }
}

fn read_exports(files: [cli.FileOrDash]) -> List<Export> {
  // Each is read once, in order, and none is read after one that's refused.
  claim before read_export(file) {
    read_export.calls.size < files.size
      and identical(file, files[read_export.calls.size])
      and not read_export failed _
  }

  claim fails == (read_export failed _)
  claim if succeeds {
    result.size == files.size
      and read_export.calls.size == files.size
      and every i, call in read_export.calls { identical(call.result, some(result[i])) }
  }

  var exports = List<Export>()
  for file in files { exports.push(read_export(file)) }
  exports
}

// An export that was added twice would look like twice the evidence.
fn refuse_repeats(files: [cli.FileOrDash]) {
  claim succeeds == every i in 0..files.size {
    every j in 0..i { files[j].text() != files[i].text() }
  }

  var seen = Set<Text>()
  for at, file in files {
    invariant every name: Text {
      seen.has(name) == any j in 0..at { files[j].text() == name }
    }

    if seen.has(file.text()) {
      fail Refusal { messages: ["the export {file.text()} is given twice"] }
    }

    seen.add(file.text())
  }
}

fn review_files(options: Options) -> List<Finding> {
  refuse_repeats(options.counters)
  metrics_file = read_metrics(options.metrics)
  exports = read_exports(options.counters)
  regions.review(metrics_file, exports, options.confidence) catch e {
    messages = match e {
      TooLarge { all } =>
        all.map(counter => "the sum of {counter.full_name()} is too large to be a total")
      FaultyExports { all } => all.flat_map(((position, fault)) => {
        explain(fault).map(message => "{name_of(options.counters[position])}: {message}")
      })
      Fault(fault) => explain(fault)
    }

    fail Refusal { messages }
  }
}

fn explain(fault: Fault) -> List<Text> {
  match fault {
    :unknown(unknown) => {
      unknown.declared.map(name => explain_unknown_declared(name))
        + unknown.named.map(counter => explain_unknown(counter))
    }
    :broken(broken) => {
      broken.shares.map(oversized => explain_oversized(oversized))
        + broken.squares.map(squares => explain_squares(squares))
        + broken.strays.map(stray => explain_stray(stray))
    }
  }
}

fn explain_unknown(unknown: Unknown) -> Text {
  "{unknown.metric}: unknown counter {unknown.counter.full_name()}"
}

fn explain_unknown_declared(name: Str) -> Text {
  "unknown counter {name}: it's declared, but there's no canary.{name} or baseline.{name}"
}

fn explain_oversized(oversized: Oversized) -> Text {
  "{oversized.share.full_name()} is larger than its base, {oversized.base.full_name()}"
}

fn explain_squares(broken: BrokenSquares) -> Text {
  name = "{broken.counter.full_name()}_squares"
  match broken.flaw {
    :one_sided => "{name} is missing, though the {broken.counter.window.other().name} has it"
    :missing => "{name} is missing, and an amount needs it unless it's declared with a spread"
    :partial => "{name} is missing, though another export has it"
    :too_small(per) => "{name} is too small to be possible for its total and {per}"
  }
}

fn explain_stray(stray: Stray) -> Text {
  "{stray.total.full_name()} is above 0, though {stray.lacks.full_name()} is 0"
}

fn print_error(message: Str) { Log.line("canary-ratio: {system.unquoted_line(message)}") }

spec fn deserves_to_pass(file: MetricsFile, export: Export, confidence: Confidence) -> Bool {
  file.metrics.size > 0 and every metric in file.metrics {
    gate.is_within_tolerance(metric, file.declared, export, sampling.z_score(confidence))
  }
}

fn run(options: Options) -> u8 {
  // Each input is read once, from the file that was named for it.
  claim before read_metrics(file) {
    identical(file, options.metrics) and read_metrics never called
  }

  claim before read_exports(files) {
    identical(files, options.counters[..]) and read_exports never called
  }

  // No export is counted twice.
  claim before refuse_repeats(files) { identical(files, options.counters[..]) }
  claim before read_exports(_) { refuse_repeats returned _ }

  // A script that sees exit code 0 may widen the rollout, and one that sees 1 has a reason not to.
  claim if result == 0 or result == 1 {
    last read_metrics returned file
      and last read_exports returned exports
      and if exports is [only] {
        (result == 0) == deserves_to_pass(file, only, options.confidence)
      } else {
        sums.add_up(exports) returns whole
          and (result == 0) == deserves_to_pass(file, whole, options.confidence)
      }
  }

  // The report is of those same inputs, and nothing else is printed.
  claim if result == 0 or result == 1 {
    last read_metrics returned file
      and last read_exports returned exports
      and regions.review(file, exports, options.confidence) returns findings
      and io.printed() == report.render(findings, options.confidence).bytes
  }

  // Input is refused only if it's repeated or can't be read, or has a sum that's too large or an
  // unknown or broken counter, and then nothing is computed.
  claim (result == 2)
    == (refuse_repeats failed _
      or read_metrics failed _
      or read_exports failed _
      or regions.review failed _)
  claim if result == 2 {
    interval.compute never called and io.write_stdout never called
  }

  claim (result == 3) == (io.write_stdout failed _)
  claim result <= 3

  findings = review_files(options) catch refusal {
    for message in refusal.messages { print_error(message) }
    return exit_refused
  }

  io.write_stdout(report.render(findings, options.confidence)) catch e {
    print_error("the report was lost: {e.unquoted()}")
    return exit_output_lost
  }

  if gate.release_passes(findings) { exit_passed } else { exit_held }
}

fn main() -> u8 {
  claim before run(given) {
    last cli.read<Options> returned options and identical(given, options)
  }

  claim cli.read<Options> failed _ or (last run returned code and result == code)

  options = cli.read<Options>("canary-ratio") catch e { return cli.report(e) }
  run(options)
}
