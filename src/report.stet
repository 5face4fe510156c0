// The table that the release engineer reads.
import unicode
import ./gate { Finding, NoData }
import ./sampling { Confidence }
import ./tolerance { Span }

pub fn render(findings: [Finding], confidence: Confidence) -> Text {
  var rows: List<List<Text>> = [
    ["metric", "estimate", "{confidence}% interval", "tolerance", "result"],
  ]
  for finding in findings { rows.push(row(finding)) }

  passed = findings.count(finding => finding.passes()).with_commas()
  verdict = if gate.release_passes(findings) { "PASS" } else { "HOLD" }
  summary = "{verdict}: {passed} of {findings.size.with_noun("metric", "metrics")} passed"
  "{unicode.format_table(rows, [:left, :right])}\n{summary}\n"
}

fn row(finding: Finding) -> List<Text> {
  band = span_text(finding.band)
  match finding.outcome {
    :measured(estimate, bounds) => {
      result = if finding.passes() { "pass" } else { "fail" }
      [finding.name, estimate.decimal(), span_text(bounds), band, result]
    }
    :no_data(reason) => [finding.name, "-", "-", band, "no data: {explain(reason)}"]
  }
}

fn span_text(span: Span) -> Text { "{span.low.decimal()} to {span.high.decimal()}" }

fn explain(reason: NoData) -> Text {
  match reason {
    :no_requests(window) => "the {window.name} has no requests"
    :too_few_requests(window) => "the {window.name} has too few requests"
    :scarce(:too_few(base)) => "the {base.window.name} has too few {base.name}"
    :scarce(:zero(amount)) => "the {amount.window.name} has no {amount.name}"
    :no_interval(:divisor_may_be_zero) => "a divisor could be zero"
    :no_interval(:overflow) => "the numbers are too large to compute with"
  }
}
