const start = "counter,canary,baseline\nrequests,10,20\n"

fn total(export: Export, window: Window, name: Str) -> Total? {
  export.totals.get(Counter { window, name })
}

test "columns are found by name, and spaces, quotes and CR LF are allowed" {
  export = parse("baseline, counter, canary\r\n2e3, requests, 100\r\n\r\n0.5,\"latency_sum\",7\r\n")
  expect export.requests(:canary) == 100.0 and export.requests(:baseline) == 2000.0
  expect total(export, :canary, "latency_sum") == 7.0
  expect total(export, :baseline, "latency_sum") == 0.5
}

test "an empty cell is a missing counter, and not a zero" {
  export = parse("{start}retries,0,\n")
  expect total(export, :canary, "retries") == 0.0
  expect total(export, :baseline, "retries") is none
}

fn refusal(text: Str) -> Text {
  _ = parse(text) catch problem { return problem.in_file("in") }
  "accepted"
}

test "a total has to be a finite number of 0 or more" {
  expect refusal("{start}errors,1,{each("-1", "NaN", "inf", "1e999", "many")}\n")
    == "in:3: baseline.errors isn't a number of 0 or more"
}

test "a malformed export is refused" {
  expect refusal(each("\n", "name,canary,baseline\n"))
    == "in:1: expected the columns counter, canary and baseline"
  expect refusal("{start}requests,,\n") == "in:3: requests is listed twice"
  expect refusal("{start},1,2\n") == "in:3: the counter has no name"
  expect refusal("{start}errors,1\n").starts_with("in:3: ")
  expect refusal("counter,canary,baseline\nrequests,5,\n")
    == "in: the baseline has no total for requests"
}

test "a cut is reported before whatever else it broke" {
  expect refusal(each("", "counter,can", "{start}errors,1", "{start}errors,1,2\r", "{start} "))
    == "in: it doesn't end with a line feed, so it may have been cut short"
}

test "a number with a thousands separator isn't read as two totals" {
  expect refusal("{start}errors,1,000,990\n")
    == "in:3: a row has a different number of cells than the header"
}

test "a column that's named twice is refused" {
  expect refusal("counter,canary,baseline,{each("canary", " canary")}\nrequests,1,2,3\n")
    == "in:1: two columns have the same name"
}

test "the canary needs its requests, and a lone CR doesn't end a row" {
  expect refusal("counter,canary,baseline\nrequests,,5\n")
    == "in: the canary has no total for requests"
  expect refusal("{start}errors,1,2\rretries,3,4\n") == "in:3: a CR isn't followed by an LF"
}

fn cell_for(count: u32?) -> Text {
  if count is some(number) { "{number}" } else { "" }
}

test "each total is read into its own counter and window" (rows: List<(u32?, u32?)>) {
  var text = "baseline,note,counter,canary\n20,7,requests,10\n"
  for i, (canary, baseline) in rows { text.add("{cell_for(baseline)},7,c{i},{cell_for(canary)}\n") }

  export = parse(text)
  for i, (canary, baseline) in rows {
    expect total(export, :canary, "c{i}") == canary.map(count => F64(count))
    expect total(export, :baseline, "c{i}") == baseline.map(count => F64(count))
    expect total(export, :canary, "C{i}") is none
  }
}

test "an export that's cut off anywhere never gives a wrong total" (rows: List<(u32?, u32?)>) {
  line_end = each("\n", "\r\n")
  var text = "counter,canary,baseline{line_end}requests,1500,2.5e10{line_end}"
  for i, (canary, baseline) in rows {
    text.add("c{i},{cell_for(canary)},{cell_for(baseline)}{line_end}")
  }

  whole = parse(text)
  for size in 0..text.size {
    part = parse(text[..size]) catch _ { continue }

    // Whole rows may be missing, but each row that's there has both of its cells as they were.
    for counter, _ in part.totals {
      for window in Window.all {
        expect total(part, window, counter.name) == total(whole, window, counter.name)
      }
    }
  }
}
