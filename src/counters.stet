// The exported counters: a CSV file with the columns counter, canary and baseline.
import csv
import ./problem { Problem }

pub const requests_name = "requests"

pub type Window = canary | baseline

pub fn Window.other(self) -> Window {
  if self is :canary { :baseline } else { :canary }
}

// One window's counter, as a formula names it: canary.errors.
pub data Counter { window: Window, name: Text }

pub fn Counter.full_name(self) -> Text { "{@window.name}.{@name}" }

pub type Total = F64 where it.is_finite() and it >= 0.0

pub data Export { totals: Map<Counter, Total> }

pub fn Export.has(self, counter: Counter) -> Bool { @totals.has(counter) }

pub fn Export.total(self, counter: Counter) -> Total {
  @totals.get(counter) else panic("unknown counters were refused")
}

pub fn Export.requests(self, window: Window) -> Total {
  claim identical(some(result), @totals.get(Counter { window, name: "requests" }))

  @totals.get(Counter { window, name: requests_name })
    else panic("an export without requests is refused as it's read")
}

pub spec fn Export.has_no_requests(self, window: Window) -> Bool {
  @totals.get(Counter { window, name: "requests" }) is some(requests) and requests == 0.0
}

// The counter NAME_squares, if the export has it, says how unevenly NAME is spread over requests.
pub fn Export.squares(self, counter: Counter) -> Total? {
  claim identical(result, @totals.get(Counter {
    window: counter.window,
    name: "{counter.name}_squares",
  }))

  @totals.get(Counter { ..counter, name: "{counter.name}_squares" })
}

// An empty cell means that the window lacks the counter, which isn't the same as a total of zero.
pub fn parse(text: Str) -> Export {
  // No total is taken from a line that didn't end.
  claim if succeeds { text.ends_with("\n") }

  claim if succeeds {
    every window: Window { result.totals.has(Counter { window, name: "requests" }) }
  }

  // CSV allows a last line with no end, but its last number could have lost some digits.
  if not text.ends_with("\n") {
    fail Problem { message: "it doesn't end with a line feed, so it may have been cut short" }
  }

  export = read_rows(text) catch csv.ParseError(e) {
    fail Problem { line: e.line, message: "{e.kind.message()}" }
  }

  for window in Window.all {
    if not export.has(Counter { window, name: requests_name }) {
      fail Problem { message: "the {window.name} has no total for {requests_name}" }
    }
  }

  export
}

fn read_rows(text: Str) -> Export {
  var rows = csv.named_reader(text, ',')
  rows.rename_columns(column => column.trim())
  if not ["counter", "canary", "baseline"].all(column => rows.names.has(column)) {
    fail Problem { line: 1, message: "expected the columns counter, canary and baseline" }
  }

  var totals = Map<Counter, Total>(), names = Set<Text>()
  while rows.next() {
    line = rows.line
    name = cell(rows, "counter")
    if name.is_empty() { fail Problem { line, message: "the counter has no name" } }
    if names.has(name) { fail Problem { line, message: "{name} is listed twice" } }
    names.add(name)

    for window in Window.all {
      written = cell(rows, window.name)
      if written.is_empty() { continue }
      counter = Counter { window, name }
      totals[counter] = read_total(written)
        else fail Problem { line, message: "{counter.full_name()} isn't a number of 0 or more" }
    }
  }

  Export { totals }
}

fn cell(rows: csv.Reader, column: Str) -> Str {
  (rows.get(column) else panic("the header was checked")).trim()
}

fn read_total(text: Str) -> Total? { Total.of(try text.to_float()) }
