// The metrics file, which has a line for each metric: NAME = FORMULA within LOW to HIGH
// It may also declare counters: share NAME of BASE, or amount NAME per BASE [spread S]
import scan { Scanner }
import ./counters { Counter, Window }
import ./declarations { Declaration, Declarations, Kind }
import ./expression { Constant, Operator, Step }
import ./fraction { Fraction }
import ./problem { Problem }
import ./tolerance { BasisPoints, Span }

pub type Formula = List<Step<Counter>>

pub data Metric { name: Text, formula: Formula, band: Span }
pub data MetricsFile { metrics: List<Metric>, declared: Declarations }

type Entry = metric(Metric) | declaration(name: Text, Declaration)

// Names and numbers are both read as whole words, so that 1e3 or 5ms is refused as one mistake.
const word_bytes = ascii_set_where(c => c is 'a'..='z' | 'A'..='Z' | '0'..='9' | '_' | '.' | ':')

spec fn has_entry(line: Str) -> Bool { line.trim_start().get(0) is some(first) and first != '#' }

pub fn parse(text: Str) -> MetricsFile {
  // No line is passed over, unless it's blank or a comment.
  claim if succeeds {
    result.metrics.size + result.declared.by_name.size
      == text.trim_prefix("\u{feff}").lines().count(line => has_entry(line))
  }

  var metrics = List<Metric>(), names = Set<Text>(), declared = Map<Text, Declaration>()
  lines = text.trim_prefix("\u{feff}").lines()
  for index, content in lines {
    invariant metrics.size + declared.size == lines[..index].count(line => has_entry(line))

    line = index + 1
    refuse_inner_break(content, line)

    rest = content.trim_start()
    if rest.is_empty() or rest.starts_with("#") { continue }

    var input = scan.new(content, scan.Comments { line: "#" })
    entry = parse_entry(edit input, line) catch e {
      fail match e {
        scan.ParseError(error) => Problem {
          line,
          message: "column {error.column}: {error.message}",
        }
        TooDeep(_) => Problem { line, message: "the formula is nested too deeply" }
      }
    }

    match take entry {
      :metric(metric) => {
        if names.has(metric.name) {
          fail Problem { line, message: "{metric.name} is defined twice" }
        }

        names.add(metric.name)
        metrics.push(metric)
      }
      :declaration(name, declaration) => {
        if declared.has(name) { fail Problem { line, message: "{name} is declared twice" } }
        declared[name] = declaration
      }
    }
  }

  file = MetricsFile { metrics, declared: Declarations.of(declared) }
  if file.metrics.is_empty() { fail Problem { message: "there are no metrics" } }
  file
}

// An editor may show any of these as a new line, but a comment would run on over the metric there.
fn refuse_inner_break(content: Str, line: Int) {
  if content.trim_end().has('\r') {
    fail Problem { line, message: "a CR isn't followed by an LF" }
  }

  for char in content.trim().chars {
    if char is '\u{b}' | '\u{c}' | '\u{85}' | '\u{2028}' | '\u{2029}' {
      name = "U+{Int(char).hex(4).upper_ascii()}"
      fail Problem {
        line,
        message: "{name} looks like a line break, but only LF or CR LF ends a line",
      }
    }
  }
}

fn parse_entry(edit input: Scanner, line: Int) -> Entry {
  word = input.eat_word(word_bytes)
  is_declaration = word is "share" | "amount" and input.skip_to_token() != '='
  if not is_declaration { return :metric(parse_metric(edit input, word)) }

  name = parse_bare_counter(edit input)
  link = if word == "share" { "of" } else { "per" }
  if not input.eat_keyword(link, word_bytes) { fail input.error("expected {link} BASE") }
  base = parse_bare_counter(edit input)
  kind: Kind = if word == "share" { :share } else { :amount(parse_spread(edit input)) }
  input.expect_end()

  :declaration(name, Declaration { kind, base, line })
}

fn parse_bare_counter(edit input: Scanner) -> Text {
  (word, start) = next_word(edit input)
  if word.is_empty() { fail input.error_at(start, "expected a counter's name") }
  if word.cut('.') is (prefix, some(_)) and Window.from_name(prefix) is not none {
    fail input.error_at(start, "expected a counter without a window, but found {word}")
  }

  word
}

fn parse_spread(edit input: Scanner) -> F64? {
  if not input.eat_keyword("spread", word_bytes) { return none }

  (word, start) = next_word(edit input)
  if Fraction.read(word) is some(spread) and spread.sign() > 0 {
    return spread.to_float() else fail input.error_at(start, "the number is too large")
  }

  fail input.error_at(start, "expected a number above 0, such as 1.5")
}

// `name` is the line's first word, which has been read.
fn parse_metric(edit input: Scanner, name: Str) -> Metric {
  if name.is_empty() { fail input.error("expected the metric's name") }
  input.expect_token("=")

  var formula = Formula()
  parse_sum(edit input, edit formula)
  if not input.eat_keyword("within", word_bytes) {
    fail input.error("expected an operator, or within LOW to HIGH")
  }

  low = parse_band_edge(edit input)
  if not input.eat_keyword("to", word_bytes) { fail input.error("expected to HIGH") }
  high = parse_band_edge(edit input)
  if low.is_above(high) { fail input.error("the band's low end is above its high end") }
  input.expect_end()

  Metric { name, formula, band: Span { low, high } }
}

fn parse_band_edge(edit input: Scanner) -> BasisPoints {
  is_negative = input.eat_token("-")
  (word, start) = next_word(edit input)
  number = Fraction.read(word) else fail input.error_at(start, "expected a number such as 2.5")
  BasisPoints.exactly(if is_negative { number.negated() } else { number })
    else fail input.error_at(start, "{word} isn't a whole number of basis points (0.0001)")
}

fn parse_sum(edit input: Scanner, edit formula: Formula) {
  parse_product(edit input, edit formula)
  while eat_operator(edit input, [("+", :add), ("-", :subtract)]) is some(operator) {
    parse_product(edit input, edit formula)
    formula.push(:apply(operator))
  }
}

fn parse_product(edit input: Scanner, edit formula: Formula) {
  parse_operand(edit input, edit formula)
  while eat_operator(edit input, [("*", :multiply), ("/", :divide)]) is some(operator) {
    parse_operand(edit input, edit formula)
    formula.push(:apply(operator))
  }
}

fn eat_operator(edit input: Scanner, choices: [(Str, Operator)]) -> Operator? {
  for (symbol, operator) in choices {
    if input.eat_token(symbol) { return operator }
  }

  none
}

fn parse_operand(edit input: Scanner, edit formula: Formula) {
  max_depth 1000  // This keeps the parser from overflowing the stack.

  if input.eat_token("(") {
    parse_sum(edit input, edit formula)
    input.expect_token(")")
  } else if input.eat_token("-") {
    formula.push(:constant(Constant.zero()))
    parse_operand(edit input, edit formula)
    formula.push(:apply(:subtract))
  } else {
    formula.push(parse_number_or_counter(edit input))
  }
}

fn parse_number_or_counter(edit input: Scanner) -> Step<Counter> {
  (word, start) = next_word(edit input)
  if Fraction.read(word) is some(number) {
    return :constant(Constant.of(number) else fail input.error_at(start, "the number is too large"))
  }

  if word.cut('.') is (prefix, some(name)) and not name.is_empty() {
    if Window.from_name(prefix) is some(window) {
      refuse_hyphen(input)
      return :variable(Counter { window, name })
    }
  }

  found = if word.is_empty() { "" } else { ", but found {word}" }
  fail input.error_at(start, "expected a number, canary.NAME or baseline.NAME{found}")
}

// The author of canary.errors-404 may mean one counter, and not errors minus 404.
fn refuse_hyphen(after_name: Scanner) {
  if after_name.rest.bytes is ['-', '0'..='9', ..] {
    fail after_name.error(
      "a name can't have a hyphen, and a subtraction needs a space before the -"
    )
  }
}

// Returns the next word, which may be empty, and the offset at which it starts.
fn next_word(edit input: Scanner) -> (Text, Size) {
  _ = input.skip_to_token()
  start = input.offset()
  (input.eat_word(word_bytes), start)
}
