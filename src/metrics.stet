// The metrics file, which has a line for each metric: NAME = FORMULA within LOW to HIGH
import scan { Scanner }
import ./counters { Counter, Window }
import ./expression { Constant, Operator, Step }
import ./fraction { Fraction }
import ./problem { Problem }
import ./tolerance { BasisPoints, Span }

pub type Formula = List<Step<Counter>>

pub data Metric { name: Text, formula: Formula, band: Span }

// Names and numbers are both read as whole words, so that 1e3 or 5ms is refused as one mistake.
const word_bytes = ascii_set_where(c => c is 'a'..='z' | 'A'..='Z' | '0'..='9' | '_' | '.' | ':')

spec fn defines_metric(line: Str) -> Bool {
  line.trim_start().get(0) is some(first) and first != '#'
}

pub fn parse(text: Str) -> List<Metric> {
  // No line is passed over, unless it's blank or a comment.
  claim if succeeds {
    result.size == text.trim_prefix("\u{feff}").lines().count(line => defines_metric(line))
  }

  var metrics = List<Metric>(), names = Set<Text>()
  lines = text.trim_prefix("\u{feff}").lines()
  for index, content in lines {
    invariant metrics.size == lines[..index].count(line => defines_metric(line))

    line = index + 1
    refuse_inner_break(content, line)

    rest = content.trim_start()
    if rest.is_empty() or rest.starts_with("#") { continue }

    var input = scan.new(content, scan.Comments { line: "#" })
    metric = parse_metric(edit input) catch e {
      fail match e {
        scan.ParseError(error) => Problem {
          line,
          message: "column {error.column}: {error.message}",
        }
        TooDeep(_) => Problem { line, message: "the formula is nested too deeply" }
      }
    }

    if names.has(metric.name) {
      fail Problem { line, message: "{metric.name} is defined twice" }
    }

    names.add(metric.name)
    metrics.push(metric)
  }

  if metrics.is_empty() { fail Problem { message: "there are no metrics" } }
  metrics
}

// An editor may show any of these as a new line, but a comment would run on over the metric there.
fn refuse_inner_break(content: Str, line: Int) {
  if content.trim_end().has('\r') {
    fail Problem { line, message: "a CR isn't followed by an LF" }
  }

  for char in content.trim().chars {
    if char is '\u{b}' | '\u{c}' | '\u{85}' | '\u{2028}' | '\u{2029}' {
      name = "U+{Int(char).hex(4).upper_ascii()}"
      fail Problem {
        line,
        message: "{name} looks like a line break, but only LF or CR LF ends a line",
      }
    }
  }
}

fn parse_metric(edit input: Scanner) -> Metric {
  name = input.eat_word(word_bytes)
  if name.is_empty() { fail input.error("expected the metric's name") }
  input.expect_token("=")

  var formula = Formula()
  parse_sum(edit input, edit formula)
  if not input.eat_keyword("within", word_bytes) {
    fail input.error("expected an operator, or within LOW to HIGH")
  }

  low = parse_band_edge(edit input)
  if not input.eat_keyword("to", word_bytes) { fail input.error("expected to HIGH") }
  high = parse_band_edge(edit input)
  if low.is_above(high) { fail input.error("the band's low end is above its high end") }
  input.expect_end()

  Metric { name, formula, band: Span { low, high } }
}

fn parse_band_edge(edit input: Scanner) -> BasisPoints {
  is_negative = input.eat_token("-")
  (word, start) = next_word(edit input)
  number = Fraction.read(word) else fail input.error_at(start, "expected a number such as 2.5")
  BasisPoints.exactly(if is_negative { number.negated() } else { number })
    else fail input.error_at(start, "{word} isn't a whole number of basis points (0.0001)")
}

fn parse_sum(edit input: Scanner, edit formula: Formula) {
  parse_product(edit input, edit formula)
  while eat_operator(edit input, [("+", :add), ("-", :subtract)]) is some(operator) {
    parse_product(edit input, edit formula)
    formula.push(:apply(operator))
  }
}

fn parse_product(edit input: Scanner, edit formula: Formula) {
  parse_operand(edit input, edit formula)
  while eat_operator(edit input, [("*", :multiply), ("/", :divide)]) is some(operator) {
    parse_operand(edit input, edit formula)
    formula.push(:apply(operator))
  }
}

fn eat_operator(edit input: Scanner, choices: [(Str, Operator)]) -> Operator? {
  for (symbol, operator) in choices {
    if input.eat_token(symbol) { return operator }
  }

  none
}

fn parse_operand(edit input: Scanner, edit formula: Formula) {
  max_depth 1000  // This keeps the parser from overflowing the stack.

  if input.eat_token("(") {
    parse_sum(edit input, edit formula)
    input.expect_token(")")
  } else if input.eat_token("-") {
    formula.push(:constant(Constant.zero()))
    parse_operand(edit input, edit formula)
    formula.push(:apply(:subtract))
  } else {
    formula.push(parse_number_or_counter(edit input))
  }
}

fn parse_number_or_counter(edit input: Scanner) -> Step<Counter> {
  (word, start) = next_word(edit input)
  if Fraction.read(word) is some(number) {
    return :constant(Constant.of(number) else fail input.error_at(start, "the number is too large"))
  }

  if word.cut('.') is (prefix, some(name)) and not name.is_empty() {
    if Window.from_name(prefix) is some(window) {
      refuse_hyphen(input)
      return :variable(Counter { window, name })
    }
  }

  found = if word.is_empty() { "" } else { ", but found {word}" }
  fail input.error_at(start, "expected a number, canary.NAME or baseline.NAME{found}")
}

// The author of canary.errors-404 may mean one counter, and not errors minus 404.
fn refuse_hyphen(after_name: Scanner) {
  if after_name.rest.bytes is ['-', '0'..='9', ..] {
    fail after_name.error(
      "a name can't have a hyphen, and a subtraction needs a space before the -"
    )
  }
}

// Returns the next word, which may be empty, and the offset at which it starts.
fn next_word(edit input: Scanner) -> (Text, Size) {
  _ = input.skip_to_token()
  start = input.offset()
  (input.eat_word(word_bytes), start)
}
