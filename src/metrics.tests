fn to_postfix(formula: Str) -> Text {
  words = parse("m = {formula} within 0 to 1").metrics[0].formula.map(step => match step {
    :constant(constant) => "{constant.nearest}"
    :variable(counter) => counter.full_name()
    :apply(operator) => "{operator.name}"
  })

  words.join(" ")
}

test to_postfix {
  "1 + 2 * 3"                       => "1 2 3 multiply add"
  "(1 + 2) * 3"                     => "1 2 add 3 multiply"
  "1 - 2 - 3"                       => "1 2 subtract 3 subtract"
  "8 / 4 * 0.5"                     => "8 4 divide 0.5 multiply"
  "2 / -3 + 1"                      => "2 0 3 subtract divide 1 add"
  "canary.http.5xx-baseline.job:ok" => "canary.http.5xx baseline.job:ok subtract"
}

test "a file may have a byte-order mark, comments and blank lines" {
  metrics =
    parse("\u{feff}# Gate\r\n\r\na = 1 within -0.5 to 2  # why\r\nb=2 within 3 to 3").metrics
  expect metrics.map(m => "{m.name} {m.band.low.decimal()} {m.band.high.decimal()}")
    == ["a -0.5000 2.0000", "b 3.0000 3.0000"]
}

fn refusal(text: Str) -> Text {
  _ = parse(text) catch problem { return problem.in_file("in") }
  "accepted"
}

test "a malformed formula is refused, with its place" {
  no_operand = "expected a number, canary.NAME or baseline.NAME"
  word = each("errors", "canry.errors", "canary.", "1e3")
  expect refusal("\nm = {word} within 0 to 1") == "in:2: column 5: {no_operand}, but found {word}"
  expect refusal("m = 1 + * 2 within 0 to 1") == "in:1: column 9: {no_operand}"
  expect refusal("m = (1 within 0 to 1").starts_with("in:1: column 8: expected")
  expect refusal("= 1 within 0 to 1") == "in:1: column 1: expected the metric's name"
  expect refusal("m = {"9".repeat(400)} within 0 to 1") == "in:1: column 5: the number is too large"
  expect refusal("m = {"(".repeat(5000)}") == "in:1: the formula is nested too deeply"
}

test refusal {
  "m = 1"                                    => "in:1: column 6: expected an operator, or within LOW to HIGH"
  "m = 1 within 0"                           => "in:1: column 15: expected to HIGH"
  "m = 1 within 0 to x"                      => "in:1: column 19: expected a number such as 2.5"
  "m = 1 within 2 to 1"                      => "in:1: column 20: the band's low end is above its high end"
  "m = 1 within 0 to 0.00005"                => "in:1: column 19: 0.00005 isn't a whole number of basis points (0.0001)"
  "m = 1 within 0 to 1\nm = 2 within 0 to 1" => "in:2: m is defined twice"
  "# Nothing yet"                            => "in: there are no metrics"
}

test "a hyphen is refused at its own line and column, and not in a comment or a band" {
  expect refusal(
    "a = canary.a within -2 to -1 # canary.a-1\nb = 2 * baseline.http-5xx within 0 to 1"
  ) == "in:2: column 22: a name can't have a hyphen, and a subtraction needs a space before the -"
}

test "a unit after the band isn't ignored" {
  expect refusal("m = 1 within 0 to 5%").starts_with("in:1: column 20: ")
}

test "a comment can't hide the next metric behind a lone CR" {
  expect refusal("a = 1 within 0 to 1{each(" # ok", "")}\rb = 2 within 0 to 1\r")
    == "in:1: a CR isn't followed by an LF"
  expect refusal("a = 1 within 0 to 1\n# Next\rb = 2 within 0 to 1")
    == "in:2: a CR isn't followed by an LF"
}

test "a comment can't hide the next metric behind a line separator that was pasted in" {
  expect refusal("a = 1 within 0 to 1 # ok\u{2028}b = 2 within 0 to 1")
    == "in:1: U+2028 looks like a line break, but only LF or CR LF ends a line"
}

// These are the mandatory breaks of Unicode's line breaking rules: UAX 14's BK, CR, LF and NL.
fn starts_new_line(char: Char) -> Bool { Int(char) is 0x0a..=0x0d | 0x85 | 0x2028 | 0x2029 }

fn expect_metrics_as_shown(char: Char) {
  text = "a = 1 within 0 to 1 # ok{char}b = 2 within 0 to 1"
  names = parse(text).metrics.map(metric => metric.name) catch _ {
    expect starts_new_line(char)
    return
  }

  expect names.join(" ") == if starts_new_line(char) { "a b" } else { "a" }
}

// This range has all of Unicode's control characters and separators.
test "a comment never hides a line that a reader sees, and may hold any other character" {
  for code in 0..0x3100 {
    expect_metrics_as_shown(Char.of(u32(code)) else panic("it's a Char"))
  }
}

type Tree = number(u8) | counter(Window, u8) | minus(Tree) | pair(Tree, Operator, Tree)

table symbol_and_rank(operator: Operator) -> (Str, Int) {
  :add      => ("+", 1)
  :subtract => ("-", 1)
  :multiply => ("*", 2)
  :divide   => ("/", 2)
}

// Writes only the parentheses that ordinary precedence needs.
fn Tree.written(self, least_rank: Int = 1) -> Text {
  match self {
    :number(number) => "{number}.5"
    :counter(window, id) => "{window.name}.c{id}"
    :minus(operand) => "-{operand.written(3)}"
    :pair(left, operator, right) => {
      (symbol, rank) = symbol_and_rank(operator)
      text = "{left.written(rank)} {symbol} {right.written(rank + 1)}"
      if rank < least_rank { "({text})" } else { text }
    }
  }
}

fn Tree.in_postfix(self) -> Text {
  match self {
    :number(_) | :counter(_, _) => @written()
    :minus(operand) => "0 {operand.in_postfix()} subtract"
    :pair(left, operator, right) => "{left.in_postfix()} {right.in_postfix()} {operator.name}"
  }
}

// Whether a reader could take part of this for one name, such as canary.c7-404.
fn looks_hyphenated(formula: Str) -> Bool {
  formula.split_in(ascii_set(" ()+*/")).any(run => {
    parts = run.split('-').list()
    List.filled_by(parts.size - 1, i => (parts[i], parts[i + 1])).any(((left, right)) => {
      left.contains(".c") and right.get(0) is some(first) and first.is_digit()
    })
  })
}

fn expect_read_as_meant(formula: Str, tree: Tree) {
  if looks_hyphenated(formula) {
    expect refusal("m = {formula} within 0 to 1").contains("hyphen")
  } else {
    expect to_postfix(formula) == tree.in_postfix()
  }
}

test "any formula is read with ordinary precedence" (tree: Tree) {
  expect to_postfix(tree.written()) == tree.in_postfix()
  expect_read_as_meant(tree.written().replace(" ", ""), tree)
}

test "a - subtracts, unless it could be a hyphen before a digit" (left: Tree, right: Tree) {
  operands = [
    Tree.counter(:canary, 7),
    :counter(:baseline, 7),
    :number(0),
    :number(99),
    left,
    right,
  ]
  tree = Tree.pair(operands[each(0..6)], :subtract, operands[each(0..6)])
  expect_read_as_meant(tree.written().replace(" - ", each("-", " -", "- ")), tree)
}

fn Tree.divisors(self) -> List<Tree> {
  match self {
    :number(_) | :counter(_, _) => []
    :minus(operand) => operand.divisors()
    :pair(left, :divide, right) => left.divisors() + right.divisors() + [right]
    :pair(left, _, right) => left.divisors() + right.divisors()
  }
}

fn Tree.formula(self) -> Formula { parse("m = {@written()} within 0 to 1").metrics[0].formula }

test "every divisor of any formula is found" (tree: Tree) {
  expect expression.divisors(tree.formula()) == tree.divisors().map(divisor => divisor.formula())
}

fn as_decimal(points: Int) -> Text { (F64(points) / 10_000.0).to_fixed(4) }

test "each metric keeps its own name, formula and band" (rows: List<(Tree, i32, u16)>) {
  var text = "# Gate\n"
  for i, (tree, low, width) in rows {
    band = "{as_decimal(low)} to {as_decimal(Int(low) + Int(width))}"
    text.add("  m{i} = {tree.written()} within {band} # why\r\n\t# Next\n\n")
  }

  metrics = parse("{text}last = 1 within 0 to 1").metrics
  expect metrics.size == rows.size + 1
  for i, (tree, low, width) in rows {
    expect metrics[i].name == "m{i}" and metrics[i].formula == tree.formula()
    expect metrics[i].band.low.count.to_int() == Int(low)
    expect metrics[i].band.high.count.to_int() == Int(low) + Int(width)
  }
}

test "declarations may be anywhere, and their words are still free as names" {
  file = parse(
    "share hits of lookups # why\r\nshare = 1 within 0 to 1\n\tamount  ms per hits spread 0.5\n"
      + "amount=1 within 0 to 1\nhits = 1 within 0 to 1\namount per per spread#"
  )

  expect file.metrics.map(metric => metric.name) == ["share", "amount", "hits"]
  expect file.declared.by_name == Map.of_pairs([
    ("hits", Declaration { kind: :share, base: "lookups", line: 1 }),
    ("ms", Declaration { kind: :amount(0.5), base: "hits", line: 3 }),
    ("per", Declaration { kind: :amount(none), base: "spread", line: 6 }),
  ])
}

fn refusal_after_metric(lines: Str) -> Text { refusal("m = 1 within 0 to 1\n{lines}") }

test refusal_after_metric {
  "share"                                      => "in:2: column 6: expected a counter's name"
  "share a per b"                              => "in:2: column 9: expected of BASE"
  "amount a of b"                              => "in:2: column 10: expected per BASE"
  "share a-1 of b"                             => "in:2: column 8: expected of BASE"
  "share a of"                                 => "in:2: column 11: expected a counter's name"
  "share canary.a of b"                        => "in:2: column 7: expected a counter without a window, but found canary.a"
  "amount a per baseline.b"                    => "in:2: column 14: expected a counter without a window, but found baseline.b"
  "share canary of http.all"                   => "accepted"
  "share a of b\namount a per b"               => "in:3: a is declared twice"
  "share requests of b"                        => "in:2: requests can't be declared"
  "share a of b\namount b per c"               => "in:2: b is an amount, so it can't be a base"
  "amount b per c\namount a per b"             => "in:3: b is an amount, so it can't be a base"
  "share a of a"                               => "in:2: the bases of a form a loop"
  "amount x per a\nshare a of b\nshare b of a" => "in:3: the bases of a form a loop"
}

test "a spread is a decimal above 0" {
  expect refusal_after_metric("amount a per b spread {each("", "0", "0.00", "-1", "1e3", "x")}")
    == "in:2: column 23: expected a number above 0, such as 1.5"
  expect refusal_after_metric("amount a per b spread {"9".repeat(400)}")
    == "in:2: column 23: the number is too large"
}

test "nothing after a declaration is ignored" {
  line =
    each("share a of b spread 1", "share a of b-1", "amount a per b 2", "amount a per b spread 5%")
  expect refusal_after_metric(line).starts_with("in:2: column ")
}

test "a declaration isn't a metric" {
  expect refusal("share ok of requests") == "in: there are no metrics"
}

// Counter 4 isn't declared, so four steps get there from any counter unless there's a loop.
test "every loop among four shares is refused, and nothing else is" {
  bases = [each(0..5), each(0..5), each(0..5), each(0..5), 4]
  lines = List.filled_by(4, i => "share c{i} of c{bases[i]}")
  has_loop = bases.any(base => bases[bases[bases[base]]] != 4)
  expect refusal_after_metric(lines.join("\n"))
    .ends_with(if has_loop { "loop" } else { "accepted" })
}
