fn postfix(formula: Str) -> Text {
  words = parse("m = {formula} within 0 to 1")[0].formula.map(step => match step {
    :constant(constant) => "{constant.nearest}"
    :variable(counter) => counter.full_name()
    :apply(operator) => "{operator.name}"
  })

  words.join(" ")
}

test postfix {
  "1 + 2 * 3"                       => "1 2 3 multiply add"
  "(1 + 2) * 3"                     => "1 2 add 3 multiply"
  "1 - 2 - 3"                       => "1 2 subtract 3 subtract"
  "8 / 4 * 0.5"                     => "8 4 divide 0.5 multiply"
  "2 / -3 + 1"                      => "2 0 3 subtract divide 1 add"
  "canary.http.5xx-baseline.job:ok" => "canary.http.5xx baseline.job:ok subtract"
}

test "a file may have a byte-order mark, comments and blank lines" {
  metrics = parse("\u{feff}# Gate\r\n\r\na = 1 within -0.5 to 2  # why\r\nb=2 within 3 to 3")
  expect metrics.map(m => "{m.name} {m.band.low.decimal()} {m.band.high.decimal()}")
    == ["a -0.5000 2.0000", "b 3.0000 3.0000"]
}

fn refusal(text: Str) -> Text {
  _ = parse(text) catch problem { return problem.in_file("in") }
  "accepted"
}

test "a malformed formula is refused, with its place" {
  no_operand = "expected a number, canary.NAME or baseline.NAME"
  word = each("errors", "canry.errors", "canary.", "1e3")
  expect refusal("\nm = {word} within 0 to 1") == "in:2: column 5: {no_operand}, but found {word}"
  expect refusal("m = 1 + * 2 within 0 to 1") == "in:1: column 9: {no_operand}"
  expect refusal("m = (1 within 0 to 1").starts_with("in:1: column 8: expected")
  expect refusal("= 1 within 0 to 1") == "in:1: column 1: expected the metric's name"
  expect refusal("m = {"9".repeat(400)} within 0 to 1") == "in:1: column 5: the number is too large"
  expect refusal("m = {"(".repeat(5000)}") == "in:1: the formula is nested too deeply"
}

test refusal {
  "m = 1"                                    => "in:1: column 6: expected an operator, or within LOW to HIGH"
  "m = 1 within 0"                           => "in:1: column 15: expected to HIGH"
  "m = 1 within 0 to x"                      => "in:1: column 19: expected a number such as 2.5"
  "m = 1 within 2 to 1"                      => "in:1: column 20: the band's low end is above its high end"
  "m = 1 within 0 to 0.00005"                => "in:1: column 19: 0.00005 isn't a whole number of basis points (0.0001)"
  "m = 1 within 0 to 1\nm = 2 within 0 to 1" => "in:2: m is defined twice"
  "# Nothing yet"                            => "in: there are no metrics"
}

test "a unit after the band isn't ignored" {
  expect refusal("m = 1 within 0 to 5%").starts_with("in:1: column 20: ")
}

test "a comment can't hide the next metric behind a lone CR" {
  expect refusal("a = 1 within 0 to 1{each(" # ok", "")}\rb = 2 within 0 to 1\r")
    == "in:1: a CR isn't followed by an LF"
  expect refusal("a = 1 within 0 to 1\n# Next\rb = 2 within 0 to 1")
    == "in:2: a CR isn't followed by an LF"
}
