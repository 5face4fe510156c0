// Helpers that the tests of several modules share.
import ./counters { Export }
import ./expression { Constant, Expression, Step }
import ./fraction { Fraction }

pub fn exact(text: Str) -> Fraction {
  if text.strip_prefix("-") is some(digits) { return exact(digits).negated() }
  Fraction.read(text) else panic("a test's number is a decimal")
}

// Reads postfix words. The variables are x and y.
pub fn from_postfix(words: Str) -> Expression {
  steps = words.words().map(word => step_for(word))
  Expression { steps }
}

fn step_for(word: Str) -> Step<Size> {
  match word {
    "x" => :variable(0)
    "y" => :variable(1)
    "+" => :apply(:add)
    "-" => :apply(:subtract)
    "*" => :apply(:multiply)
    "/" => :apply(:divide)
    else => :constant(Constant.of(exact(word)) else panic("a test's constant is small"))
  }
}

// Returns an export's text. `rows` have a space between them, and `windows` names their columns.
pub fn csv_of(rows: Str, windows: Str = "canary,baseline") -> Text {
  "counter,{windows}\n{rows.replace(" ", "\n")}\n"
}

pub fn export_of(rows: Str, windows: Str = "canary,baseline") -> Export {
  counters.parse(csv_of(rows, windows))
}
