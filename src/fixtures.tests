// Helpers that the tests of several modules share.
import ./fraction { Fraction }

pub fn exact(text: Str) -> Fraction {
  if text.strip_prefix("-") is some(digits) { return exact(digits).negated() }
  Fraction.read(text) else panic("a test's number is a decimal")
}
