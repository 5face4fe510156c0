import math { tau }
import ./fixtures { from_postfix }
import ./overflow { Overflow }

fn found_range(words: Str, x: Uncertain, y: Uncertain) -> (F64, F64) {
  expression = from_postfix(words)
  values = candidates(expression, [x, y]).map(point => expression.value(point)).sorted_by(v => v)
  (values[0], values[values.size - 1])
}

fn shown_range(words: Str, x: Uncertain, y: Uncertain) -> Text {
  (low, high) = found_range(words, x, y)
  "{low.to_fixed(4)} {high.to_fixed(4)}"
}

test "errors that are the same up and down add in a sum of squares" {
  x = Uncertain { observed: 100.0, down: 3.0, up: 3.0 }
  y = Uncertain { observed: 20.0, down: 2.0, up: 2.0 }
  expect shown_range("x 2 y * -", x, y) == "55.0000 65.0000"
}

test "two counts add up to the limits of their sum" {
  first = each(u8(0), 3, 50)
  expect shown_range("x y +", count(first), count(99 - first)) == "81.0000 121.0000"
}

test "a gradient of zero doesn't give an interval of no width" {
  zero = Uncertain { observed: 0.0, down: 0.0, up: 4.0 }
  expect shown_range("x y *", zero, zero) == "0.0000 4.0000"

  fifty = Uncertain { observed: 50.0, down: 3.0, up: 3.0 }
  expect shown_range("x y - x y - *", fifty, fifty) == "0.0000 18.0000"
}

test "a value that's too large for a float is a failure" {
  huge = Uncertain { observed: 1e200, down: 1.0, up: 1.0 }
  expect candidates(from_postfix("x y *"), [huge, huge]) fails Overflow {}
}

test "a gradient that's too large for a float is a failure, even where the value isn't" {
  tiny = Uncertain { observed: 1e-200, down: 1e-201, up: 1e-201 }
  expect candidates(from_postfix("1 x /"), [tiny]) fails Overflow {}
}

// Visits the whole region on a fine polar grid.
fn range_on_grid(words: Str, x: Uncertain, y: Uncertain) -> (F64, F64) {
  expression = from_postfix(words)
  var low = F64.infinity(), high = -F64.infinity()
  for ring in 0..=10 {
    for spoke in 0..360 {
      (radius, angle) = (F64(ring) / 10.0, tau * F64(spoke) / 360.0)
      value = expression.value([moved(x, radius * angle.cos()), moved(y, radius * angle.sin())])
      low = min(low, value)
      high = max(high, value)
    }
  }

  (low, high)
}

// Returns the count's limit at this share of a z of 2.
fn moved(variable: Uncertain, share: F64) -> F64 {
  ((variable.observed + share * share).sqrt() + share).powi(2)
}

table Shape   | words: Str {
  ratio       | "x y 1 + /"
  share       | "x x y + 1 + /"
  product     | "x y *"
  squared_gap | "x y - x y - *"
  chi_squared | "x y - x y - * x y + 1 + /"
  saddle      | "x 5 - y 7 - *"
  cubic       | "x 3 - x 9 - * x 14 - * y -"
}

fn count(events: u8) -> Uncertain {
  up = 2.0 + 2.0 * (F64(events) + 1.0).sqrt()
  Uncertain { observed: F64(events), down: up - 4.0, up }
}

fn expect_same_as_grid(shape: Shape, x: u8, y: u8) {
  (low, high) = found_range(shape.words, count(x), count(y))
  (grid_low, grid_high) = range_on_grid(shape.words, count(x), count(y))
  width = grid_high - grid_low

  // The search may beat the grid by the grid's coarseness, but mustn't fall short of it.
  expect grid_low - width / 100.0 <= low <= grid_low + width / 1e5
  expect grid_high - width / 1e5 <= high <= grid_high + width / 100.0
}

test "the search finds what a grid over the whole region does" (shape: Shape, x: u8, y: u8) {
  expect_same_as_grid(shape, x, y)
}

test "a climb that zigzags along a narrow ridge gets to its top" {
  expect_same_as_grid(:cubic, 4, 7)
}
