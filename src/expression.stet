// Arithmetic over numbered variables: its exact value, its approximate value and its gradient.
import big { Integer }
import ./fraction { Fraction }
import ./wide { Wide }

pub type Operator = add | subtract | multiply | divide

pub data Constant { exact: Fraction, nearest: F64 }

// Returns none if the number is too large for a float.
pub fn Constant.of(take exact: Fraction) -> Constant? {
  nearest = try exact.to_float()
  Constant { exact, nearest }
}

pub fn Constant.zero() -> Constant {
  Constant { exact: Fraction.whole(Integer.from_int(0)), nearest: 0.0 }
}

// Steps are in postfix order, so a long sum needs no recursion, and every operand is a slice.
pub type Step<Variable> = constant(Constant) | variable(Variable) | apply(Operator)

// A variable is an index into the point at which the expression is evaluated.
pub data Expression { steps: List<Step<Size>> }

fn pop_operand<T>(edit stack: List<T>) -> T {
  stack.pop() else panic("an operator comes after both of its operands")
}

// Returns none if it divides by zero.
pub fn Expression.exact_value(self, point: [Fraction]) -> Fraction? {
  var stack = List<Fraction>()
  for step in @steps {
    match step {
      :constant(constant) => stack.push(constant.exact)
      :variable(index) => stack.push(point[index])
      :apply(operator) => {
        right = pop_operand(edit stack)
        left = pop_operand(edit stack)
        stack.push(match operator {
          :add => left.plus(right)
          :subtract => left.plus(right.negated())
          :multiply => left.times(right)
          :divide => try left.over(right)
        })
      }
    }
  }

  pop_operand(edit stack)
}

// Returns the value at `to` less that at `from`, with only the answer rounded to a float. That's
// none if it divides by zero or is too large.
pub fn Expression.exact_change(self, from: [F64], to: [F64]) -> F64? {
  (try @exact_at(to)).plus((try @exact_at(from)).negated()).to_float()
}

fn Expression.exact_at(self, point: [F64]) -> Fraction? {
  var exact_point = List<Fraction>()
  for number in point { exact_point.push(try Fraction.from_float(number)) }
  @exact_value(exact_point)
}

// Evaluates it in some kind of number, T, given how to make a constant and apply an operator.
fn Expression.value_in<T: Copy + Owned, E>(
  self,
  point: [T],
  convert: fn(Constant) -> T fails E,
  apply: fn(Operator, T, T) -> T fails E,
) -> T {
  var stack = List<T>()
  for step in @steps {
    match step {
      :constant(constant) => stack.push(convert(constant))
      :variable(index) => stack.push(point[index])
      :apply(operator) => {
        right = pop_operand(edit stack)
        left = pop_operand(edit stack)
        stack.push(apply(operator, left, right))
      }
    }
  }

  pop_operand(edit stack)
}

// One pass back through the steps gives every slope, where dual numbers take a pass for each.
fn Expression.gradient_in<T: Copy + Owned, E>(
  self,
  point: [T],
  zero: T,
  one: T,
  convert: fn(Constant) -> T fails E,
  apply: fn(Operator, T, T) -> T fails E,
) -> List<T> {
  var operands = List<(T, T)>()
  _ = @value_in(
    point,
    constant => convert(constant),
    (operator, left, right) => {
      operands.push((left, right))
      apply(operator, left, right)
    },
  )

  // Each of `slopes` is that of the whole expression, against an operand that's still to come.
  var gradient = List.filled(point.size, zero), slopes: List<T> = [one]
  for step in reverse @steps {
    slope = pop_operand(edit slopes)
    match step {
      :constant(_) => {}
      :variable(index) => gradient[index] = apply(:add, gradient[index], slope)
      :apply(operator) => {
        (left, right) = pop_operand(edit operands)
        (by_left, by_right) = match operator {
          :add => (slope, slope)
          :subtract => (slope, apply(:subtract, zero, slope))
          :multiply => (apply(:multiply, slope, right), apply(:multiply, slope, left))
          :divide => {
            share = apply(:divide, slope, right)
            (share, apply(:subtract, zero, apply(:multiply, share, apply(:divide, left, right))))
          }
        }

        slopes.push(by_left)
        slopes.push(by_right)
      }
    }
  }

  gradient
}

fn on_floats<T: Float>(operator: Operator, left: T, right: T) -> T {
  match operator {
    :add => left + right
    :subtract => left - right
    :multiply => left * right
    :divide => left / right
  }
}

pub fn Expression.value<T: Float>(self, point: [T]) -> T {
  @value_in(point, constant => T(constant.nearest), on_floats)
}

pub fn Expression.gradient(self, point: [F64]) -> List<F64> {
  @gradient_in(point, 0.0, 1.0, constant => constant.nearest, on_floats)
}

fn on_wides(operator: Operator, left: Wide, right: Wide) -> Wide {
  match operator {
    :add => left.plus(right)
    :subtract => left.plus(right.negated())
    :multiply => left.times(right)
    :divide => left.over(right)
  }
}

pub fn Expression.wide_value(self, point: [F64], bits: Size) -> Wide {
  @value_in(
    point.map(number => Wide.from_float(number, bits)),
    constant => Wide.from_fraction(constant.exact, bits),
    on_wides,
  )
}

// Only the answers are rounded to floats.
pub fn Expression.wide_gradient(self, point: [F64], bits: Size) -> List<F64> {
  @gradient_in(
    point.map(number => Wide.from_float(number, bits)),
    Wide.from_float(0.0, bits),
    Wide.from_float(1.0, bits),
    constant => Wide.from_fraction(constant.exact, bits),
    on_wides,
  ).map(slope => slope.to_float())
}

// Returns everything that the steps divide by. A divisor comes after those that are inside it.
pub fn divisors<Variable: Copy>(steps: [Step<Variable>]) -> List<List<Step<Variable>>> {
  var found = List<List<Step<Variable>>>(), operand_starts = List<Size>()
  for at, step in steps {
    if step is :apply(operator) {
      // The result starts where the left operand does, so that one's entry stays.
      right_start = pop_operand(edit operand_starts)
      if operator is :divide { found.push(copy steps[right_start..at]) }
    } else {
      operand_starts.push(at)
    }
  }

  found
}
