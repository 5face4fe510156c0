// Arithmetic over numbered variables: its exact value, its approximate value and its gradient.
import big { Integer }
import extra/dual { Dual }
import ./fraction { Fraction }

pub type Operator = add | subtract | multiply | divide

pub data Constant { exact: Fraction, nearest: F64 }

// Returns none if the number is too large for a float.
pub fn Constant.of(take exact: Fraction) -> Constant? {
  nearest = try exact.to_float()
  Constant { exact, nearest }
}

pub fn Constant.zero() -> Constant {
  Constant { exact: Fraction.whole(Integer.from_int(0)), nearest: 0.0 }
}

// Steps are in postfix order, so a long sum needs no recursion, and every operand is a slice.
pub type Step<Variable> = constant(Constant) | variable(Variable) | apply(Operator)

// A variable is an index into the point at which the expression is evaluated.
pub data Expression { steps: List<Step<Size>> }

fn pop_operand<T>(edit stack: List<T>) -> T {
  stack.pop() else panic("an operator comes after both of its operands")
}

// Returns none if it divides by zero.
pub fn Expression.exact_value(self, point: [Fraction]) -> Fraction? {
  var stack = List<Fraction>()
  for step in @steps {
    match step {
      :constant(constant) => stack.push(constant.exact)
      :variable(index) => stack.push(point[index])
      :apply(operator) => {
        right = pop_operand(edit stack)
        left = pop_operand(edit stack)
        stack.push(match operator {
          :add => left.plus(right)
          :subtract => left.plus(right.negated())
          :multiply => left.times(right)
          :divide => try left.over(right)
        })
      }
    }
  }

  pop_operand(edit stack)
}

// Returns the value at `to` less that at `from`, with only the answer rounded to a float. That's
// none if it divides by zero or is too large.
pub fn Expression.exact_change(self, from: [F64], to: [F64]) -> F64? {
  (try @exact_at(to)).plus((try @exact_at(from)).negated()).to_float()
}

fn Expression.exact_at(self, point: [F64]) -> Fraction? {
  var exact_point = List<Fraction>()
  for number in point { exact_point.push(try Fraction.from_float(number)) }
  @exact_value(exact_point)
}

// T is a plain float, or a dual number that carries a slope along.
pub fn Expression.value<T: Float>(self, point: [T]) -> T {
  var stack = List<T>()
  for step in @steps {
    match step {
      :constant(constant) => stack.push(T(constant.nearest))
      :variable(index) => stack.push(point[index])
      :apply(operator) => {
        right = pop_operand(edit stack)
        left = pop_operand(edit stack)
        stack.push(match operator {
          :add => left + right
          :subtract => left - right
          :multiply => left * right
          :divide => left / right
        })
      }
    }
  }

  pop_operand(edit stack)
}

pub fn Expression.gradient(self, point: [F64]) -> List<F64> {
  dual.gradient(duals => @value<Dual<F64, 1>>(duals), point)
}

// Returns everything that the steps divide by. A divisor comes after those that are inside it.
pub fn divisors<Variable: Copy>(steps: [Step<Variable>]) -> List<List<Step<Variable>>> {
  var found = List<List<Step<Variable>>>(), operand_starts = List<Size>()
  for at, step in steps {
    if step is :apply(operator) {
      // The result starts where the left operand does, so that one's entry stays.
      right_start = pop_operand(edit operand_starts)
      if operator is :divide { found.push(copy steps[right_start..at]) }
    } else {
      operand_starts.push(at)
    }
  }

  found
}
