// Chooses the floats that a search works in. Ordinary ones can lose a term beside a far larger one,
// or flush it to zero, and a climb would then see flat ground. Wide ones don't, but they're slow.
import ./expression { Expression }
import ./overflow { Overflow }
import ./wide { Wide }

const least_wide_bits = 128

// `estimate` is the expression's value at the observed point, in that kind of float.
pub type Precision = ordinary(estimate: F64) | wide(bits: Size, estimate: Wide)

// Returns the value at `point` less the estimate, so that its float keeps the difference.
pub fn Precision.change(self, expression: Expression, point: [F64]) -> F64 {
  match self {
    :ordinary(estimate) => expression.value(point) - estimate
    :wide(bits, estimate) => expression.wide_value(point, bits).plus(estimate.negated()).to_float()
  }
}

pub fn Precision.gradient(self, expression: Expression, point: [F64]) -> List<F64> {
  match self {
    :ordinary(_) => expression.gradient(point)
    :wide(bits, _) => expression.wide_gradient(point, bits)
  }
}

// Ordinary floats, tried at one point. `change` is the exact change from `observed` to `probe`, and
// `error` is how far they were from it.
pub type FloatTrial {
  expression: read Expression,
  observed: [F64],
  probe: [F64],
  change: F64,
  error: F64,
  pub readonly ordinary: Precision? = none,  // This is none if they've already failed there.
}

pub fn FloatTrial.of(expression: Expression, observed: [F64], probe: [F64]) -> FloatTrial {
  change = expression.exact_change(observed, probe) else fail Overflow {}
  ordinary = Precision.ordinary(expression.value(observed))
  error = (ordinary.change(expression, probe) - change).abs()
  trial = FloatTrial { expression, observed, probe, change, error }

  // The slope against a tiny operand can overflow, though the operand's own slope makes up for it.
  has_failed = trial.blurs(change)
    or (error.is_finite() and not expression.gradient(probe).all(slope => slope.is_finite()))
  if has_failed { trial } else { FloatTrial { ..trial, ordinary } }
}

// Whether ordinary floats would misjudge a change of this size. An error that's far below a basis
// point isn't worth the time that wide ones take.
pub fn FloatTrial.blurs(self, change: F64) -> Bool { @error > max(change.abs() / 1e6, 1e-8) }

// Doubles the bits until they give the exact change, as nearly as a float can tell.
pub fn FloatTrial.wide_enough(self) -> Precision {
  var bits = least_wide_bits
  loop {
    {
      precision = Precision.wide(bits, @expression.wide_value(@observed, bits))
      error = (precision.change(@expression, @probe) - @change).abs()
      if error <= max(@change.abs(), 1.0) * 1e-15 { return precision }
    } catch Overflow {} {}  // With too few bits, a divisor can round to zero.

    bits *= 2
  }
}
