// A number is too large for an ordinary float, or is the result of dividing by zero.
pub data Overflow {}
