// The arithmetic that geometric decisions are written in.
//
// A decision is written once, for any Real. It's tried with a fast kind that may give up, and
// only then with an exact one. So rounding can cost time, but never changes an answer.

pub trait Real: Copy + Owned {
  // What it fails with when rounding leaves an answer in doubt.
  type Doubt

  of(value: F64) -> Self
  plus(self, other: Self) -> Self
  minus(self, other: Self) -> Self
  times(self, other: Self) -> Self
  negated(self) -> Self

  // The number must not be negative.
  sqrt(self) -> Self

  // Returns `sqrt(x² + y²) - x`. Written out, it would lose all its digits when y is tiny.
  length_minus_x(x: Self, y: Self) -> Self

  // Returns -1, 0 or 1.
  sign(self) -> Int fails Self.Doubt

  // Divides by a number that isn't zero. The answer is right to about a float's last place.
  ratio(self, divisor: Self) -> F64 fails Self.Doubt
}
