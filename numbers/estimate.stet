// Fast arithmetic to about 32 digits, which keeps a bound on its own error.
//
// The bound counts only rounding that really happened. So it stays zero for small whole numbers,
// and most ties in a shape that's drawn on a grid are settled here.

import ./real { Real }

// A product that's smaller than this may have lost bits to underflow.
const underflow = 1e-280

// The error bound is itself rounded, so it's only trusted with this much to spare.
const margin = 2.0

// The true number is within `error` of `high + low`, and low is below high's last place. After an
// overflow the error isn't finite, and then nothing is decided.
pub type Estimate { high: F64, low: F64, error: F64 }

pub data Undecided {}

pub Estimate is Real {
  fn of(value: F64) -> Estimate { Estimate { high: value, low: 0.0, error: 0.0 } }

  fn plus(self, other: Estimate) -> Estimate {
    (highs, carry) = two_sum(@high, other.high)
    (lows, lost) = two_sum(@low, other.low)
    (rest, also_lost) = two_sum(carry, lows)
    (high, low) = two_sum(highs, rest)
    Estimate { high, low, error: @error + other.error + lost.abs() + also_lost.abs() }
  }

  fn minus(self, other: Estimate) -> Estimate { @plus(other.negated()) }

  fn times(self, other: Estimate) -> Estimate {
    if @is_zero() or other.is_zero() { return Estimate.of(0.0) }

    product = @high * other.high
    (first, second) = (@high * other.low, @low * other.high)
    (rest, lost) = two_sum(@high.mul_add(other.high, -product), first + second)
    (high, low) = two_sum(product, rest)

    var error = @error * (other.high.abs() + other.error) + other.error * @high.abs()
    error += lost.abs() + 2.0 * F64.epsilon() * (first.abs() + second.abs())
    is_short = @low.abs() + other.low.abs() + @error + other.error == 0.0
    if product.abs() < underflow or not is_short { error += underflow }
    Estimate { high, low, error }
  }

  fn negated(self) -> Estimate { Estimate { high: -@high, low: -@low, error: @error } }

  fn sqrt(self) -> Estimate {
    if not @is_clear_of_zero() {
      return Estimate { high: 0.0, low: 0.0, error: (@high.abs() + @error).sqrt() }
    }

    rough = @high.sqrt()
    root = sum_of(rough, (rough.mul_add(-rough, @high) + @low) / (2.0 * rough))
    Estimate { ..root, error: @minus(root.times(root)).bound_over(rough) }
  }

  fn length_minus_x(x: Estimate, y: Estimate) -> Estimate {
    length = x.times(x).plus(y.times(y)).sqrt()
    if x.high > 0.0 { y.times(y).divided_by(length.plus(x)) } else { length.minus(x) }
  }

  fn sign(self) -> Int fails Undecided {
    if @is_zero() { return 0 }
    if not @is_clear_of_zero() { fail Undecided {} }
    if @high > 0.0 { 1 } else { -1 }
  }

  fn ratio(self, divisor: Estimate) -> F64 fails Undecided {
    quotient = @divided_by(divisor)
    is_close = quotient.error <= F64.epsilon() * quotient.high.abs()
    if not is_close or not quotient.high.is_finite() { fail Undecided {} }
    quotient.high
  }
}

fn Estimate.is_zero(self) -> Bool { @high == 0.0 and @error == 0.0 }

fn Estimate.is_clear_of_zero(self) -> Bool { @high.abs() > margin * @error }

fn Estimate.divided_by(self, divisor: Estimate) -> Estimate {
  if not divisor.is_clear_of_zero() {
    return Estimate { high: 0.0, low: 0.0, error: F64.infinity() }
  }

  rough = @high / divisor.high
  quotient = sum_of(rough, @minus(divisor.times(Estimate.of(rough))).high / divisor.high)
  remainder = @minus(divisor.times(quotient))
  Estimate { ..quotient, error: remainder.bound_over(divisor.high.abs() - divisor.error) }
}

// The most that the size of this number can be, once it's divided by a positive one.
fn Estimate.bound_over(self, divisor: F64) -> F64 {
  if @is_zero() { 0.0 } else { (@high.abs() + @error) / divisor + underflow }
}

fn sum_of(a: F64, b: F64) -> Estimate { Estimate.of(a).plus(Estimate.of(b)) }

// Returns the rounded sum, and exactly what the rounding dropped (Knuth's method).
fn two_sum(a: F64, b: F64) -> (F64, F64) {
  sum = a + b
  from_b = sum - a
  (sum, (a - (sum - from_b)) + (b - from_b))
}
