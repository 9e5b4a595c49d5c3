// Binary fractions of any size. Every finite float is one, and their sums and products are exact.

import big { Integer }

// How many bits the rounded operations keep. It's far more than a float has, so that a long chain
// of them is still right to a float's last place.
const rounded_bits = 128

// The number `digits * 2^exponent`.
pub type Dyadic { digits: Integer, exponent: Int }

pub fn Dyadic.of(value: F64) -> Dyadic {
  (fraction, exponent) = value.frexp()
  digits = Integer.from_float(fraction.ldexp(53)) else panic("only a finite float is a fraction")
  zeros = digits.magnitude.trailing_zeros() else return Dyadic { digits, exponent: 0 }
  Dyadic { digits: digits.shr(zeros), exponent: exponent - 53 + zeros }
}

pub fn Dyadic.sign(self) -> Int { @digits.sign() }

pub fn Dyadic.negated(self) -> Dyadic { Dyadic { digits: @digits.neg(), exponent: @exponent } }

pub fn Dyadic.plus(self, other: Dyadic) -> Dyadic {
  exponent = min(@exponent, other.exponent)
  digits = @digits.shl(@exponent - exponent).add(other.digits.shl(other.exponent - exponent))
  Dyadic { digits, exponent }
}

pub fn Dyadic.times(self, other: Dyadic) -> Dyadic {
  Dyadic { digits: @digits.mul(other.digits), exponent: @exponent + other.exponent }
}

pub fn Dyadic.compare(self, other: Dyadic) -> Int { @plus(other.negated()).sign() }

pub fn Dyadic.rounded_quotient(self, divisor: Dyadic) -> Dyadic {
  top = @with_bits(2 * rounded_bits)
  bottom = divisor.with_bits(rounded_bits)
  division = top.digits.div_rem_truncated(bottom.digits) else panic("division by zero")
  Dyadic { digits: division.quotient, exponent: top.exponent - bottom.exponent }
}

pub fn Dyadic.rounded_sqrt(self) -> Dyadic {
  require @sign() >= 0

  square = @with_bits(2 * rounded_bits)
  root = square.digits.magnitude.shl(square.exponent.floor_mod(2)).sqrt()
  Dyadic { digits: root.to_integer(), exponent: square.exponent.floor_div(2) }
}

// A number that's too large for a float becomes an infinity.
pub fn Dyadic.to_float(self) -> F64 {
  short = @with_bits(rounded_bits)
  digits = short.digits.to_float() else panic("a short number fits in a float")
  digits.ldexp(short.exponent)
}

// Pads or cuts the digits to the given length.
fn Dyadic.with_bits(self, bits: Int) -> Dyadic {
  excess = @digits.magnitude.bit_length() - bits
  digits = if excess >= 0 { @digits.shr(excess) } else { @digits.shl(-excess) }
  Dyadic { digits, exponent: @exponent + excess }
}
