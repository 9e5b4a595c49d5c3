// Exact arithmetic with square roots, including roots of numbers that have roots in them.

import ./dyadic { Dyadic }
import ./real { Real }

pub type Exact = plain(Dyadic) | surd(Frozen<Surd>)

// The number `base + factor * sqrt(radicand)`. Its root is the outermost: every radicand within its
// three parts comes before this one, by `order`. So each recursion below has one root fewer to deal
// with at each level.
pub type Surd { base: Exact, factor: Exact, radicand: Exact }

pub Exact is Real {
  fn of(value: F64) -> Exact { :plain(Dyadic.of(value)) }

  fn plus(self, other: Exact) -> Exact {
    match pair_up(self, other) {
      :both_plain(a, b) => :plain(a.plus(b))
      :same_root(a, b) => a.with_parts(a.base.plus(b.base), a.factor.plus(b.factor))
      :outer_root(a, inner) => a.with_parts(a.base.plus(inner), a.factor)
    }
  }

  fn minus(self, other: Exact) -> Exact { @plus(other.negated()) }

  // allow(may-not-terminate): Each level has one root fewer.
  fn times(self, other: Exact) -> Exact {
    match pair_up(self, other) {
      :both_plain(a, b) => :plain(a.times(b))
      :same_root(a, b) => a.with_parts(
        a.base.times(b.base).plus(a.factor.times(b.factor).times(a.radicand)),
        a.base.times(b.factor).plus(a.factor.times(b.base)),
      )
      :outer_root(a, inner) => a.with_parts(a.base.times(inner), a.factor.times(inner))
    }
  }

  fn negated(self) -> Exact {
    match self {
      :plain(value) => :plain(value.negated())
      :surd(surd) => surd.with_parts(surd.base.negated(), surd.factor.negated())
    }
  }

  fn sqrt(self) -> Exact {
    // Each root multiplies the later work, so one that comes out even is taken now.
    if self is :plain(square) {
      root = square.rounded_sqrt().to_float()
      if root.is_finite() and Dyadic.of(root).times(Dyadic.of(root)).compare(square) == 0 {
        return Exact.of(root)
      }
    }

    :surd(Frozen.of(Surd { base: Exact.of(0.0), factor: Exact.of(1.0), radicand: self }))
  }

  fn length_minus_x(x: Exact, y: Exact) -> Exact { x.times(x).plus(y.times(y)).sqrt().minus(x) }

  fn sign(self) -> Int { sign_of(self) }

  fn ratio(self, divisor: Exact) -> F64 {
    rounded(self).rounded_quotient(rounded(divisor)).to_float()
  }
}

// Two operands, sorted by which of them has the outermost root.
type Pair =
  | both_plain(read Dyadic, read Dyadic)
  | same_root(read Surd, read Surd)
  | outer_root(read Surd, read Exact)

fn pair_up(first: Exact, second: Exact) -> Pair {
  match (first, second) {
    (:plain(a), :plain(b)) => :both_plain(a, b)
    (:surd(a), :plain(_)) => :outer_root(a.value, second)
    (:plain(_), :surd(b)) => :outer_root(b.value, first)
    (:surd(a), :surd(b)) => match order(a.radicand, b.radicand) {
      0 => :same_root(a.value, b.value)
      1 => :outer_root(a.value, second)
      else => :outer_root(b.value, first)
    }
  }
}

// Orders numbers by how they're written, so that each comes after the radicands within it.
fn order(first: Exact, second: Exact) -> Int {
  match (first, second) {
    (:plain(a), :plain(b)) => a.compare(b)
    (:plain(_), :surd(_)) => -1
    (:surd(_), :plain(_)) => 1
    (:surd(a), :surd(b)) => {
      by_radicand = order(a.radicand, b.radicand)
      if by_radicand != 0 { return by_radicand }
      by_base = order(a.base, b.base)
      if by_base != 0 { by_base } else { order(a.factor, b.factor) }
    }
  }
}

// Returns another number with the same root.
fn Surd.with_parts(self, take base: Exact, take factor: Exact) -> Exact {
  if factor is :plain(value) and value.sign() == 0 { return base }
  :surd(Frozen.of(Surd { base, factor, radicand: @radicand }))
}

// The difference of the squares of the two terms, which doesn't have the root.
fn Surd.norm(self) -> Exact {
  @base.times(@base).minus(@factor.times(@factor).times(@radicand))
}

// allow(may-not-terminate): Each level has one root fewer.
fn sign_of(number: Exact) -> Int {
  match number {
    :plain(value) => value.sign()
    :surd(surd) => {
      first = sign_of(surd.base)
      second = sign_of(surd.factor) * sign_of(surd.radicand)
      if first * second >= 0 { (first + second).sign() } else { first * sign_of(surd.norm()) }
    }
  }
}

// Terms of opposite signs are never added, so the answer is close however nearly they cancel.
// allow(may-not-terminate): Each level has one root fewer.
fn rounded(number: Exact) -> Dyadic {
  match number {
    :plain(value) => value
    :surd(surd) => {
      first = rounded(surd.base)
      second = rounded(surd.factor).times(rounded(surd.radicand).rounded_sqrt())
      if first.sign() * second.sign() >= 0 { return first.plus(second) }
      rounded(surd.norm()).rounded_quotient(first.plus(second.negated()))
    }
  }
}
