import random
import ./exact { Exact }

type Operation = add | subtract | multiply | diagonal | excess

fn apply<N: Real>(operation: Operation, a: N, b: N) -> N {
  match operation {
    :add => a.plus(b)
    :subtract => a.minus(b)
    :multiply => a.times(b)
    :diagonal => a.times(a).plus(b.times(b)).sqrt()
    :excess => N.length_minus_x(a, b)
  }
}

test "an estimate is within its bound of the exact number, or gives up" (seed: u32) {
  var rng = random.new(seed)
  for scale in [1.0, 1e-160, 1e150] {
    // The first two nearly cancel.
    x = rng.float() * scale
    inputs = [x, x.nextafter(0.0), x * 1e-17, -rng.float() * scale]
    var estimates = inputs.map(input => Estimate.of(input))
    var exacts = inputs.map(input => Exact.of(input))

    for _ in 0..4 {
      operation = Operation.all[rng.below(Operation.all.size)]
      (a, b) = (exacts.size - 1 - rng.below(2), rng.below(exacts.size))
      estimate = apply(operation, estimates[a], estimates[b])
      exact = apply(operation, exacts[a], exacts[b])
      estimates.push(estimate)
      exacts.push(exact)

      if estimate.error.is_finite() {
        miss = exact.minus(Exact.of(estimate.high)).minus(Exact.of(estimate.low))
        expect miss.ratio(Exact.of(1.0)).abs() <= 1.001 * estimate.error
      }

      sign = estimate.sign() catch _ { continue }
      expect sign == exact.sign()
    }
  }
}

test "a tie among whole numbers is settled" {
  two = Estimate.length_minus_x(Estimate.of(3.0), Estimate.of(4.0))
  expect two.minus(Estimate.of(2.0)).sign() == 0
}

test "a tie that rounding hides isn't guessed" {
  root = Estimate.of(2.0).sqrt()
  nothing = root.times(root).minus(Estimate.of(2.0))
  expect nothing.sign() fails Undecided {}
  expect nothing.ratio(root) fails Undecided {}
  expect nothing.plus(Estimate.of(1e-29)).sign() == 1
}

test "an estimate gives no answer that its error could change" {
  // The test above allows the true error to be a little over the bound.
  near_zero = Estimate { high: each(1.001, -1.001), low: 0.0, error: 1.0 }
  expect near_zero.sign() fails Undecided {}

  (one, rough) = (Estimate.of(1.0), Estimate { high: 1.0, low: 0.0, error: 2.0 * F64.epsilon() })
  expect rough.ratio(one) fails Undecided {}
  expect one.ratio(rough) fails Undecided {}
}

test "an underflow isn't taken for zero, and an overflow decides nothing" {
  number = Estimate.of(each(1e-200, 1e200))
  expect number.times(number).sign() fails Undecided {}
}
