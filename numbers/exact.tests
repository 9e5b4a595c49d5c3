fn whole(n: Int) -> Exact { Exact.of(F64(n)) }

fn root(n: Int) -> Exact { whole(n).sqrt() }

test "a sum keeps what a float would round away" {
  huge = Exact.of(1e300)
  expect huge.plus(Exact.of(5e-324)).minus(huge).ratio(whole(1)) == 5e-324
}

test "equal numbers are equal however they're written" (a: u8, b: u8) {
  expect root(a).times(root(b)).minus(root(Int(a) * b)).sign() == 0

  nested = whole(Int(a) + b).plus(root(4 * Int(a) * b)).sqrt()
  expect root(a).plus(root(b)).minus(nested).sign() == 0
  expect root(a).plus(root(b)).plus(Exact.of(1e-200)).minus(nested).sign() == 1
  expect root(a).plus(root(b)).minus(Exact.of(1e-200)).minus(nested).sign() == -1
}

test "a formula with roots has the value that floats give it" (a: u8, b: u8, c: i8, d: i8) {
  number = root(a).plus(whole(b)).sqrt().times(whole(c)).plus(root(b).times(whole(d)))
  plain = (F64(a).sqrt() + F64(b)).sqrt() * F64(c) + F64(b).sqrt() * F64(d)
  expect number.ratio(whole(1)).is_near(plain, 1e-9)
  if plain.abs() > 1e-9 { expect F64(number.sign()) == plain.sign() }
}

test "terms that nearly cancel keep their digits" {
  expect Exact.length_minus_x(whole(1), Exact.of(0.5.powi(200))).ratio(whole(1)) == 0.5.powi(401)
}
