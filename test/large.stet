// Checks the built package at full size, against answers that don't come from it.

import onepass { Ref, Stack }
import random

const primes = [
  691, 65_537, 998_244_353, 1_000_000_007, 2_305_843_009_213_693_951, 9_223_372_036_854_775_783,
]

// These have the roots for a transform of their own. The first two only have enough for short ones,
// the third is also a helper, and the last two are on either side of what the floats can hold.
const primes_with_roots = [257, 12_289, (1018 << 38) + 1, 281_474_976_317_441, 281_474_978_414_593]

fn times(a: Int, b: Int, prime: Int) -> Int { Int(i128(a) * b % prime) }
fn plus(a: Int, b: Int, prime: Int) -> Int { Int((i128(a) + b) % prime) }

// Each term's value when q is the point.
fn terms_at(coefficients: [Int], point: Int, prime: Int) -> List<Int> {
  var terms = List<Int>(), power = 1
  for coefficient in coefficients {
    terms.push(times(coefficient, power, prime))
    power = times(power, point, prime)
  }

  terms
}

// A transform counts a residue as the integer nearest to zero, so its largest sums come from terms
// near half of the prime.
type Terms = uniform | near_prime | near_half

fn any_term(edit rng: random.Rng, prime: Int, terms: Terms) -> Int {
  match terms {
    :uniform => rng.below(prime)
    :near_prime => prime - 1 - rng.below(2)
    :near_half => prime / 2 - rng.below(2)
  }
}

// A truncated product's value at a point takes linear time, and depends on every coefficient.
fn is_product(stack: Stack, left: Ref, right: Ref, product: Ref, point: Int) -> Bool {
  (prime, precision) = (stack.prime(), stack.size(left))
  a = terms_at(stack.coefficients(left), point, prime)
  b = terms_at(stack.coefficients(right), point, prime)
  var actual = 0, expected = 0, b_so_far = 0
  for exponent, term in terms_at(stack.coefficients(product), point, prime) {
    actual = plus(actual, term, prime)
    b_so_far = plus(b_so_far, b[exponent], prime)
    expected = plus(expected, times(a[precision - 1 - exponent], b_so_far, prime), prime)
  }

  are_residues = [left, right, product].all(series => {
    stack.coefficients(series).all(term => 0 <= term < prime)
  })

  stack.size(right) == precision
    and stack.size(product) == precision
    and actual == expected
    and are_residues
}

fn check_product(prime: Int, precision: Size, left_terms: Terms, right_terms: Terms) {
  var stack = Stack.new(prime), rng = random.new(1)
  left = stack.series_by(precision, _ => any_term(edit rng, prime, left_terms))
  right = stack.series_by(precision, _ => any_term(edit rng, prime, right_terms))
  product = stack.multiply(left, right)
  if not is_product(stack, left, right, product, 2 + rng.below(prime - 2)) {
    panic("a long product is wrong")
  }
}

// Newton's method takes products of every size on the way up, all with one stack's tables.
fn check_quotient(prime: Int, precision: Size, terms: Terms) {
  var stack = Stack.new(prime), rng = random.new(1)
  dividend = stack.series_by(precision, _ => any_term(edit rng, prime, terms))
  divisor =
    stack.series_by(precision, at => if at == 0 { 2 } else { any_term(edit rng, prime, terms) })
  quotient = stack.divide(dividend, divisor)
  if not is_product(stack, divisor, quotient, dividend, 2 + rng.below(prime - 2)) {
    panic("a long quotient is wrong")
  }

  canceled =
    stack.cancel_and_divide(stack.shift(dividend, 8), stack.shift(divisor, 5), precision + 3)
  if stack.coefficients(canceled) != [0, 0, 0] + stack.coefficients(quotient) {
    panic("canceling changed a long quotient")
  }
}

// Euler's series ∏ (1 - q^n), by the pentagonal number theorem.
fn euler_terms(precision: Size) -> List<Int> {
  var terms = List.filled(precision, 0)
  for k in -precision..precision {
    if edit terms.get(k * (3 * k - 1) / 2) is some(term) {
      term = if k % 2 == 0 { 1 } else { -1 }
    }
  }

  terms
}

// τ(n) is σ11(n) modulo 691.
fn check_tau(precision: Size) {
  var stack = Stack.new(691), sigma = List.filled(precision, 0)
  delta = stack.shift(stack.power(stack.series(euler_terms(precision - 1)), 24), 1)
  for divisor in 1..precision {
    var power = 1
    for _ in 0..11 { power = power * divisor % 691 }
    for multiple in 1..=(precision - 1) / divisor { sigma[multiple * divisor] += power }
  }

  if stack.coefficients(delta) != sigma.map(sum => sum % 691) { panic("a long power is wrong") }
}

// The number of partitions of 11n + 6 is a multiple of 11.
fn check_partitions(precision: Size) {
  var stack = Stack.new(11)
  inverse = stack.inverse(stack.series(euler_terms(precision)))
  counts = stack.coefficients(inverse)
  if counts[200] != 3_972_999_029_388 % 11 { panic("a long inverse starts wrongly") }
  for n in 6..precision by 11 {
    if counts[n] != 0 { panic("a long inverse is wrong") }
  }
}

fn check_chain(length: Size) {
  var stack = Stack.new(1_000_000_007)
  start = stack.mark()
  var kept = [stack.list([])]
  for step in 0..length {
    _ = stack.list(kept)
    kept[0] = stack.list([stack.number(step), kept[0]])
    _ = stack.collect_if_due(start, edit kept)
  }

  var chain = stack.finish(start, kept[0])
  if stack.height != 2 + 7 * length { panic("a long chain kept some debris") }
  for step in reverse 0..length {
    if stack.value(stack.item(chain, 0)) != step { panic("a long chain lost a number") }
    chain = stack.item(chain, 1)
  }
}

fn main() {
  for prime in primes {
    check_product(prime, 1_000_000, :uniform, :near_prime)
    for precision in [50_000, 1_000_000] {
      check_product(prime, precision, :uniform, :uniform)
      check_product(prime, precision, :near_half, :near_half)
    }
  }

  for prime in primes.list() + primes_with_roots.list() {
    for precision in [1025, 24_576, 70_001] {
      check_product(prime, precision, :near_half, :near_half)
      check_quotient(prime, precision, :uniform)
      check_quotient(prime, precision, :near_half)
    }
  }

  check_tau(1_000_000)
  check_partitions(1_000_000)
  check_chain(3_000_000)
}
