// Slow, obvious arithmetic for the tests to compare with. It uses none of the package's code.

// These run from the smallest prime to the largest that fits an Int.
pub const primes = [
  2, 3, 691, 65_537, 998_244_353, 1_000_000_007, 2_147_483_647, 4_294_967_311, 35_184_372_088_777,
  2_305_843_009_213_693_951, 9_223_372_036_854_775_783,
]

pub fn times(a: Int, b: Int, prime: Int) -> Int { Int(i128(a) * b % prime) }
pub fn plus(a: Int, b: Int, prime: Int) -> Int { Int((i128(a) + b) % prime) }

// The coefficient of x^exponent in the product of two polynomials.
pub fn product_term(a: [Int], b: [Int], exponent: Int, prime: Int) -> Int {
  var sum = 0
  for index, term in a {
    if b.get(exponent - index) is some(other) { sum = plus(sum, times(term, other, prime), prime) }
  }

  sum
}
