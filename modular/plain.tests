// Slow, obvious arithmetic for the tests to compare with. It uses none of the package's code.

// These run from the smallest prime to the largest that fits an Int.
pub const primes = [
  2, 3, 691, 65_537, 998_244_353, 1_000_000_007, 2_147_483_647, 4_294_967_311, 35_184_372_088_777,
  2_305_843_009_213_693_951, 9_223_372_036_854_775_783,
]

pub fn times(a: Int, b: Int, prime: Int) -> Int { Int(i128(a) * b % prime) }
pub fn plus(a: Int, b: Int, prime: Int) -> Int { Int((i128(a) + b) % prime) }
