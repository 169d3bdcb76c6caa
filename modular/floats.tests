import random

// The largest prime that fits, the least of the helpers, and some that a field's own transform
// uses.
const primes = [281_474_976_710_597, (987 << 38) + 1, 998_244_353, 257]

fn residue(number: F64, prime: Int) -> Int {
  (number.to_int() else panic("it fits an Int")).floor_mod(prime)
}

test "a product is exact and small, up to the largest size allowed" (seed: u32) {
  var rng = random.new(seed)
  for prime in primes {
    modulus = Modulus.new(prime)
    for value in [prime / 2, -(prime / 2), rng.below(prime / 2)] {
      for number in [(1 << 52) - 1 - rng.below(1000), -rng.below(1 << 52), rng.below(prime)] {
        product = modulus.times(modulus.factor(F64(value)), F64(number))
        expect (i128(value) * number - residue(product, prime)) % prime == 0
        expect product.abs() <= F64(prime) * (0.5 + F64(number.abs()) / F64(32 * prime_limit))
        expect residue(modulus.reduce(F64(number)), prime) == number.floor_mod(prime)
      }
    }
  }
}

test "a sum of six of the largest products is exact" (seed: u32) {
  var rng = random.new(seed)
  for prime in primes {
    sign = 2 * rng.below(2) - 1
    var high = [sum_offset; lanes], low = [0.0; lanes], expected: i128 = 0
    for _ in 0..6 {
      (a, b) = (sign * (prime * 13 / 25 - rng.below(100)), prime - rng.below(100))
      add_products(edit high, edit low, [F64(a); lanes], [F64(b); lanes])
      expected += i128(a) * b
    }

    expect (expected - residue(Modulus.new(prime).total(high[0], low[0]), prime)) % prime == 0
  }
}
