import onepass { Stack }
import random
import ../modular/plain
import ./forms { delta, e4, large_prime, plain_hecke, residues }

test "Δ and E4 are eigenforms" {
  var stack = Stack.new(large_prime)
  of_delta = stack.hecke(stack.series(delta), 4, 12)
  of_e4 = stack.hecke(stack.series(e4), 6, 4)
  expect stack.coefficients(of_delta) == residues([0, -1472, 35_328, -370_944])
  expect stack.coefficients(of_e4) == [252, 60_480, 544_320]
}

test "a divisor that shares a factor with the level is left out" {
  var stack = Stack.new(large_prime)
  f = stack.series([1, 2, 3, 4, 5])
  (at_one, at_two) = (stack.hecke(f, 2, 3), stack.hecke(f, 2, 3, level: 2))
  expect stack.coefficients(at_one) == [5, 3, 13] and stack.coefficients(at_two) == [1, 3, 5]
}

test "a Hecke operator is the plain one, and only T_1 gives the same object" (seed: u32) {
  var rng = random.new(seed)
  prime = plain.primes[rng.below(plain.primes.size)]
  (index, weight, level) = (1 + rng.below(18), 1 + rng.below(6), 1 + rng.below(12))
  terms = List.filled_by(rng.below(400), _ => rng.below(prime))

  var stack = Stack.new(prime)
  series = stack.series(terms)
  height = stack.height
  image = stack.hecke(series, index, weight, level)
  expect stack.coefficients(image) == plain_hecke(terms, index, weight, level, prime)
  expect (image == series) == (index == 1)
  expect stack.height == height + if index == 1 { 0 } else { stack.size(image) + 2 }
}

test "the index, weight and level may be as large as they're allowed" {
  var stack = Stack.new(11)
  f = stack.series([1, 2, 3])

  // 10^9 has 100 divisors. The largest Int is coprime to them, and is 7 modulo 10, so as a weight
  // it gives sixth powers modulo 11. Their sum is (1 + 2^6 + … + 2^54) (1 + 5^6 + … + 5^54), or 0.
  counted = stack.hecke(f, 1_000_000_000, 1, Int.max_value())
  summed = stack.hecke(f, 1_000_000_000, Int.max_value())
  doubled = stack.hecke(f, 2, Int.max_value())
  expect stack.coefficients(counted) == [100 % 11] and stack.coefficients(summed) == [0]
  expect stack.coefficients(doubled) == [(1 + 64) % 11, 3]
}
