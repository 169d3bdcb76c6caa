import random
import ./plain

// Both factors are padded with zeros to the count.
fn Multiplier.expect_plain_product(edit self, a: [Int], b: [Int], count: Size) {
  var out = List.filled(count, -1)
  zeros = List.filled(count, 0)
  @multiply(a.list() + zeros, b.list() + zeros, edit out)
  expect out == List.filled_by(count, at => plain.product_term(a, b, at, @field.prime))
}

// Its terms may be scarce, or near to zero, since those take other methods.
fn any_terms(edit rng: random.Rng, prime: Int) -> List<Int> {
  spread = if rng.below(2) == 0 { prime } else { 1 + (prime >> (1 + rng.below(63))) }
  rarity = if rng.below(2) == 0 { 1 } else { 1 + rng.below(50) }
  List.filled_by(rng.below(1 << rng.below(10)), _ => {
    if rng.below(rarity) == 0 { (rng.below(spread) - spread / 2).floor_mod(prime) } else { 0 }
  })
}

test "factors of any shape give the plain product" (seed: u32) {
  var rng = random.new(seed)
  prime = plain.any_prime(edit rng)
  var multiplier = Multiplier.new(try Field.modulo(prime))
  for _ in 0..4 {
    (a, b) = (any_terms(edit rng, prime), any_terms(edit rng, prime))
    multiplier.expect_plain_product(a, b, rng.below(2 + a.size + b.size))
    multiplier.expect_plain_product(a, a, a.size)
  }
}

// A transform treats prime - 1 as -1, so for that the largest is half of the prime.
test "the largest coefficients are exact, on either side of each method's sizes" {
  prime = each(plain.primes)
  largest = each(prime - 1, prime / 2)
  var multiplier = Multiplier.new(try Field.modulo(prime))
  for size in [65, 0, 1, 32, 33, 63, 64, 128, 129, 256, 257, 273, 274] {
    terms = List.filled(size, largest)
    multiplier.expect_plain_product(terms, terms, size)
    if size <= 65 { multiplier.expect_plain_product(terms, terms, 2 * size + 1) }
  }
}

// Each prime is the largest of its width, so its sums come closest to what a method allows for.
test "a prime of every width is exact" {
  var number = Int.max_value() >> each(0..62)
  while Field.modulo(number) is none { number -= 1 }
  var multiplier = Multiplier.new(try Field.modulo(number))
  for largest in [number - 1, number / 2] {
    square = plain.times(largest, largest, number)
    for size in [32, 63, 127, 128, 511] {
      terms = List.filled(size, largest)
      var out = List.filled(size, -1)
      multiplier.multiply(terms, terms, edit out)
      expect out == List.filled_by(size, at => plain.times(square, at + 1, number))
    }
  }
}

test "a short product of any length is the plain one" (seed: u32) {
  var rng = random.new(seed)
  prime = plain.any_prime(edit rng)
  var multiplier = Multiplier.new(try Field.modulo(prime))
  for size in 0..=short.max_terms + 9 {
    (a, b) =
      (List.filled_by(size, _ => rng.below(prime)), List.filled_by(size, _ => rng.below(prime)))
    multiplier.expect_plain_product(a, b, size)
  }
}

test "a long product with a sparse factor is the plain one" {
  (prime, size) = each((2, 17_000), (691, 140_000), (9_223_372_036_854_775_783, 17_000))
  var rng = random.new(1), sparse_factor = List.filled(size, 0)
  sparse_factor[0] = each(0, 1, prime - 1)
  for exponent in [1, 1023, 1024, 5000, size - 1] { sparse_factor[exponent] = rng.below(prime) }
  (sparse_factor[64], sparse_factor[4250]) = (1, prime - 1)

  dense = List.filled_by(size, _ => rng.below(prime))
  var expected = List.filled(dense.size, 0), out = List.filled(dense.size, -1)
  for exponent, factor in sparse_factor {
    if factor == 0 { continue }
    for at in exponent..dense.size {
      expected[at] =
        plain.plus(expected[at], plain.times(factor, dense[at - exponent], prime), prime)
    }
  }

  var multiplier = Multiplier.new(try Field.modulo(prime))
  multiplier.multiply(sparse_factor, dense, edit out)
  expect out == expected
}

test "a series times its inverse is 1" (seed: u32) {
  var rng = random.new(seed)
  prime = plain.any_prime(edit rng)
  var terms = [1 + rng.below(prime - 1)] + any_terms(edit rng, prime)
  terms.grow_by(rng.below(600), 0)

  var multiplier = Multiplier.new(try Field.modulo(prime)), inverse = List.filled(terms.size, -1)
  multiplier.invert(terms, edit inverse)
  for at in 0..terms.size {
    expect plain.product_term(terms, inverse, at, prime) == Int(at == 0)
  }
}
