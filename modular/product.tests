import random
import ./plain

fn Multiplier.expect_plain_product(edit self, a: [Int], b: [Int], skip: Size, count: Size) {
  var out = List.filled(count, -1)
  @multiply(a, b, skip, edit out)
  expect out == List.filled_by(count, at => plain.product_term(a, b, skip + at, @field.prime))
}

const methods = [
  Thresholds {},
  Thresholds { direct_terms: 1000 },
  Thresholds { direct_terms: 0 },
  Thresholds { direct_terms: 0, transform_size: tile_size },
]

test "each method gives any stretch of the plain product" (seed: u32) {
  var rng = random.new(seed)
  prime = plain.primes[rng.below(plain.primes.size)]
  for thresholds in methods {
    var multiplier = Multiplier.new(try Field.modulo(prime), thresholds)
    a = List.filled_by(rng.below(100), _ => rng.below(prime))
    b = List.filled_by(rng.below(100), _ => rng.below(prime))
    multiplier.expect_plain_product(a, b, rng.below(100), rng.below(120))
    multiplier.expect_plain_product(a, a, 0, a.size)
  }
}

test "the largest coefficients are exact, on either side of a transform's size" {
  prime = each(plain.primes)
  var multiplier = Multiplier.new(try Field.modulo(prime), each(methods))
  for size in [65, 0, 1, 32, 33, 63, 64] {
    terms = List.filled(size, prime - 1)
    multiplier.expect_plain_product(terms, terms, 0, 2 * size + 1)
  }
}

// Each prime is the largest of its width, so its sums come closest to what the plan allows for.
test "enough helpers are used for a prime of every width" {
  var number = Int.max_value() >> each(0..62)
  while Field.modulo(number) is none { number -= 1 }
  var multiplier = Multiplier.new(try Field.modulo(number), Thresholds { direct_terms: 0 })
  for size in [63, 127] {
    terms = List.filled(size, number - 1)
    multiplier.expect_plain_product(terms, terms, size - 1, 1)
  }
}

test "the helpers rise, support the largest transform, and settle the bits that they should" {
  largest = Thresholds {}.transform_size
  expect helper_primes.is_sorted() and helpers.all(helper => supports(helper, largest))
  expect helper_bits[4] >= 2 * 63 + largest.bit_width()

  var product = 1.0
  for at, prime in helper_primes {
    product *= F64(prime)
    expect product > F64(2).powi(helper_bits[at])
  }
}
