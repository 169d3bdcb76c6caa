import random
import ./plain

fn Convolver.product(edit self, size: Size, a: [Int], b: [Int], largest: Int) -> List<Int> {
  var out = List.filled(size, -1)
  left = Operand { terms: a, largest, nonzero: a.size }
  @multiply(size, left, Operand { terms: b, largest, nonzero: b.size }, :lowest, edit out)
  out
}

test "it gives the plain cyclic product, from its start or its middle" (seed: u32) {
  var rng = random.new(seed)
  prime = plain.any_prime(edit rng)
  size = size_for(rng.below(2 * shared_size))
  a = List.filled_by(rng.below(size + 1), _ => rng.below(prime))
  b = if rng.below(2) == 0 { a } else { List.filled_by(rng.below(size + 1), _ => rng.below(prime)) }
  (start, skip) = if rng.below(2) == 0 { (Start.lowest, 0) } else { (Start.middle, size / 2) }

  var convolver = Convolver.new(try Field.modulo(prime))
  var out = List.filled(1 + rng.below(size - skip), -1)
  left = Operand { terms: a, largest: prime / 2, nonzero: a.size }
  right = Operand { terms: b, largest: prime / 2, nonzero: b.size }
  convolver.multiply(size, left, right, start, edit out)

  expect out.all(term => 0 <= term < prime)
  for at in [0, out.size - 1] + List.filled_by(8, _ => rng.below(out.size)) {
    exponent = skip + at
    wrapped = plain.product_term(a, b, exponent + size, prime)
    expect out[at] == plain.plus(plain.product_term(a, b, exponent, prime), wrapped, prime)
  }
}

test "the largest sums that each number of helpers is trusted with are exact, with either sign" {
  prime = 9_223_372_036_854_775_783
  count = each(1..=3)
  var limit = 1.0 / 2.01
  for helper in helpers[..count] { limit *= F64(helper.prime) }

  largest = (limit / F64(min_size)).sqrt().to_int_clamped(1, prime / 2) - 1
  expect helpers_for(F64(largest) * F64(largest) * F64(min_size)) == count

  var convolver = Convolver.new(try Field.modulo(prime))
  other = each(largest, prime - largest)
  (a, b) = (List.filled(min_size, largest), List.filled(min_size, other))
  expected = plain.times(plain.times(largest, other, prime), min_size, prime)
  expect convolver.product(min_size, a, b, largest) == List.filled(min_size, expected)
}

// Only a factor of about a million terms needs them all, so this overstates how many it has.
test "all four helpers can be joined" (seed: u32) {
  prime = 9_223_372_036_854_775_783
  var rng = random.new(seed), convolver = Convolver.new(try Field.modulo(prime))
  terms = List.filled_by(100, _ => rng.below(prime))
  operand = Operand { terms, largest: prime / 2, nonzero: 1 << 56 }
  var out = List.filled(200, -1)
  convolver.multiply(min_size, operand, operand, :lowest, edit out)
  expect out == List.filled_by(200, at => plain.product_term(terms, terms, at, prime))
}

test "the helpers fit the floats, and support a transform of 2^40 terms" {
  expect helpers.all(helper => supports(helper, 1 << 40))
}

test size_for {
  0      => 512
  513    => 768
  769    => 1024
  1024   => 1024
  98_304 => 98_304
  98_305 => 131_072
}
