import random
import ./plain

// One factor has few terms, so that the plain product is quick even for sizes that recurse.
test "it multiplies modulo x^size - 1" {
  prime = each(65_537, (1018 << 38) + 1)
  var rng = random.new(1), transform = Transform.new(try Field.modulo(prime))
  for size in [256, min_block_size, 192, 384, leaf_size, 3 * leaf_size, 4 * leaf_size] {
    dense = List.filled_by(size, _ => rng.below(prime))
    var sparse = List.filled(size, 0.0), expected = List.filled(size, 0)
    for exponent in [0, 1, 2 + rng.below(size - 3), size - 1] {
      factor = rng.below(prime)
      sparse[exponent] = F64(factor)
      scaled = plain.times(factor, block_count(size), prime)
      for at, term in dense {
        edit sum = expected[(at + exponent) % size]
        sum = plain.plus(sum, plain.times(term, scaled, prime), prime)
      }
    }

    var values = dense.map(term => F64(term))
    transform.prepare(size)
    transform.evaluate(edit sparse, 0)
    transform.multiply(edit values, sparse, 0)
    expect values.filter_map(value => value.to_int()).map(term => term.floor_mod(prime)) == expected
    expect values.all(value => value.abs() < 2.7 * F64(prime_limit))
  }
}
