import random
import ./plain

// One factor has few terms, so that the plain product is quick even for sizes that recurse.
test "it multiplies modulo x^size - 1" {
  prime = each(65_537, 2_113_929_217)
  var rng = random.new(1), transform = Transform.new(try Field.modulo(prime))
  for size in [128, tile_size, leaf_size, 4 * leaf_size] {
    var dense = List.filled_by(size, _ => u32(rng.below(prime))), sparse = List.filled(size, u32(0))
    var expected = List.filled(size, 0)
    for exponent in [0, 1, 2 + rng.below(size - 3), size - 1] {
      sparse[exponent] = u32(rng.below(prime))
      for at, term in dense {
        edit sum = expected[(at + exponent) % size]
        sum = plain.plus(sum, plain.times(term, sparse[exponent], prime), prime)
      }
    }

    transform.evaluate(edit dense)
    transform.evaluate(edit sparse)
    transform.multiply(edit dense, sparse)
    expect dense.map(term => Int(term)) == expected
  }
}
