import random
import ./plain

test "a small number is accepted exactly if nothing divides it" {
  for number in -3..3000 {
    is_prime = number >= 2 and every divisor in 2..number { number % divisor != 0 }
    expect (Field.modulo(number) is not none) == is_prime
  }
}

test "composites that fool weaker tests are refused" {
  number = each(561, 3_215_031_751, 341_550_071_728_321, 3_825_123_056_546_413_051, Int.max_value())
  expect Field.modulo(number) is none
}

test "it agrees with arithmetic on wide integers" (seed: u32) {
  var rng = random.new(seed)
  for prime in plain.primes {
    field = try Field.modulo(prime)
    residues = [0, 1, prime / 2, prime - 1, rng.below(prime), rng.below(prime)]
    for a in residues {
      expect if a != 0 { plain.times(a, field.inverse(a), prime) == 1 }
      for number in [Int.max_value(), Int.min_value(), -1] {
        expect field.times(field.scalar(a), number)
          == plain.times(a, number.floor_mod(prime), prime)
      }

      for b in residues {
        expect field.add(a, b) == plain.plus(a, b, prime)
        expect field.subtract(a, b) == plain.plus(a, prime - b, prime)
        expect field.multiply(a, b) == plain.times(a, b, prime)
        expect field.times(field.scalar(a), b) == plain.times(a, b, prime)
      }
    }
  }
}
