// What the tests of forms share. The plain versions follow the definitions, and use none of the
// package's code.

import onepass { Ref, Stack }
import ../modular/plain

pub const large_prime = 1_000_000_007

pub const e4 = [
  1, 240, 2160, 6720, 17_520, 30_240, 60_480, 82_560, 140_400, 181_680, 272_160, 319_680, 490_560,
]

pub const delta = [
  0, 1, -24, 252, -1472, 4830, -6048, -16_744, 84_480, -113_643, -115_920, 534_612, -370_944,
]

pub fn residues(numbers: [Int], prime: Int = large_prime) -> List<Int> {
  numbers.map(number => number.floor_mod(prime))
}

pub fn plain_hecke(terms: [Int], index: Int, weight: Int, level: Int, prime: Int) -> List<Int> {
  List.filled_by(terms.size.ceil_div(index), m => {
    var sum = 0
    for d in 1..=index {
      if m % d != 0 or index % d != 0 or d.gcd(level) != 1 { continue }
      var term = terms[m * index / (d * d)]
      for _ in 1..weight { term = plain.times(term, d, prime) }
      sum = plain.plus(sum, term, prime)
    }

    sum
  })
}
