// What the tests of forms share. The plain versions follow the definitions, and use none of the
// package's code.

import onepass { Ref, Stack }
import random
import ../modular/plain

pub const large_prime = 1_000_000_007

pub const e4 = [
  1, 240, 2160, 6720, 17_520, 30_240, 60_480, 82_560, 140_400, 181_680, 272_160, 319_680, 490_560,
]

pub const e6 = [
  1, -504, -16_632, -122_976, -532_728, -1_575_504, -4_058_208, -8_471_232, -17_047_800,
  -29_883_672, -51_991_632, -81_170_208, -129_985_632,
]

pub const delta = [
  0, 1, -24, 252, -1472, 4830, -6048, -16_744, 84_480, -113_643, -115_920, 534_612, -370_944,
]

pub fn residues(numbers: [Int], prime: Int = large_prime) -> List<Int> {
  numbers.map(number => number.floor_mod(prime))
}

pub fn series_list(edit stack: Stack, rows: [List<Int>]) -> Ref {
  stack.list(rows.map(row => stack.series(row)))
}

pub fn items(stack: Stack, list: Ref) -> List<Ref> {
  List.filled_by(stack.size(list), index => stack.item(list, index))
}

pub fn series_in(stack: Stack, list: Ref) -> List<List<Int>> {
  items(stack, list).map(series => copy stack.coefficients(series))
}

pub fn numbers_in(stack: Stack, list: Ref) -> List<Int> {
  items(stack, list).map(number => stack.value(number))
}

pub fn matrix_in(stack: Stack, matrix: Ref) -> List<List<Int>> {
  items(stack, matrix).map(row => numbers_in(stack, row))
}

// Zeros and ones are common, so that rows often start late, or are already in echelon form.
pub fn any_row(edit rng: random.Rng, size: Size, prime: Int) -> List<Int> {
  zeros = if rng.below(2) == 0 { 0 } else { rng.below(size + 1) }
  List.filled_by(size, at => {
    if at < zeros { 0 } else { [0, 1, prime - 1, rng.below(prime)][rng.below(4)] }
  })
}

pub fn plain_combination(rows: [List<Int>], factors: [Int], size: Size, prime: Int) -> List<Int> {
  List.filled_by(size, at => {
    var sum = 0
    for index, row in rows {
      sum = plain.plus(sum, plain.times(factors[index], row[at], prime), prime)
    }

    sum
  })
}

// By Euclid's algorithm.
fn plain_inverse(residue: Int, prime: Int) -> Int {
  var a = i128(residue), b = i128(prime), x = i128(1), y = i128(0)
  while b != 0 { (a, b, x, y) = (b, a % b, y, x - a / b * y) }
  Int((x + prime) % prime)
}

// Gauss-Jordan elimination, a column at a time.
pub fn plain_echelon_form(given: [List<Int>], size: Size, prime: Int) -> List<List<Int>> {
  var rows = given.map(row => copy row[..size]), rank = 0
  for column in 0..size {
    found = rows[rank..].find_where(row => row[column] != 0) else continue
    rows.swap(rank, rank + found)
    inverse = plain_inverse(rows[rank][column], prime)
    rows[rank] = rows[rank].map(term => plain.times(term, inverse, prime))
    for other in 0..rows.size {
      if other == rank { continue }
      factors = [1, prime - rows[other][column]]
      rows[other] = plain_combination([rows[other], rows[rank]], factors, size, prime)
    }

    rank += 1
  }

  copy rows[..rank]
}

pub fn plain_hecke(terms: [Int], index: Int, weight: Int, level: Int, prime: Int) -> List<Int> {
  List.filled_by(terms.size.ceil_div(index), m => {
    var sum = 0
    for d in 1..=index {
      if m % d != 0 or index % d != 0 or d.gcd(level) != 1 { continue }
      var term = terms[m * index / (d * d)]
      for _ in 1..weight { term = plain.times(term, d, prime) }
      sum = plain.plus(sum, term, prime)
    }

    sum
  })
}
