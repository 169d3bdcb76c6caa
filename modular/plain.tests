// Slow, obvious arithmetic for the tests to compare with. It uses none of the package's code.

import random

// These run from the smallest prime to the largest that fits an Int.
pub const primes = [
  2, 3, 691, 65_537, 998_244_353, 1_000_000_007, 2_147_483_647, 4_294_967_311, 35_184_372_088_777,
  2_305_843_009_213_693_951, 9_223_372_036_854_775_783,
]

pub fn any_prime(edit rng: random.Rng) -> Int { primes[rng.below(primes.size)] }

pub fn times(a: Int, b: Int, prime: Int) -> Int { Int(i128(a) * b % prime) }
pub fn plus(a: Int, b: Int, prime: Int) -> Int { Int((i128(a) + b) % prime) }

// The coefficient of x^exponent in the product of two polynomials.
pub fn product_term(a: [Int], b: [Int], exponent: Int, prime: Int) -> Int {
  var sum = 0
  for index, term in a {
    if b.get(exponent - index) is some(other) { sum = plus(sum, times(term, other, prime), prime) }
  }

  sum
}

// All the terms of the product.
pub fn polynomial_product(a: [Int], b: [Int], prime: Int) -> List<Int> {
  List.filled_by(a.size + b.size - 1, exponent => product_term(a, b, exponent, prime))
}

// The product to the lower of the two precisions.
pub fn series_product(a: [Int], b: [Int], prime: Int) -> List<Int> {
  List.filled_by(min(a.size, b.size), exponent => product_term(a, b, exponent, prime))
}

pub fn combination(rows: [List<Int>], factors: [Int], size: Size, prime: Int) -> List<Int> {
  List.filled_by(size, at => {
    var sum = 0
    for index, row in rows {
      sum = plus(sum, times(factors[index], row[at], prime), prime)
    }

    sum
  })
}

// By Euclid's algorithm.
fn inverse_of(residue: Int, prime: Int) -> Int {
  var a = i128(residue), b = i128(prime), x = i128(1), y = i128(0)
  while b != 0 { (a, b, x, y) = (b, a % b, y, x - a / b * y) }
  Int((x + prime) % prime)
}

// Gauss-Jordan elimination, a column at a time.
pub fn echelon_form(given: [List<Int>], size: Size, prime: Int) -> List<List<Int>> {
  var rows = given.map(row => copy row[..size]), rank = 0
  for column in 0..size {
    found = rows[rank..].find_where(row => row[column] != 0) else continue
    rows.swap(rank, rank + found)
    inverse = inverse_of(rows[rank][column], prime)
    rows[rank] = rows[rank].map(term => times(term, inverse, prime))
    for other in 0..rows.size {
      if other == rank { continue }
      factors = [1, prime - rows[other][column]]
      rows[other] = combination([rows[other], rows[rank]], factors, size, prime)
    }

    rank += 1
  }

  copy rows[..rank]
}

pub fn hecke(terms: [Int], index: Int, weight: Int, level: Int, prime: Int) -> List<Int> {
  List.filled_by(terms.size.ceil_div(index), m => {
    var sum = 0
    for d in 1..=index {
      if m % d != 0 or index % d != 0 or d.gcd(level) != 1 { continue }
      var term = terms[m * index / (d * d)]
      for _ in 1..weight { term = times(term, d, prime) }
      sum = plus(sum, term, prime)
    }

    sum
  })
}
