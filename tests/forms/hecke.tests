import onepass { OutsideSpan, Stack, Undetermined }
import random
import /modular/plain
import /tests/helpers { delta, e4, large_prime, matrix_in, numbers_in, residues, series_list }

test "Δ and E4 are eigenforms" {
  var stack = Stack.new(large_prime)
  of_delta = stack.hecke(stack.series(delta), 4, 12)
  of_e4 = stack.hecke(stack.series(e4), 6, 4)
  expect stack.coefficients(of_delta) == residues([0, -1472, 35_328, -370_944])
  expect stack.coefficients(of_e4) == [252, 60_480, 544_320]
}

test "the cusp form of weight 2 and level 11 is an eigenform" {
  var stack = Stack.new(large_prime)
  image = stack.hecke(stack.series([0, 1, -2, -1, 2, 1, 2, -2, 0, -2, -2, 1]), 2, 2, level: 11)
  expect stack.coefficients(image) == residues([0, -2, 4, 2, -4, -2])
}

test "a divisor that shares a factor with the level is left out" {
  var stack = Stack.new(large_prime)
  f = stack.series([1, 2, 3, 4, 5])
  (at_one, at_two) = (stack.hecke(f, 2, 4), stack.hecke(f, 2, 4, level: 2))
  expect stack.coefficients(at_one) == [9, 3, 21] and stack.coefficients(at_two) == [1, 3, 5]
}

test "a Hecke operator is the plain one, and only T_1 gives the same object" (seed: u32) {
  var rng = random.new(seed)
  prime = plain.any_prime(edit rng)
  (index, weight, level) = (1 + rng.below(18), 2 + 2 * rng.below(6), 1 + rng.below(12))
  terms = List.filled_by(rng.below(400), _ => rng.below(prime))

  var stack = Stack.new(prime)
  series = stack.series(terms)
  height = stack.height
  image = stack.hecke(series, index, weight, level)
  expect stack.coefficients(image) == plain.hecke(terms, index, weight, level, prime)
  expect (image == series) == (index == 1)
  expect stack.height == height + if index == 1 { 0 } else { stack.size(image) + 2 }
}

test "the index, weight and level may be as large as they're allowed" {
  var stack = Stack.new(13)
  f = stack.series([1, 2, 3])

  // The divisors of 10^9 add up to 2,497,558,338, and the largest Int is coprime to them.
  sum = stack.hecke(f, 1_000_000_000, 2, Int.max_value())
  expect stack.coefficients(sum) == [2_497_558_338 % 13]

  // The largest weight is 6 modulo 12, so it gives fifth powers modulo 13. Their sum is
  // (1 + 2^5 + … + 2^45) (1 + 5^5 + … + 5^45), or 1.
  sum_of_powers = stack.hecke(f, 1_000_000_000, Int.max_value() - 1)
  doubled = stack.hecke(f, 2, Int.max_value() - 1)
  expect stack.coefficients(sum_of_powers) == [1]
  expect stack.coefficients(doubled) == [(1 + 32) % 13, 3]
}

test "T_2 acts on E4³ and Δ, but not on E4³ alone" {
  var stack = Stack.new(large_prime)
  cube = stack.power(stack.series(e4), 3)
  matrix = stack.hecke_matrix(stack.list([cube, stack.series(delta)]), 2, 12)
  expect matrix_in(stack, matrix) == [residues([2049, -1_296_000]), residues([0, -24])]

  alone = stack.list([cube])
  height = stack.height
  expect stack.hecke_matrix(alone, 2, 12) fails OutsideSpan { exponent: 1 }
  expect stack.height == height
}

test "an empty list has a new, empty Hecke matrix" {
  var stack = Stack.new(7)
  empty = stack.list([])
  matrix = stack.hecke_matrix(empty, each(1, 2), 12)
  expect stack.size(matrix) == 0 and matrix != empty
}

test "a matrix fails as its first failing row does, though a later row would fail sooner" {
  var stack = Stack.new(7)
  list = series_list(edit stack, [[1, 0, 0, 0, 0, 0, 1], [0, 1, 0, 0, 1, 0, 0]])
  expect stack.hecke_matrix(list, 2, 2, level: 2) fails OutsideSpan { exponent: 3 }
}

test "a longer series is cut before its image is taken" {
  var stack = Stack.new(7)
  list = series_list(edit stack, [[1, 0, 0], [0, 1, 3, 0, 5, 0, 6]])
  matrix = stack.hecke_matrix(list, 2, 4)
  expect matrix_in(stack, matrix) == [[2, 0], [0, 3]]
}

type Outcome = rows(List<List<Int>>) | undetermined | outside_span(Int)

fn outcome_of(work: fn() -> List<List<Int>> fails Undetermined | OutsideSpan) -> Outcome {
  :rows(work()) catch e {
    match e {
      Undetermined(_) => :undetermined
      OutsideSpan(failure) => :outside_span(failure.exponent)
    }
  }
}

test "a Hecke matrix is the coordinates of each image in turn" (seed: u32) {
  var rng = random.new(seed)
  prime = plain.any_prime(edit rng)
  (count, index, weight, level) =
    (rng.below(5), 1 + rng.below(6), 2 + 2 * rng.below(6), 1 + rng.below(6))

  // That's about the least precision that could do, so all three outcomes are common.
  size = max(0, index * (count - 1)) + rng.below(2 * index + 1)
  rows = List.filled_by(count, _ => List.filled_by(size + rng.below(4), _ => rng.below(prime)))
  precision = rows.map(row => row.size).min() else 0

  var stack = Stack.new(prime)
  list = series_list(edit stack, rows)
  expected = outcome_of(() => rows.map(row => {
    image = stack.series(plain.hecke(row[..precision], index, weight, level, prime))
    found = stack.coordinates(image, list)
    numbers_in(stack, found)
  }))

  height = stack.height
  outcome = outcome_of(() => {
    matrix = stack.hecke_matrix(list, index, weight, level)
    matrix_in(stack, matrix)
  })

  expect outcome == expected
  expect stack.height
    == height + if outcome is :rows(_) { 4 * count * count + 3 * count + 2 } else { 0 }
}
