import onepass { Stack }
import random
import /modular/plain
import /tests/helpers { any_row, large_prime, numbers_in, residues }

// It also checks that the call leaves only its answer.
fn polynomial_of(rows: [List<Int>], prime: Int) -> List<Int> {
  var stack = Stack.new(prime)
  matrix = stack.list(rows.map(row => stack.list(row.map(value => stack.number(value)))))
  height = stack.height
  polynomial = stack.characteristic_polynomial(matrix)
  expect stack.height == height + 4 * (rows.size + 1) + 2
  numbers_in(stack, polynomial)
}

test "a polynomial has its constant term first" {
  expect polynomial_of([[2049, -1_296_000], [0, -24]], large_prime) == residues([-49_176, -2025, 1])
  expect polynomial_of([[1, 1, 0], [0, 1, 1], [1, 0, 0]], 2) == [1, 1, 0, 1]
  expect polynomial_of([], large_prime) == [1]
}

// The minor of xI - M on its last rows and these columns, expanded along its first row.
fn plain_minor(rows: [List<Int>], columns: [Int], prime: Int) -> List<Int> {
  if columns.is_empty() { return [1] }

  row = rows.size - columns.size
  var terms = List<List<Int>>()
  for column in columns {
    entry = [(prime - rows[row][column]) % prime, Int(row == column)]
    minor = plain_minor(rows, columns.filter(other => other != column), prime)
    terms.push(plain.polynomial_product(entry, minor, prime))
  }

  signs = List.filled_by(columns.size, at => if at % 2 == 0 { 1 } else { prime - 1 })
  plain.combination(terms, signs, columns.size + 1, prime)
}

test "a polynomial is the plain determinant" (seed: u32) {
  var rng = random.new(seed)
  (prime, size) = (plain.any_prime(edit rng), rng.below(6))
  rows = List.filled_by(size, _ => any_row(edit rng, size, prime))
  expect polynomial_of(rows, prime) == plain_minor(rows, List.filled_by(size, at => at), prime)
}

test "so is that of every 3 by 3 matrix modulo 2" {
  for bits in 0..512 {
    rows = List.filled_by(3, row => List.filled_by(3, column => (bits >> (3 * row + column)) & 1))
    expect polynomial_of(rows, 2) == plain_minor(rows, [0, 1, 2], 2)
  }
}

// With few eigenvalues and few entries above them, it takes many chains to span the space.
test "a disguised triangular matrix has its diagonal as roots" (seed: u32) {
  var rng = random.new(seed)
  (prime, size) = (plain.any_prime(edit rng), 2 + rng.below(20))
  var rows = List.filled(size, List.filled(size, 0)), expected: List<Int> = [1]
  for at in 0..size {
    rows[at][at] = rng.below(3) % prime
    if at > 0 and rng.below(2) == 0 { rows[rng.below(at)][at] = rng.below(prime) }
    expected = plain.polynomial_product(expected, [(prime - rows[at][at]) % prime, 1], prime)
  }

  for _ in 0..3 * size {
    (to, from, factor) = (rng.below(size), rng.below(size), rng.below(prime))
    if to == from { continue }
    rows[to] = plain.combination([rows[to], rows[from]], [1, factor], size, prime)
    for edit row in rows {
      row[from] = plain.plus(row[from], plain.times(row[to], prime - factor, prime), prime)
    }
  }

  expect polynomial_of(rows, prime) == expected
}
