import onepass { Policy, Stack, Undetermined }
import /modular/plain
import /tests/helpers { delta, e4, e6, large_prime, matrix_in, numbers_in, residues, series_in }

// It also checks that the call leaves only its answer.
fn basis_of(
  weight: Int,
  precision: Size,
  cusp_only: Bool = false,
  prime: Int = large_prime,
) -> List<List<Int>> {
  var stack = Stack.new(prime)
  basis = stack.basis(weight, precision, cusp_only)
  expect stack.height == stack.size(basis) * (precision + 3) + 2
  series_in(stack, basis)
}

test "the job from a basis to a polynomial" {
  var stack = Stack.new(large_prime)
  forms = stack.basis(24, 5, cusp_only: true)
  expect series_in(stack, forms) == [[0, 1, 0, 195_660, 12_080_128], residues([0, 0, 1, -48, 1080])]

  height = stack.height
  matrix = stack.hecke_matrix(forms, 2, 24)
  expect matrix_in(stack, matrix) == [[0, 20_468_736], [1, 1080]] and stack.height == height + 24

  polynomial = stack.characteristic_polynomial(matrix)
  expect numbers_in(stack, polynomial) == residues([-20_468_736, -1080, 1])
}

test "a routine can keep a matrix and its polynomial, and free the basis" {
  var stack = Stack.new(large_prime)
  start = stack.mark()
  forms = stack.basis(24, 5, cusp_only: true)
  matrix = stack.hecke_matrix(forms, 2, 24)
  var results = [matrix, stack.characteristic_polynomial(matrix)]
  stack.finish_all(start, edit results)
  expect stack.height == 38 and not stack.has(forms)
  expect matrix_in(stack, results[0]) == [[0, 20_468_736], [1, 1080]]
  expect numbers_in(stack, results[1]) == residues([-20_468_736, -1080, 1])
}

test "a Hecke matrix needs a precision of n (dimension - 1) + 1" {
  (weight, dimension) = each((12, 2), (24, 3), (62, 5))
  (index, cusp_only) = (each(2, 3, 6), each(false, true))
  var stack = Stack.new(large_prime)
  enough = stack.basis(weight, index * (dimension - 1) + 1, cusp_only)
  too_few = stack.basis(weight, index * (dimension - 1), cusp_only)
  _ = stack.hecke_matrix(enough, index, weight)

  height = stack.height
  expect stack.hecke_matrix(too_few, index, weight) fails Undetermined {}
  expect stack.height == height
}

test "the smallest weights have their known forms" {
  expect basis_of(12, 3) == [[1, 0, 196_560], residues([0, 1, -24])]
  expect basis_of(14, 3) == [residues([1, -24, -196_632])]
  expect basis_of(14, 3, cusp_only: true).is_empty()
  expect basis_of(0, 3) == [[1, 0, 0]]
}

test "an odd or negative weight, or 2, has no forms" {
  weight = each(2, 7, 13, -4, -12, Int.min_value(), Int.max_value())
  expect basis_of(weight, each(0, 3), each(false, true)).is_empty()
}

test "a precision below the whole space's dimension is refused, and nothing changes" {
  (weight, precision) = each((24, 2), (14, 0), (0, 0), (Int.max_value() - 1, 1_000_000))
  var stack = Stack.new(large_prime)
  expect stack.basis(weight, precision, each(false, true)) fails Undetermined {}
  expect stack.peak_height == 0
}

test "Δ is right modulo 2 and 3" {
  expect basis_of(12, 10, cusp_only: true, prime: 2) == [[0, 1, 0, 0, 0, 0, 0, 0, 0, 1]]
  expect basis_of(12, 10, cusp_only: true, prime: 3) == [[0, 1, 0, 0, 1, 0, 0, 2, 0, 0]]
}

// The products of E4, E6 and Δ span the forms with integer coefficients.
fn plain_basis(weight: Int, precision: Size, prime: Int) -> List<List<Int>> {
  var products = List.filled(weight + 1, List<List<Int>>())
  products[0] = [List.filled_by(precision, at => Int(at == 0))]
  for total in 1..=weight {
    var rows = List<List<Int>>()
    for (step, terms) in [(4, e4), (6, e6), (12, delta)] {
      if step > total { continue }
      factor = residues(terms, prime)
      for form in products[total - step] {
        rows.push(List.filled_by(precision, at => plain.product_term(form, factor, at, prime)))
      }
    }

    products[total] = plain.echelon_form(rows, precision, prime)
  }

  products[weight]
}

test "a basis is the echelon form of all the products of E4, E6 and Δ" {
  prime = each(plain.primes)
  for weight in [0, 2, 4, 6, 8, 10, 12, 14, 16, 18, 20, 22, 24, 26, 36, 38, 58, 72] {
    expected = plain_basis(weight, 13, prime)
    for precision in [expected.size, 13] {
      cut = expected.map(form => copy form[..precision])
      expect basis_of(weight, precision, false, prime) == cut
      expect basis_of(weight, precision, true, prime) == cut[min(1, cut.size)..]
    }
  }
}

test "a basis collects its debris by the stack's policy" {
  var eager = Stack.new(691, Policy { growth_factor: 1.1, min_words: 0 })
  var lazy = Stack.new(691, Policy { min_words: 1_000_000 })
  (early, late) = (eager.basis(480, 100), lazy.basis(480, 100))
  expect series_in(eager, early) == series_in(lazy, late) and eager.height == lazy.height
  expect 10 * eager.peak_height < 12 * eager.height and 10 * lazy.peak_height > 19 * lazy.height
}
