// A matrix's characteristic polynomial, by Krylov's method, which works for every prime.
//
// A *chain* is v, vM, vM², …, and stops before the first vector that depends on those so far.
// Chains are added until they span the whole space. In that basis M is block triangular, with a
// companion matrix for each chain, so its polynomial is the product of theirs.

import ./echelon { Echelon, sum_multiples }
import ./field { Field }
import ./termwise

// Returns det(xI - M), constant term first.
pub fn polynomial(field: Field, matrix: [[Int]]) -> List<Int> {
  if matrix.any(row => row.size != matrix.size) { panic("wrong shape: that matrix isn't square") }

  var chains = Chains { field, echelon: Echelon.new(field) }, product: List<Int> = [1]
  for unit in 0..matrix.size {
    if chains.vectors.size == matrix.size { break }
    first = List.filled_by(matrix.size, at => Int(at == unit))
    product = multiply(field, product, chains.add(matrix, first))
  }

  product
}

type Chains { field: Field, echelon: Echelon, vectors: List<List<Int>> = [] }

// Adds a chain, and returns its polynomial. That's 1 if the first vector is already in the span.
fn Chains.add(edit self, matrix: [[Int]], take first: List<Int>) -> List<Int> {
  start = @vectors.size
  var vector = first

  // allow(may-not-terminate): no more vectors can be independent than each has terms.
  loop {
    rows = @vectors.map(earlier => earlier[..])
    if @echelon.add_if_independent(rows, vector) is :dependent(factors) {
      return factors[start..].map(factor => @field.subtract(0, factor)) + [1]
    }

    var next = List.filled(vector.size, 0)
    sum_multiples(@field, matrix, vector, 0, edit next)
    @vectors.push(replace(edit vector, next))
  }
}

fn multiply(field: Field, left: [Int], right: [Int]) -> List<Int> {
  var product = List.filled(left.size + right.size - 1, 0)
  for degree, factor in right {
    termwise.add_multiple(field, left, factor, edit product[degree..degree + left.size])
  }

  product
}
