// Exact products, inverses and quotients of power series over any Field. This chooses the method.

import ./cyclic { Convolver, Operand, min_size, size_for }
import ./field { Field }
import ./medium
import ./short
import ./sparse

// Keeps its tables and scratch space from one product to the next.
pub type Multiplier {
  field: Field,
  convolver: Convolver,
  // A factor with no more nonzero terms than this is quicker without a transform.
  sparse_terms: Size,
  exponents: List<Size> = [],
}

pub fn Multiplier.new(field: Field) -> Multiplier {
  Multiplier {
    field,
    convolver: Convolver.new(field),
    sparse_terms: 8 + field.prime.bit_width() / 2,
  }
}

// In words of 8 bytes.
pub fn Multiplier.scratch_size(self) -> Size { @convolver.scratch_size() }

pub fn Multiplier.free_scratch(edit self) {
  if @scratch_size() > 0 { @convolver = Convolver.new(@field) }
}

// Sets `out` to the first coefficients of the product.
pub fn Multiplier.multiply(edit self, left: [Int], right: [Int], edit out: [Int]) {
  require left.size >= out.size, right.size >= out.size

  (a, b) = (left[..out.size], right[..out.size])
  if out.is_empty() { return }
  if out.size <= short.max_terms {
    short.multiply(@field, a, b, edit out)
  } else if @is_sparse(b) {
    sparse.multiply(@field, b, @exponents, a, edit out)
  } else if @is_sparse(a) {
    sparse.multiply(@field, a, @exponents, b, edit out)
  } else if out.size <= medium.max_terms {
    medium.multiply(@field, a, b, edit out)
  } else {
    @multiply_by_transforms(a, b, edit out)
  }
}

// If it is, this leaves its terms' exponents in `exponents`.
fn Multiplier.is_sparse(edit self, terms: [Int]) -> Bool {
  sparse.find_terms(terms, min(@sparse_terms, terms.size / 16), edit @exponents)
}

// allow(may-not-terminate): it only calls `multiply` for fewer terms.
fn Multiplier.multiply_by_transforms(edit self, left: [Int], right: [Int], edit out: [Int]) {
  (a, b) = (measured(@field, left), measured(@field, right))

  // A transform that's too small wraps the highest terms around onto the lowest. If that spoils
  // only a few, they're cheaper to work out again than a larger transform is.
  terms = a.terms.size + b.terms.size - 1
  wanted = min(terms, out.size)
  size = size_for(max(wanted, terms - terms / 16))
  @convolver.multiply(size, a, b, :lowest, edit out[..wanted])
  out[wanted..].fill(0)
  if terms > size { @multiply(left, right, edit out[..terms - size]) }
}

// Sets `out` to the inverse of a series with a nonzero constant term, by Newton's method: if
// f g = 1 + x^n e, then g - x^n g e is right to twice as many terms.
// allow(may-not-terminate): each level of the recursion leaves at most three quarters of the terms.
pub fn Multiplier.invert(edit self, terms: [Int], edit out: [Int]) {
  require out.size == terms.size, out.size > 0

  if out.size == 1 {
    out[0] = @field.inverse(terms[0])
    return
  }

  is_long = out.size > min_size / 2
  known = if is_long { size_for(out.size) / 2 } else { out.size.ceil_div(2) }
  @invert(terms[..known], edit out[..known])

  var error: List<Int> = []
  if is_long and not @is_sparse(terms) {
    // The product's highest terms wrap around onto the first half, which isn't wanted.
    error = List.filled(out.size - known, 0)
    (f, g) = (measured(@field, terms), measured(@field, out[..known]))
    @convolver.multiply(2 * known, f, g, :middle, edit error)
  } else {
    error = List.filled(out.size, 0)
    out[known..].fill(0)
    @multiply(terms, out, edit error)
    error.remove_range(0, known)
  }

  for edit term in error { term = @field.subtract(0, term) }
  @multiply(out[..known], error, edit out[known..])
}

// Sets `out` to the first coefficients of the quotient by a series with a nonzero constant term.
pub fn Multiplier.divide(edit self, dividend: [Int], divisor: [Int], edit out: [Int]) {
  require dividend.size >= out.size, divisor.size >= out.size

  if out.is_empty() { return }
  var inverse = List.filled(out.size, 0)
  @invert(divisor[..out.size], edit inverse)
  @multiply(dividend, inverse, edit out)
}

// `measured` only asks whether to stop after this many terms, so that its inner loop is vectorized.
const batch_size = 256

// Small or scarce terms need fewer helper primes. Most series soon show that they have neither, and
// the rest of such a series isn't read. It's taken to be as large and dense as it could be, so a
// wrong guess can only cost time, and the thresholds needn't be exact.
simd fn measured(field: Field, padded: [Int]) -> Operand {
  terms = padded[..1 + (padded.find_last_where(term => term != 0) else -1)]
  var largest = 0, nonzero: Size = 0
  for start in 0..terms.size by batch_size {
    for term in terms[start..].first_items(batch_size) {
      largest = max(largest, min(term, field.prime - term))
      nonzero += Int(term != 0)
    }

    // Stop once the largest term and the count are each roughly half of the most that they could
    // be. Assuming the most then wastes a bit or two for each, where a helper has 48.
    if largest > field.prime / 4 and nonzero > start / 2 + batch_size / 4 {
      return Operand { terms, largest: field.prime / 2, nonzero: terms.size }
    }
  }

  Operand { terms, largest, nonzero }
}
