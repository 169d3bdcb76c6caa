// Exact products and inverses of power series over any Field. This chooses the method.

import ./cyclic { Convolver, Operand, centered, min_size, size_for }
import ./field { Field }

// Summing directly is quicker if a factor has no more terms than this.
const direct_terms = 32

// Keeps its tables and scratch space from one product to the next.
pub type Multiplier { field: Field, convolver: Convolver }

pub fn Multiplier.new(field: Field) -> Multiplier {
  Multiplier { field, convolver: Convolver.new(field) }
}

// Sets `out` to the first coefficients of the product.
pub fn Multiplier.multiply(edit self, left: [Int], right: [Int], edit out: [Int]) {
  require left.size >= out.size, right.size >= out.size
  decreases out.size

  a = without_trailing_zeros(left[..out.size])
  b = without_trailing_zeros(right[..out.size])
  (short, long) = if a.size <= b.size { (a, b) } else { (b, a) }
  if short.size <= direct_terms {
    sum_directly(@field, short, long, 0, edit out)
    return
  }

  // A transform that's too small wraps the highest terms around onto the lowest. If that spoils
  // only a few, they're cheaper to work out again than a larger transform is.
  terms = a.size + b.size - 1
  wanted = min(terms, out.size)
  size = size_for(max(wanted, terms - terms / 16))
  @convolver.multiply(size, measured(@field, a), measured(@field, b), 0, edit out[..wanted])
  out[wanted..].fill(0)
  if terms > size { @multiply(left, right, edit out[..terms - size]) }
}

// Sets `out` to the inverse of a series with a nonzero constant term, by Newton's method: if
// f g = 1 + x^n e, then g - x^n g e is right to twice as many terms.
pub fn Multiplier.invert(edit self, terms: [Int], edit out: [Int]) {
  require out.size == terms.size
  decreases out.size

  if out.size == 1 {
    out[0] = @field.inverse(terms[0])
    return
  }

  known = if out.size < min_size / 2 + 1 { out.size.ceil_div(2) } else { size_for(out.size) / 2 }
  @invert(terms[..known], edit out[..known])

  var error = List.filled(out.size - known, 0)
  f = without_trailing_zeros(terms)
  if out.size <= min_size / 2 or f.size <= direct_terms {
    sum_directly(@field, f, out[..known], known, edit error)
  } else {
    // The product's highest terms wrap around onto the first half, which isn't wanted.
    @convolver.multiply(
      2 * known,
      measured(@field, f),
      measured(@field, out[..known]),
      2,
      edit error,
    )
  }

  for edit term in error { term = @field.subtract(0, term) }
  @multiply(out[..known], error, edit out[known..])
}

fn without_trailing_zeros(terms: [Int]) -> [Int] {
  last = terms.find_last_where(term => term != 0) else return terms[..0]
  terms[..last + 1]
}

// Small or scarce terms need fewer helper primes. Most series soon show that they have neither, and
// the rest of such a series isn't read.
simd fn measured(field: Field, terms: [Int]) -> Operand {
  var largest = 0, nonzero: Size = 0
  for start in 0..terms.size by 256 {
    for term in terms[start..].first_items(256) {
      largest = max(largest, min(term, field.prime - term))
      nonzero += Int(term != 0)
    }

    if largest > field.prime / 4 and nonzero > start / 2 + 64 {
      return Operand { terms, largest: field.prime / 2, nonzero: terms.size }
    }
  }

  Operand { terms, largest, nonzero }
}

fn sum_directly(field: Field, short: [Int], long: [Int], skip: Size, edit out: [Int]) {
  // This is more than any term, and taking it away keeps a sum in range with the same residue.
  excess = i128(field.prime) << 63
  for at in 0..out.size {
    exponent = skip + at
    var sum: i128 = 0
    for index in max(exponent + 1 - long.size, 0)..min(exponent + 1, short.size) {
      sum += i128(short[index]) * long[exponent - index]
      if sum >= excess { sum -= excess }
    }

    out[at] = Int(sum % field.prime)
  }
}
