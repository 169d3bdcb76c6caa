// Products in which one factor has few nonzero terms, such as 1 - q^n. Each of those terms adds a
// shifted multiple of the other factor.

import ./field { Field }
import ./vectors { lanes, load, update }
import ./termwise

// The scan passes over this many zeros at once.
const group_size = 8 * lanes

// All the terms are added to a strip of this size before the next, so that it stays in the cache.
const strip_size = 1024

// Lists the exponents of the nonzero terms, or gives up and returns false if there are too many.
pub simd fn find_terms(terms: [Int], limit: Size, edit exponents: List<Size>) -> Bool {
  exponents.clear()
  for start in 0..terms.size by group_size {
    group = terms[start..].first_items(group_size)
    if group.size == group_size and is_zero(group) { continue }
    for at, term in group {
      if term != 0 { exponents.push(start + at) }
    }

    if exponents.size > limit { return false }
  }

  true
}

inline fn is_zero(group: [Int]) -> Bool {
  require group.size == group_size

  var merged = [0; lanes], bits = 0
  for index in 0..group_size / lanes {
    vector = load(group, lanes * index)
    for k in 0..lanes { merged[k] |= vector[k] }
  }

  for k in 0..lanes { bits |= merged[k] }
  bits == 0
}

// Sets `out` to the first terms of the product. The exponents are those that `find_terms` gave.
pub fn multiply(field: Field, sparse: [Int], exponents: [Size], dense: [Int], edit out: [Int]) {
  termwise.share(edit out, (offset, edit piece) => {
    for start in 0..piece.size by strip_size {
      edit strip = piece[start..].first_items(strip_size)
      multiply_strip(field, sparse, exponents, dense[..offset + start + strip.size], edit strip)
    }
  })
}

// The strip is the last of the product's first `dense.size` terms.
simd fn multiply_strip(
  field: Field,
  sparse: [Int],
  exponents: [Size],
  dense: [Int],
  edit strip: [Int],
) {
  starts_with_one = sparse[0] == 1
  if starts_with_one { strip.copy_from(dense.last_items(strip.size)) } else { strip.fill(0) }

  for exponent in exponents[Int(starts_with_one)..] {
    if exponent >= dense.size { break }
    terms = dense[..dense.size - exponent].last_items(strip.size)
    edit sums = strip.last_items(terms.size)
    if sparse[exponent] == 1 {
      update(edit sums, terms, (term, sum) => field.add(sum, term))
    } else if sparse[exponent] == field.prime - 1 {
      update(edit sums, terms, (term, sum) => field.subtract(sum, term))
    } else {
      scalar = field.scalar(sparse[exponent])
      update(edit sums, terms, (term, sum) => field.add(sum, field.times(scalar, term)))
    }
  }
}
