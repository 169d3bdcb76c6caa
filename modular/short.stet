// Products of short series, by the schoolbook method, with all of their terms in vector registers.
// Each sum is only reduced once.

import ./field { Field }
import ./vectors { lanes, load_part, store_part }

pub const max_terms = 4 * lanes

// Below this prime, a sum of `max_terms` products of centered residues fits an Int.
const narrow_limit = 1 << 30

pub simd fn multiply(field: Field, a: [Int], b: [Int], edit out: [Int]) {
  require 0 < out.size <= max_terms, a.size == out.size, b.size == out.size

  if out.size <= lanes {
    multiply_vectors<1>(field, a, b, edit out)
  } else if out.size <= 2 * lanes {
    multiply_vectors<2>(field, a, b, edit out)
  } else if out.size <= 3 * lanes {
    multiply_vectors<3>(field, a, b, edit out)
  } else {
    multiply_vectors<4>(field, a, b, edit out)
  }
}

inline fn multiply_vectors<count>(field: Field, a: [Int], b: [Int], edit out: [Int]) {
  require lanes * (count - 1) < out.size <= lanes * count
  require a.size == out.size, b.size == out.size

  (left, right) = (load_vectors<count>(a), load_vectors<count>(b))
  product = if field.prime < narrow_limit {
    narrow_product(field, left, right)
  } else {
    wide_product(field, left, right)
  }

  for index in 0..count { store_part(edit out, lanes * index, product[index]) }
}

inline fn narrow_product<count>(
  field: Field,
  left: [[Int; lanes]; count],
  right: [[Int; lanes]; count],
) -> [[Int; lanes]; count] {
  (a, b) = (
    map_vectors(left, term => field.centered(term)),
    map_vectors(right, term => field.centered(term)),
  )

  // Neither wrap changes a value. They pick the instructions that multiply 32 bits by 32.
  sums = convolve(a, b, 0, (sum, x, y) => sum +% Int(i32.wrap(x)) * Int(i32.wrap(y)))
  map_vectors(sums, sum => field.settle(sum, F64(sum) * field.reciprocal))
}

// As in `Field.times`, one factor is taken in halves, and each sum is kept twice: its low 64 bits
// in an Int, and its rough size in a float. The argument in medium.stet bounds the rounding: here
// the quotient is below 2^38 and has at most 37 roundings, so it's right to within 2^-9 too.
inline fn wide_product<count>(
  field: Field,
  left: [[Int; lanes]; count],
  right: [[Int; lanes]; count],
) -> [[Int; lanes]; count] {
  (low_bits, low_sizes) = convolve_twice(map_vectors(left, term => term & 0xffff_ffff), right)
  raised = map_vectors(right, term => field.scalar(term).high)
  (high_bits, high_sizes) = convolve_twice(map_vectors(left, term => term >> 32), raised)

  var product = [[0; lanes]; count]
  for index in 0..count {
    for k in 0..lanes {
      quotient = (low_sizes[index][k] + high_sizes[index][k]) * field.reciprocal
      product[index][k] = field.settle(low_bits[index][k] +% high_bits[index][k], quotient)
    }
  }

  product
}

inline fn convolve_twice<count>(
  a: [[Int; lanes]; count],
  b: [[Int; lanes]; count],
) -> ([[Int; lanes]; count], [[F64; lanes]; count]) {
  (a_sizes, b_sizes) = (map_vectors(a, term => F64(term)), map_vectors(b, term => F64(term)))
  sizes = convolve(a_sizes, b_sizes, 0.0, (sum, x, y) => x.mul_add(y, sum))
  (convolve(a, b, 0, (sum, x, y) => sum +% x *% y), sizes)
}

// Adds each term of `a` times all of `b`, shifted up by that term's exponent.
inline fn convolve<T: Plain, count>(
  a: [[T; lanes]; count],
  b: [[T; lanes]; count],
  zero: T,
  add_product: fn(T, T, T) -> T,
) -> [[T; lanes]; count] {
  var sums = [[zero; lanes]; count]
  for shift in 0..lanes {
    for index in 0..count {
      below = if index > 0 { b[index - 1] } else { [zero; lanes] }
      shifted = shift_in(below, b[index], shift)
      for target in 0..count {
        if target < index { continue }
        for k in 0..lanes {
          sums[target][k] = add_product(sums[target][k], a[target - index][shift], shifted[k])
        }
      }
    }
  }

  sums
}

inline fn load_vectors<count>(terms: [Int]) -> [[Int; lanes]; count] {
  require lanes * (count - 1) < terms.size <= lanes * count

  var loaded = [[0; lanes]; count]
  for index in 0..count { loaded[index] = load_part(terms, lanes * index) }
  loaded
}

// The vector `high` shifted up by some lanes, with the last lanes of `low` coming in below.
inline fn shift_in<T: Plain>(low: [T; lanes], high: [T; lanes], shift: Int) -> [T; lanes] {
  require 0 <= shift < lanes

  var vector = [low[0]; lanes]
  for k in 0..lanes {
    vector[k] = if k < shift { low[lanes + k - shift] } else { high[k - shift] }
  }

  vector
}

inline fn map_vectors<T: Plain, count>(
  terms: [[Int; lanes]; count],
  f: fn(Int) -> T,
) -> [[T; lanes]; count] {
  var mapped = [[f(0); lanes]; count]
  for index in 0..count {
    for k in 0..lanes { mapped[index][k] = f(terms[index][k]) }
  }

  mapped
}
