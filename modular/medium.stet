// Products of series that are too long for the registers, and too short to pay for a transform.
//
// As in `Field.times`, one factor is taken in halves, and each sum is kept twice: its low 64 bits
// in an Int, and its rough size in a float. So a sum is only reduced once for each half.

import ./field { Field }
import ./vectors { lanes, load, load_part, store_part, update }

pub const max_terms = 128

// A vector of zeros stands for the terms with negative exponents.
const padded_size = lanes + max_terms

pub simd fn multiply(field: Field, a: [Int], b: [Int], edit out: [Int]) {
  require out.size <= max_terms, a.size == out.size, b.size == out.size

  var halves = [0; max_terms], half_sizes = [0.0; max_terms]
  var terms = [0; padded_size], term_sizes = [0.0; padded_size]
  out.fill(0)
  for half in 0..1 + Int(field.prime >= 1 << 32) {
    update(edit halves[..out.size], a, (term, _) => (term >> (32 * half)) & 0xffff_ffff)
    update(edit half_sizes[..out.size], halves[..out.size], (term, _) => F64(term))
    update(edit terms[lanes..lanes + out.size], b, (term, _) => {
      if half == 0 { term } else { field.scalar(term).high }
    })

    update(
      edit term_sizes[lanes..lanes + out.size],
      terms[lanes..lanes + out.size],
      (term, _) => F64(term),
    )

    for vector in 0..out.size.ceil_div(lanes) {
      at = lanes * vector
      var bits = [0; lanes], sizes = [0.0; lanes]
      for group in 0..=vector {
        var group_sizes = [0.0; lanes]
        for shift in 0..lanes {
          index = lanes * group + shift
          (x, x_sizes) = (load(terms, lanes + at - index), load(term_sizes, lanes + at - index))
          for k in 0..lanes {
            bits[k] +%= x[k] *% halves[index]
            group_sizes[k] = x_sizes[k].mul_add(half_sizes[index], group_sizes[k])
          }
        }

        for k in 0..lanes { sizes[k] += group_sizes[k] }
      }

      var sums = load_part(out, at)
      for k in 0..lanes {
        sums[k] = field.add(sums[k], field.settle(bits[k], sizes[k] * field.reciprocal))
      }

      store_part(edit out, at, sums)
    }
  }
}
