// Products of series that are too long for the registers, and too short to pay for a transform.
//
// As in `Field.times`, one factor is taken in halves, and each sum is kept twice: its low 64 bits
// in an Int, and its rough size in a float. So a sum is only reduced once for each half.
//
// `Field.settle` needs the sum's quotient by the prime to within a half. A sum has at most 128
// products of a residue and 32 bits, so that quotient is below 2^39. No product is negative, and
// none goes through more than 28 roundings: 1 to become a float, 8 in its group, 16 as the groups
// are added, and 3 to divide by the prime. Each is out by at most one part in 2^53, so the quotient
// is right to within 2^-9.

import ./field { Field }
import ./vectors { lanes, load, load_part, store_part, update }

pub const max_terms = 128

// A vector of zeros stands for the terms with negative exponents.
const padded_size = lanes + max_terms

pub simd fn multiply(field: Field, a: [Int], b: [Int], edit out: [Int]) {
  require out.size <= max_terms, a.size == out.size, b.size == out.size

  var factors = Factors {}
  out.fill(0)
  for half in 0..1 + Int(field.prime >= 1 << 32) {
    factors.load_half(field, a, b, half)
    factors.add_product(field, edit out)
  }
}

// Half of each term of one factor, and the other factor's terms, both as Ints and as floats.
data Factors {
  halves: [Int; max_terms] = [0; max_terms],
  half_sizes: [F64; max_terms] = [0.0; max_terms],
  terms: [Int; padded_size] = [0; padded_size],
  term_sizes: [F64; padded_size] = [0.0; padded_size],
}

// Half 0 is the low 32 bits of `a`, with `b`. Half 1 is the high bits, with 2^32 times `b`.
inline fn Factors.load_half(edit self, field: Field, a: [Int], b: [Int], half: Int) {
  require a.size <= max_terms, b.size == a.size, 0 <= half <= 1

  edit halves = @halves[..a.size]
  update(edit halves, a, (term, _) => (term >> (32 * half)) & 0xffff_ffff)
  update(edit @half_sizes[..a.size], halves, (term, _) => F64(term))

  edit terms = @terms[lanes..lanes + a.size]
  update(edit terms, b, (term, _) => if half == 0 { term } else { field.scalar(term).high })
  update(edit @term_sizes[lanes..lanes + a.size], terms, (term, _) => F64(term))
}

inline fn Factors.add_product(self, field: Field, edit out: [Int]) {
  require out.size <= max_terms

  for index in 0..out.size.ceil_div(lanes) {
    (bits, sizes) = @unreduced_sums(index)
    var sums = load_part(out, lanes * index)
    for k in 0..lanes {
      sums[k] = field.add(sums[k], field.settle(bits[k], sizes[k] * field.reciprocal))
    }

    store_part(edit out, lanes * index, sums)
  }
}

// Returns the low bits and the rough sizes of the product's vector at this index.
inline fn Factors.unreduced_sums(self, index: Size) -> ([Int; lanes], [F64; lanes]) {
  require index < max_terms / lanes

  var bits = [0; lanes], sizes = [0.0; lanes]
  for group in 0..=index {
    // Each addition to a float waits for the last, so each group of `lanes` products has a sum of
    // its own, and groups can overlap. That only saves time on a processor that multiplies Ints
    // faster than it adds floats. One running sum would be accurate enough.
    var group_sizes = [0.0; lanes]
    for shift in 0..lanes {
      exponent = lanes * group + shift
      at = lanes + lanes * index - exponent
      (terms, term_sizes) = (load(@terms, at), load(@term_sizes, at))
      for k in 0..lanes {
        bits[k] +%= terms[k] *% @halves[exponent]
        group_sizes[k] = term_sizes[k].mul_add(@half_sizes[exponent], group_sizes[k])
      }
    }

    for k in 0..lanes { sizes[k] += group_sizes[k] }
  }

  (bits, sizes)
}
