// Arithmetic that treats each of a run of residues alike, a vector at a time.

import ./field { Field }
import ./vectors { lanes, store, update, update_by_pairs }

// A shorter run isn't worth sharing among the cores, as a collection brings it back to one of them.
const shared_size = 131_072

// Calls `f(start, piece)` for pieces that make up `out`, on several cores if it's long.
pub inline fn share(edit out: [Int], f: pure fn(Int, edit [Int])) {
  if out.size < shared_size { f(0, edit out) } else { out.parallel_chunks(shared_size / 4, f) }
}

pub simd fn add(field: Field, left: [Int], right: [Int], edit out: [Int]) {
  update_by_pairs(edit out, left, right, (a, b, _) => field.add(a, b))
}

pub simd fn subtract(field: Field, left: [Int], right: [Int], edit out: [Int]) {
  update_by_pairs(edit out, left, right, (a, b, _) => field.subtract(a, b))
}

pub simd fn scale(field: Field, terms: [Int], factor: Int, edit out: [Int]) {
  if field.prime < 1 << 32 {
    ratio = F64(factor) * field.reciprocal
    update(edit out, terms, (term, _) => field.settle(term *% factor, F64(term) * ratio))
  } else {
    scalar = field.scalar(factor)
    update(edit out, terms, (term, _) => field.times(scalar, term))
  }
}

pub simd fn reduce(field: Field, numbers: [Int], edit out: [Int]) {
  update(edit out, numbers, (number, _) => field.times(field.one, number))
}

// Sets each term to the residue of `f(index)`, calling it once for each, in order.
pub simd fn generate(field: Field, edit terms: [Int], f: fn(Int) -> Int) {
  whole_vectors = terms.size / lanes
  for index in 0..whole_vectors {
    var vector = [0; lanes], misfits: u8 = 0
    for lane in 0..lanes { vector[lane] = f(lanes * index + lane) }
    for lane in 0..lanes {
      misfits |= if u64.wrap(vector[lane]) >= u64(field.prime) { u8(1) << lane } else { 0 }
    }

    if misfits != 0 {
      for lane in 0..lanes { vector[lane] = field.times(field.one, vector[lane]) }
    }

    store(edit terms, lanes * index, vector)
  }

  for at in lanes * whole_vectors..terms.size { terms[at] = field.reduce(f(at)) }
}

// Adds a multiple of each term to its sum.
pub simd fn add_multiple(field: Field, terms: [Int], factor: Int, edit sums: [Int]) {
  if factor == 0 { return }
  scalar = field.scalar(factor)
  update(edit sums, terms, (term, sum) => field.add(sum, field.times(scalar, term)))
}
