// Arithmetic that treats each of a run of residues alike, a row at a time.

import ./field { Field, Scalar }
import ./rows { lanes, load, store, update, update_by_pairs }

// A shorter run isn't worth sharing among the cores.
const shared_size = 16_384

// Calls `f(start, piece)` for pieces that make up `out`, on several cores if it's long.
pub inline fn share(edit out: [Int], f: pure fn(Int, edit [Int])) {
  if out.size < shared_size {
    f(0, edit out)
  } else {
    out.parallel_chunks(min(out.size.ceil_div(4), 4 * shared_size), f)
  }
}

pub simd fn add(field: Field, left: [Int], right: [Int], edit out: [Int]) {
  update_by_pairs(edit out, left, right, (a, b, _) => field.add(a, b))
}

pub simd fn subtract(field: Field, left: [Int], right: [Int], edit out: [Int]) {
  update_by_pairs(edit out, left, right, (a, b, _) => field.subtract(a, b))
}

pub simd fn scale(field: Field, terms: [Int], factor: Scalar, edit out: [Int]) {
  update(edit out, terms, (term, _) => field.times(factor, term))
}

// Sets each term to the residue of `f(index)`. Most callers give residues already, and then the
// second pass is skipped.
pub simd fn generate(field: Field, edit terms: [Int], f: fn(Int) -> Int) {
  var signs = 0  // This turns negative if a term is below zero or above the largest residue.
  for at in 0..terms.size {
    term = f(at)
    terms[at] = term
    signs |= term | (field.prime - 1 -% term)
  }

  if signs < 0 { reduce(field, edit terms) }
}

// The last row overlaps the one before it, since reducing a term twice does no harm.
simd fn reduce(field: Field, edit terms: [Int]) {
  if terms.size < lanes {
    for edit term in terms { term = field.reduce(term) }
    return
  }

  for start in 0..terms.size by lanes {
    at = min(start, terms.size - lanes)
    var row = load(terms, at)
    for lane in 0..lanes { row[lane] = field.times(field.one, row[lane]) }
    store(edit terms, at, row)
  }
}
