// Exact products modulo x^size - 1 over any Field, on up to four cores.
//
// Few primes have the roots of unity for a transform, so a product is usually worked out over the
// integers, from its remainders modulo some helper primes that do.
//
// The first two levels of a transform leave four blocks. Each core makes its own block straight
// from the operands, and keeps it in its own cache until it has been multiplied. Then one more pass
// joins the blocks and the primes. So the cores wait for each other only twice.

import arrays
import parallel
import ./field { Field }
import ./floats { Factor, Modulus, prime_limit }
import ./rows { lanes, load, nearest, store, update }
import ./transform { Transform, block_count, min_block_size, supports }

// They're just below 2^48, and have the roots for more terms than a machine could hold.
const helpers: List<Field> =
  [1018, 1009, 990, 987].map(odd => Field.modulo((odd << 38) + 1) else panic("it's prime"))

pub const min_size = 4 * min_block_size

// A smaller transform isn't worth sharing among the cores.
const shared_size = 4096

// A pass that has several steps does this many values at a time, so that they stay in the cache.
const strip_size = 1024

// This keeps blocks whose size is a power of two from competing for the same lines of the cache.
const padding = 9 * lanes

// The least size from `terms` up that a transform can have.
pub fn size_for(terms: Size) -> Size {
  power = 1 << (max(terms, min_size) - 1).bit_width()
  if power > min_size and terms <= power / 4 * 3 { power / 4 * 3 } else { power }
}

// A polynomial whose terms are residues. Each counts as the integer nearest to zero that it stands
// for, and none of those is further from it than `largest`.
pub data Operand { terms: [Int], largest: Int, nonzero: Size }

// Keeps its tables and scratch space from one product to the next.
pub type Convolver {
  field: Field,
  transforms: List<Transform>,  // One for each helper, and then the field's own, if it has one.
  scratch: List<F64> = [],
}

pub fn Convolver.new(field: Field) -> Convolver {
  var transforms = helpers.map(helper => Transform.new(helper))
  if supports(field, min_size) { transforms.push(Transform.new(field)) }
  Convolver { field, transforms }
}

// How many helpers settle an integer that's no further from zero than this. Their product is more
// than twice as large, with a margin for the rounding here and in `join_strip`.
fn helpers_for(bound: F64) -> Size {
  var product = 1.0
  for index, helper in helpers {
    product *= F64(helper.prime)
    if product > 2.01 * bound { return index + 1 }
  }

  panic("a sum of 2^56 products of Ints has fewer bits than the helpers")
}

// Sets `out` to terms of the product modulo x^size - 1, after skipping some quarters of it.
pub fn Convolver.multiply(
  edit self,
  size: Size,
  a: Operand,
  b: Operand,
  skipped_quarters: Size,
  edit out: [Int],
) {
  require size == size_for(size), a.terms.size <= size, b.terms.size <= size
  require skipped_quarters * size / 4 + out.size <= size

  bound = F64(a.largest) * F64(b.largest) * F64(min(a.nonzero, b.nonzero))
  (first, count) = if supports(@field, size) { (helpers.size, 1) } else { (0, helpers_for(bound)) }
  for index in first..first + count { @transforms[index].prepare(size) }
  transforms = @transforms[first..first + count]

  is_square = a.terms == b.terms
  layout = Layout { quarter: size / 4, blocks: count + Int(not is_square) }
  @scratch.grow_to(4 * layout.share(), 0.0)
  edit scratch = @scratch[..4 * layout.share()]

  field = @field
  for_each_block(edit scratch, size, (block, edit share) => {
    for index, transform in transforms {
      share.edit_split(layout.stride() * count, (edit products, edit spare) => {
        edit values = products.chunk(index, layout.stride())[..layout.quarter]
        edit others = spare.first_items(layout.quarter)
        if not is_square {
          load_block(field, transform, b, block, edit others)
          transform.evaluate(edit others, block)
        }

        load_block(field, transform, a, block, edit values)
        transform.multiply(edit values, others, block)
      })
    }
  })

  join_blocks(Joiner.new(field, transforms, size), layout, scratch, skipped_quarters, edit out)
}

// Each quarter of the scratch space has a block for each prime, and one for a second operand.
data Layout { quarter: Size, blocks: Size }

fn Layout.stride(self) -> Size { @quarter + padding }
fn Layout.share(self) -> Size { @blocks * @stride() }

inline fn for_each_block(edit scratch: [F64], size: Size, f: pure fn(Int, edit [F64])) {
  share = scratch.size / 4
  if size < shared_size {
    for block in 0..4 { f(block, edit scratch.chunk(block, share)) }
  } else {
    parallel.each_index(4, block => f(block, edit scratch.chunk(block, share)))
  }
}

// Sets `values` to the operand modulo x^values.size - r, where r is 1, -1, i or -i.
simd fn load_block(
  field: Field,
  transform: Transform,
  operand: Operand,
  block: Size,
  edit values: [F64],
) {
  modulus = transform.modulus
  turn = if block < 2 { 1.0 } else { transform.quarter_turn() }
  root = if block % 2 == 0 { turn } else { -turn }
  square = if block < 2 { 1.0 } else { -1.0 }
  weights = [1.0, root, square, square * root]

  if operand.largest < prime_limit / 2 {
    add_quarters(modulus, operand.terms, weights, edit values, term => F64(field.centered(term)))
  } else {
    add_quarters(modulus, operand.terms, weights, edit values, term => {
      number = field.centered(term)
      modulus.reduce(F64(number & ~0xffff)) + F64(number & 0xffff)
    })
  }
}

inline fn add_quarters(
  modulus: Modulus,
  terms: [Int],
  weights: [F64; 4],
  edit values: [F64],
  convert: fn(Int) -> F64,
) {
  quarter = values.size
  for start in 0..quarter by strip_size {
    edit strip = values[start..min(start + strip_size, quarter)]
    lowest = terms[min(start, terms.size)..].first_items(strip.size)
    update(edit strip[..lowest.size], lowest, (term, _) => convert(term))
    strip[lowest.size..].fill(0.0)

    for index in 1..4 {
      higher = terms[min(index * quarter + start, terms.size)..].first_items(strip.size)
      weight = modulus.factor(weights[index])
      update(edit strip[..higher.size], higher, (term, sum) => {
        sum + modulus.times(weight, convert(term))
      })
    }
  }
}

// By the Chinese remainder theorem, a term is Σ y M / p - k M. There M is the product of the
// primes, y is the remainder modulo p divided by M / p, and k is the nearest integer to Σ y / p.
data Joiner {
  field: Field,
  count: Size,
  primes: [JoinedPrime; 4],
  product: Int,  // M, modulo the field's prime.
}

data JoinedPrime {
  modulus: Modulus,
  inverse_turn: Factor,
  scale: Factor,  // This divides by M / p, and by the factor that the transform left.
  weight: Int,    // M / p, modulo the field's prime.
}

// For each number of helpers, the inverse of M / p modulo each p.
const helper_inverses: List<List<Int>> = List.filled_by(helpers.size + 1, count => {
  helpers[..count].map(helper => helper.inverse(product_of(helpers[..count], helper.prime, helper)))
})

// The residue of the product of all the primes but one.
fn product_of(fields: [Field], omitted: Int, modulo: Field) -> Int {
  var product = 1
  for field in fields {
    if field.prime != omitted {
      product = modulo.multiply(product, modulo.reduce(field.prime))
    }
  }

  product
}

fn Joiner.new(field: Field, transforms: [Transform], size: Size) -> Joiner {
  count = transforms.size
  primes = arrays.map([0, 1, 2, 3], at => {
    index = min(at, count - 1)
    (own, modulus) = (transforms[index].field, transforms[index].modulus)
    inverse_count = own.prime - (own.prime - 1) / block_count(size)
    scale = own.multiply(inverse_count, helper_inverses[count][index])
    JoinedPrime {
      modulus,
      inverse_turn: modulus.factor(-transforms[index].quarter_turn()),
      scale: modulus.factor(modulus.reduce(F64(scale))),
      weight: field.centered(product_of(helpers[..count], helpers[index].prime, field)),
    }
  })

  product = field.multiply(field.reduce(primes[0].weight), field.reduce(transforms[0].field.prime))
  Joiner { field, count, primes, product }
}

// Each pass does the same strip of all the quarters of `out`, since those read the same values.
fn join_blocks(joiner: Joiner, layout: Layout, scratch: [F64], skipped: Size, edit out: [Int]) {
  quarter = layout.quarter
  if 4 * quarter < shared_size {
    for index in 0..out.size.ceil_div(quarter) {
      join_strip(joiner, layout, scratch, skipped + index, 0, edit out.chunk_up_to(index, quarter))
    }

    return
  }

  width = min(quarter / 4, strip_size)
  out.edit_split(min(2 * quarter, out.size), (edit lower, edit upper) => {
    lower.edit_split(min(quarter, lower.size), (edit first, edit second) => {
      upper.edit_split(min(quarter, upper.size), (edit third, edit fourth) => {
        parallel.each_index(first.size.ceil_div(width), strip => {
          start = strip * width
          join_strip(joiner, layout, scratch, skipped, start, edit first.chunk_up_to(strip, width))
          if start < second.size {
            join_strip(
              joiner,
              layout,
              scratch,
              skipped + 1,
              start,
              edit second.chunk_up_to(strip, width),
            )
          }

          if start < third.size {
            join_strip(
              joiner,
              layout,
              scratch,
              skipped + 2,
              start,
              edit third.chunk_up_to(strip, width),
            )
          }

          if start < fourth.size {
            join_strip(
              joiner,
              layout,
              scratch,
              skipped + 3,
              start,
              edit fourth.chunk_up_to(strip, width),
            )
          }
        })
      })
    })
  })
}

// Sets `out` to the product's terms from `start` on in one of its quarters.
simd fn join_strip(
  joiner: Joiner,
  layout: Layout,
  scratch: [F64],
  quarter: Size,
  start: Size,
  edit out: [Int],
) {
  (field, stride, share) = (joiner.field, layout.stride(), layout.share())
  inner_sign = if quarter % 2 == 0 { 1.0 } else { -1.0 }
  outer_sign = if quarter < 2 { 1.0 } else { -1.0 }
  for at in 0..out.size by lanes {
    var low_bits = [0; lanes], sum = [0.0; lanes], wraps = [0.0; lanes]
    for index in 0..joiner.count {
      JoinedPrime { modulus, inverse_turn, scale, weight } = joiner.primes[index]
      place = index * stride + start + at
      (a, b) = (load(scratch, place), load(scratch, place + share))
      (c, d) = (load(scratch, place + 2 * share), load(scratch, place + 3 * share))
      var upper = [0.0; lanes]
      for k in 0..lanes { upper[k] = d[k].mul_add(inner_sign, c[k]) }
      if quarter % 2 == 1 {
        for k in 0..lanes { upper[k] = modulus.times(inverse_turn, upper[k]) }
      }

      for k in 0..lanes {
        y = modulus.times(scale, upper[k].mul_add(outer_sign, b[k].mul_add(inner_sign, a[k])))
        low_bits[k] +%= nearest(y) *% weight
        sum[k] = y.mul_add(F64(weight), sum[k])
        wraps[k] = y.mul_add(modulus.reciprocal, wraps[k])
      }
    }

    var row = [0; lanes]
    for k in 0..lanes {
      whole = nearest(wraps[k])
      quotient = F64(whole).mul_add(-F64(joiner.product), sum[k]) * field.reciprocal
      row[k] = field.settle(low_bits[k] -% whole *% joiner.product, quotient)
    }

    if at + lanes <= out.size {
      store(edit out, at, row)
    } else {
      tail = row
      out[at..].copy_from(tail[..out.size - at])
    }
  }
}
