// Exact products modulo x^size - 1 over any Field, on up to four cores.
//
// Few primes have the roots of unity for a transform, so a product is usually worked out over the
// integers, from its remainders modulo some helper primes that do.
//
// A transform's values are in four quarters. Its first two levels only mix values at the same place
// in each quarter, so a core takes the same strip of all four. For the rest, it takes one quarter.
//
// Every pass writes all the values that it reads. A line of the cache then just moves from core to
// core, which costs far less than writing to one that another core still has a copy of.

import parallel
import ./field { Field }
import ./floats { Factor, Modulus, prime_limit }
import ./vectors { lanes, load, load_part, nearest, store, store_part, update }
import ./transform { Transform, block_count, min_block_size, supports }

// They're just below 2^48, and have the roots for more terms than a machine could hold.
const helpers: List<Field> = [1018, 1009, 990, 987].map(
  multiple => Field.modulo((multiple << 38) + 1) else panic("it's prime")
)

pub const min_size = 4 * min_block_size

// A smaller transform isn't worth sharing among the cores.
const shared_size = 8192

// Four strips of this size stay in the first-level cache through all the steps of a pass.
const strip_size = 512

// This keeps quarters whose size is a power of two from competing for the same lines of the cache.
const padding = 9 * lanes

// The least size from `terms` up that a transform can have.
pub fn size_for(terms: Size) -> Size {
  power = 1 << (max(terms, min_size) - 1).bit_width()
  if power > min_size and terms <= power / 4 * 3 { power / 4 * 3 } else { power }
}

// A polynomial whose terms are residues. Each counts as the integer nearest to zero that it stands
// for, and none of those is further from it than `largest`.
pub data Operand { terms: [Int], largest: Int, nonzero: Size }

// Keeps its tables and scratch space from one product to the next.
pub type Convolver {
  field: Field,
  own_transform: Transform?,  // Few primes have one, and its roots may run out at a large size.
  helper_transforms: List<Transform>,
  scratch: List<F64> = [],
}

pub fn Convolver.new(field: Field) -> Convolver {
  Convolver {
    field,
    own_transform: if supports(field, min_size) { Transform.new(field) } else { none },
    helper_transforms: helpers.map(helper => Transform.new(helper)),
  }
}

pub fn Convolver.scratch_size(self) -> Size { @scratch.size }

// How many helpers settle an integer that's no further from zero than this. Their product is more
// than twice as large, with a margin for the rounding here and in `Share.add`.
fn helpers_for(bound: F64) -> Size {
  var product = 1.0
  for index, helper in helpers {
    product *= F64(helper.prime)
    if product > 2.01 * bound { return index + 1 }
  }

  panic("a sum of 2^56 products of Ints has fewer bits than the helpers")
}

// Which term of a product to start from.
pub type Start = lowest | middle

// Sets `out` to terms of the product modulo x^size - 1.
pub fn Convolver.multiply(
  edit self,
  size: Size,
  a: Operand,
  b: Operand,
  start: Start,
  edit out: [Int],
) {
  require size == size_for(size), a.terms.size <= size, b.terms.size <= size
  require out.size <= if start is :lowest { size } else { size / 2 }

  job = Job { size, a, b, is_square: a.terms == b.terms, start }
  if supports(@field, size) and edit @own_transform is some(own) {
    job.add_share(edit own, Share.whole(own, size), edit @scratch, edit out)
    return
  }

  count = helpers_for(F64(a.largest) * F64(b.largest) * F64(min(a.nonzero, b.nonzero)))
  for index in 0..count {
    edit helper = @helper_transforms[index]
    share = Share.of_helper(@field, helper, size, index, count)
    job.add_share(edit helper, share, edit @scratch, edit out)
  }
}

// What a product needs that's the same for each prime.
data Job { size: Size, a: Operand, b: Operand, is_square: Bool, start: Start }

// Multiplies modulo the transform's prime, and adds that prime's share to `out`.
fn Job.add_share(
  self,
  edit transform: Transform,
  share: Share,
  edit scratch: List<F64>,
  edit out: [Int],
) {
  layout = Layout.new(@size)
  room = 4 * layout.stride()
  others_room = if @is_square { 0 } else { room }
  wraps_room = if share.is_first and share.is_last { 0 } else { out.size.round_up(layout.quarter) }
  scratch.grow_to(room + others_room + wraps_room, 0.0)

  transform.prepare(@size)
  scratch.edit_split(room + others_room, (edit both, edit wraps) => {
    both.edit_split(room, (edit values, edit others) => {
      convolve(share.field, transform, layout, @a, @b, edit values, edit others)
      finish(transform, share, layout, @start, edit values, edit wraps[..wraps_room], edit out)
    })
  })
}

// The size of a quarter and of a strip of one, and how many cores share the quarters.
data Layout { quarter: Size, width: Size, cores: Size }

fn Layout.new(size: Size) -> Layout {
  quarter = size / 4
  if size < shared_size { return Layout { quarter, width: quarter, cores: 1 } }
  Layout { quarter, width: strip_size, cores: 4 }
}

fn Layout.stride(self) -> Size { @quarter + padding }
fn Layout.strips(self) -> Size { @quarter / @width }

// Lends `f` the four runs of this size that start the items. Later ones may be short or empty.
inline fn edit_quarters<T: Plain>(
  edit items: [T],
  size: Size,
  f: fn(edit [T], edit [T], edit [T], edit [T]),
) {
  items.edit_split(min(2 * size, items.size), (edit lower, edit upper) => {
    lower.edit_split(min(size, lower.size), (edit first, edit second) => {
      upper.edit_split(min(size, upper.size), (edit third, edit fourth) => {
        f(edit first, edit second, edit third, edit fourth)
      })
    })
  })
}

// Multiplies modulo one prime, apart from joining the last two levels. A square has no `others`.
fn convolve(
  field: Field,
  transform: Transform,
  layout: Layout,
  a: Operand,
  b: Operand,
  edit values: [F64],
  edit others: [F64],
) {
  load_operand(field, transform, layout, a, edit values)
  if not others.is_empty() { load_operand(field, transform, layout, b, edit others) }

  (stride, blocks) = (layout.stride(), 4 / layout.cores)
  other_stride = others.size / 4
  parallel.each_index(layout.cores, core => {
    edit own_values = values.chunk(core, blocks * stride)
    edit own_others = others.chunk(core, blocks * other_stride)
    for index in 0..blocks {
      edit other = own_others.chunk(index, other_stride).first_items(layout.quarter)
      block = core * blocks + index
      if not other.is_empty() { transform.evaluate(edit other, block) }
      transform.multiply(edit own_values.chunk(index, stride)[..layout.quarter], other, block)
    }
  })
}

fn load_operand(
  field: Field,
  transform: Transform,
  layout: Layout,
  operand: Operand,
  edit values: [F64],
) {
  (quarter, width, modulus) = (layout.quarter, layout.width, transform.modulus)
  edit_quarters(
    edit values,
    layout.stride(),
    (edit first, edit second, edit third, edit fourth) => {
      parallel.each_index(layout.strips(), strip => {
        edit a = first.chunk(strip, width)
        edit b = second.chunk(strip, width)
        edit c = third.chunk(strip, width)
        edit d = fourth.chunk(strip, width)
        load_strip(field, modulus, operand, strip * width, edit a)
        load_strip(field, modulus, operand, strip * width + quarter, edit b)
        load_strip(field, modulus, operand, strip * width + 2 * quarter, edit c)
        load_strip(field, modulus, operand, strip * width + 3 * quarter, edit d)
        transform.split_quarters(edit a, edit b, edit c, edit d)
      })
    },
  )
}

// Sets the strip to the operand's terms from `start` on, as numbers of a size up to about 1/2.
simd fn load_strip(
  field: Field,
  modulus: Modulus,
  operand: Operand,
  start: Size,
  edit strip: [F64],
) {
  terms = operand.terms[min(start, operand.terms.size)..].first_items(strip.size)
  strip[terms.size..].fill(0.0)
  if operand.largest < prime_limit / 2 {
    update(edit strip[..terms.size], terms, (term, _) => F64(field.centered(term)))
  } else {
    // A centered residue can have 62 bits, and a float only holds 53. Without its low 16 it
    // converts exactly, and those are too small beside the prime to need reducing.
    update(edit strip[..terms.size], terms, (term, _) => {
      number = field.centered(term)
      modulus.reduce(F64(number & ~0xffff)) + F64(number & 0xffff)
    })
  }
}

// Joins the last two levels, and adds one prime's share to `out`.
fn finish(
  transform: Transform,
  share: Share,
  layout: Layout,
  start: Start,
  edit values: [F64],
  edit wraps: [F64],
  edit out: [Int],
) {
  (width, wraps_width) = (layout.width, wraps.size / layout.strips())
  edit_quarters(
    edit values,
    layout.stride(),
    (edit first, edit second, edit third, edit fourth) => {
      edit_quarters(edit out, layout.quarter, (edit out_a, edit out_b, edit out_c, edit out_d) => {
        parallel.each_index(out_a.size.ceil_div(width), strip => {
          edit a = first.chunk(strip, width)
          edit b = second.chunk(strip, width)
          edit c = third.chunk(strip, width)
          edit d = fourth.chunk(strip, width)
          transform.join_quarters(start is :middle, edit a, edit b, edit c, edit d)

          edit sums = wraps.chunk(strip, wraps_width)
          share.add(a, edit sums, 0, edit out_a.chunk_up_to(strip, width))
          if strip * width < out_b.size {
            share.add(b, edit sums, width, edit out_b.chunk_up_to(strip, width))
          }

          if strip * width < out_c.size {
            share.add(c, edit sums, 2 * width, edit out_c.chunk_up_to(strip, width))
          }

          if strip * width < out_d.size {
            share.add(d, edit sums, 3 * width, edit out_d.chunk_up_to(strip, width))
          }
        })
      })
    },
  )
}

// What one prime p adds to a term. By the Chinese remainder theorem, the term is Σ y M / p - k M.
// There M is the product of the primes, y is the remainder modulo p divided by M / p, and k is the
// nearest integer to Σ y / p, which is called `wraps`.
data Share {
  field: Field,
  modulus: Modulus,
  scale: Factor,  // This divides by M / p, and by the factor that the transform left.
  weight: Int,    // M / p, modulo the field's prime.
  product: Int,   // M, modulo the field's prime.
  is_first: Bool,
  is_last: Bool,
}

// For each number of helpers, the inverse of M / p modulo each p.
const helper_inverses: List<List<Int>> = List.filled_by(helpers.size + 1, count => {
  List.filled_by(count, index => helpers[index].inverse(cofactor(count, index, helpers[index])))
})

// The residue of M / p, where p is one of the first `count` helpers.
fn cofactor(count: Size, index: Size, modulo: Field) -> Int {
  var product = 1
  for other, helper in helpers[..count] {
    if other != index {
      product = modulo.multiply(product, modulo.reduce(helper.prime))
    }
  }

  product
}

// The field's own transform gives the whole term. There M is p, so M / p is 1 and M's residue is 0.
fn Share.whole(transform: Transform, size: Size) -> Share {
  (field, modulus) = (transform.field, transform.modulus)
  Share {
    field,
    modulus,
    scale: modulus.factor(modulus.reduce(F64(inverse_block_count(field, size)))),
    weight: 1,
    product: 0,
    is_first: true,
    is_last: true,
  }
}

// The share of the helper at this index, when the first `count` of them are used.
fn Share.of_helper(
  field: Field,
  transform: Transform,
  size: Size,
  index: Size,
  count: Size,
) -> Share {
  (helper, modulus) = (transform.field, transform.modulus)
  scale = helper.multiply(inverse_block_count(helper, size), helper_inverses[count][index])
  weight = cofactor(count, index, field)
  Share {
    field,
    modulus,
    scale: modulus.factor(modulus.reduce(F64(scale))),
    weight,
    product: field.multiply(weight, field.reduce(helper.prime)),
    is_first: index == 0,
    is_last: index == count - 1,
  }
}

// Returns 1 / n, where n is the factor that a transform of this size leaves. The prime has the
// roots for it, so n divides p - 1. Then n times (p - 1) / n is -1, which gives the inverse without
// the power that `Field.inverse` takes.
fn inverse_block_count(field: Field, size: Size) -> Int {
  field.prime - (field.prime - 1) / block_count(size)
}

// The terms' running values of `wraps` start at `offset`. A lone prime needs none.
simd fn Share.add(self, values: [F64], edit wraps: [F64], offset: Size, edit out: [Int]) {
  field = @field
  (weight_ratio, product_ratio) =
    (F64(@weight) * field.reciprocal, F64(@product) * field.reciprocal)
  for at in 0..out.size by lanes {
    var vector = load(values, at), sums = [0.0; lanes], terms = [0; lanes]
    if not @is_first {
      (sums, terms) = (load(wraps, offset + at), load_part(out, at))
    }

    for k in 0..lanes {
      vector[k] = @modulus.times(@scale, vector[k])
      sums[k] = vector[k].mul_add(@modulus.reciprocal, sums[k])
    }

    if @is_last {
      for k in 0..lanes {
        whole = nearest(sums[k])
        quotient = vector[k].mul_add(weight_ratio, -F64(whole) * product_ratio)
        terms[k] = field.add(
          terms[k],
          field.settle(nearest(vector[k]) *% @weight -% whole *% @product, quotient),
        )
      }
    } else {
      store(edit wraps, offset + at, sums)
      for k in 0..lanes {
        terms[k] =
          field.add(terms[k], field.settle(nearest(vector[k]) *% @weight, vector[k] * weight_ratio))
      }
    }

    store_part(edit out, at, terms)
  }
}
