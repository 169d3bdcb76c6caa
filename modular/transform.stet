// Cyclic products by the number-theoretic transform, modulo one prime below 2^48.
//
// A block of 2n values is a polynomial modulo x^2n - r^2. It splits into its remainders modulo
// x^n - r and x^n + r. At any level, block k takes its r from `roots[k]`, and splits into blocks 2k
// and 2k + 1. Splitting stops at blocks of `degree` values, which are multiplied directly. That's 4
// or 6, so a transform's size can be a power of two or three times one.
//
// Values have to keep a size below 16 (see floats.stet). Each level of splitting adds a little over
// 1/2, and a leaf has at most nine levels, so only the passes above it reduce. Joining doubles
// them, so each pass reduces its one plain sum, and then none is above 2.7.

import ./field { Field }
import ./floats { Factor, Modulus, Vector, add_products, prime_limit, sum_offset }
import ./vectors { lanes, load, store }

// The last two levels work on tiles of 8 blocks, so no block that's passed in is smaller than this.
pub const min_block_size = lanes * 4 * 4

// Two blocks of this size stay in the first-level cache through all of their remaining levels.
const leaf_size = 2048

pub type Transform {
  pub readonly field: Field,
  pub readonly modulus: Modulus,
  roots: List<F64> = [1.0],  // They're worked out as larger transforms need them.
  inverse_roots: List<F64> = [1.0],
}

pub fn Transform.new(field: Field) -> Transform {
  Transform { field, modulus: Modulus.new(field.prime) }
}

// How many blocks a transform of this size ends with. Joining them multiplies the values by that.
pub fn block_count(size: Size) -> Size {
  if size.is_power_of_two() { size / 4 } else { size / 6 }
}

// Whether a field fits the floats, and has the roots of unity for a transform of this size.
pub fn supports(field: Field, size: Size) -> Bool {
  field.prime < prime_limit and field.prime % block_count(size) == 1
}

// Works out the roots for a transform of this size.
pub fn Transform.prepare(edit self, size: Size) {
  require supports(@field, size)

  for _ in @roots.size.bit_width()..(block_count(size) / 2).bit_width() {
    root = root_of_unity(@field, 4 * @roots.size)
    double_table(@modulus, edit @roots, root)
    double_table(@modulus, edit @inverse_roots, @field.inverse(root))
  }
}

// The order is a power of two. All these roots are powers of the least non-square, so each is the
// square of the next.
fn root_of_unity(field: Field, order: Size) -> Int {
  for base in 2..field.prime {
    is_square = field.power(base, field.prime / 2) == 1
    if not is_square { return field.power(base, (field.prime - 1) / order) }
  }

  panic("every odd prime has a non-square")
}

simd fn double_table(modulus: Modulus, edit roots: List<F64>, step: Int) {
  factor = modulus.factor(modulus.reduce(F64(step)))
  known = roots.size
  roots.grow_by(known, 0.0)
  roots.edit_split(known, (edit lower, edit upper) => {
    for at in 0..known { upper[at] = modulus.reduce(modulus.times(factor, lower[at])) }
  })
}

// Does the first two levels, on the same strip of each quarter. Each quarter is then a block. All
// the roots here are 1, apart from one square root of -1.
pub simd fn Transform.split_quarters(
  self,
  edit first: [F64],
  edit second: [F64],
  edit third: [F64],
  edit fourth: [F64],
) {
  root = @modulus.factor(@roots[1])
  sweep_strips(edit first, edit second, edit third, edit fourth, ((a, b, c, d)) => {
    turned = @modulus.times(root, b - d)
    ((a + c) + (b + d), (a + c) - (b + d), (a - c) + turned, (a - c) - turned)
  })
}

// Undoes `split_quarters`, apart from a factor of four, and can swap the result's two halves.
pub simd fn Transform.join_quarters(
  self,
  swaps_halves: Bool,
  edit first: [F64],
  edit second: [F64],
  edit third: [F64],
  edit fourth: [F64],
) {
  sign = if swaps_halves { -1.0 } else { 1.0 }
  root = @modulus.factor(sign * @inverse_roots[1])
  sweep_strips(edit first, edit second, edit third, edit fourth, ((a, b, c, d)) => {
    (sum, turned) = (sign * (c + d), @modulus.times(root, c - d))
    ((a + b) + sum, (a - b) + turned, (a + b) - sum, (a - b) - turned)
  })
}

inline fn sweep_strips(
  edit first: [F64],
  edit second: [F64],
  edit third: [F64],
  edit fourth: [F64],
  step: fn(Four) -> Four,
) {
  require second.size == first.size, third.size == first.size, fourth.size == first.size

  for index in 0..first.size / lanes {
    at = index * lanes
    var a = load(first, at), b = load(second, at), c = load(third, at), d = load(fourth, at)
    for k in 0..lanes { (a[k], b[k], c[k], d[k]) = step((a[k], b[k], c[k], d[k])) }
    store(edit first, at, a)
    store(edit second, at, b)
    store(edit third, at, c)
    store(edit fourth, at, d)
  }
}

// Replaces a block's coefficients by the form that `multiply` takes for its other factor.
pub fn Transform.evaluate(self, edit values: [F64], block: Size) {
  decreases values.size

  if values.size <= leaf_size {
    split_leaf(self, edit values, block)
    if values.size.is_power_of_two() {
      evaluate_tiles<4>(self, edit values, block)
    } else {
      evaluate_tiles<6>(self, edit values, block)
    }

    return
  }

  split_large(self, edit values, block)
  quarter = values.size / 4
  for at in 0..4 { @evaluate(edit values.chunk(at, quarter), 4 * block + at) }
}

// Multiplies a block's polynomial by one that `evaluate` gave, or by itself if that's empty.
// Recursing finishes one quarter before it starts the next, so most levels run in a cache.
pub fn Transform.multiply(self, edit values: [F64], others: [F64], block: Size) {
  decreases values.size

  if values.size <= leaf_size {
    split_leaf(self, edit values, block)
    if values.size.is_power_of_two() {
      multiply_tiles<4>(self, edit values, others, block)
    } else {
      multiply_tiles<6>(self, edit values, others, block)
    }

    join_leaf(self, edit values, block)
    return
  }

  split_large(self, edit values, block)
  quarter = values.size / 4
  for at in 0..4 {
    @multiply(edit values.chunk(at, quarter), others.chunk(at, others.size / 4), 4 * block + at)
  }

  join_large(self, edit values, block)
}

type Four = (F64, F64, F64, F64)

// The roots for two levels: a block's own, and those of its two halves.
data Turns { whole: Factor, lower: Factor, upper: Factor }

inline fn turns(modulus: Modulus, whole: F64, lower: F64, upper: F64) -> Turns {
  Turns { whole: modulus.factor(whole), lower: modulus.factor(lower), upper: modulus.factor(upper) }
}

inline fn split(modulus: Modulus, roots: Turns, four: Four) -> Four {
  (a, b) = (four.0, four.1)
  (c, d) = (modulus.times(roots.whole, four.2), modulus.times(roots.whole, four.3))
  (lower, upper) = (modulus.times(roots.lower, b + d), modulus.times(roots.upper, b - d))
  (a + c + lower, a + c - lower, a - c + upper, a - c - upper)
}

// Given the inverse roots, this undoes `split`, apart from a factor of four.
inline fn join(modulus: Modulus, roots: Turns, four: Four) -> Four {
  (a, b, c, d) = four
  (lower, upper) = (modulus.times(roots.lower, a - b), modulus.times(roots.upper, c - d))
  (
    modulus.reduce((a + b) + (c + d)),
    lower + upper,
    modulus.times(roots.whole, (a + b) - (c + d)),
    modulus.times(roots.whole, lower - upper),
  )
}

// Does two levels on each block of this size. The first of them has the number `first`.
inline fn sweep(
  modulus: Modulus,
  roots: [F64],
  edit values: [F64],
  size: Size,
  first: Size,
  step: fn(Turns, Four) -> Four,
) {
  for index in 0..values.size / size {
    block = first + index
    block_turns = turns(modulus, roots[block], roots[2 * block], roots[2 * block + 1])
    sweep_block(edit values.chunk(index, size), four => step(block_turns, four))
  }
}

inline fn sweep_block(edit values: [F64], step: fn(Four) -> Four) {
  quarter = values.size / 4
  for index in 0..quarter / lanes {
    at = index * lanes
    var a = load(values, at), b = load(values, at + quarter)
    var c = load(values, at + 2 * quarter), d = load(values, at + 3 * quarter)
    for k in 0..lanes { (a[k], b[k], c[k], d[k]) = step((a[k], b[k], c[k], d[k])) }
    store(edit values, at, a)
    store(edit values, at + quarter, b)
    store(edit values, at + 2 * quarter, c)
    store(edit values, at + 3 * quarter, d)
  }
}

// Does one level on one block.
inline fn sweep_once(edit values: [F64], step: fn(F64, F64) -> (F64, F64)) {
  half = values.size / 2
  for index in 0..half / lanes {
    at = index * lanes
    var low = load(values, at), high = load(values, at + half)
    for k in 0..lanes { (low[k], high[k]) = step(low[k], high[k]) }
    store(edit values, at, low)
    store(edit values, at + half, high)
  }
}

// The other three values are multiplied, which reduces them.
simd fn split_large(transform: Transform, edit values: [F64], block: Size) {
  modulus = transform.modulus
  sweep(modulus, transform.roots, edit values, values.size, block, (turn, (a, b, c, d)) => {
    split(modulus, turn, (modulus.reduce(a), b, c, d))
  })
}

simd fn join_large(transform: Transform, edit values: [F64], block: Size) {
  modulus = transform.modulus
  sweep(modulus, transform.inverse_roots, edit values, values.size, block, (turn, four) => {
    join(modulus, turn, four)
  })
}

// How many levels a leaf has above those in its tiles.
fn leaf_levels(size: Size) -> Size { (block_count(size) / 4).bit_width() - 1 }

simd fn split_leaf(transform: Transform, edit values: [F64], block: Size) {
  modulus = transform.modulus
  levels = leaf_levels(values.size)
  if levels % 2 == 1 {
    root = modulus.factor(transform.roots[block])
    sweep_once(edit values, (low, high) => {
      turned = modulus.times(root, high)
      (low + turned, low - turned)
    })
  }

  for level in levels % 2..levels by 2 {
    sweep(
      modulus,
      transform.roots,
      edit values,
      values.size >> level,
      block << level,
      (turn, four) => { split(modulus, turn, four) },
    )
  }
}

simd fn join_leaf(transform: Transform, edit values: [F64], block: Size) {
  (modulus, roots) = (transform.modulus, transform.inverse_roots)
  levels = leaf_levels(values.size)
  for pass in 1..=levels / 2 {
    level = levels - 2 * pass
    sweep(modulus, roots, edit values, values.size >> level, block << level, (turn, four) => {
      join(modulus, turn, four)
    })
  }

  if levels % 2 == 1 {
    root = modulus.factor(roots[block])
    sweep_once(edit values, (low, high) => (low + high, modulus.times(root, low - high)))
  }
}

// Blocks of 4 * degree values are too small to split by whole vectors, so a tile of eight is
// transposed, which gives each block a lane. Then it's four polynomials in each lane, with a vector
// for each term.
data Tile<degree> { parts: [[Vector; degree]; 4] }

inline fn load_transposed<degree>(values: [F64]) -> Tile<degree> {
  require values.size == lanes * 4 * degree

  var tile = Tile { parts: [[[0.0; lanes]; degree]; 4] }
  for group in 0..degree / 2 {
    var square = [[0.0; lanes]; lanes]
    for block in 0..lanes {
      square[block] = load(values, 4 * degree * block + lanes * group)
    }

    columns = transposed(square)
    for column in 0..lanes {
      term = lanes * group + column
      tile.parts[term / degree][term % degree] = columns[column]
    }
  }

  tile
}

inline fn store_transposed<degree>(edit values: [F64], tile: Tile<degree>) {
  require values.size == lanes * 4 * degree

  for group in 0..degree / 2 {
    var square = [[0.0; lanes]; lanes]
    for column in 0..lanes {
      term = lanes * group + column
      square[column] = tile.parts[term / degree][term % degree]
    }

    blocks = transposed(square)
    for block in 0..lanes {
      store(edit values, 4 * degree * block + lanes * group, blocks[block])
    }
  }
}

inline fn transposed(square: [Vector; lanes]) -> [Vector; lanes] {
  var columns = [[0.0; lanes]; lanes]
  for column in 0..lanes {
    for k in 0..lanes { columns[column][k] = square[k][column] }
  }

  columns
}

// Each lane's roots for the last two levels.
data TileRoots { whole: Vector, halves: [Vector; 2] }

inline fn tile_roots(roots: [F64], tile: Size) -> TileRoots {
  pairs = roots.chunk(tile, 2 * lanes)
  var halves = [[0.0; lanes]; 2]
  for half in 0..2 {
    for k in 0..lanes { halves[half][k] = pairs[2 * k + half] }
  }

  TileRoots { whole: load(roots, lanes * tile), halves }
}

inline fn Tile.sweep(edit self, modulus: Modulus, roots: TileRoots, step: fn(Turns, Four) -> Four) {
  for term in 0..degree {
    for k in 0..lanes {
      by_block = turns(modulus, roots.whole[k], roots.halves[0][k], roots.halves[1][k])
      (@parts[0][term][k], @parts[1][term][k], @parts[2][term][k], @parts[3][term][k]) = step(
        by_block,
        (@parts[0][term][k], @parts[1][term][k], @parts[2][term][k], @parts[3][term][k]),
      )
    }
  }
}

// Does the last two levels, and reduces the values.
inline fn split_tile<degree>(modulus: Modulus, roots: TileRoots, values: [F64]) -> Tile<degree> {
  var tile = load_transposed<degree>(values)
  tile.sweep(modulus, roots, (turn, four) => {
    (a, b, c, d) = split(modulus, turn, four)
    (modulus.reduce(a), modulus.reduce(b), modulus.reduce(c), modulus.reduce(d))
  })

  tile
}

simd fn evaluate_tiles<degree>(transform: Transform, edit values: [F64], block: Size) {
  count = values.size / (lanes * 4 * degree)
  for index in 0..count {
    edit items = values.chunk(index, lanes * 4 * degree)
    roots = tile_roots(transform.roots, block * count + index)
    tile = split_tile<degree>(transform.modulus, roots, items)
    for part in 0..4 {
      for term in 0..degree {
        store(edit items, lanes * (part * degree + term), tile.parts[part][term])
      }
    }
  }
}

simd fn multiply_tiles<degree>(
  transform: Transform,
  edit values: [F64],
  others: [F64],
  block: Size,
) {
  modulus = transform.modulus
  count = values.size / (lanes * 4 * degree)
  for index in 0..count {
    edit items = values.chunk(index, lanes * 4 * degree)
    roots = tile_roots(transform.roots, block * count + index)
    var tile = split_tile<degree>(modulus, roots, items)
    for part in 0..4 {
      var wrap = copy roots.halves[part / 2]
      for k in 0..lanes {
        wrap[k] = if part % 2 == 0 { wrap[k] } else { -wrap[k] }
      }

      tile.parts[part] = if others.is_empty() {
        square_part(modulus, wrap, tile.parts[part])
      } else {
        multiply_part(
          modulus,
          wrap,
          tile.parts[part],
          others.chunk(4 * index + part, lanes * degree),
        )
      }
    }

    inverse_roots = tile_roots(transform.inverse_roots, block * count + index)
    tile.sweep(modulus, inverse_roots, (turn, four) => join(modulus, turn, four))
    store_transposed(edit items, tile)
  }
}

// Multiplies two polynomials in each lane, where x^degree is `wrap`.
inline fn multiply_part<degree>(
  modulus: Modulus,
  wrap: Vector,
  terms: [Vector; degree],
  others: [F64],
) -> [Vector; degree] {
  require others.size == lanes * degree

  wrapped = times_each(modulus, wrap, terms)
  var product = terms
  for exponent in 0..degree {
    var high = [sum_offset; lanes], low = [0.0; lanes]
    for at in 0..degree {
      term = if at <= exponent { terms[exponent - at] } else { wrapped[degree + exponent - at] }
      add_products(edit high, edit low, term, load(others, lanes * at))
    }

    for k in 0..lanes { product[exponent][k] = modulus.total(high[k], low[k]) }
  }

  product
}

// The same for a square, in which all but the middle products come in pairs.
inline fn square_part<degree>(
  modulus: Modulus,
  wrap: Vector,
  terms: [Vector; degree],
) -> [Vector; degree] {
  wrapped = times_each(modulus, wrap, terms)
  var product = terms
  for exponent in 0..degree {
    var high = [sum_offset; lanes], low = [0.0; lanes]
    for at in 0..degree {
      partner = (degree + exponent - at) % degree
      if at <= partner {
        var term = terms[at]
        for k in 0..lanes {
          term[k] = if at < partner { term[k] + term[k] } else { term[k] }
        }

        other = if at <= exponent { terms[partner] } else { wrapped[partner] }
        add_products(edit high, edit low, term, other)
      }
    }

    for k in 0..lanes { product[exponent][k] = modulus.total(high[k], low[k]) }
  }

  product
}

inline fn times_each<degree>(
  modulus: Modulus,
  factor: Vector,
  terms: [Vector; degree],
) -> [Vector; degree] {
  var products = terms
  for at in 0..degree {
    for k in 0..lanes {
      products[at][k] = modulus.times(modulus.factor(factor[k]), terms[at][k])
    }
  }

  products
}
