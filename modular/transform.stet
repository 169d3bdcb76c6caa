// Cyclic convolution by the number-theoretic transform, modulo one prime below 2^31.
//
// A block of 2n values is a polynomial modulo x^2n - r^2. It splits into its remainders modulo
// x^n - r and x^n + r, until only single values are left, and those can just be multiplied. At any
// level, block k takes its r from `roots[k]`, and splits into blocks 2k and 2k + 1.

import ./field { Field }
import ./montgomery { Modulus }

// The last three levels work on tiles of 8 blocks of 8 values, so no transform is smaller.
pub const tile_size = 64

// A block of this size stays in the first-level cache through all of its remaining levels.
const leaf_size = 2048

pub type Transform {
  pub readonly field: Field,
  pub readonly modulus: Modulus,
  roots: List<u32>,  // They're scaled, and are worked out as larger transforms need them.
}

pub fn Transform.new(field: Field) -> Transform {
  modulus = Modulus.new(u32(field.prime))
  Transform { field, modulus, roots: [modulus.scaled(1)] }
}

// Whether a field fits the lanes, and has the roots of unity for a transform of this size.
pub fn supports(field: Field, size: Size) -> Bool {
  size >= tile_size and size.is_power_of_two() and field.prime < 1 << 31 and field.prime % size == 1
}

// Replaces a polynomial's coefficients by its values, in an order that only `multiply` need know.
pub fn Transform.evaluate(edit self, edit values: [u32]) {
  require supports(@field, values.size)

  @grow_roots(values.size / 2)
  split_block(@modulus, @roots, edit values, 0)
}

// Takes two results of `evaluate`, and replaces the first by the coefficients of their product
// modulo x^size - 1.
pub fn Transform.multiply(self, edit values: [u32], others: [u32]) {
  // Each level of joining doubles the values, and each multiplication divides them by 2^32.
  inverse_size = @field.prime - (@field.prime - 1) / values.size
  correction = @modulus.scaled(@modulus.scaled(u32(inverse_size)))
  multiply_values(@modulus, edit values, others, correction)
  join_block(@modulus, @roots, edit values, 0)

  // Joining used the roots in place of their inverses, which saves a table but negates exponents.
  values[1..].reverse()
}

fn Transform.grow_roots(edit self, count: Size) {
  for _ in @roots.size.bit_width()..count.bit_width() {
    known = @roots.size
    step = @modulus.scaled(u32(root_of_unity(@field, 4 * known)))
    for at in 0..known { @roots.push(@modulus.multiply(@roots[at], step)) }
  }
}

// The order is a power of two. All these roots are powers of the least non-square, so each is the
// square of the next.
fn root_of_unity(field: Field, order: Size) -> Int {
  for base in 2..field.prime {
    is_square = field.power(base, field.prime / 2) == 1
    if not is_square { return field.power(base, (field.prime - 1) / order) }
  }

  panic("every odd prime has a non-square")
}

simd fn multiply_values(modulus: Modulus, edit values: [u32], others: [u32], correction: u32) {
  require others.size == values.size

  for at in 0..values.size {
    values[at] = modulus.multiply(modulus.multiply(values[at], others[at]), correction)
  }
}

// Recursing finishes one half before it starts the other, so most levels run in a cache.
simd fn split_block(modulus: Modulus, roots: [u32], edit values: [u32], block: Size) {
  decreases values.size

  half = values.size / 2
  if values.size > leaf_size {
    sweep(modulus, :split, roots[block..], edit values, half)
    split_block(modulus, roots, edit values[..half], 2 * block)
    split_block(modulus, roots, edit values[half..], 2 * block + 1)
    return
  }

  for level in 0..(half / 8).bit_width() {
    sweep(modulus, :split, roots[block << level..], edit values, half >> level)
  }

  tiles = values.size / tile_size
  for tile in 0..tiles {
    split_tile(modulus, roots, edit values.chunk(tile, tile_size), block * tiles + tile)
  }
}

simd fn join_block(modulus: Modulus, roots: [u32], edit values: [u32], block: Size) {
  decreases values.size

  half = values.size / 2
  if values.size > leaf_size {
    join_block(modulus, roots, edit values[..half], 2 * block)
    join_block(modulus, roots, edit values[half..], 2 * block + 1)
    sweep(modulus, :join, roots[block..], edit values, half)
    return
  }

  tiles = values.size / tile_size
  for tile in 0..tiles {
    join_tile(modulus, roots, edit values.chunk(tile, tile_size), block * tiles + tile)
  }

  for level in reverse 0..(half / 8).bit_width() {
    sweep(modulus, :join, roots[block << level..], edit values, half >> level)
  }
}

type Direction = split | join

inline fn butterfly(
  modulus: Modulus,
  direction: Direction,
  low: u32,
  high: u32,
  root: u32,
) -> (u32, u32) {
  match direction {
    :split => {
      turned = modulus.multiply(high, root)
      (modulus.add(low, turned), modulus.subtract(low, turned))
    }
    :join => (modulus.add(low, high), modulus.multiply(low -% high +% modulus.prime, root))
  }
}

// Does one level, on blocks whose halves are a whole number of vectors.
inline fn sweep(
  modulus: Modulus,
  direction: Direction,
  roots: [u32],
  edit values: [u32],
  half: Size,
) {
  for block in 0..values.size / (2 * half) {
    root = roots[block]
    start = 2 * half * block
    for at in start..start + half by 8 {
      var low = load(values, at), high = load(values, at + half)
      for lane in 0..8 {
        (low[lane], high[lane]) = butterfly(modulus, direction, low[lane], high[lane], root)
      }

      store(edit values, at, low)
      store(edit values, at + half, high)
    }
  }
}

type Row = [u32; 8]
type Tile = [Row; 8]

inline fn load(values: [u32], at: Size) -> Row {
  require at + 8 <= values.size

  var row = [u32(0); 8]
  for lane in 0..8 { row[lane] = values[at + lane] }
  row
}

inline fn store(edit values: [u32], at: Size, row: Row) {
  require at + 8 <= values.size

  for lane in 0..8 { values[at + lane] = row[lane] }
}

// A block of 8 is too small to split by whole vectors, so the tile is transposed, which gives each
// block a lane. It stays that way until it's joined.
inline fn split_tile(modulus: Modulus, roots: [u32], edit values: [u32], tile: Size) {
  var rows = transposed(load_tile(values))
  sweep_tile<1>(modulus, :split, roots.chunk(tile, 8), edit rows)
  sweep_tile<2>(modulus, :split, roots.chunk(tile, 16), edit rows)
  sweep_tile<4>(modulus, :split, roots.chunk(tile, 32), edit rows)
  store_tile(edit values, rows)
}

inline fn join_tile(modulus: Modulus, roots: [u32], edit values: [u32], tile: Size) {
  var rows = load_tile(values)
  sweep_tile<4>(modulus, :join, roots.chunk(tile, 32), edit rows)
  sweep_tile<2>(modulus, :join, roots.chunk(tile, 16), edit rows)
  sweep_tile<1>(modulus, :join, roots.chunk(tile, 8), edit rows)
  store_tile(edit values, transposed(rows))
}

// Does the level at which each lane of a transposed tile has this many blocks.
inline fn sweep_tile<blocks>(
  modulus: Modulus,
  direction: Direction,
  roots: [u32],
  edit rows: Tile,
) {
  require roots.size == 8 * blocks

  for block in 0..blocks {
    var root = [u32(0); 8]
    for lane in 0..8 { root[lane] = roots[blocks * lane + block] }
    for pair in 0..4 / blocks {
      low = block * (8 / blocks) + pair
      high = low + 4 / blocks
      for lane in 0..8 {
        (rows[low][lane], rows[high][lane]) =
          butterfly(modulus, direction, rows[low][lane], rows[high][lane], root[lane])
      }
    }
  }
}

inline fn load_tile(values: [u32]) -> Tile {
  var rows = [[u32(0); 8]; 8]
  for row in 0..8 { rows[row] = load(values, 8 * row) }
  rows
}

inline fn store_tile(edit values: [u32], rows: Tile) {
  for row in 0..8 { store(edit values, 8 * row, rows[row]) }
}

inline fn transposed(rows: Tile) -> Tile {
  var columns = [[u32(0); 8]; 8]
  for column in 0..8 {
    for lane in 0..8 { columns[column][lane] = rows[lane][column] }
  }

  columns
}
