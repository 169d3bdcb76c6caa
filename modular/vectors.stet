// A vector is eight numbers, which a `simd fn` keeps in one wide register, or in a few narrow ones.

pub const lanes = 8

// Adding this to a float of less than 2^51 rounds it to a whole number, which is then the low bits
// of the sum.
pub const rounder = 6_755_399_441_055_744.0

// The nearest integer to a float that's within 2^51 of zero.
pub inline fn nearest(number: F64) -> Int {
  tested claim if number.abs() <= F64(1 << 51) { (F64(result) - number).abs() <= 0.5 }

  Int.wrap((number + rounder).bits() -% rounder.bits())
}

pub inline fn load<T: Plain>(items: [T], at: Size) -> [T; lanes] {
  require at + lanes <= items.size

  var vector = [items[at]; lanes]
  for lane in 0..lanes { vector[lane] = items[at + lane] }
  vector
}

pub inline fn store<T: Plain>(edit items: [T], at: Size, vector: [T; lanes]) {
  require at + lanes <= items.size

  for lane in 0..lanes { items[at + lane] = vector[lane] }
}

// Like `load`, but any lanes that are past the items' end get zero.
pub inline fn load_part(items: [Int], at: Size) -> [Int; lanes] {
  if at + lanes <= items.size { return load(items, at) }
  var padded = [0; lanes]
  padded[..items.size - at].copy_from(items[at..])
  padded
}

// Like `store`, but it leaves out any lanes that are past the items' end.
pub inline fn store_part(edit items: [Int], at: Size, vector: [Int; lanes]) {
  if at + lanes <= items.size {
    store(edit items, at, vector)
  } else {
    items[at..].copy_from(vector[..items.size - at])
  }
}

// Replaces each item by `f(source, item)`, where `source` is at the same place in `sources`.
pub inline fn update<T: Plain>(edit items: [T], sources: [Int], f: fn(Int, T) -> T) {
  update_by_pairs(edit items, sources, sources, (source, _, item) => f(source, item))
}

// The same, with two sources. The last vector overlaps the one before it, so that no items are left
// to do singly, and `f` may be called twice for one of them.
pub inline fn update_by_pairs<T: Plain>(
  edit items: [T],
  lefts: [Int],
  rights: [Int],
  f: fn(Int, Int, T) -> T,
) {
  require lefts.size == items.size, rights.size == items.size

  if items.size < lanes {
    for at in 0..items.size { items[at] = f(lefts[at], rights[at], items[at]) }
    return
  }

  end = items.size - lanes
  var last = load(items, end)
  for lane in 0..lanes {
    last[lane] = f(lefts[end + lane], rights[end + lane], last[lane])
  }

  for at in 0..end by lanes {
    var vector = load(items, at)
    for lane in 0..lanes {
      vector[lane] = f(lefts[at + lane], rights[at + lane], vector[lane])
    }

    store(edit items, at, vector)
  }

  store(edit items, end, last)
}
