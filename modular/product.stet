// Exact products of polynomials over any Field.
//
// A long product takes a transform. Few primes have the roots of unity for one, so it's usually
// worked out over the integers, from its remainders modulo some helper primes that do.

import ./field { Field }
import ./montgomery { Modulus }
import ./transform { Transform, supports, tile_size }

// They rise, so a residue of one is also a residue of the next.
const helper_primes = [1_107_296_257, 1_711_276_033, 1_811_939_329, 2_013_265_921, 2_113_929_217]

const helpers: List<Field> =
  helper_primes.map(prime => Field.modulo(prime) else panic("it's prime"))

// The helpers up to each one settle any integer of this many bits.
const helper_bits = [30, 60, 91, 122, 153]

// For each helper, the inverses of the earlier ones.
const helper_inverses: List<List<Int>> = List.filled_by(helper_primes.size, at => {
  helper_primes[..at].map(earlier => helpers[at].inverse(earlier))
})

// Sizes at which the method changes. The tests lower them, to reach each method with short inputs.
pub data Thresholds {
  // Summing directly is quicker up to this many terms for each prime that transforms would use.
  direct_terms: Size = 16,

  // The largest transform that all the helpers support. A longer product is done in pieces.
  transform_size: Size = 1 << 25,
}

// Keeps its tables and scratch space from one product to the next.
pub type Multiplier {
  field: Field,
  thresholds: Thresholds,
  transforms: List<Transform>,  // One for each helper, and then the field's own, if it has one.
  scratch: List<u32> = [],
}

pub fn Multiplier.new(field: Field, thresholds: Thresholds = Thresholds {}) -> Multiplier {
  var transforms = helpers.map(helper => Transform.new(helper))
  if supports(field, tile_size) { transforms.push(Transform.new(field)) }
  Multiplier { field, thresholds, transforms }
}

// Sets `out` to the product's coefficients, starting with that of x^skip.
// allow(may-not-terminate): each level of the recursion halves the longer factor.
pub fn Multiplier.multiply(edit self, left: [Int], right: [Int], skip: Size, edit out: [Int]) {
  a = without_trailing_zeros(left.first_items(skip + out.size))
  b = without_trailing_zeros(right.first_items(skip + out.size))
  (short, long) = if a.size <= b.size { (a, b) } else { (b, a) }

  remaining = short.size + long.size - 1 - skip
  wanted = remaining.clamp(0, out.size)  // Any others are past the product's end.
  out[wanted..].fill(0)

  // A transform wraps the highest terms around, which is harmless if they land on skipped ones.
  size = 1 << (max(max(skip + wanted, remaining), tile_size) - 1).bit_width()
  plan = @plan(size, short.size)
  if min(short.size, wanted) <= @thresholds.direct_terms * plan.count {
    sum_directly(@field, short, long, skip, edit out[..wanted])
  } else if size > @thresholds.transform_size {
    @multiply_by_halves(short, long, skip, edit out[..wanted])
  } else {
    @multiply_by_transforms(plan, short, long, skip, edit out[..wanted])
  }
}

// Sets `out` to the inverse of a series with a nonzero constant term, by Newton's method: if
// f g = 1 + x^n e, then g - x^n g e is right to twice as many terms.
pub fn Multiplier.invert(edit self, terms: [Int], edit out: [Int]) {
  require out.size == terms.size

  out[0] = @field.inverse(terms[0])
  for step in 0..(out.size - 1).bit_width() {
    known = 1 << step
    var error = List.filled(min(known, out.size - known), 0)
    @multiply(terms, out[..known], known, edit error)
    for edit term in error { term = @field.subtract(0, term) }
    @multiply(out[..known], error, 0, edit out[known..known + error.size])
  }
}

fn without_trailing_zeros(terms: [Int]) -> [Int] {
  last = terms.find_last_where(term => term != 0) else return terms[..0]
  terms[..last + 1]
}

// The transforms' size, and which run of them to use.
data Plan { size: Size, first: Size, count: Size }

// Plans for coefficients that are each a sum of at most this many terms.
fn Multiplier.plan(self, size: Size, terms: Size) -> Plan {
  if supports(@field, size) { return Plan { size, first: helpers.size, count: 1 } }

  // A piece never has more terms than the largest transform, so this is at most 2 * 63 + 26.
  bits = 2 * (@field.prime - 1).bit_width() + min(terms, @thresholds.transform_size).bit_width()
  Plan { size, first: 0, count: 1 + helper_bits.count(settled => settled < bits) }
}

fn sum_directly(field: Field, short: [Int], long: [Int], skip: Size, edit out: [Int]) {
  // This is more than any term, and taking it away keeps a sum in range with the same residue.
  excess = i128(field.prime) << 63
  for at in 0..out.size {
    exponent = skip + at
    var sum: i128 = 0
    for index in max(exponent + 1 - long.size, 0)..min(exponent + 1, short.size) {
      sum += i128(short[index]) * long[exponent - index]
      if sum >= excess { sum -= excess }
    }

    out[at] = Int(sum % field.prime)
  }
}

fn Multiplier.multiply_by_halves(
  edit self,
  short: [Int],
  long: [Int],
  skip: Size,
  edit out: [Int],
) {
  half = long.size / 2
  @multiply(short, long[..half], skip, edit out)

  untouched = max(half - skip, 0)
  var upper = List.filled(out.size - untouched, 0)
  @multiply(short, long[half..], max(skip - half, 0), edit upper)
  for at, term in upper { out[untouched + at] = @field.add(out[untouched + at], term) }
}

// By Garner's method, a coefficient is d0 + d1 p0 + d2 p0 p1 + …, where each digit follows from the
// earlier ones and the remainder modulo one more prime. The scratch space has a row for each
// prime's digits, and a spare one.
fn Multiplier.multiply_by_transforms(
  edit self,
  plan: Plan,
  a: [Int],
  b: [Int],
  skip: Size,
  edit out: [Int],
) {
  size = plan.size
  @scratch.grow_to((plan.count + 1) * size, 0)
  out.fill(0)

  var weight = 1
  for row in 0..plan.count {
    edit transform = @transforms[plan.first + row]
    convolve(@field, edit transform, a, b, edit @scratch[row * size..(row + 2) * size])

    start = row * size + skip
    @scratch[..start + out.size].edit_split(start, (edit digits, edit remainders) => {
      for earlier, inverse in helper_inverses[row] {
        remove_digits(transform.modulus, edit remainders, digits[earlier * size + skip..], inverse)
      }
    })

    add_digits(@field, edit out, @scratch[start..start + out.size], weight)
    weight = @field.multiply(weight, @field.reduce(transform.field.prime))
  }
}

// Leaves the cyclic product in the first half of `rows`.
fn convolve(field: Field, edit transform: Transform, a: [Int], b: [Int], edit rows: [u32]) {
  size = rows.size / 2
  load_residues(field, transform.modulus, a, edit rows[..size])
  transform.evaluate(edit rows[..size])
  if a == b {
    rows.copy_items(0, size, size)
  } else {
    load_residues(field, transform.modulus, b, edit rows[size..])
    transform.evaluate(edit rows[size..])
  }

  transform.multiply(edit rows[..size], rows[size..])
}

simd fn load_residues(field: Field, modulus: Modulus, terms: [Int], edit row: [u32]) {
  require terms.size <= row.size

  row[terms.size..].fill(0)
  if field.prime <= modulus.prime {
    for at, term in terms { row[at] = u32(term) }
    return
  }

  low_weight = modulus.scaled(1)
  high_weight = modulus.scaled(low_weight)
  for at, term in terms {
    low = modulus.multiply(u32.wrap(term), low_weight)
    row[at] = modulus.add(low, modulus.multiply(u32.wrap(term >> 32), high_weight))
  }
}

// Takes an earlier prime's digit from each remainder, and divides by that prime.
simd fn remove_digits(modulus: Modulus, edit remainders: [u32], digits: [u32], inverse: Int) {
  factor = modulus.scaled(u32(inverse))
  for at, digit in digits[..remainders.size] {
    remainders[at] = modulus.multiply(modulus.subtract(remainders[at], digit), factor)
  }
}

fn add_digits(field: Field, edit out: [Int], digits: [u32], weight: Int) {
  require digits.size == out.size

  scalar = field.scalar(weight)
  for at, digit in digits { out[at] = field.add(out[at], field.times(scalar, digit)) }
}
