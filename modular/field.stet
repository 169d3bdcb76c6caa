// Arithmetic modulo a prime. A residue is an Int from 0 up to the prime, and every method but
// `reduce` and `times` takes residues.

import ./vectors { nearest }

pub type Field { pub readonly prime: Int, pub readonly reciprocal: F64, pub readonly one: Scalar }
  where prime >= 2
  claim @reciprocal == 1.0 / F64(@prime)

// Returns none if the number isn't a prime.
pub fn Field.modulo(number: Int) -> Field? {
  if number < 2 { return none }
  reciprocal = 1.0 / F64(number)
  one = Scalar.new(1, (1 << 32) % number, reciprocal)
  field = Field { prime: number, reciprocal, one }
  if witnesses.all(base => field.passes_strong_test(base)) { field } else { none }
}

// No composite below 2^64 passes the Miller-Rabin test for all of these bases.
const witnesses = [2, 3, 5, 7, 11, 13, 17, 19, 23, 29, 31, 37]

fn Field.passes_strong_test(self, base: Int) -> Bool {
  if @prime % base == 0 { return @prime == base }

  twos = u64(@prime - 1).trailing_zeros()
  var power = @power(base % @prime, (@prime - 1) >> twos)
  if power == 1 { return true }
  for _ in 0..twos {
    if power == @prime - 1 { return true }
    power = @multiply(power, power)
  }

  false
}

pub inline fn Field.reduce(self, number: Int) -> Int {
  claim result == number.floor_mod(@prime)

  if 0 <= number < @prime { number } else { number.floor_mod(@prime) }
}

// The integer nearest to zero that a residue stands for.
pub inline fn Field.centered(self, residue: Int) -> Int {
  claim if 0 <= residue < @prime {
    result.floor_mod(@prime) == residue and 2 * result.abs() <= @prime
  }

  if residue > @prime / 2 { residue - @prime } else { residue }
}

// Here and in `subtract`, a difference that goes below zero wraps to a large number, so `min` picks
// whichever of two candidates is in range, with no branch.
pub inline fn Field.add(self, a: Int, b: Int) -> Int {
  claim if 0 <= a < @prime and 0 <= b < @prime { result == (a + b) % @prime }

  sum = u64.wrap(a) +% u64.wrap(b)
  Int.wrap(min(sum, sum -% u64(@prime)))
}

pub inline fn Field.subtract(self, a: Int, b: Int) -> Int {
  claim if 0 <= a < @prime and 0 <= b < @prime { result == (a - b).floor_mod(@prime) }

  difference = u64.wrap(a) -% u64.wrap(b)
  Int.wrap(min(difference, difference +% u64(@prime)))
}

pub fn Field.multiply(self, a: Int, b: Int) -> Int {
  claim if 0 <= a < @prime and 0 <= b < @prime { result == a * b % @prime }

  (_, remainder) = u64(a).mul_high(u64(b)).div_wide(u64(a) *% u64(b), u64(@prime))
  Int(remainder)
}

pub fn Field.power(self, base: Int, exponent: Int) -> Int {
  require exponent >= 0

  var power = 1
  for bit in reverse 0..exponent.bit_width() {
    power = @multiply(power, power)
    if ((exponent >> bit) & 1) == 1 { power = @multiply(power, base) }
  }

  power
}

pub fn Field.inverse(self, residue: Int) -> Int {
  require residue != 0

  @power(residue, @prime - 2)
}

// Returns the residue of a number of any size, given its low 64 bits and its quotient by the prime.
// The quotient has to be less than 2^51, and right to within a half. What's left is then nearer to
// zero than the prime is, so the low bits hold all of it.
pub inline fn Field.settle(self, low_bits: Int, quotient: F64) -> Int {
  @remainder(low_bits, nearest(quotient))
}

// The same, once the quotient is a whole number that's out by less than one.
inline fn Field.remainder(self, low_bits: Int, quotient: Int) -> Int {
  claim every number: i128 {
    if Int.wrap(number) == low_bits and -@prime < number - quotient * @prime < @prime {
      result == number.floor_mod(@prime)
    }
  } by {
    rest = number - quotient * @prime
    prove result == if rest < 0 { rest + @prime } else { rest }
  }

  remainder = u64.wrap(low_bits -% quotient *% @prime)
  Int.wrap(min(remainder, remainder +% u64(@prime)))
}

// A residue that's been prepared so that vectors can multiply by it. `high` is the residue of 2^32
// times it, and each ratio is to the prime.
pub data Scalar { low: Int, high: Int, low_ratio: F64, high_ratio: F64 }

fn Scalar.new(low: Int, high: Int, reciprocal: F64) -> Scalar {
  Scalar { low, high, low_ratio: F64(low) * reciprocal, high_ratio: F64(high) * reciprocal }
}

// Whether a scalar is as its comment says.
spec fn Field.is_prepared(self, scalar: Scalar) -> Bool {
  0 <= scalar.low < @prime
    and scalar.high == (scalar.low << 32) % @prime
    and scalar.low_ratio == F64(scalar.low) * (1.0 / F64(@prime))
    and scalar.high_ratio == F64(scalar.high) * (1.0 / F64(@prime))
}

pub inline fn Field.scalar(self, residue: Int) -> Scalar {
  tested claim if 0 <= residue < @prime { result.low == residue and @is_prepared(result) }

  high = @settle(residue <<% 32, F64(residue) * @reciprocal * 4_294_967_296.0)
  Scalar.new(residue, high, @reciprocal)
}

// Multiplies any Int by the scalar. Taking it in halves keeps the quotient below 2^33.
pub inline fn Field.times(self, scalar: Scalar, number: Int) -> Int {
  tested claim if @is_prepared(scalar) { result == (scalar.low * number).floor_mod(@prime) }

  (low, high) = (number & 0xffff_ffff, number >> 32)
  @settle(low *% scalar.low +% high *% scalar.high, @quotient(scalar, low, high))
}

// The quotient by the prime of the sum that `times` settles. It's right to within a thousandth.
inline fn Field.quotient(self, scalar: Scalar, low: Int, high: Int) -> F64 {
  proved require 0 <= low < 1 << 32, -(1 << 31) <= high < 1 << 31

  spec sum = F64(low) * F64(scalar.low) + F64(high) * F64(scalar.high)
  claim if @is_prepared(scalar) {
    result.abs() < 1e10 and (result * F64(@prime) - sum).abs() <= 0.001 * F64(@prime)
  }

  prove if @is_prepared(scalar) { 0.0 <= scalar.low_ratio <= 1.01 }
  prove if @is_prepared(scalar) { 0.0 <= scalar.high_ratio <= 1.01 }
  F64(low).mul_add(scalar.low_ratio, F64(high) * scalar.high_ratio)
}
