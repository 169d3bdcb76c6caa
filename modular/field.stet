// Arithmetic modulo a prime. A residue is an Int from 0 up to the prime, and every method but
// `reduce` takes residues.

pub type Field { pub readonly prime: Int } where prime >= 2

// Returns none if the number isn't a prime.
pub fn Field.modulo(number: Int) -> Field? {
  if number < 2 { return none }
  field = Field { prime: number }
  if witnesses.all(base => field.passes_strong_test(base)) { field } else { none }
}

// No composite below 2^64 passes the Miller-Rabin test for all of these bases.
const witnesses = [2, 3, 5, 7, 11, 13, 17, 19, 23, 29, 31, 37]

fn Field.passes_strong_test(self, base: Int) -> Bool {
  if @prime % base == 0 { return @prime == base }

  twos = u64(@prime - 1).trailing_zeros()
  var power = @power(base % @prime, (@prime - 1) >> twos)
  if power == 1 { return true }
  for _ in 0..twos {
    if power == @prime - 1 { return true }
    power = @multiply(power, power)
  }

  false
}

pub fn Field.reduce(self, number: Int) -> Int {
  claim result == number.floor_mod(@prime)

  if 0 <= number < @prime { number } else { number.floor_mod(@prime) }
}

pub inline fn Field.add(self, a: Int, b: Int) -> Int {
  claim if 0 <= a < @prime and 0 <= b < @prime { result == (a + b) % @prime }

  @subtract(a, @prime - b)  // With a large prime, a + b wouldn't fit.
}

pub inline fn Field.subtract(self, a: Int, b: Int) -> Int {
  claim if 0 <= a < @prime and 0 <= b < @prime { result == (a - b).floor_mod(@prime) }

  a - b + if a < b { @prime } else { 0 }
}

pub fn Field.multiply(self, a: Int, b: Int) -> Int {
  (_, remainder) = u64(a).mul_high(u64(b)).div_wide(u64(a) *% u64(b), u64(@prime))
  Int(remainder)
}

pub fn Field.power(self, base: Int, exponent: Int) -> Int {
  require exponent >= 0

  var power = 1
  for bit in reverse 0..exponent.bit_width() {
    power = @multiply(power, power)
    if ((exponent >> bit) & 1) == 1 { power = @multiply(power, base) }
  }

  power
}

pub fn Field.inverse(self, residue: Int) -> Int {
  require residue != 0

  @power(residue, @prime - 2)
}

// A residue that's been prepared, by Shoup's method, so that multiplying by it needs no division.
pub type Scalar { value: u64, quotient: u64, prime: u64 }

pub fn Field.scalar(self, residue: Int) -> Scalar {
  (quotient, _) = u64(residue).div_wide(0, u64(@prime))
  Scalar { value: u64(residue), quotient, prime: u64(@prime) }
}

// The number can't be negative, but needn't be less than the prime.
pub inline fn Scalar.times(self, number: Int) -> Int {
  // The estimated quotient is at most one too small, so the low 64 bits hold all of the remainder.
  remainder = u64(number) *% @value -% u64(number).mul_high(@quotient) *% @prime
  Int(min(remainder, remainder -% @prime))
}
