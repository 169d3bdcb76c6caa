// Arithmetic modulo an odd prime below 2^31, in a form that fits the 32-bit lanes of a vector.
//
// A difference that goes below zero wraps to a large number, so `min` picks whichever of two
// candidates is in range, with no branch.

pub type Modulus {
  pub readonly prime: u32,
  inverse: u32,  // The prime's inverse modulo 2^32.
}

pub fn Modulus.new(prime: u32) -> Modulus {
  require prime % 2 == 1, prime < 1 << 31

  // An odd number is its own inverse to 3 bits, and each step of Newton's method doubles that.
  var inverse = prime
  for _ in 0..4 { inverse = inverse *% (2 -% prime *% inverse) }
  Modulus { prime, inverse }
}

pub inline fn Modulus.add(self, a: u32, b: u32) -> u32 {
  claim if a < @prime and b < @prime and @prime < 1 << 31 { result == (a + b) % @prime }

  min(a +% b, a +% b -% @prime)
}

pub inline fn Modulus.subtract(self, a: u32, b: u32) -> u32 {
  claim if a < @prime and b < @prime and @prime < 1 << 31 { result == (a + @prime - b) % @prime }

  min(a -% b, a -% b +% @prime)
}

// Returns the residue of a * b / 2^32, which is the plain product if `b` came from `scaled`. Only
// `b` has to be less than the prime.
pub inline fn Modulus.multiply(self, a: u32, b: u32) -> u32 {
  @subtract(high_half(a, b), high_half(a *% (b *% @inverse), @prime))
}

// Returns the residue of number * 2^32.
pub fn Modulus.scaled(self, number: u32) -> u32 { u32((u64(number) << 32) % u64(@prime)) }

inline fn high_half(a: u32, b: u32) -> u32 { u32((u64(a) * u64(b)) >> 32) }
