// Exact arithmetic modulo a prime below 2^48, on whole numbers that are held in floats.
//
// A fused multiply-add recovers what a product's rounding lost, so nothing is approximate except a
// quotient, and an error there only leaves a remainder that's further from zero. Numbers are signed
// and are seldom fully reduced, so sums need no correction. Sizes in comments are in units of 2^48.

import ./vectors { lanes, rounder }

pub const prime_limit = 1 << 48

pub type Vector = [F64; lanes]

pub data Modulus { prime: F64, reciprocal: F64 }

pub fn Modulus.new(prime: Int) -> Modulus {
  require 2 <= prime < prime_limit

  Modulus { prime: F64(prime), reciprocal: 1.0 / F64(prime) }
}

// Returns the residue that's nearest to zero, or in a near tie either one. The quotient has to be
// less than 2^51.
pub inline fn Modulus.reduce(self, number: F64) -> F64 {
  tested claim if @is_valid() and is_whole(number, min(@prime * F64(1 << 50), F64(2).powi(100))) {
    is_whole(result, @prime / 2.0 + number.abs() / F64(1 << 52))
      and (exactly(number) - exactly(result)) % exactly(@prime) == 0
  }

  (rounder - number.mul_add(@reciprocal, rounder)).mul_add(@prime, number)
}

// A reduced number, with its ratio to the prime.
pub data Factor { value: F64, ratio: F64 }

pub inline fn Modulus.factor(self, value: F64) -> Factor {
  Factor { value, ratio: value * @reciprocal }
}

// A number of size s, which has to be less than 16, gives a product of at most 1/2 + s/32 primes.
pub inline fn Modulus.times(self, factor: Factor, number: F64) -> F64 {
  tested claim if @is_valid() and @is_reduced(factor) and is_whole(number, F64(16 * prime_limit)) {
    is_whole(result, @prime * (0.5 + number.abs() / F64(32 * prime_limit)) + 1.0)
      and (exactly(number) * exactly(factor.value) - exactly(result)) % exactly(@prime) == 0
  }

  rounded = number * factor.value
  lost = number.mul_add(factor.value, -rounded)
  (rounder - number.mul_add(factor.ratio, rounder)).mul_add(@prime, rounded) + lost
}

// Any sum that's within 2^98 of this is rounded to a multiple of 2^47.
pub const sum_offset = 1.5 * F64(2).powi(99)

// Adds a product of reduced numbers to each lane's sum, which is kept in two exact parts. The high
// one starts at `sum_offset`, and the low one gets what its rounding loses. Six products fit.
pub inline fn add_products(edit high: Vector, edit low: Vector, a: Vector, b: Vector) {
  for k in 0..lanes {
    sum = a[k].mul_add(b[k], high[k])
    low[k] += a[k].mul_add(b[k], high[k] - sum)
    high[k] = sum
  }
}

// The residue of such a sum, with a size of at most about 2.
pub inline fn Modulus.total(self, high: F64, low: F64) -> F64 { @reduce(high - sum_offset) + low }

spec fn Modulus.is_valid(self) -> Bool {
  @prime >= 2.0 and is_whole(@prime, F64(prime_limit)) and @reciprocal == 1.0 / @prime
}

spec fn Modulus.is_reduced(self, factor: Factor) -> Bool {
  is_whole(factor.value, @prime / 2.0) and factor.ratio == factor.value * @reciprocal
}

spec fn is_whole(number: F64, limit: F64) -> Bool {
  number.abs() <= limit and number.floor() == number
}

// The value of a whole number that's less than 2^112.
spec fn exactly(number: F64) -> Int {
  high = (number / F64(1 << 50)).to_int_clamped()
  (high << 50) + (number - F64(high) * F64(1 << 50)).to_int_clamped()
}
