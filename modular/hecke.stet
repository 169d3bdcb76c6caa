// The Hecke operator T_n for the trivial character, on a series' coefficients.

import ./field { Field }

pub type Index = Int where 1 <= it <= 1_000_000_000
pub type Level = Int where it >= 1

// A nonzero form of weight k has χ(-1) = (-1)^k, so an odd weight rules out the trivial character.
pub type Weight = Int where it >= 2 and it % 2 == 0

// It keeps the index's divisors, so that they're found once for a whole list of series.
pub type Operator { field: Field, index: Index, divisors: List<Divisor> }

// One that's coprime to the level, with its power d^(k-1).
data Divisor { value: Index, power: Int }

pub fn Operator.new(field: Field, index: Index, weight: Weight, level: Level) -> Operator {
  divisors = divisors_of(index)
    .filter(value => value.gcd(level) == 1)
    .map(value => Divisor { value, power: field.power(field.reduce(value), weight - 1) })
  Operator { field, index, divisors }
}

fn divisors_of(index: Index) -> List<Index> {
  var divisors = List<Index>()
  for small in 1..=index.isqrt() {
    if index % small != 0 { continue }
    divisors.push(small)
    if small * small != index { divisors.push(index / small) }
  }

  divisors
}

// How many of an image's coefficients are settled by this many of a series'.
pub fn Operator.precision(self, known: Size) -> Size { known.ceil_div(@index) }

// Sets `out` to the coefficients of the image.
pub fn Operator.apply(self, terms: [Int], edit out: [Int]) {
  require out.size == @precision(terms.size)

  out.fill(0)
  for divisor in @divisors {
    // For the exponent m = multiple × d, mn/d² is multiple × step.
    step = @index / divisor.value
    for multiple in 0..out.size.ceil_div(divisor.value) {
      edit sum = out[multiple * divisor.value]
      sum = @field.add(sum, @field.multiply(divisor.power, terms[multiple * step]))
    }
  }
}
