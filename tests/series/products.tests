import onepass { NotInvertible, Policy, Stack }
import random
import /modular/plain

test "a product is the plain one, and dividing undoes it" (seed: u32) {
  var rng = random.new(seed)
  prime = plain.any_prime(edit rng)
  a = List.filled_by(rng.below(300), _ => rng.below(prime))
  b = [1 + rng.below(prime - 1)] + List.filled_by(rng.below(300), _ => rng.below(prime))

  var stack = Stack.new(prime)
  (left, right) = (stack.series(a), stack.series(b))
  product = stack.multiply(left, right)
  expect stack.coefficients(product) == plain.series_product(a, b, prime)

  height = stack.height
  quotient = stack.divide(product, right)
  expect stack.coefficients(quotient) == a.first_items(b.size)
  expect stack.height == height + stack.size(quotient) + 2
}

test "a power is a repeated product, however often its debris is collected" {
  prime = each(plain.primes)
  var stack = Stack.new(prime, each(Policy {}, Policy { growth_factor: 1.01, min_words: 0 }))
  series = stack.series([each(0, -1), 5, -3, 0, 8, 1])
  var expected: List<Int> = [1, 0, 0, 0, 0, 0]
  for exponent in 0..20 {
    height = stack.height
    power = stack.power(series, exponent)
    expect stack.coefficients(power) == expected
    expect stack.height == height + if exponent == 1 { 0 } else { 8 }
    expected = plain.series_product(expected, stack.coefficients(series), prime)
  }
}

// Modulo p, f(q)^p is f(q^p).
test "a huge power takes the room of only a few series" {
  var stack = Stack.new(9_223_372_036_854_775_783, Policy { min_words: 0 })
  power = stack.power(stack.series_by(98, exponent => 7 - exponent), stack.prime())
  expect stack.coefficients(power) == [7] + List.filled(97, 0)
  expect stack.peak_height == 4 * 100
}

test "a series with no constant term is refused, and nothing changes" {
  var stack = Stack.new(7)
  series = stack.series([7, 1][..each(0..=2)])
  height = stack.height
  expect stack.inverse(series) fails NotInvertible {}
  expect stack.divide(series, series) fails NotInvertible {}
  expect stack.height == height
}

test "a good dividend is refused just when its divisor has no constant term" {
  var stack = Stack.new(1_000_000_007)
  (dividend, divisor) = (stack.series([1, 2, 3]), stack.series([0, 1, 2][..each(0, 3)]))
  height = stack.height
  expect stack.divide(dividend, divisor) fails NotInvertible {}
  expect stack.height == height

  quotient = stack.divide(dividend, stack.series([1, 1, 2]))
  expect stack.coefficients(quotient) == [1, 1, 0]
}

test "the inverse of 1 - q - q^2 has the Fibonacci numbers" {
  var stack = Stack.new(101)
  precision = each(1..=9)
  inverse = stack.inverse(stack.series([1, -1, -1, 0, 0, 0, 0, 0, 0][..precision]))
  expect stack.coefficients(inverse) == [1, 1, 2, 3, 5, 8, 13, 21, 34][..precision]
}

test "a short quotient doesn't invert all of a long divisor" {
  var stack = Stack.new(7)
  precision = each(0..=3)
  quotient = stack.divide(stack.series([1, 0, 0][..precision]), stack.series_by(1000, _ => 1))
  expect stack.coefficients(quotient) == [1, 6, 0][..precision] and stack.peak_height < 1100
}
