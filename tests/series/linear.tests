import onepass { NotPrime, Stack }
import random
import /modular/plain

test "a sum or a difference has the lower of the two precisions" {
  var stack = Stack.new(7)
  (long, short) = (stack.series([1, 5, 6, 2]), stack.series([3, 4, 1]))
  (sum, difference) = (stack.add(long, short), stack.subtract(short, long))
  expect stack.coefficients(sum) == [4, 2, 0] and stack.coefficients(difference) == [2, 6, 2]
}

test "each operator gives its result, though it's written over old debris" {
  var stack = Stack.new(5)
  f = stack.series([1, 2, 3, 4, 1, 2, 3])
  start = stack.mark()
  _ = stack.series_by(200, _ => 4)
  stack.discard(start)

  short = stack.truncate(f, 2)
  results = [
    stack.scale(f, -1),
    stack.shift(short, 2),
    stack.dilate(short, 3),
    stack.decimate(f, 3),
    stack.theta(f),
  ]
  expect stack.coefficients(short) == [1, 2]
  expect stack.coefficients(results[0]) == [4, 3, 2, 1, 4, 3, 2]
  expect stack.coefficients(results[1]) == [0, 0, 1, 2]
  expect stack.coefficients(results[2]) == [1, 0, 0, 2, 0, 0]
  expect stack.coefficients(results[3]) == [1, 4, 3]
  expect stack.coefficients(results[4]) == [0, 2, 1, 2, 4, 0, 3]
  expect stack.coefficients(f) == [1, 2, 3, 4, 1, 2, 3]
}

test "a series with no known coefficients gives others like it" {
  var stack = Stack.new(5)
  f = stack.series([])
  results = [
    stack.add(f, f),
    stack.scale(f, 2),
    stack.dilate(f, 2),
    stack.decimate(f, 2),
    stack.theta(f),
  ]
  expect results.all(series => stack.size(series) == 0)
}

test "a series with no known coefficients gains some from a shift, but none from the power 0" {
  var stack = Stack.new(1_000_000_007)
  f = stack.series([])
  (shifted, power) = (stack.shift(f, 2), stack.power(f, 0))
  expect stack.coefficients(shifted) == [0, 0] and stack.coefficients(power).is_empty()
}

test "an operator that changes nothing still makes a new object" {
  var stack = Stack.new(1_000_000_007)
  f = stack.series([1, 2, 3])
  same = match each(0..5) {
    0 => stack.truncate(f, 3)
    1 => stack.shift(f, 0)
    2 => stack.dilate(f, 1)
    3 => stack.decimate(f, 1)
    else => stack.scale(f, 1)
  }

  expect same != f and stack.coefficients(same) == [1, 2, 3] and stack.height == 5 + 5
}

fn expect_plain_answers(prime: Int, precision: Size, edit rng: random.Rng) {
  extremes = [0, 1, -1, prime - 1, prime, Int.min_value(), Int.max_value()]
  numbers = List.filled_by(precision, _ => {
    if rng.below(2) == 0 { extremes[rng.below(extremes.size)] } else { rng.below(Int.max_value()) }
  })

  a = numbers.map(number => number.floor_mod(prime))
  b = List.filled_by(precision + 1, _ => rng.below(prime))
  var stack = Stack.new(prime)
  (left, right) = (stack.series(numbers), stack.series(b))
  (sum, difference) = (stack.add(left, right), stack.subtract(left, right))
  multiple = stack.scale(left, b[0] - prime)

  var asked = List<Int>()
  generated = stack.series_by(precision, exponent => {
    asked.push(exponent)
    numbers[exponent]
  })

  expect asked == List.filled_by(precision, exponent => exponent)
  expect stack.coefficients(left) == a and stack.coefficients(generated) == a
  expect stack.coefficients(sum) == List.filled_by(precision, at => plain.plus(a[at], b[at], prime))
  expect stack.coefficients(difference)
    == List.filled_by(precision, at => plain.plus(a[at], prime - b[at], prime))
  expect stack.coefficients(multiple) == a.map(term => plain.times(term, b[0], prime))
}

test "sums, differences and multiples are the plain ones" (seed: u32) {
  var rng = random.new(seed)
  for prime in plain.primes { expect_plain_answers(prime, rng.below(40), edit rng) }
}

test "so are those that are long enough to be done in pieces" {
  var rng = random.new(1)
  expect_plain_answers(each(691, 9_223_372_036_854_775_783), 131_075, edit rng)
}

// A product that leaves half of the prime has a quotient that could be rounded either way.
test "a multiple is exact for the least and greatest prime of every width, even in a near tie" {
  width = each(2..=63)
  step = each(1, -1)
  var prime = if step == 1 { 1 << (width - 1) } else { Int.max_value() >> (63 - width) }
  while Stack.new(prime) fails NotPrime { .. } { prime += step }

  var rng = random.new(width), stack = Stack.new(prime)
  expect_plain_answers(prime, 20, edit rng)
  wanted = [0, 1, prime / 2, (prime / 2 + 1) % prime, prime - 1].repeat(4)
  for factor in [prime - 1, prime / 2, 1 + rng.below(prime - 1)] {
    reciprocal = stack.inverse(stack.series([factor]))
    inverse = stack.coefficients(reciprocal)[0]
    terms = stack.series(wanted.map(residue => plain.times(residue, inverse, prime)))
    multiple = stack.scale(terms, factor)
    expect stack.coefficients(multiple) == wanted
  }
}
