// Prints a digest of each kind of answer that's shared among the cores. test/cores.sh runs it.

import onepass { Ref, Stack }
import random

// These take one helper, a transform of their own, two helpers and three.
const primes = [691, 998_244_353, 1_000_000_007, 9_223_372_036_854_775_783]

// The first is just enough for a transform to be shared, and the others for termwise work too.
const precisions = [4096, 131_072, 200_003]

fn digest(stack: Stack, series: Ref) -> u64 {
  var sum: u64 = 0
  for term in stack.coefficients(series) { sum = sum *% 0x9e37_79b9_7f4a_7c15 +% u64(term) }
  sum
}

fn print_answers(prime: Int, precision: Size) {
  var stack = Stack.new(prime), rng = random.new(1)
  a = stack.series(List.filled_by(precision, _ => -rng.below(Int.max_value())))
  b = stack.series_by(precision, _ => 1 + rng.below(prime - 1))
  sparse = stack.series_by(precision, at => if at % 30_011 == 0 { at + 1 } else { 0 })
  answers = [
    a,
    stack.add(a, b),
    stack.subtract(a, b),
    stack.scale(a, prime / 3),
    stack.multiply(a, b),
    stack.multiply(a, sparse),
    stack.power(a, 5),
    stack.inverse(sparse),
    stack.divide(a, b),
    stack.cancel_and_divide(stack.shift(a, 1), stack.shift(b, 1), precision),
  ]

  for index, answer in answers {
    Console.print("{prime} {precision} {index}: {digest(stack, answer)}")
  }
}

fn main() {
  for prime in primes {
    for precision in precisions { print_answers(prime, precision) }
  }
}
