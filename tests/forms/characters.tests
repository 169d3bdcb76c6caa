// Tests README.md's way to apply T_p with a character. Keep the function the same in both.

import onepass { Ref, Stack }
import random
import /modular/plain
import /tests/helpers { large_prime }

// Returns T_p f for a prime p, where `chi` is χ(p).
fn hecke_with_character(edit stack: Stack, f: Ref, p: Size, weight: Int, chi: Int) -> Ref {
  start = stack.mark()
  power = stack.power(stack.series([p]), weight - 1)  // As an Int, p^(k-1) could overflow.
  factor = stack.scale(power, chi)
  u = stack.decimate(f, p)
  v = stack.dilate(stack.truncate(f, stack.size(u).ceil_div(p)), p)  // The sum needs no more of f.
  stack.finish(start, stack.add(u, stack.scale(v, stack.coefficients(factor)[0])))
}

test "θ² is an eigenform of weight 1" {
  var stack = Stack.new(large_prime)
  theta_squared = stack.series([1, 4, 4, 0, 4, 8, 0, 0, 4, 4, 8, 0, 0, 8, 0, 0])
  t3 = hecke_with_character(edit stack, theta_squared, 3, 1, -1)
  t5 = hecke_with_character(edit stack, theta_squared, 5, 1, 1)
  expect stack.coefficients(t3) == [0, 0, 0, 0, 0, 0] and stack.coefficients(t5) == [2, 8, 8, 0]
}

test "`hecke` can't notice a character in an even weight" {
  var stack = Stack.new(large_prime)
  f = stack.series([0, 1, 1, 2, 3, 5, 2, 6, 5])
  (image, assumed) = (hecke_with_character(edit stack, f, 2, 2, -1), stack.hecke(f, 2, 2, level: 5))
  expect stack.coefficients(image) == [0, 1, 1, 2, 3]
  expect stack.coefficients(assumed) == [0, 1, 5, 2, 7]
}

test "with the trivial character it's the plain operator, even in a large weight" (seed: u32) {
  var rng = random.new(seed)
  prime = plain.any_prime(edit rng)
  (p, weight, level) = ([2, 3, 5, 53][rng.below(4)], 2 + 2 * rng.below(50), 1 + rng.below(12))
  terms = List.filled_by(rng.below(60), _ => rng.below(prime))

  var stack = Stack.new(prime)
  image = hecke_with_character(edit stack, stack.series(terms), p, weight, Int(level % p != 0))
  expect stack.coefficients(image) == plain.hecke(terms, p, weight, level, prime)
}
