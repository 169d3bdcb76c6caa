import onepass { NotInvertible, Pole, Policy, Ref, Stack, Undetermined }
import random
import /modular/plain
import /tests/helpers { any_row, delta, e4, large_prime, residues }

fn quotient(
  dividend: [Int],
  divisor: [Int],
  precision: Size,
  prime: Int = large_prime,
) -> List<Int> {
  var stack = Stack.new(prime)
  answer = stack.cancel_and_divide(stack.series(dividend), stack.series(divisor), precision)
  copy stack.coefficients(answer)
}

test "dividing by Δ takes a cusp form down by twelve in weight, and `divide` still refuses" {
  var stack = Stack.new(large_prime)
  divisor = stack.series(delta[..10])
  (product, square) = (stack.multiply(stack.series(e4[..10]), divisor), stack.power(divisor, 2))
  height = stack.height
  first = stack.cancel_and_divide(product, divisor, 4)
  expect stack.coefficients(first) == [1, 240, 2160, 6720] and stack.height == height + 6

  second = stack.cancel_and_divide(square, divisor, 5)
  expect stack.coefficients(second) == residues([0, 1, -24, 252, -1472])
  expect stack.divide(product, divisor) fails NotInvertible {}
  expect stack.divide(square, divisor) fails NotInvertible {}
}

test "q j is a series, but j has a pole, and a failure leaves nothing" {
  var stack = Stack.new(large_prime)
  divisor = stack.series(delta[..10])
  (e4_cubed, delta_cubed) = (stack.power(stack.series(e4[..10]), 3), stack.power(divisor, 3))
  qj = stack.cancel_and_divide(stack.shift(e4_cubed, 1), divisor, 4)
  expect stack.coefficients(qj) == [1, 744, 196_884, 21_493_760]

  height = stack.height
  expect stack.cancel_and_divide(e4_cubed, divisor, 4) fails Pole { order: 1 }
  expect stack.height == height
  expect stack.cancel_and_divide(e4_cubed, divisor, 11) fails Undetermined {}
  expect stack.height == height
  expect stack.cancel_and_divide(divisor, delta_cubed, 0) fails Pole { order: 2 }
  expect stack.height == height
}

test "the README's way to the coefficients of j needs one more term of Δ" {
  var stack = Stack.new(large_prime)
  dividend = stack.shift(stack.power(stack.item(stack.basis(4, 4), 0), 3), 1)
  divisor = stack.item(stack.basis(12, 5, cusp_only: true), 0)
  qj = stack.cancel_and_divide(dividend, divisor, 4)
  expect "{stack.coefficients(qj)}" == "[1, 744, 196884, 21493760]"
  expect stack.cancel_and_divide(dividend, stack.truncate(divisor, 4), 4) fails Undetermined {}
}

test "only `divide` works on the stack, where `peak_height` counts its divisor and inverse" {
  var stack = Stack.new(large_prime)
  (dividend, divisor) = (stack.series([1, 2, 3]), stack.series([1, 1, 2, 5]))
  height = stack.height
  _ = stack.cancel_and_divide(dividend, divisor, 3)
  expect stack.height == height + 5 and stack.peak_height == stack.height

  _ = stack.divide(dividend, divisor)
  expect stack.height == height + 10 and stack.peak_height == stack.height + 10
}

test "where the divisor starts depends on the prime" {
  (dividend, divisor) = ([0, 0, 3, 1, 4, 1, 5, 2], [7, 14, 2, 6, 0, 1, 0, 3])
  expect quotient(dividend, divisor, 3, prime: 7) == [5, 3, 0]
  expect quotient(dividend, divisor, 3, prime: 5) == [0, 0, 4]
}

test "Δ³ over Δ is Δ(q²) modulo 2" {
  var stack = Stack.new(2)
  divisor = stack.item(stack.basis(12, 30, cusp_only: true), 0)
  square = stack.cancel_and_divide(stack.power(divisor, 3), divisor, 20)
  expect stack.coefficients(square) == List.filled_by(20, at => Int(at == 2 or at == 18))
}

test "with nothing to cancel, any precision up to the lower one will do" {
  (dividend, divisor) = ([1, 0, 0, 0], [1, -1, 0, 0, 0])
  expect quotient(dividend, divisor, 4) == [1, 1, 1, 1]
  expect quotient(dividend, divisor, 0).is_empty()
  expect quotient(dividend, divisor, 5) fails Undetermined {}
}

test "the dividend may be zero, but the divisor may not" {
  expect quotient([0, 0, 0, 0, 0, 0], [0, 1, 2, 3, 4, 5], 3) == [0, 0, 0]
  expect quotient([1, 2, 3], [0, 0, 0], 1) fails Undetermined {}
  expect quotient([1, 2, 3], [], 0) fails Undetermined {}
}

test "a quotient that needs an unknown coefficient of either series is undetermined" {
  expect quotient([0, 1, 0, 0], [0, 1, -1, 0], 3) == [1, 1, 1]
  expect quotient([0, 1, 0], [0, 1, -1, 0], 3) fails Undetermined {}
  expect quotient([0, 1, 0, 0], [0, 1, -1], 3) fails Undetermined {}
}

test "a quotient that starts with zeros needs less of the divisor" {
  expect quotient([0, 0, 1, 0], [0, 1, -1], 3) == [0, 1, 1]
}

test "a pole is reported even where a quotient would need more terms" {
  expect quotient(e4[..10], delta[..10], 10) fails Pole { order: 1 }
}

test "a dividend that ends too soon to rule out a pole is undetermined" {
  expect quotient([0], [0, 0, 1], 0) fails Undetermined {}
  expect quotient([0, 1], [0, 0, 1], 0) fails Pole { order: 1 }
  expect quotient([0, 0], [0, 0, 1], 0).is_empty()
}

type Outcome = series(List<Int>) | pole(Int) | undetermined

fn outcome_of(edit stack: Stack, dividend: Ref, divisor: Ref, precision: Size) -> Outcome {
  answer = stack.cancel_and_divide(dividend, divisor, precision) catch e {
    return match e {
      Undetermined(_) => :undetermined
      Pole(pole) => :pole(pole.order)
    }
  }

  :series(copy stack.coefficients(answer))
}

// Divides two polynomials, whose later terms are all zero, by trying each residue for each term.
fn plain_outcome(dividend: [Int], divisor: [Int], precision: Size, prime: Int) -> Outcome {
  start = divisor.find_where(term => term != 0) else panic("the divisor is zero")
  if dividend.find_where(term => term != 0) is some(first) and first < start {
    return :pole(start - first)
  }

  var terms = List.filled(precision, 0)
  for at in 0..precision {
    wanted = dividend.get(start + at) else 0
    while plain.product_term(terms, divisor, start + at, prime) != wanted { terms[at] += 1 }
  }

  :series(terms)
}

fn every_row(size: Size, prime: Int) -> List<List<Int>> {
  List.filled_by(prime.pow(size), code => List.filled_by(size, at => code / prime.pow(at) % prime))
}

// The outcome that the two series have however they go on, if there is one.
fn settled_outcome(dividend: [Int], divisor: [Int], precision: Size, prime: Int) -> Outcome {
  if precision > min(dividend.size, divisor.size) or divisor.all(term => term == 0) {
    return :undetermined
  }

  outcome = plain_outcome(dividend, divisor, precision, prime)
  tails = every_row(divisor.size - 1, prime)
  is_settled = tails.all(a => {
    tails.all(b => plain_outcome(dividend + a, divisor + b, precision, prime) == outcome)
  })

  if is_settled { outcome } else { :undetermined }
}

test "a short quotient is given exactly if no unknown coefficient could change it" {
  (prime, longest) = each((2, 4), (3, 3))
  rows = List.filled_by(longest + 1, size => every_row(size, prime)).flat_map(group => group)
  var stack = Stack.new(prime)
  for a in rows {
    for b in rows {
      (dividend, divisor) = (stack.series(a), stack.series(b))
      for precision in 0..=longest {
        expected = settled_outcome(a, b, precision, prime)
        expect outcome_of(edit stack, dividend, divisor, precision) == expected
      }
    }
  }
}

test "a quotient undoes a plain product, and times the divisor is the dividend" (seed: u32) {
  var rng = random.new(seed)
  prime = plain.any_prime(edit rng)
  (zeros, precision) = (rng.below(20), rng.below(300))
  factor = any_row(edit rng, precision + rng.below(3), prime)
  b = List.filled(zeros, 0) + [1 + rng.below(prime - 1)] + any_row(edit rng, precision, prime)
  a = List.filled_by(zeros + factor.size, at => plain.product_term(factor, b, at, prime))

  answer = quotient(a, b, precision, prime)
  expect answer == factor[..precision]
  expect List.filled_by(precision, at => plain.product_term(answer, b, at, prime)) == a[..precision]
}

test "a quotient leaves only itself, even over freed words, and keeps my Refs and marks" (
  seed: u32,
) {
  var rng = random.new(seed), stack = Stack.new(3, Policy { growth_factor: 1.01, min_words: 0 })
  (a, b) = (any_row(edit rng, rng.below(7), 3), any_row(edit rng, rng.below(5), 3))
  outer = stack.mark()
  (debris, dividend) = (stack.number(1), stack.series(a))
  (base, inner) = (stack.height, stack.mark())
  divisor = stack.series(b)
  closed = stack.mark()
  _ = stack.series_by(20, _ => 2)
  stack.discard(closed)

  (height, precision) = (stack.height, rng.below(4))
  outcome = outcome_of(edit stack, dividend, divisor, precision)
  expect outcome == settled_outcome(a, b, precision, 3)
  expect stack.height == height + if outcome is :series(_) { precision + 2 } else { 0 }
  expect stack.coefficients(dividend) == a and stack.coefficients(divisor) == b
  expect stack.has(debris) and stack.is_open(inner) and not stack.is_open(closed)
  stack.discard(inner)
  expect stack.height == base and stack.is_open(outer)
}
