import onepass { NotInvertible, Pole, Stack, Undetermined }
import ./forms { delta, e4, large_prime, residues }

fn quotient(
  dividend: [Int],
  divisor: [Int],
  precision: Size,
  prime: Int = large_prime,
) -> List<Int> {
  var stack = Stack.new(prime)
  answer = stack.cancel_and_divide(stack.series(dividend), stack.series(divisor), precision)
  copy stack.coefficients(answer)
}

test "dividing by Δ takes a cusp form down by twelve in weight, and `divide` still refuses" {
  var stack = Stack.new(large_prime)
  divisor = stack.series(delta[..10])
  (product, square) = (stack.multiply(stack.series(e4[..10]), divisor), stack.power(divisor, 2))
  height = stack.height
  first = stack.cancel_and_divide(product, divisor, 4)
  expect stack.coefficients(first) == [1, 240, 2160, 6720] and stack.height == height + 6

  second = stack.cancel_and_divide(square, divisor, 5)
  expect stack.coefficients(second) == residues([0, 1, -24, 252, -1472])
  expect stack.divide(product, divisor) fails NotInvertible {}
  expect stack.divide(square, divisor) fails NotInvertible {}
}

test "q j is a series, but j has a pole, and a failure leaves nothing" {
  var stack = Stack.new(large_prime)
  divisor = stack.series(delta[..10])
  (e4_cubed, delta_cubed) = (stack.power(stack.series(e4[..10]), 3), stack.power(divisor, 3))
  qj = stack.cancel_and_divide(stack.shift(e4_cubed, 1), divisor, 4)
  expect stack.coefficients(qj) == [1, 744, 196_884, 21_493_760]

  height = stack.height
  expect stack.cancel_and_divide(e4_cubed, divisor, 4) fails Pole { order: 1 }
  expect stack.height == height
  expect stack.cancel_and_divide(e4_cubed, divisor, 11) fails Undetermined {}
  expect stack.height == height
  expect stack.cancel_and_divide(divisor, delta_cubed, 0) fails Pole { order: 2 }
  expect stack.height == height
}

test "where the divisor starts depends on the prime" {
  (dividend, divisor) = ([0, 0, 3, 1, 4, 1, 5, 2], [7, 14, 2, 6, 0, 1, 0, 3])
  expect quotient(dividend, divisor, 3, prime: 7) == [5, 3, 0]
  expect quotient(dividend, divisor, 3, prime: 5) == [0, 0, 4]
}

test "Δ³ over Δ is Δ(q²) modulo 2" {
  var stack = Stack.new(2)
  divisor = stack.item(stack.basis(12, 30, cusp_only: true), 0)
  square = stack.cancel_and_divide(stack.power(divisor, 3), divisor, 20)
  expect stack.coefficients(square) == List.filled_by(20, at => Int(at == 2 or at == 18))
}

test "with nothing to cancel, any precision up to the lower one will do" {
  (dividend, divisor) = ([1, 0, 0, 0], [1, -1, 0, 0, 0])
  expect quotient(dividend, divisor, 4) == [1, 1, 1, 1]
  expect quotient(dividend, divisor, 0).is_empty()
  expect quotient(dividend, divisor, 5) fails Undetermined {}
}

test "the dividend may be zero, but the divisor may not" {
  expect quotient([0, 0, 0, 0, 0, 0], [0, 1, 2, 3, 4, 5], 3) == [0, 0, 0]
  expect quotient([1, 2, 3], [0, 0, 0], 1) fails Undetermined {}
  expect quotient([1, 2, 3], [], 0) fails Undetermined {}
}

test "a quotient that needs an unknown coefficient of either series is undetermined" {
  expect quotient([0, 1, 0, 0], [0, 1, -1, 0], 3) == [1, 1, 1]
  expect quotient([0, 1, 0], [0, 1, -1, 0], 3) fails Undetermined {}
  expect quotient([0, 1, 0, 0], [0, 1, -1], 3) fails Undetermined {}
}

test "a quotient that starts with zeros needs less of the divisor" {
  expect quotient([0, 0, 1, 0], [0, 1, -1], 3) == [0, 1, 1]
}

test "a pole is reported even where a quotient would need more terms" {
  expect quotient(e4[..10], delta[..10], 10) fails Pole { order: 1 }
}

test "a dividend that ends too soon to rule out a pole is undetermined" {
  expect quotient([0], [0, 0, 1], 0) fails Undetermined {}
  expect quotient([0, 1], [0, 0, 1], 0) fails Pole { order: 1 }
  expect quotient([0, 0], [0, 0, 1], 0).is_empty()
}
