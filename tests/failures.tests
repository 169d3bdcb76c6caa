// What each failure prints. test/misuse.sh has the mistakes that stop the program.

import onepass { NotInvertible, NotPrime, OutsideSpan, Pole, Stack, Undetermined }
import ./helpers { large_prime }

test "a modulus that isn't a prime is named" {
  expect Stack.new(91) fails NotPrime(failure) and "{failure}" == "91 isn't a prime"
}

test "a series that isn't invertible says what it lacks" {
  var stack = Stack.new(large_prime)
  expect stack.inverse(stack.series([0, 1])) fails NotInvertible(failure)
    and "{failure}" == "a series can't be inverted unless it has a nonzero constant term"
}

test "a pole gives its order" {
  var stack = Stack.new(large_prime)
  (dividend, divisor) = (stack.series([1, 0, 0]), stack.series([0, 0, 1]))
  expect stack.cancel_and_divide(dividend, divisor, 1) fails Pole(failure)
    and "{failure}" == "the quotient has a pole of order 2"
}

test "a series outside the span says where it stops matching" {
  var stack = Stack.new(large_prime)
  expect stack.coordinates(stack.series([0, 5]), stack.list([])) fails OutsideSpan(failure)
    and "{failure}" == "outside the span: no combination matches through q^1"
}

test "an undetermined answer gives both possible reasons" {
  var stack = Stack.new(large_prime)
  message =
    "undetermined: too few terms are known, or the series aren't independent to this precision"
  expect stack.basis(24, 2) fails Undetermined(failure) and "{failure}" == message
}
