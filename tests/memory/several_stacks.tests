// A program that works modulo several primes has a stack for each.

import onepass { Stack }

test "a Ref or a mark for one prime isn't good for another" {
  var small = Stack.new(691), large = Stack.new(1_000_000_007)
  (small_start, large_start) = (small.mark(), large.mark())
  (small_series, large_series) = (small.series([1, -24, 252]), large.series([1, 240, 2160]))

  expect not large.has(small_series) and not small.has(large_series)
  expect small_series != large_series
  expect not large.is_open(small_start) and not small.is_open(large_start)
}

test "a series is carried to another stack by its coefficients" {
  var first = Stack.new(691), second = Stack.new(691), small = Stack.new(5)
  f = first.series([1, 5, 10, 10, 5, 1])
  carried = second.series(first.coefficients(f))
  reduced = small.series(first.coefficients(f))

  expect second.coefficients(carried) == [1, 5, 10, 10, 5, 1]
  expect small.coefficients(reduced) == [1, 0, 0, 0, 0, 1]
  expect first.height == 8 and second.height == 8 and small.height == 8
}
