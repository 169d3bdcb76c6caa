test "the modulus has to be a prime" {
  modulus = each(-7, 0, 1, 91)
  expect Stack.new(modulus) fails NotPrime { .. }
}

test "numbers and coefficients are taken modulo the prime" {
  var stack = Stack.new(7)
  number = stack.number(-1)
  series = stack.series([0, 6, 7, -8, Int.min_value(), Int.max_value()])
  expect stack.prime() == 7
  expect stack.kind(number) == :number and stack.value(number) == 6
  expect stack.kind(series) == :series and stack.coefficients(series) == [0, 6, 0, 6, 6, 0]
}

test "a list points at its items without copying them" {
  var stack = Stack.new(7)
  series = stack.series_by(100, exponent => exponent)
  list = stack.list([series, series])
  expect stack.kind(list) == :list and stack.size(list) == 2
  expect stack.item(list, 0) == series and stack.item(list, 1) == series
  expect stack.height == 102 + 4
}

test "a list or a series may be empty" {
  var stack = Stack.new(7)
  list = stack.list([])
  series = stack.series([])
  expect stack.size(list) == 0 and stack.coefficients(series).is_empty()
}

test "a collection works even if all below its starting point is nonsense" {
  var stack = Stack.new(7)
  older = stack.list([stack.number(1)])
  base = stack.height
  start = stack.mark()
  _ = stack.number(2)
  var results = [older, stack.list([older])]

  nonsense = each(Int.min_value(), -1, 0, Int.max_value())
  stack.words[..base].fill(nonsense)
  stack.collect(start, edit results)
  expect stack.words[..base].all(word => word == nonsense) and stack.height == base + 3
  expect results[0] == older and stack.words[base] == older.address
}

test "a stack that outgrows its scratch space frees it, and can still multiply" {
  var stack = Stack.new(1_000_000_007)
  ones = stack.series_by(200, _ => 1)
  first = stack.multiply(ones, ones)
  expect stack.multiplier.scratch_size() > 0

  for _ in 0..10_000 { _ = stack.number(0) }
  expect stack.multiplier.scratch_size() == 0

  second = stack.multiply(ones, ones)
  expect stack.coefficients(first) == List.filled_by(200, at => at + 1)
  expect stack.coefficients(second) == stack.coefficients(first)
}
