import random

test "the modulus has to be a prime" {
  modulus = each(-7, 0, 1, 91)
  expect Stack.new(modulus) fails NotPrime { .. }
}

test "numbers and coefficients are taken modulo the prime" {
  var stack = Stack.new(7)
  number = stack.number(-1)
  series = stack.series([0, 6, 7, -8, Int.min_value(), Int.max_value()])
  expect stack.prime() == 7
  expect stack.kind(number) == :number and stack.value(number) == 6
  expect stack.kind(series) == :series and stack.coefficients(series) == [0, 6, 0, 6, 6, 0]
}

test "a list points at its items without copying them" {
  var stack = Stack.new(7)
  series = stack.series_by(100, exponent => exponent)
  list = stack.list([series, series])
  expect stack.kind(list) == :list and stack.size(list) == 2
  expect stack.item(list, 0) == series and stack.item(list, 1) == series
  expect stack.height == 102 + 4
}

test "a list or a series may be empty" {
  var stack = Stack.new(7)
  list = stack.list([])
  series = stack.series([])
  expect stack.size(list) == 0 and stack.coefficients(series).is_empty()
}

test "a collection works even if all below its starting point is nonsense" {
  var stack = Stack.new(7)
  older = stack.list([stack.number(1)])
  base = stack.height
  start = stack.mark()
  _ = stack.number(2)
  var results = [older, stack.list([older])]

  nonsense = each(Int.min_value(), -1, 0, Int.max_value())
  stack.words[..base].fill(nonsense)
  stack.collect(start, edit results)
  expect stack.words[..base].all(word => word == nonsense) and stack.height == base + 3
  expect results[0] == older and stack.words[base] == older.address
}

type Ending = collect | collect_if_due | finish | finish_all | discard

fn Stack.end_by(edit self, ending: Ending, start: Mark, edit results: [Ref]) {
  match ending {
    :collect => @collect(start, edit results)
    :collect_if_due => expect @collect_if_due(start, edit results)
    :finish => results[0] = @finish(start, results[0])
    :finish_all => @finish_all(start, edit results)
    :discard => @discard(start)
  }
}

// A long series puts the lists after it far enough from their items for the scan to look ahead.
fn Stack.add_any_object(edit self, edit rng: random.Rng, edit made: List<Ref>) {
  object = match rng.below(20) {
    0 => @series_by(lookahead + rng.below(100), at => at)
    1..=3 => @number(rng.below(7))
    4..=7 => @series_by(rng.below(4), at => at)
    else => @list(List.filled_by(rng.below(4), _ => made[rng.below(made.size)]))
  }

  made.push(object)
}

test "no way of ending an area depends on what's below it" (seed: u32) {
  var rng = random.new(seed), stack = Stack.new(7, Policy { min_words: 0 })
  var made: List<Ref> = [stack.number(1)]
  for _ in 0..rng.below(8) { stack.add_any_object(edit rng, edit made) }
  (base, start) = (stack.height, stack.mark())
  for _ in 0..=rng.below(30) { stack.add_any_object(edit rng, edit made) }

  // With more results there's less debris, and a longer top run.
  rarity = 1 + rng.below(6)
  given = [made[rng.below(made.size)]] + made.filter(_ => rng.below(rarity) == 0)
  words = [Int.min_value(), -1, 0, 1, base, Int.max_value()]
  nonsense = List.filled_by(base, _ => words[rng.below(words.size)])
  for ending in [Ending.collect, :collect_if_due, :finish, :finish_all, :discard] {
    var intact = copy stack, spoiled = copy stack, expected = copy given, results = copy given
    spoiled.words[..base].copy_from(nonsense)
    intact.end_by(ending, start, edit expected)
    spoiled.end_by(ending, start, edit results)
    expect results == expected and spoiled.words[..base] == nonsense
    expect spoiled.words[base..spoiled.height] == intact.words[base..intact.height]
  }
}

test "a stack that outgrows its scratch space frees it, and can still multiply" {
  var stack = Stack.new(1_000_000_007)
  ones = stack.series_by(200, _ => 1)
  first = stack.multiply(ones, ones)
  expect stack.multiplier.scratch_size() > 0

  for _ in 0..10_000 { _ = stack.number(0) }
  expect stack.multiplier.scratch_size() == 0

  second = stack.multiply(ones, ones)
  expect stack.coefficients(first) == List.filled_by(200, at => at + 1)
  expect stack.coefficients(second) == stack.coefficients(first)
}
