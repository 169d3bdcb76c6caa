import onepass { OutsideSpan, Stack, Undetermined }
import random
import /modular/plain
import /tests/helpers {
  any_row, delta, e4, e6, items, large_prime, numbers_in, residues, series_in, series_list,
}

test "an echelon form reuses a given series that's one of its members" {
  var stack = Stack.new(7)
  given = series_list(edit stack, [[0, 2, 4, 1, 3], [0, 1, 2, 0], [0, 3, 6, 1], [0, 0, 0, 0]])
  height = stack.height
  form = stack.echelon_form(given)
  expect series_in(stack, form) == [[0, 1, 2, 0], [0, 0, 0, 1]]
  expect stack.item(form, 0) == stack.item(given, 1) and stack.height == height + 10
}

test "it reuses the first that has the right precision, even one that adds nothing to the span" {
  var stack = Stack.new(7)
  given = series_list(edit stack, [[1, 2, 3], [2, 4], [1, 2], [1, 2]])
  form = stack.echelon_form(given)
  expect items(stack, form) == [stack.item(given, 2)]
}

test "a reused member is still the given series after a collection" {
  var stack = Stack.new(7)
  start = stack.mark()
  given = series_list(edit stack, [[2, 4, 1], [1, 2, 0]])
  var results = [stack.echelon_form(given), stack.item(given, 1)]
  stack.finish_all(start, edit results)
  expect stack.height == 14 and series_in(stack, results[0]) == [[1, 2, 0], [0, 0, 1]]
  expect stack.item(results[0], 0) == results[1]
}

test "series may be independent modulo one prime and not another" {
  prime = each(5, 7)
  var stack = Stack.new(prime)
  form = stack.echelon_form(series_list(edit stack, [[1, 2], [3, 1]]))
  expect series_in(stack, form) == if prime == 7 { [[1, 0], [0, 1]] } else { [[1, 2]] }
}

test "a list that spans nothing has a new, empty echelon form" {
  var stack = Stack.new(7)
  rows: List<List<Int>> = [[0, 0], [], [1]]
  given = series_list(edit stack, rows[..each(0..=3)])
  form = stack.echelon_form(given)
  expect stack.kind(form) == :list and stack.size(form) == 0 and form != given
}

// Some are combinations of the earlier ones, as far as the shortest goes.
fn often_dependent_rows(
  edit rng: random.Rng,
  count: Size,
  size: Size,
  prime: Int,
) -> List<List<Int>> {
  var rows = List<List<Int>>()
  for _ in 0..count {
    row = match rng.below(4) {
      0 => plain.combination(rows, any_row(edit rng, rows.size, prime), size, prime)
      else => any_row(edit rng, size, prime)
    }

    rows.push(row + any_row(edit rng, rng.below(4) / 3, prime))
  }

  rows
}

fn expect_plain_echelon_form(rows: [List<Int>], prime: Int) {
  var stack = Stack.new(prime)
  given = series_list(edit stack, rows)
  var height = stack.height
  form = stack.echelon_form(given)

  precision = rows.map(row => row.size).min() else 0
  expected = plain.echelon_form(rows, precision, prime)
  expect series_in(stack, form) == expected
  for index, member in expected {
    match rows.find(member) {
      some(first) => expect stack.item(form, index) == stack.item(given, first)
      none => height += precision + 2
    }
  }

  expect stack.height == height + expected.size + 2 and stack.peak_height == stack.height
}

test "an echelon form is the plain one" (seed: u32) {
  var rng = random.new(seed)
  for prime in plain.primes {
    expect_plain_echelon_form(
      often_dependent_rows(edit rng, rng.below(12), rng.below(12), prime),
      prime,
    )
  }
}

test "so is one whose pivots are far apart" {
  var rng = random.new(1)
  prime = each(2, 9_223_372_036_854_775_783)
  rows = [2048, 3, 1023, 2050, 1024].map(zeros => {
    List.filled(zeros, 0) + [prime - 1] + any_row(edit rng, 2050 - zeros, prime)
  })

  expect_plain_echelon_form(rows + often_dependent_rows(edit rng, 4, 2051, prime), prime)
}

test "E6² is E4³ - 1728 Δ, and each way of failing leaves nothing" {
  var stack = Stack.new(large_prime)
  (cube, square) = (stack.power(stack.series(e4), 3), stack.power(stack.series(e6), 2))
  (space, twice) = (stack.list([cube, stack.series(delta)]), stack.list([cube, cube]))
  (outsider, constant) = (stack.series(e4), stack.truncate(square, 1))
  found = stack.coordinates(square, space)
  expect numbers_in(stack, found) == residues([1, -1728])

  height = stack.height
  expect stack.coordinates(outsider, space) fails OutsideSpan { exponent: 2 }
  expect stack.coordinates(constant, space) fails Undetermined {}
  expect stack.coordinates(square, twice) fails Undetermined {}
  expect stack.coordinates(outsider, twice) fails Undetermined {}
  expect stack.height == height
}

test "the empty list only spans zero" {
  var stack = Stack.new(large_prime)
  empty = stack.list([])
  found = stack.coordinates(stack.series([0, 0]), empty)
  expect stack.size(found) == 0 and found != empty
  expect stack.coordinates(stack.series([0, 5]), empty) fails OutsideSpan { exponent: 1 }
}

// This goes by the definitions alone, with no elimination.
test "coordinates are what trying every combination finds" (seed: u32) {
  var rng = random.new(seed)
  (prime, count, size) = ([2, 3, 5][rng.below(3)], rng.below(4), rng.below(8))
  drawn = often_dependent_rows(edit rng, count + 1, size, prime)
  (rows, target) = (drawn[..count], drawn[count])
  precision = drawn.map(row => row.size).min() else 0

  var matches = List<List<Int>>(), ways_to_zero = 0, longest_match = 0
  for digits in 0..prime.pow(count) {
    factors = List.filled_by(count, place => digits / prime.pow(place) % prime)
    sum = plain.combination(rows, factors, precision, prime)
    ways_to_zero += Int(sum.all(term => term == 0))
    if sum == target[..precision] { matches.push(factors) }
    for length in 0..=precision {
      if sum[..length] == target[..length] { longest_match = max(longest_match, length) }
    }
  }

  var stack = Stack.new(prime)
  (series, list) = (stack.series(target), series_list(edit stack, rows))
  var height = stack.height
  if ways_to_zero > 1 {
    expect stack.coordinates(series, list) fails Undetermined {}
  } else if matches.is_empty() {
    expect stack.coordinates(series, list) fails OutsideSpan(failure)
      and failure.exponent == longest_match
  } else {
    found = stack.coordinates(series, list)
    expect matches == [numbers_in(stack, found)]
    height += 4 * count + 2
  }

  expect stack.height == height
}

test "a long combination's coordinates are found, and one wrong coefficient is noticed" {
  var rng = random.new(1)
  prime = each(plain.primes)
  rows = List.filled_by(9, _ => List.filled_by(2050, _ => rng.below(prime)))
  factors = any_row(edit rng, rows.size, prime)
  target = plain.combination(rows, factors, 2050, prime)

  var stack = Stack.new(prime)
  list = series_list(edit stack, rows)
  found = stack.coordinates(stack.series(target), list)
  expect numbers_in(stack, found) == factors
  for wrong in [100, 1023, 1024, 2049] {
    spoiled = stack.series_by(2050, at => target[at] - Int(at == wrong))
    expect stack.coordinates(spoiled, list) fails OutsideSpan(failure) and failure.exponent == wrong
  }
}
