import onepass { Stack }
import random
import ../modular/plain
import ./forms { any_row, items, plain_combination, plain_echelon_form, series_in, series_list }

test "an echelon form reuses a given series that's one of its members" {
  var stack = Stack.new(7)
  given = series_list(edit stack, [[0, 2, 4, 1, 3], [0, 1, 2, 0], [0, 3, 6, 1], [0, 0, 0, 0]])
  height = stack.height
  form = stack.echelon_form(given)
  expect series_in(stack, form) == [[0, 1, 2, 0], [0, 0, 0, 1]]
  expect stack.item(form, 0) == stack.item(given, 1) and stack.height == height + 10
}

test "it reuses the first that has the right precision, even one that adds nothing to the span" {
  var stack = Stack.new(7)
  given = series_list(edit stack, [[1, 2, 3], [2, 4], [1, 2], [1, 2]])
  form = stack.echelon_form(given)
  expect items(stack, form) == [stack.item(given, 2)]
}

test "series may be independent modulo one prime and not another" {
  prime = each(5, 7)
  var stack = Stack.new(prime)
  form = stack.echelon_form(series_list(edit stack, [[1, 2], [3, 1]]))
  expect series_in(stack, form) == if prime == 7 { [[1, 0], [0, 1]] } else { [[1, 2]] }
}

test "a list that spans nothing has a new, empty echelon form" {
  var stack = Stack.new(7)
  rows: List<List<Int>> = [[0, 0], [], [1]]
  given = series_list(edit stack, rows[..each(0..=3)])
  form = stack.echelon_form(given)
  expect stack.kind(form) == :list and stack.size(form) == 0 and form != given
}

// Some are combinations of the earlier ones, as far as the shortest goes.
fn any_rows(edit rng: random.Rng, count: Size, size: Size, prime: Int) -> List<List<Int>> {
  var rows = List<List<Int>>()
  for _ in 0..count {
    row = match rng.below(4) {
      0 => plain_combination(rows, any_row(edit rng, rows.size, prime), size, prime)
      else => any_row(edit rng, size, prime)
    }

    rows.push(row + any_row(edit rng, rng.below(4) / 3, prime))
  }

  rows
}

fn expect_plain_echelon_form(rows: [List<Int>], prime: Int) {
  var stack = Stack.new(prime)
  given = series_list(edit stack, rows)
  var height = stack.height
  form = stack.echelon_form(given)

  precision = rows.map(row => row.size).min() else 0
  expected = plain_echelon_form(rows, precision, prime)
  expect series_in(stack, form) == expected
  for index, member in expected {
    match rows.find(member) {
      some(first) => expect stack.item(form, index) == stack.item(given, first)
      none => height += precision + 2
    }
  }

  expect stack.height == height + expected.size + 2 and stack.peak_height == stack.height
}

test "an echelon form is the plain one" (seed: u32) {
  var rng = random.new(seed)
  for prime in plain.primes {
    expect_plain_echelon_form(any_rows(edit rng, rng.below(12), rng.below(12), prime), prime)
  }
}

test "so is one whose pivots are far apart" {
  var rng = random.new(1)
  prime = each(2, 9_223_372_036_854_775_783)
  rows = [2048, 3, 1023, 2050, 1024].map(zeros => {
    List.filled(zeros, 0) + [prime - 1] + any_row(edit rng, 2050 - zeros, prime)
  })

  expect_plain_echelon_form(rows + any_rows(edit rng, 4, 2051, prime), prime)
}
