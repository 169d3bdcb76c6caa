// What every call on forms has to leave alone, and what its answer may depend on.

import onepass { Policy, Ref, Stack }
import random
import /tests/helpers { items, series_in, series_list }

type Call = echelon_form | basis | hecke | coordinates | hecke_matrix | polynomial

const prime = 5

// Returns none if the call fails. With these sizes, those that can fail often do.
fn answer_to(edit stack: Stack, call: Call, list: Ref, matrix: Ref, number: Size) -> Ref? {
  first = stack.item(list, 0)
  {
    match call {
      :echelon_form => stack.echelon_form(list)
      :basis => stack.basis(10 * number, 5, number % 3 == 0)
      :hecke => stack.hecke(first, 2 + number, 4)
      :coordinates => stack.coordinates(stack.item(list, number % stack.size(list)), list)
      :hecke_matrix => stack.hecke_matrix(list, 1 + number % 3, 4)
      :polynomial => stack.characteristic_polynomial(matrix)
    }
  } catch _ {
    none
  }
}

// An object and all that it leads to, as often as each is reached.
fn parts_of(stack: Stack, object: Ref) -> List<Ref> {
  if stack.kind(object) != :list { return [object] }
  [object] + items(stack, object).flat_map(item => parts_of(stack, item))
}

fn contents_of(stack: Stack, object: Ref) -> List<List<Int>> {
  parts_of(stack, object).map(part => match stack.kind(part) {
    :number => [stack.value(part)]
    :list => [stack.size(part)]
    :series => copy stack.coefficients(part)
  })
}

fn uniform_rows(edit rng: random.Rng, size: Size) -> List<List<Int>> {
  List.filled_by(1 + rng.below(3), _ => List.filled_by(size, _ => rng.below(prime)))
}

test "a call leaves only its answer, in separate parts, and keeps my Refs and marks" (
  call: Call,
  seed: u32,
) {
  var rng = random.new(seed), stack = Stack.new(prime, Policy { growth_factor: 1.01, min_words: 0 })
  rows = uniform_rows(edit rng, rng.below(8))
  outer = stack.mark()
  debris = stack.number(1)
  list = series_list(edit stack, rows)
  (base, inner) = (stack.height, stack.mark())
  matrix = stack.list(List.filled(3, stack.list([debris, debris, debris])))

  var height = stack.height, seen = parts_of(stack, list) + parts_of(stack, matrix)
  if answer_to(edit stack, call, list, matrix, rng.below(10)) is some(answer) {
    for part in parts_of(stack, answer) {
      if call == :echelon_form and items(stack, list).has(part) { continue }
      expect not seen.has(part)
      seen.push(part)
      height += stack.size(part) + 2
    }
  }

  expect stack.height == height and seen.all(object => stack.has(object))
  expect series_in(stack, list) == rows and stack.is_open(inner)
  stack.discard(inner)
  expect stack.height == base and stack.is_open(outer)
}

test "no answer depends on coefficients past the working precision" (seed: u32) {
  var rng = random.new(seed)
  rows = uniform_rows(edit rng, rng.below(8))
  (shortest, number) = (rng.below(rows.size), rng.below(10))
  longer = List.filled_by(rows.size, at => {
    rows[at] + List.filled_by(if at == shortest { 0 } else { rng.below(9) }, _ => rng.below(prime))
  })

  for call in [Call.echelon_form, :coordinates, :hecke_matrix] {
    answers = [rows, longer].map(given => {
      var stack = Stack.new(prime)
      list = series_list(edit stack, given)
      answer = answer_to(edit stack, call, list, list, number)
      answer.map(object => contents_of(stack, object))
    })

    expect answers[0] == answers[1]
  }
}
