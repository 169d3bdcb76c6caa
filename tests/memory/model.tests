// Runs random routines on a Stack and on a plain model of one. The model's objects never move, and
// it finds the live ones by an ordinary search.

import onepass { Mark, Policy, Ref, Stack }
import random

const prime = 101

// A list holds its items' ids, which are their places in the order that objects were made.
type Contents = number(Int) | series(List<Int>) | list(List<Int>)

data Routine { start: Mark, first_id: Int, base: Int, kept: Int = 0 }

type Ending = collect | collect_if_due | finish | finish_all | discard

type Pair {
  stack: Stack,
  contents: List<Contents> = [],
  live: Map<Int, Ref> = Map(),
  routines: List<Routine> = [],
  stale: List<Ref> = [],
}

fn Pair.make(edit self, take contents: Contents) {
  object = match contents {
    :number(value) => @stack.number(value)
    :series(coefficients) => @stack.series(coefficients)
    :list(ids) => @stack.list(ids.map(id => @ref(id)))
  }

  @record(object, contents)
}

fn Pair.record(edit self, object: Ref, take contents: Contents) {
  @live[@contents.size] = object
  @contents.push(contents)
}

// `power` collects its own temporaries, under a mark that the routines know nothing of.
fn Pair.raise(edit self, id: Int, exponent: Int) {
  if @contents[id] is not :series(terms) { return }
  var power = terms
  for _ in 1..exponent {
    power = List.filled_by(
      terms.size,
      at => List.filled_by(at + 1, i => power[i] * terms[at - i]).sum() % prime,
    )
  }

  @record(@stack.power(@ref(id), exponent), :series(power))
}

fn Pair.ref(self, id: Int) -> Ref { @live.get(id) else panic("only live ids are picked") }

fn Pair.pick_ids(self, edit rng: random.Rng) -> List<Int> {
  ids = @live.keys().last_items(1 + rng.below(20))
  List.filled_by(if ids.is_empty() { 0 } else { rng.below(5) }, _ => ids[rng.below(ids.size)])
}

fn Pair.collect(edit self, depth: Size, ids: [Int], ending: Ending) {
  Routine { start, first_id, base, kept } = @routines[depth]
  result_ids = match ending {
    :finish => ids.first_items(1)
    :discard => ids[..0]
    else => ids
  }

  var results = result_ids.map(id => @ref(id))
  match ending {
    :collect => @stack.collect(start, edit results)
    :collect_if_due => {
      size = @stack.height - base
      is_due = size >= 20 and 2 * size >= 3 * kept
      expect @stack.collect_if_due(start, edit results) == is_due
      if not is_due { return }
    }
    :finish if not results.is_empty() => results[0] = @stack.finish(start, results[0])
    :finish_all => @stack.finish_all(start, edit results)
    else => @stack.discard(start)
  }

  @routines[depth].kept = @stack.height - base
  @routines.truncate(if ending is :collect | :collect_if_due { depth + 1 } else { depth })
  @search(first_id, result_ids, results)
}

// Older objects keep their Refs. Every way of reaching an object has to give the same Ref.
fn Pair.search(edit self, first_id: Int, result_ids: [Int], results: [Ref]) {
  var kept = @live, to_visit = List.filled_by(results.size, at => (result_ids[at], results[at]))
  kept.retain((id, _) => id < first_id)
  while to_visit.pop() is some((id, object)) {
    if kept.get(id) is some(known) {
      expect known == object
      continue
    }

    kept[id] = object
    if @contents[id] is :list(ids) {
      for at, item_id in ids { to_visit.push((item_id, @stack.item(object, at))) }
    }
  }

  for id, object in @live {
    if kept.get(id) != object { @stale.push(object) }
  }

  @live = kept
}

fn Pair.expect_agreement(self) {
  for id, object in @live {
    match @contents[id] {
      :number(value) => expect @stack.value(object) == value
      :series(coefficients) => expect @stack.coefficients(object) == coefficients
      :list(ids) => {
        expect @stack.size(object) == ids.size
        expect every at, item_id in ids { @stack.item(object, at) == @ref(item_id) }
      }
    }
  }

  // No debris is left, and nothing has been copied twice or merged.
  expect @stack.height == @live.values().sum(object => @stack.size(object) + 2)
  expect @stale.all(object => not @stack.has(object))
  expect @routines.all(routine => @stack.is_open(routine.start))
}

test "nested routines agree with the model" (seed: u32) {
  var rng = random.new(seed)
  var pair = Pair { stack: Stack.new(prime, Policy { growth_factor: 1.5, min_words: 20 }) }
  endings = [
    Ending.collect,
    :collect,
    :collect_if_due,
    :collect_if_due,
    :finish,
    :finish_all,
    :discard,
  ]
  for _ in 0..200 {
    match rng.below(18) {
      0..=2 => pair.make(:number(rng.below(prime)))
      3..=5 => pair.make(:series(List.filled_by(rng.below(6), _ => rng.below(prime))))
      6..=11 => pair.make(:list(pair.pick_ids(edit rng)))
      12..=13 => {
        start = pair.stack.mark()
        pair.routines.push(Routine { start, first_id: pair.contents.size, base: pair.stack.height })
      }
      14 => for id in pair.pick_ids(edit rng) { pair.raise(id, 2 + rng.below(12)) }
      else => if not pair.routines.is_empty() {
        ending = endings[rng.below(endings.size)]
        pair.collect(rng.below(pair.routines.size), pair.pick_ids(edit rng), ending)
        pair.expect_agreement()
      }
    }
  }
}
