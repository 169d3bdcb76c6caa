import onepass { Ref, Stack }
import random

test "a result slides down over the debris" {
  var stack = Stack.new(101)
  older = stack.series([1, 2])
  start = stack.mark()
  debris = stack.series([9, 9, 9])
  made = stack.series([3, 4, 5])
  _ = stack.number(8)

  kept = stack.finish(start, made)
  expect stack.coefficients(kept) == [3, 4, 5] and stack.coefficients(older) == [1, 2]
  expect stack.height == 4 + 5

  // The result is exactly where the debris was, and isn't mistaken for it.
  expect not stack.has(debris) and not stack.has(made)
}

test "shared parts stay shared, and equal ones stay apart" {
  var stack = Stack.new(101)
  older = stack.number(1)
  start = stack.mark()
  _ = stack.number(0)
  common = stack.series([7])
  twin = stack.series([7])
  left = stack.list([common, older, twin])
  right = stack.list([common, left])

  var results = [right, common, older, right]
  stack.finish_all(start, edit results)
  new_left = stack.item(results[0], 1)
  expect results[0] == results[3] and results[2] == older
  expect stack.item(results[0], 0) == results[1] and stack.item(new_left, 0) == results[1]
  expect stack.item(new_left, 1) == older and stack.item(new_left, 2) != results[1]
}

// Recursion would overflow on this, and following each path would take 2^100,000 steps.
test "a deep tower of doubled lists is kept at its own size" {
  var stack = Stack.new(101)
  start = stack.mark()
  var tower = stack.number(42)
  for _ in 0..100_000 {
    _ = stack.list([tower])
    tower = stack.list([tower, tower])
  }

  tower = stack.finish(start, tower)
  expect stack.height == 3 + 4 * 100_000
  for level in 0..100_000 { tower = stack.item(tower, level % 2) }
  expect stack.value(tower) == 42
}

test "an area may be empty, and so may the results" {
  var stack = Stack.new(101), nothing = List<Ref>()
  start = stack.mark()
  stack.collect(start, edit nothing)
  _ = stack.number(1)
  stack.collect(start, edit nothing)
  expect stack.height == 0
}

test "a collection closes later marks for good" {
  var stack = Stack.new(101), nothing = List<Ref>()
  outer = stack.mark()
  inner = stack.mark()
  stack.collect(outer, edit nothing)
  successor = stack.mark()
  expect stack.is_open(outer) and stack.is_open(successor) and not stack.is_open(inner)

  stack.discard(outer)
  expect not stack.is_open(outer) and not stack.is_open(successor)
}

test "an area with no debris stays as it is, and can be collected again" {
  var stack = Stack.new(101)
  start = stack.mark()
  common = stack.series([7])
  left = stack.list([common, common])
  right = stack.list([left, common])
  _ = stack.number(0)

  var results = [right, left, right]
  stack.collect(start, edit results)
  expect results == [right, left, right] and stack.has(common) and stack.height == 3 + 4 + 4

  left_only = stack.finish(start, left)
  expect left_only == left and stack.item(left, 1) == common and stack.height == 3 + 4
}

test "long series slide intact, over a gap that's shorter or longer than they are" {
  var stack = Stack.new(1_000_000_007)
  start = stack.mark()
  var results = List<Ref>()
  gap = each(1, 17_000, 50_000)
  for index in 0..3 {
    if index != 1 { _ = stack.series_by(gap, _ => 0) }
    results.push(stack.list([stack.series_by(40_000, at => 3 * at + index)]))
  }

  stack.finish_all(start, edit results)
  expect stack.height == 3 * (40_002 + 3)
  for index, list in results {
    expect stack.coefficients(stack.item(list, 0)) == List.filled_by(40_000, at => 3 * at + index)
  }
}

test "entries that share much earlier ones' series keep them, wherever the debris starts" {
  var stack = Stack.new(1_000_000_007), rng = random.new(1)
  start = stack.mark()
  debris_until = each(0, 1, 500, 1000)
  var entries = List<Ref>(), sources = List<Int>()
  for step in 0..1000 {
    if step < debris_until { _ = stack.list(entries.last_items(2)) }
    own = stack.series_by(20, at => step + at)
    sources.push(rng.below(step + 1))
    common = if sources[step] == step { own } else { stack.item(entries[sources[step]], 0) }
    entries.push(stack.list([own, common]))
  }

  stack.finish_all(start, edit entries)
  expect stack.height == 1000 * (22 + 4)
  for step, entry in entries {
    expect stack.coefficients(stack.item(entry, 0)) == List.filled_by(20, at => step + at)
    expect stack.item(entry, 1) == stack.item(entries[sources[step]], 0)
  }
}

test "a stale result is let through if no collection is due, or if it's below the starting point" {
  var stack = Stack.new(1_000_000_007)
  (outer, inner) = (stack.mark(), stack.mark())
  stale = stack.series([1, 2, 3])
  stack.discard(inner)
  successor = stack.series([7, 8, 9])

  var results = [stale]
  expect not stack.collect_if_due(outer, edit results)

  third = stack.mark()
  expect stack.finish(third, stale) == stale
  expect not stack.has(stale) and stack.coefficients(successor) == [7, 8, 9] and stack.height == 5
}
