import onepass { Policy, Ref, Stack }

test "a collection is due exactly when the area has grown by the factor" {
  var stack = Stack.new(101, Policy { growth_factor: 1.5, min_words: 0 })
  _ = stack.series_by(1000, _ => 0)  // What's below the starting point doesn't count.
  start = stack.mark()
  var results = [stack.series_by(98, _ => 1)]
  stack.collect(start, edit results)

  debris_size = each(49, 50)
  _ = stack.series_by(debris_size - 2, _ => 2)
  expect stack.collect_if_due(start, edit results) == (debris_size == 50)
  expect not stack.collect_if_due(start, edit results)
}

test "a small area is left alone" {
  var stack = Stack.new(101, Policy { min_words: 6 }), nothing = List<Ref>()
  start = stack.mark()
  _ = stack.number(1)
  expect not stack.collect_if_due(start, edit nothing)
  _ = stack.number(2)
  expect stack.collect_if_due(start, edit nothing)
}

test "a big result isn't copied at every step, even if each step is a routine of its own" {
  var stack = Stack.new(101, Policy { min_words: 0 })
  start = stack.mark()
  var results = [stack.series_by(2998, exponent => exponent)], collections = 0
  stack.collect(start, edit results)
  for step in 0..10_000 {
    inner = stack.mark()
    _ = stack.series([1, 2, 3])
    _ = stack.finish(inner, stack.number(step))
    collections += Int(stack.collect_if_due(start, edit results))
  }

  expect collections == 10 and stack.peak_height < 6010
  expect stack.coefficients(results[0]) == List.filled_by(2998, exponent => exponent % 101)
}

test "a result that keeps growing is collected ever more rarely" {
  var stack = Stack.new(101, Policy { min_words: 0 })
  start = stack.mark()
  var results = [stack.number(0)], collected_at = List<Int>()
  for objects in 1..100 {
    if stack.collect_if_due(start, edit results) { collected_at.push(objects) }
    results[0] = stack.list(results)
  }

  expect collected_at == [1, 2, 4, 8, 16, 32, 64]
}

test "by default, the first collection waits for 32,768 words" {
  (debris, is_due, height) = each((12_765, false, 32_767), (12_766, true, 20_000))
  var stack = Stack.new(1_000_000_007)
  start = stack.mark()
  var results = [stack.series_by(19_998, _ => 1)]
  _ = stack.series_by(debris, _ => 2)
  expect stack.collect_if_due(start, edit results) == is_due
  expect stack.height == height
}

test "by default, a later collection waits for the area to double" {
  var stack = Stack.new(1_000_000_007)
  start = stack.mark()
  var results = [stack.series_by(19_998, _ => 1)]
  _ = stack.series_by(12_766, _ => 2)
  expect stack.collect_if_due(start, edit results)

  debris = each(19_997, 19_998)
  _ = stack.series_by(debris, _ => 2)
  expect stack.collect_if_due(start, edit results) == (debris == 19_998)
}
