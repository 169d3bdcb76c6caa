// A stack is the same stack wherever it's moved or lent. test/copies.sh has what doesn't build.

import onepass { Mark, Ref, Stack }

data Session { stack: Stack }

test "a routine can start before its stack moves into a record, and finish there" {
  var stack = Stack.new(691)
  f = stack.series([1, 1, 0])
  start = stack.mark()

  var session = Session { stack }
  _ = session.stack.scale(f, 5)
  square = session.stack.finish(start, session.stack.multiply(f, f))
  expect session.stack.coefficients(square) == [1, 2, 1]
  expect session.stack.coefficients(f) == [1, 1, 0] and session.stack.height == 10
}

test "stacks in a list are worked on in place" {
  var stacks: List<Stack> = [Stack.new(5), Stack.new(691)], powers = List<Ref>()
  for edit stack in stacks {
    powers.push(stack.power(stack.series([1, 1, 0, 0, 0, 0]), 5))
  }

  expect stacks[0].coefficients(powers[0]) == [1, 0, 0, 0, 0, 1]
  expect stacks[1].coefficients(powers[1]) == [1, 5, 10, 10, 5, 1]
  expect not stacks[0].has(powers[1]) and not stacks[1].has(powers[0])
}

type Route = returned | record | list | optional | replaced

fn moved(take stack: Stack, route: Route) -> Stack {
  match route {
    :returned => stack
    :record => Session { stack }.stack
    :list => {
      var stacks: List<Stack> = [stack]
      stacks.insert(0, Stack.new(5))
      stacks.remove(1)
    }
    :optional => {
      var slot: Stack? = stack
      slot.take() else panic("it was just stored")
    }
    :replaced => replace(edit stack, Stack.new(5))
  }
}

data Step { coefficients: List<Int>, route: Route }

test "every Ref and mark stays good through any run of moves" (steps: List<Step>) {
  var stack = Stack.new(691), made = List<(Mark, Ref)>()
  for step in steps {
    made.push((stack.mark(), stack.series(step.coefficients)))
    stack = moved(stack, step.route)
  }

  for at, (start, series) in reverse made {
    expect stack.coefficients(series) == steps[at].coefficients.map(value => value.floor_mod(691))
    expect stack.is_open(start)
    stack.discard(start)
    expect not stack.has(series)
  }

  expect stack.height == 0
}
