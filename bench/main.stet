// Times the collector, the arithmetic and the calls on forms on large inputs.

import onepass { Stack }
import random

const terms = 1_000_000
const steps = 10_000_000

fn timed<T: Owned, E>(title: Str, work: fn() -> T fails E) -> T fails E {
  start = Clock.monotonic()
  answer = work()
  Console.print("{title.pad_end(52)}{(Clock.monotonic() - start).ms()} ms")
  answer
}

fn time_arithmetic(prime: Int) {
  var stack = Stack.new(prime), rng = random.new(1)
  left = stack.series_by(terms, _ => 1 + rng.below(prime - 1))
  right = stack.series_by(terms, _ => rng.below(prime))

  Console.print("{terms.with_commas()} terms modulo {prime}")
  _ = timed("  a first product", () => stack.multiply(left, right))
  _ = timed("  another", () => stack.multiply(right, left))
  _ = timed("  an inverse", () => stack.inverse(left))
  _ = timed("  a quotient", () => stack.divide(right, left))
  (dividend, divisor) = (stack.shift(right, 1), stack.shift(left, 1))
  _ = timed("  the same, canceling q", () => stack.cancel_and_divide(dividend, divisor, terms))
  timed("  100 sums, with their collections", () => {
    start = stack.mark()
    var sum = [left]
    for _ in 0..100 {
      sum[0] = stack.add(sum[0], right)
      _ = stack.collect_if_due(start, edit sum)
    }
  })

  for precision in [16, 32, 64, 128] {
    (a, b) = (stack.truncate(left, precision), stack.truncate(right, precision))
    timed("  10,000 products of the first {precision} terms", () => {
      for _ in 0..10_000 {
        start = stack.mark()
        _ = stack.multiply(a, b)
        stack.discard(start)
      }
    })
  }
}

fn time_forms(weight: Int, precision: Size) {
  var stack = Stack.new(1_000_000_007)
  Console.print("Weight {weight.with_commas()} to {precision.with_commas()} terms")
  basis = timed("  its basis", () => stack.basis(weight, precision))
  matrix = timed("  its T_2 matrix", () => stack.hecke_matrix(basis, 2, weight))
  _ = timed("  its polynomial", () => stack.characteristic_polynomial(matrix))
}

// Each step makes a number that dies, one that lives, and a link in a chain.
fn time_chain(title: Str, is_automatic: Bool) {
  var stack = Stack.new(691)
  start = stack.mark()
  var chain = [stack.list([])]

  Console.print("{(3 * steps).with_commas()} small objects, {title}")
  timed("  making them", () => {
    for step in 0..steps {
      _ = stack.number(0)
      chain[0] = stack.list([stack.number(step % 691), chain[0]])
      if is_automatic { _ = stack.collect_if_due(start, edit chain) }
    }
  })

  timed("  the last collection", () => stack.finish_all(start, edit chain))
}

fn main() {
  for prime in [998_244_353, 691, 1_000_000_007, 9_223_372_036_854_775_783] {
    time_arithmetic(prime)
  }

  time_forms(480, 50_000)
  time_forms(6000, 1001)
  time_chain("collected once", false)
  time_chain("collected automatically", true)
}
