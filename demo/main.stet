// Works out Ramanujan's Δ = q ∏ (1 - q^n)^24 in two ways, and shows what the collector saves.

import onepass { Ref, Stack }

const precision = 1000

// A loop that leaves two series behind in each pass, and lets the stack decide when to collect.
// Without that, they'd pile up to two million words.
fn delta_by_product(edit stack: Stack) -> Ref {
  start = stack.mark()
  var kept = [stack.series_by(precision - 1, exponent => Int(exponent == 0))]
  for n in 1..precision {
    factor = stack.series_by(precision - 1, exponent => Int(exponent == 0) - Int(exponent == n))
    kept[0] = stack.multiply(kept[0], factor)
    _ = stack.collect_if_due(start, edit kept)
  }

  stack.finish(start, stack.shift(stack.power(kept[0], 24), 1))
}

// A routine with no loop, which collects once as it returns. 1728 Δ is E4^3 - E6^2.
fn delta_by_eisenstein_series(edit stack: Stack) -> Ref {
  start = stack.mark()
  e4 = eisenstein_series(edit stack, 4, 240)
  e6 = eisenstein_series(edit stack, 6, -504)
  difference = stack.subtract(stack.power(e4, 3), stack.power(e6, 2))
  constant = stack.series_by(precision, exponent => if exponent == 0 { 1728 } else { 0 })
  stack.finish(start, stack.divide(difference, constant))
}

// 1 + factor Σ σ(n) q^n, where σ(n) adds up the divisors of n, each to the power weight - 1.
fn eisenstein_series(edit stack: Stack, weight: Int, factor: Int) -> Ref {
  var terms = List.filled(precision, 0)
  terms[0] = 1
  for divisor in 1..precision {
    var term = factor
    for _ in 1..weight { term = term * divisor % stack.prime() }
    for multiple in 1..=(precision - 1) / divisor { terms[multiple * divisor] += term }
  }

  stack.series(terms)
}

fn main() {
  prime = 1_000_000_007
  var stack = Stack.new(prime)
  delta = delta_by_product(edit stack)
  Console.print("The product peaked at {stack.peak_height} words, and left {stack.height}.")

  tau = stack.coefficients(delta)[1..8]
    .map(term => if term > prime / 2 { term - prime } else { term })
  Console.print("τ(1) to τ(7): {tau}")

  other = delta_by_eisenstein_series(edit stack)
  agrees = stack.coefficients(other) == stack.coefficients(delta)
  Console.print("It equals (E4^3 - E6^2) / 1728 to {precision} terms: {agrees}")
}
