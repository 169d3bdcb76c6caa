// Divides a long cusp form by Δ, and checks every coefficient.

import onepass { Stack }

// The cusp form of weight 16 is E4 Δ, and E4 is 1 + 240 Σ σ3(n) q^n.
fn check_division_by_delta(prime: Int) {
  var stack = Stack.new(prime), e4 = List.filled(1_000_000, i128(0))
  e4[0] = 1
  for divisor in 1..e4.size {
    for multiple in divisor..e4.size by divisor { e4[multiple] += 240 * i128(divisor.pow(3)) }
  }

  forms = [16, 12].map(weight => stack.item(stack.basis(weight, 1_500_000, cusp_only: true), 0))
  height = stack.height
  quotient = stack.cancel_and_divide(forms[0], forms[1], 1_000_000)
  terms = stack.coefficients(quotient)
  if terms != e4.map(term => Int(term % prime)) { panic("a long quotient isn't E4") }
  if prime == 1_000_000_007 and terms.last() != 799_354_243 { panic("E4 ends wrongly") }
  if stack.height != height + 1_000_002 { panic("a long quotient left some debris") }
}

fn main() {
  for prime in [2, 3, 1_000_000_007, 9_223_372_036_854_775_783] { check_division_by_delta(prime) }
}
