// Checks large spaces of forms in the built package, against answers that don't come from it.

import onepass { Ref, Stack }

fn numbers_in(stack: Stack, list: Ref) -> List<Int> {
  List.filled_by(stack.size(list), index => stack.value(stack.item(list, index)))
}

fn check_weight_480() {
  prime = 1_000_000_007
  var stack = Stack.new(prime)
  basis = stack.basis(480, 50_000)
  if stack.size(basis) != 41 or stack.height != 2_050_125 { panic("a basis has the wrong size") }
  if stack.peak_height >= 6 * stack.height { panic("a basis took too much room") }

  terms = [0, 40].map(index => stack.coefficients(stack.item(basis, index))[41])
  if terms != [108_127_955, prime - 960] { panic("a long basis is wrong") }

  cusp_forms = stack.basis(480, 50_000, cusp_only: true)
  polynomial = stack.characteristic_polynomial(stack.hecke_matrix(cusp_forms, 2, 480))
  numbers = numbers_in(stack, polynomial)
  if numbers.size != 41 or numbers[0] != 525_443_560 or numbers[39..] != [prime - 200_891_012, 1] {
    panic("the polynomial for weight 480 is wrong")
  }
}

// The coefficient of x^(weight - 2) in 1 / (1 - tx + 2x²).
fn trace_term(t: Int, weight: Int, prime: Int) -> i128 {
  var previous = i128(0), term = i128(1)
  for _ in 0..weight - 2 { (previous, term) = (term, (t * term - 2 * previous) % prime) }
  term
}

// The Eichler-Selberg formula gives T_2's trace on the cusp forms. The class numbers of -8, -7 and
// -4 are 1, 1 and 1/2. Both sides are doubled, so this says nothing modulo 2.
fn is_cusp_trace(trace: i128, weight: Int, prime: Int) -> Bool {
  sum = trace_term(0, weight, prime)
    + 2 * trace_term(1, weight, prime)
    + trace_term(2, weight, prime)
  (2 * trace + sum + 2) % prime == 0
}

// T_2's eigenvalue on the Eisenstein series is 1 + 2^(weight - 1), and the rest are the cusp
// forms'.
fn check_polynomial(weight: Int, prime: Int) {
  var stack = Stack.new(prime)
  basis = stack.basis(weight, 2 * (weight / 12) + 100)
  polynomial = stack.characteristic_polynomial(stack.hecke_matrix(basis, 2, weight))
  numbers = numbers_in(stack, polynomial)

  var power = i128(1), value = i128(0)
  for _ in 1..weight { power = 2 * power % prime }
  for number in reverse numbers { value = (value * (1 + power) + number) % prime }
  if value != 0 { panic("a large polynomial lacks a root") }
  if not is_cusp_trace(-numbers[numbers.size - 2] - (1 + power), weight, prime) {
    panic("a large polynomial has the wrong trace")
  }
}

// The matrix only exists if every coefficient of each image is what its row says.
fn check_long_forms(prime: Int) {
  var stack = Stack.new(prime)
  matrix = stack.hecke_matrix(stack.basis(26, 1_000_000), 2, 26)
  if numbers_in(stack, stack.item(matrix, 1)) != [0, (-48).floor_mod(prime)] {
    panic("a long eigenform has the wrong eigenvalue")
  }
}

fn main() {
  check_weight_480()
  for prime in [2, 3, 1_000_000_007, 9_223_372_036_854_775_783] {
    check_polynomial(6000, prime)
    check_long_forms(prime)
  }
}
