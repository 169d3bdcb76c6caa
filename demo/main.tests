test "both routes give Ramanujan's τ, which is σ11 modulo 691" {
  set_time_limit(120s)
  var stack = Stack.new(691)
  delta = delta_by_product(edit stack)
  other = delta_by_eisenstein_series(edit stack)
  expect stack.height == 2 * (precision + 2)

  sigma = eisenstein_series(edit stack, 12, 1)
  expect stack.coefficients(delta)[..4] == [0, 1, 691 - 24, 252]
  expect stack.coefficients(delta) == stack.coefficients(other)
  expect stack.coefficients(delta)[1..] == stack.coefficients(sigma)[1..]
}
