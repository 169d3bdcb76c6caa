// Products, powers and inverses of series. Each leaves only its result on the stack.

part of onepass

// The product has the lower of the two precisions.
pub fn Stack.multiply(edit self, left: Ref, right: Ref) -> Ref {
  claim (old self).holds_kind(left, :series) and (old self).holds_kind(right, :series)

  (a, b) = (@payload(left, :series), @payload(right, :series))
  @push_series(min(a.size, b.size), (_, edit multiplier, older, edit out) => {
    multiplier.multiply(a.of(older), b.of(older), edit out)
  })
}

// Any series to the power 0 is 1. For a negative power, take the inverse first.
pub fn Stack.power(edit self, series: Ref, exponent: Int) -> Ref {
  require exponent >= 0
  claim (old self).holds_kind(series, :series)

  precision = @size_of_series(series)
  if exponent == 0 { return @series_by(precision, at => Int(at == 0)) }

  start = @mark()
  var power = [series]
  for bit in reverse 0..exponent.bit_width() - 1 {
    invariant @is_open(start) and @base(start) == old @height
    invariant every depth in 0..start.depth { @frames[depth] == (old @frames)[depth] }

    power[0] = @multiply(power[0], power[0])
    if ((exponent >> bit) & 1) == 1 { power[0] = @multiply(power[0], series) }
    _ = @collect_if_due(start, edit power)
  }

  @finish(start, power[0])
}

// Returns 1 / series, to the same precision.
pub fn Stack.inverse(edit self, series: Ref) -> Ref fails NotInvertible {
  claim (old self).holds_kind(series, :series)

  if not @is_invertible(series) { fail NotInvertible {} }

  terms = @payload(series, :series)
  @push_series(terms.size, (_, edit multiplier, older, edit out) => {
    multiplier.invert(terms.of(older), edit out)
  })
}

// The quotient has the lower of the two precisions.
pub fn Stack.divide(edit self, dividend: Ref, divisor: Ref) -> Ref fails NotInvertible {
  claim (old self).holds_kind(dividend, :series) and (old self).holds_kind(divisor, :series)

  // Failing sooner would hide a bad dividend, and failing later would leave a mark open.
  known = @size_of_series(dividend)
  if not @is_invertible(divisor) { fail NotInvertible {} }

  // `Multiplier.divide` would give the same quotient, but it works off the stack, and callers can
  // see in `peak_height` that this call doesn't. Even an empty dividend needs one term to invert.
  start = @mark()
  needed = @truncate(divisor, known.clamp(1, @size_of_series(divisor)))
  @finish(start, @multiply(dividend, @inverse(needed)))
}

fn Stack.is_invertible(self, series: Ref) -> Bool {
  @coefficients(series).first() is some(constant) and constant != 0
}
