// The linear operations on series. Each adds only its result to the stack, and that has every
// coefficient that its operands' precisions settle.

part of onepass

pub fn Stack.add(edit self, left: Ref, right: Ref) -> Ref {
  claim (old self).holds_kind(left, :series) and (old self).holds_kind(right, :series)

  @derive_termwise(left, right, (field, a, b, edit out) => termwise.add(field, a, b, edit out))
}

pub fn Stack.subtract(edit self, left: Ref, right: Ref) -> Ref {
  claim (old self).holds_kind(left, :series) and (old self).holds_kind(right, :series)

  @derive_termwise(left, right, (field, a, b, edit out) => termwise.subtract(field, a, b, edit out))
}

// Multiplies each coefficient by the factor.
pub fn Stack.scale(edit self, series: Ref, factor: Int) -> Ref {
  claim (old self).holds_kind(series, :series)

  residue = @field.reduce(factor)
  @derive(series, @size_of_series(series), (field, terms, edit out) => {
    termwise.share(edit out, (start, edit piece) => {
      termwise.scale(field, terms[start..start + piece.size], residue, edit piece)
    })
  })
}

// Keeps the first coefficients. It can't raise the precision, since the later ones are unknown.
pub fn Stack.truncate(edit self, series: Ref, precision: Size) -> Ref {
  require precision <= @size_of_series(series)
  claim (old self).holds_kind(series, :series)

  @derive(series, precision, (_, terms, edit out) => out.copy_from(terms[..precision]))
}

// Multiplies by q^places.
pub fn Stack.shift(edit self, series: Ref, places: Size) -> Ref {
  claim (old self).holds_kind(series, :series)

  @derive(series, @size_of_series(series) + places, (_, terms, edit out) => {
    out[..places].fill(0)
    out[places..].copy_from(terms)
  })
}

// The operator V, which takes f(q) to f(q^step).
pub fn Stack.dilate(edit self, series: Ref, step: Size) -> Ref {
  require step >= 1
  claim (old self).holds_kind(series, :series)

  @derive(series, @size_of_series(series) * step, (_, terms, edit out) => {
    out.fill(0)
    for exponent, term in terms { out[exponent * step] = term }
  })
}

// The operator U, whose nth coefficient is the one at n * step.
pub fn Stack.decimate(edit self, series: Ref, step: Size) -> Ref {
  require step >= 1
  claim (old self).holds_kind(series, :series)

  @derive(series, @size_of_series(series).ceil_div(step), (_, terms, edit out) => {
    for exponent in 0..out.size { out[exponent] = terms[exponent * step] }
  })
}

// The operator q d/dq, which multiplies each coefficient by its exponent.
pub fn Stack.theta(edit self, series: Ref) -> Ref {
  claim (old self).holds_kind(series, :series)

  @derive(series, @size_of_series(series), (field, terms, edit out) => {
    for exponent, term in terms { out[exponent] = field.multiply(term, field.reduce(exponent)) }
  })
}

// Makes a series from another's coefficients.
inline fn Stack.derive(
  edit self,
  series: Ref,
  precision: Size,
  fill: fn(Field, [Int], edit [Int]),
) -> Ref {
  terms = @payload(series, :series)
  @push_series(precision, (field, _, older, edit out) => fill(field, terms.of(older), edit out))
}

// Makes a series from two others, term by term. `fill` is given the same stretch of all three.
inline fn Stack.derive_termwise(
  edit self,
  left: Ref,
  right: Ref,
  fill: pure fn(Field, [Int], [Int], edit [Int]),
) -> Ref {
  claim (old self).holds_kind(left, :series) and (old self).holds_kind(right, :series)

  (a, b) = (@payload(left, :series), @payload(right, :series))
  @push_series(min(a.size, b.size), (field, _, older, edit out) => {
    termwise.share(edit out, (start, edit piece) => {
      end = start + piece.size
      fill(field, a.of(older)[start..end], b.of(older)[start..end], edit piece)
    })
  })
}
