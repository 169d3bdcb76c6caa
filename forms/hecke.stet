// Hecke operators, and how they act on a space of forms.

part of onepass

// The operator T_n for the index n and weight k. Its mth coefficient is the sum of
// d^(k-1) a(mn/d²) over each d that divides both m and n and is coprime to the level. Its precision
// is the series' divided by n, rounded up. T_1 gives the same object.
pub fn Stack.hecke(edit self, series: Ref, index: Index, weight: Weight, level: Level = 1) -> Ref {
  claim (old self).holds_kind(series, :series)

  precision = @coefficients(series).size.ceil_div(index)
  if index == 1 { return series }

  operator = Operator.new(@field, index, weight, level)
  @derive(series, precision, (_, terms, edit out) => operator.apply(terms, edit out))
}
