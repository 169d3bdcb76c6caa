// Hecke operators, and how they act on a space of forms.

part of onepass

// The operator T_n for the index n, an even weight k and the trivial character. Its mth coefficient
// is the sum of d^(k-1) a(mn/d²) over each d that divides both m and n and is coprime to the level.
// Its precision is the series' divided by n, rounded up. T_1 gives the same object.
pub fn Stack.hecke(edit self, series: Ref, index: Index, weight: Weight, level: Level = 1) -> Ref {
  claim (old self).holds_kind(series, :series)
  claim if index == 1 { result == series and identical(self, old self) }
  claim if index > 1 {
    @has_added(old self, result)
      and @height == old @height + (old self).size(series).ceil_div(index) + 2
  }

  known = @size_of_series(series)
  if index == 1 { return series }

  operator = Operator.new(@field, index, weight, level)
  @derive(
    series,
    operator.precision(known),
    (_, terms, edit out) => operator.apply(terms, edit out),
  )
}

// A list of rows, where row i is the coordinates of T_n of the list's ith series. The series are
// first cut to their lowest precision. It fails as its first failing row would.
pub fn Stack.hecke_matrix(
  edit self,
  list: Ref,
  index: Index,
  weight: Weight,
  level: Level = 1,
) -> Ref fails Undetermined | OutsideSpan {
  claim (old self).holds_series_list(list)
  claim if fails { identical(self, old self) }
  claim if succeeds {
    count = (old self).size(list)
    @has_added(old self, result) and @height == old @height + count * (4 * count + 3) + 2
  }

  operator = Operator.new(@field, index, weight, level)
  matrix = hecke_rows(@field, operator, rows_of(@spans(@items(list)), @words))

  var rows = List<Ref>()
  for at, values in matrix {
    invariant @only_adds_to(old self) and @height == old @height + at * (4 * matrix.size + 2)

    rows.push(@number_list(values))
  }

  @list(rows)
}

// Every image has the same precision, so one Echelon does for them all.
fn hecke_rows(field: Field, operator: Operator, forms: [[Int]]) -> List<List<Int>> {
  claim if succeeds {
    result.size == forms.size and every row in result { row.size == forms.size }
  }

  precision = lowest_precision(forms)
  var image = List.filled(operator.precision(precision), 0)
  echelon = independent_echelon(field, forms, image.size)
  forms.map(form => {
    operator.apply(form[..precision], edit image)
    exact_factors(echelon.fit(forms, image))
  })
}

// Returns det(xI - M) as a list of numbers, constant term first. The matrix is a list of rows, and
// each row is a list of as many numbers as there are rows.
pub fn Stack.characteristic_polynomial(edit self, matrix: Ref) -> Ref {
  claim (old self).holds_kind(matrix, :list)
  claim @has_added(old self, result)

  rows = @items(matrix).map(row => @items(row).map(number => @value(number)))
  @number_list(characteristic.polynomial(@field, rows.map(row => row[..])))
}
