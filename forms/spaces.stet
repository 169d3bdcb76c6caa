// The space that a list of series spans. These calls work off the stack until they have their
// answer, so they leave no debris.

part of onepass

// The reduced echelon basis of a list's span, to the lowest precision among its series. Each
// member's first nonzero coefficient is 1, the others have 0 at that exponent, and those exponents
// rise. A member that equals a given series is that same object: the first, if there are several.
pub fn Stack.echelon_form(edit self, list: Ref) -> Ref {
  claim (old self).holds_kind(list, :list) and @has_added(old self, result)

  given = @items(list)
  spans = @spans(given)
  precision = lowest_precision(rows_of(spans, @words))

  var echelon = Echelon.new(@field), independent = List<Span>()
  for span in spans {
    row = span.of(@words)[..precision]
    if echelon.add_if_independent(rows_of(independent, @words), row) is :added {
      independent.push(span)
    }
  }

  var members = List<Ref>()
  for member in echelon.members {
    // Every given series is in the span, so its coefficients at the pivots decide all the rest.
    same = given.first_where(series => {
      @size(series) == precision and echelon.has_pivots_of(member, @coefficients(series))
    })

    members.push(same else @sum_of_multiples(independent, member.factors, precision))
  }

  @list(members)
}

// The list of numbers that combines a list's series into this one, to the lowest precision among
// them all. They have to be independent to that precision, so there's never a second answer.
pub fn Stack.coordinates(edit self, series: Ref, list: Ref) -> Ref
    fails Undetermined | OutsideSpan {
  claim (old self).holds_kind(series, :series) and (old self).holds_series_list(list)
  claim if fails { identical(self, old self) }
  claim if succeeds {
    @has_added(old self, result) and @height == old @height + 4 * (old self).size(list) + 2
  }

  (target, rows) = (@coefficients(series), rows_of(@spans(@items(list)), @words))
  precision = lowest_precision(rows + [target])
  echelon = independent_echelon(@field, rows, precision)
  @number_list(exact_factors(echelon.fit(rows, target[..precision])))
}
