// The space that a list of series spans. These calls work off the stack until they have their
// answer, so they leave no debris.

part of onepass

// The precision is too low to settle the answer, or the series aren't independent at all.
pub data Undetermined {}

pub Undetermined is Shown {
  fn text(self) -> Text {
    "undetermined: too few terms are known, or the series aren't independent to this precision"
  }
}

// The exponent is the lowest e such that no combination matches through q^e.
pub data OutsideSpan { exponent: Size }

pub OutsideSpan is Shown {
  fn text(self) -> Text {
    "outside the span: no combination matches through q^{@exponent}"
  }
}

// The reduced echelon basis of a list's span, to the lowest precision among its series. Each
// member's first nonzero coefficient is 1, the others have 0 at that exponent, and those exponents
// rise. A member that equals a given series is that same object: the first, if there are several.
pub fn Stack.echelon_form(edit self, list: Ref) -> Ref {
  claim (old self).holds_kind(list, :list) and @has_added(old self, result)

  given = @items(list)
  spans = @spans(given)
  precision = spans.map(span => span.size).min() else 0

  var echelon = Echelon.new(@field), independent = List<Span>()
  for span in spans {
    if echelon.add(rows_of(independent, @words), span.of(@words)[..precision]) is none {
      independent.push(span)
    }
  }

  var members = List<Ref>()
  for member in echelon.members {
    // Every given series is in the span, so its coefficients at the pivots decide all the rest.
    same = given.first_where(series => {
      @size(series) == precision and echelon.has_pivots_of(member, @coefficients(series))
    })

    members.push(same else @combination(independent, member.factors, precision))
  }

  @list(members)
}

// The list of numbers that combines a list's series into this one, to the lowest precision among
// them all. They have to be independent to that precision, so there's never a second answer.
pub fn Stack.coordinates(edit self, series: Ref, list: Ref) -> Ref
    fails Undetermined | OutsideSpan {
  claim (old self).holds_kind(series, :series) and (old self).holds_series_list(list)
  claim if fails { identical(self, old self) }
  claim if succeeds {
    @has_added(old self, result) and @height == old @height + 4 * (old self).size(list) + 2
  }

  (target, rows) = (@coefficients(series), rows_of(@spans(@items(list)), @words))
  precision = min(target.size, rows.map(row => row.size).min() else target.size)
  echelon = independent_echelon(@field, rows, precision)
  @number_list(exact_factors(echelon.fit(rows, target[..precision])))
}

fn independent_echelon(field: Field, rows: [[Int]], precision: Size) -> Echelon fails Undetermined {
  var echelon = Echelon.new(field)
  for count, row in rows {
    if echelon.add(rows[..count], row[..precision]) is not none { fail Undetermined {} }
  }

  echelon
}

fn exact_factors(take fit: Fit) -> List<Int> fails OutsideSpan {
  if fit.mismatch is some(mismatch) { fail OutsideSpan { exponent: mismatch.at } }
  fit.factors
}

fn Stack.number_list(edit self, values: [Int]) -> Ref {
  claim @only_adds_to(old self) and @has_added(old self, result)
  claim @height == old @height + 4 * values.size + 2

  var numbers = List<Ref>()
  for at, value in values {
    invariant @only_adds_to(old self) and @height == old @height + 3 * at

    numbers.push(@number(value))
  }

  @list(numbers)
}

// Makes the sum of each series times its factor.
fn Stack.combination(edit self, spans: [Span], factors: [Int], precision: Size) -> Ref {
  claim @only_adds_to(old self)

  @push_series(precision, (field, _, older, edit out) => {
    combine(field, rows_of(spans, older), factors, 0, edit out)
  })
}

fn Stack.items(self, list: Ref) -> List<Ref> {
  List.filled_by(@payload(list, :list).size, index => @item(list, index))
}

fn Stack.spans(self, series: [Ref]) -> List<Span> {
  series.map(object => @payload(object, :series))
}

fn rows_of(spans: [Span], words: [Int]) -> List<[Int]> { spans.map(span => span.of(words)) }
