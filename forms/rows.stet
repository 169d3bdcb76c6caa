// What the calls on forms share. They read a list of series as rows of coefficients, solve for
// factors off the stack, and only then put their answer on it.

part of onepass

fn Stack.items(self, list: Ref) -> List<Ref> {
  List.filled_by(@payload(list, :list).size, index => @item(list, index))
}

fn Stack.spans(self, series: [Ref]) -> List<Span> {
  series.map(object => @payload(object, :series))
}

fn rows_of(spans: [Span], words: [Int]) -> List<[Int]> { spans.map(span => span.of(words)) }

// The precision that a list of series is worked to.
fn lowest_precision(rows: [[Int]]) -> Size { rows.min_by(row => row.size)?.size else 0 }

fn independent_echelon(field: Field, rows: [[Int]], precision: Size) -> Echelon fails Undetermined {
  var echelon = Echelon.new(field)
  for count, row in rows {
    if echelon.add_if_independent(rows[..count], row[..precision]) is :dependent(_) {
      fail Undetermined {}
    }
  }

  echelon
}

fn exact_factors(take fit: Fit) -> List<Int> fails OutsideSpan {
  if fit.mismatch is some(mismatch) { fail OutsideSpan { exponent: mismatch.at } }
  fit.factors
}

fn Stack.number_list(edit self, values: [Int]) -> Ref {
  claim @only_adds_to(old self) and @has_added(old self, result)
  claim @height == old @height + 4 * values.size + 2

  var numbers = List<Ref>()
  for at, value in values {
    invariant @only_adds_to(old self) and @height == old @height + 3 * at

    numbers.push(@number(value))
  }

  @list(numbers)
}

// Makes the sum of each series times its factor.
fn Stack.sum_of_multiples(edit self, spans: [Span], factors: [Int], precision: Size) -> Ref {
  claim @only_adds_to(old self)

  @push_series(precision, (field, _, older, edit out) => {
    sum_multiples(field, rows_of(spans, older), factors, 0, edit out)
  })
}
