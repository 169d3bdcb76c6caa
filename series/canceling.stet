// Division by a series that may start with zeros, as a cusp form does.

part of onepass

// Cancels from both series the power of q that the divisor starts with, and returns their quotient
// to this precision. It's undetermined if either series has a lower precision, or the divisor is
// all zeros. Otherwise it's a pole if the dividend starts first. Canceling uses up known terms, so
// it's also undetermined if too few are left: dividing by Δ can take one more than the precision.
pub fn Stack.cancel_and_divide(edit self, dividend: Ref, divisor: Ref, precision: Size) -> Ref
    fails Undetermined | Pole {
  spec top = (old self).coefficients(dividend)
  spec bottom = (old self).coefficients(divisor)
  spec is_in_range = precision <= min(top.size, bottom.size) and leading_zeros(bottom) < bottom.size
  spec has_pole = leading_zeros(top) < min(top.size, leading_zeros(bottom))

  claim (old self).holds_kind(dividend, :series) and (old self).holds_kind(divisor, :series)
  claim succeeds == (is_in_range and not has_pole and precision <= settled_terms(top, bottom))
  claim if fails {
    if is_in_range and has_pole {
      fails Pole(pole) and pole.order == leading_zeros(bottom) - leading_zeros(top)
    } else {
      fails Undetermined
    }
  }

  claim if fails { identical(self, old self) }
  claim if succeeds {
    @has_added(old self, result) and @height == old @height + precision + 2
  }

  claim if succeeds { @size(result) == precision }

  (a, b) = (@payload(dividend, :series), @payload(divisor, :series))
  (a_start, b_start) = starts_for_quotient(a.of(@words), b.of(@words), precision)
  zeros = a_start - b_start

  // Unlike `divide`, this keeps its temporaries off the stack, so `peak_height` doesn't count them.
  @push_series(precision, (_, edit multiplier, older, edit out) => {
    out[..zeros].fill(0)
    multiplier.divide(a.of(older)[a_start..], b.of(older)[b_start..], edit out[zeros..])
  })
}

// Returns how many leading zeros to skip in each series. The dividend's are only counted as far as
// they affect the quotient.
fn starts_for_quotient(dividend: [Int], divisor: [Int], precision: Size) -> (Int, Int)
    fails Undetermined | Pole {
  if precision > min(dividend.size, divisor.size) { fail Undetermined {} }
  canceled = divisor.find_where(term => term != 0) else fail Undetermined {}

  needed = canceled + precision
  start = dividend.first_items(needed).find_where(term => term != 0) else needed
  if start < canceled { fail Pole { order: canceled - start } }

  // Each zero that the quotient starts with spares one of the divisor's terms.
  zeros = start - canceled
  if dividend.size < needed or divisor.size < needed - zeros { fail Undetermined {} }
  (start, canceled)
}

spec fn leading_zeros(terms: [Int]) -> Int { terms.find_where(term => term != 0) else terms.size }

// If a and b change by x and y, then a / b changes by about x / b - y a / b². Their unknown terms
// can't affect any exponent below this.
spec fn settled_terms(a: [Int], b: [Int]) -> Int {
  min(a.size - leading_zeros(b), b.size + leading_zeros(a) - 2 * leading_zeros(b))
}
