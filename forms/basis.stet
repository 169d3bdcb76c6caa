// The spaces of level one forms. Nothing here divides by a number, so it works for every prime.

part of onepass

// A list of the echelon basis of the level one forms with integer coefficients, modulo the prime.
// The cusp forms are all but its first member. Even for those, it fails if the precision is below
// the whole space's dimension.
pub fn Stack.basis(edit self, weight: Int, precision: Size, cusp_only: Bool = false) -> Ref
    fails Undetermined {
  // It fails exactly if Δ^precision times some form has this weight, since that would look like 0.
  spec rest = weight - 12 * precision

  claim fails == (rest >= 0 and rest % 2 == 0 and rest != 2)
  claim if fails { identical(self, old self) }
  claim if succeeds and @is_sound() {
    @holds(result) and has_no_debris(@heap(), old @height, [result])
  }

  (first, dimension) = (Int(cusp_only), dimension_of(weight))
  if precision < dimension { fail Undetermined {} }
  if first >= dimension { return @list([]) }

  start = @mark()
  var forms = @triangular_basis(weight, precision)
  forms.remove_range(0, first)

  // The later forms are already reduced, so one combination clears all of a form's later pivots.
  for row in reverse 0..forms.size - 1 {
    invariant @is_open(start)
      and @base(start) == old @height
      and @keeps_words(old self, old @height)
    invariant every depth in 0..start.depth { @frames[depth] == (old @frames)[depth] }

    excesses = @coefficients(forms[row])[first + row + 1..dimension]
    factors = [1] + excesses.map(excess => @field.subtract(0, excess))
    forms[row] = @sum_of_multiples(@spans(forms[row..]), factors, precision)
    _ = @collect_if_due(start, edit forms)
  }

  @finish(start, @list(forms))
}

fn dimension_of(weight: Int) -> Int {
  if weight < 0 or weight % 2 != 0 { 0 } else { weight / 12 + Int(weight % 12 != 2) }
}

// Form i starts with q^i. The first is E4^a or E4^a E6, and each of the rest has Δ in place of one
// more E4³. It adds nothing else to the stack.
fn Stack.triangular_basis(edit self, weight: Int, precision: Size) -> List<Ref> {
  claim @only_adds_to(old self)

  start = @mark()
  e4 = @eisenstein_series(4, 240, precision)
  var forms: List<Ref> = [@first_form(e4, weight)]
  if dimension_of(weight) > 1 {
    ratio = @delta_over_cube(e4)
    for _ in 1..dimension_of(weight) {
      invariant @keeps_words(old self, old @height)

      forms.push(@multiply(forms[forms.size - 1], ratio))
    }
  }

  @finish_all(start, edit forms)
  forms
}

fn Stack.first_form(edit self, e4: Ref, weight: Int) -> Ref {
  claim @only_adds_to(old self)

  if weight % 4 == 0 { return @power(e4, weight / 4) }

  start = @mark()
  e6 = @eisenstein_series(6, -504, @size_of_series(e4))
  @finish(start, @multiply(@power(e4, (weight - 6) / 4), e6))
}

fn Stack.delta_over_cube(edit self, e4: Ref) -> Ref {
  claim @only_adds_to(old self)

  start = @mark()
  delta = @shift(@power(@jacobi_series(@size_of_series(e4) - 1), 8), 1)
  ratio = @divide(delta, @power(e4, 3)) catch _ { panic("E4 starts with 1") }
  @finish(start, ratio)
}

// 1 + factor Σ σ(n) q^n, where σ(n) adds up the divisors of n, each to the power weight - 1.
fn Stack.eisenstein_series(edit self, weight: Int, factor: Int, precision: Size) -> Ref {
  claim @only_adds_to(old self)

  @push_series(precision, (field, _, _, edit terms) => {
    terms.fill(0)
    terms[0] = 1
    for divisor in 1..precision {
      term = field.multiply(field.reduce(factor), field.power(field.reduce(divisor), weight - 1))
      for multiple in divisor..precision by divisor {
        terms[multiple] = field.add(terms[multiple], term)
      }
    }
  })
}

// ∏ (1 - q^n)³, which by Jacobi's identity is Σ (-1)^n (2n + 1) q^(n(n + 1)/2).
fn Stack.jacobi_series(edit self, precision: Size) -> Ref {
  claim @only_adds_to(old self)

  @push_series(precision, (field, _, _, edit terms) => {
    terms.fill(0)
    for n in 0..=(2 * precision).isqrt() {
      if edit terms.get(n * (n + 1) / 2) is some(term) {
        term = field.reduce(if n % 2 == 0 { 2 * n + 1 } else { -2 * n - 1 })
      }
    }
  })
}
