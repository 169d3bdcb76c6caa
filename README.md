# onepass

This is a Stet package for working with long power series modulo a prime, and with spaces of modular forms and their Hecke operators. Such work leaves heaps of temporary series behind, so the package comes with a collector that frees them.

Immutable numbers, lists and series live on one `Stack`, where an object can only point at older ones, and you refer to each by a `Ref`. A routine marks a starting point, and later names its results. One downward scan finds all that they need, and that slides down over the debris.

## A first program

Add the package to your project with `stet add PATH/TO/THIS/FOLDER group/onepass`, and put this in src/main.stet:

```stet
import group/onepass { Ref, Stack }

// Returns ∏ 1 / (1 - q^n), whose nth coefficient counts the partitions of n.
fn partitions(edit stack: Stack, precision: Size) -> Ref {
  start = stack.mark()
  var kept = [stack.series_by(precision, at => Int(at == 0))]
  for n in 1..precision {
    factor = stack.series_by(precision, at => Int(at == 0) - Int(at == n))
    kept[0] = stack.multiply(kept[0], factor)
    _ = stack.collect_if_due(start, edit kept)
  }

  stack.finish(start, stack.inverse(kept[0]))
}

fn main() {
  var stack = Stack.new(1_000_000_007)
  series = partitions(edit stack, 1000)
  Console.print("{stack.coefficients(series)[100]}")
}
```

`stet run src/main.stet` prints `190569292`, which is the number of partitions of 100.

For a longer example, run `stet build demo/main.stet -o tmp/demo && tmp/demo` in this folder. It works out Ramanujan's Δ in two ways.

## Series

`Stack.new(prime)` takes any prime that fits an Int, and fails as `NotPrime` for any other number. Every number and coefficient on that stack is a residue modulo the prime, so zero always means zero modulo the prime.

**A series has a precision,** which is how many coefficients it has. The later ones are unknown, and not zero, so pad a polynomial with zeros. A sum, a product or a quotient from `divide` has the lower of its operands' precisions.

| To | Call the stack's |
|-|-|
| Make an object | `number(value)`, `list(items)`, `series(coefficients)`, `series_by(precision, f)` |
| Read one | `kind`, `size`, `value`, `item`, `coefficients` |
| Get the prime | `prime()` |
| Do arithmetic on series | `add`, `subtract`, `scale`, `multiply`, `power`, `inverse`, `divide`, `cancel_and_divide`, `truncate` |
| Apply an operator | `shift` (times q^k), `dilate` (V), `decimate` (U), `theta` (q d/dq) |

`inverse` and `divide` fail as `NotInvertible` unless the series to invert has a nonzero constant term.

## Collecting

The objects that you make after a mark are its *area*. **Name all that you still need from it as results.** A collection updates those Refs, and any other Ref into the area may go stale.

| To | Call |
|-|-|
| Name a starting point | `mark()` |
| Collect now | `collect(start, edit results)` |
| Collect if it's worth it | `collect_if_due(start, edit results)` |
| End a routine, and close its mark | `finish(start, answer)`, `finish_all(start, edit results)`, `discard(start)` |
| Ask whether a Ref is still good, or a mark is still open | `has(ref)`, `is_open(start)` |

By default, a collection is due once the area has at least 32,768 words, and is twice the size that its last collection left it, if it has had one of either kind. To change that, write `Stack.new(prime, Policy { growth_factor: 1.5, min_words: 0 })`.

The package's arithmetic and its calls on forms leave only their answers on the stack, and nothing if they fail. Your Refs stay good, and your marks stay as they were.

The fields `height` and `peak_height` count the stack's 8-byte words, and an object takes its `size` plus two. The peak includes the temporaries of `power`, `divide` and `basis`. The other calls work off the stack, where neither field counts.

## Mistakes

**Misuse stops the program,** even if the call would have failed anyway, or has nothing to work out. It's misuse to pass a stale Ref, a closed mark, a Ref or a mark for another prime, an object of the wrong kind, a matrix that isn't square or an argument out of range. The message for a wrong kind names the kind that was needed, and a call with two mistakes may give either one's message. A stale result is only noticed if it's above the starting point and a collection runs, so `collect_if_due` can miss one in a small run.

**Use one stack for each prime.** Two stacks for the same prime can't tell their Refs and marks apart. Given the other's, one may read the wrong object or free the wrong area with no warning, and `has` may call the Ref good. To carry a series to another stack, write `second.series(first.coefficients(f))`. That carries residues, so -1 leaves a stack for 691 as 690, which a stack for 5 takes as 0.

**A Stack can't be copied,** and a program that tries doesn't build. So it can't be kept in a constant, a stored function's arguments or a web page's state. You can move it or lend it, and you can undo work with a mark and `discard`. Stet does let a test say `copy stack`, but avoid that, since it makes two stacks for the same prime.

## Spaces of forms

This takes the cusp forms of weight 24 from their basis to the polynomial of T_2:

```stet
var stack = Stack.new(1_000_000_007)
forms = stack.basis(24, 5, cusp_only: true)           // [0, 1, 0, 195660, 12080128] and [0, 0, 1, -48, 1080]
matrix = stack.hecke_matrix(forms, 2, 24)             // [[0, 20468736], [1, 1080]]
polynomial = stack.characteristic_polynomial(matrix)  // [-20468736, -1080, 1]
constant = stack.value(stack.item(polynomial, 0))     // 979531271, the residue of -20468736
```

| Call | Gives |
|-|-|
| `basis(weight, precision, cusp_only = false)` | The echelon basis of the level one forms with integer coefficients. The cusp forms are all but its first member. An odd or negative weight, or 2, has none. It collects its debris by your policy as it goes. |
| `echelon_form(list)` | The reduced echelon basis of a list's span, to its lowest precision. |
| `coordinates(series, list)` | The numbers that combine the list into the series, to the lowest precision among them all. |
| `hecke(series, index, weight, level = 1)` | T_n of the series, whose precision is divided by n and rounded up. |
| `hecke_matrix(list, index, weight, level = 1)` | A list of rows. Row i is the coordinates of T_n of the ith series, once all are cut to their lowest precision. |
| `characteristic_polynomial(matrix)` | det(xI - M), constant term first. |

Each part of an answer is a new, separate object, with two exceptions. T_1 of a series is that series. An echelon member that equals a given series, in precision too, is that series, or the first of them if there are several.

These calls fail as `Undetermined` if a basis' precision is below the whole space's dimension, or if the list for coordinates or a matrix isn't independent to the working precision. They fail as `OutsideSpan` with the lowest `exponent` e such that no combination matches through q^e. A matrix fails as its first failing row would.

**A Hecke matrix needs a precision of at least n (d - 1) + 1** for T_n on a `basis`. Here d is the dimension of the whole space, even for its cusp forms: it's k/12 rounded down, plus one unless the weight k is 2 modulo 12. Any other independent list needs n e + 1, where q^e starts the last member of its echelon form.

**Agreement to a low precision doesn't prove that two forms are equal.** The whole space's basis matches any series at all to d terms, so at a matrix's least precision even the wrong weight gives an answer. Ask for more terms, so that such a mistake can show. Two level one forms of the same weight are congruent once their first d coefficients are, and other levels need Sturm's bound.

### Characters

If f has the coefficients a(0), a(1), …, then in weight k the mth coefficient of T_n f is

    Σ d^(k-1) a(mn/d²), over each d that divides both m and n and is coprime to the level.

**`hecke` and `hecke_matrix` both use that formula, which assumes the trivial character.** So the weight has to be even and at least 2. The index is from 1 to 1,000,000,000, and the level is at least 1. In an even weight they can't notice another character, and give no warning.

For a prime p and a character χ, in an odd or even weight, work out T_p f as U_p f + χ(p) p^(k-1) V_p f. Give χ(p) as an Int modulo the stack's prime. It's 0 if p divides the level.

```stet
// Returns T_p f for a prime p, where `chi` is χ(p).
fn hecke_with_character(edit stack: Stack, f: Ref, p: Size, weight: Int, chi: Int) -> Ref {
  start = stack.mark()
  power = stack.power(stack.series([p]), weight - 1)  // As an Int, p^(k-1) could overflow.
  factor = stack.scale(power, chi)
  u = stack.decimate(f, p)
  v = stack.dilate(stack.truncate(f, stack.size(u).ceil_div(p)), p)  // The sum needs no more of f.
  stack.finish(start, stack.add(u, stack.scale(v, stack.coefficients(factor)[0])))
}

fn main() {
  var stack = Stack.new(1_000_000_007)
  theta_squared = stack.series([1, 4, 4, 0, 4, 8, 0, 0, 4, 4, 8, 0, 0, 8, 0, 0])
  t3 = hecke_with_character(edit stack, theta_squared, 3, 1, -1)
  t5 = hecke_with_character(edit stack, theta_squared, 5, 1, 1)
  Console.print("{stack.coefficients(t3)}")  // [0, 0, 0, 0, 0, 0]
  Console.print("{stack.coefficients(t5)}")  // [2, 8, 8, 0]
}
```

## Dividing by a cusp form

`cancel_and_divide(dividend, divisor, precision)` cancels from both series the power of q that the divisor starts with, and gives a new series with exactly that precision. It takes about as long as `divide` does for that many terms. There are no negative exponents, so to get the coefficients of j = E4³ / Δ, ask for q j:

```stet
var stack = Stack.new(1_000_000_007)
terms = 4
e4 = stack.item(stack.basis(4, terms), 0)
delta = stack.item(stack.basis(12, terms + 1, cusp_only: true), 0)  // Canceling q uses up a term.
qj = stack.cancel_and_divide(stack.shift(stack.power(e4, 3), 1), delta, terms)
Console.print("{stack.coefficients(qj)}")  // [1, 744, 196884, 21493760], which are j's from q^-1 on
```

The first of these that applies is its failure:

| If | It fails as |
|-|-|
| Either series has a lower precision than you asked for, or the divisor has no nonzero coefficient | `Undetermined` |
| The dividend has a nonzero coefficient before the divisor's first, even if you asked for precision 0 | `Pole`, whose `order` is how many places earlier the dividend starts |
| An unknown coefficient could change the quotient, or make it a pole | `Undetermined` |

If the divisor starts at q^v, then precision n needs n + v terms of the dividend. The divisor needs as many, less one for each zero that the quotient starts with.

## Speed

Long arithmetic uses up to four cores, or just one if you set `STET_CORES=1`. A collection always stays on the caller's core. These times are from bench/, on a shared Intel Xeon with four cores and AVX-512, where they vary by about a quarter from run to run. The series are modulo 1,000,000,007, except in the session.

| Job | Time |
|-|-|
| A product of 1,000,000 terms | 45 ms |
| The basis of weight 480, to 50,000 terms | 200 ms |
| The basis, T_2 matrix and polynomial of weight 6,000, to 1,001 terms | 1 s |
| Collecting 30,000,000 small objects, of which two thirds live | 280 ms |
| bench/session.stet, a reading group's working session for four primes | 9 s |

## What's proved, and what's only tested

**That the arithmetic gives the right coefficients is only tested.** The proofs are mostly about the collector, and `stet prove --list-claims` lists them. They say what's true once a call has answered or failed, and they don't protect you from mixing up two stacks for the same prime.

These are proved:
- Collecting, finishing or discarding moves and changes nothing below the starting point. Making an object, doing arithmetic or working with forms changes no earlier object or open mark.
- `collect_if_due` collects exactly when the area isn't empty and your policy says so. Otherwise it changes nothing.
- A closed mark never opens again. No Ref is good, and no mark is open, on stacks for two different primes.
- A Ref that `has` rejects gives neither an answer nor a failure when it's read, put in a list or used in arithmetic.
- `basis` and `cancel_and_divide` fail exactly as described above, where the last row of the table means having fewer terms than are needed. If `cancel_and_divide` or a call on forms fails, nothing changes.
- `hecke`, `coordinates`, `hecke_matrix` and `cancel_and_divide` add exactly the room that their answers need.
- `number` stores its value modulo the prime, and the plain sum, difference and product of two residues are exact. But `scale` and `multiply` use quicker methods with floats, of which only two steps are proved, each taken by itself.

These are proved provided that no series was ever stored with a negative coefficient, which is only tested:
- A good Ref reads what its object was made with, however many collections there have been.
- A collection keeps the results and all that they lead to, in their order, and frees the rest of the area. It gives back a good Ref for each good result.
- Shared parts stay shared, and two good Refs are equal exactly if they're to the same object.
- A failure never hides an object of the wrong kind, even as a list's item.
- `basis` leaves nothing but its answer.
- The scan and the slide never panic, if each result is a good Ref.

All the rest is only tested, mostly against plain, slow versions and known identities:
- The coefficients that `series` and `series_by` store are only tested, including that a multiple of the prime counts as zero. So is all arithmetic on whole series, including that a quotient times its divisor is the dividend. The bounds on rounding are argued in comments, and tested at their limits.
- The answers about forms are only tested, as are the failures of coordinates and matrices. That coordinates rebuild their series is checked on every call, with the same arithmetic that found them.
- Only tests show that no answer depends on an unknown coefficient or on the number of cores, and that each misuse stops the program with the right message.
- Only tests show that nothing below the starting point is read, that moving a stack keeps its Refs and marks, and that valid calls end without a panic.

The compiler refuses a copy of a Stack. It also checks that collecting, finishing and discarding allocate no memory, but only in this package's own native build. To have your build checked, write `claim never allocates` on a function that makes those calls.

Only reading memory/compaction.stet shows that a single scan finds what's live. If anything has to move, the live objects above the highest gap are walked once more, to mend their pointers.

## Where things are

| Place | What's there |
|-|-|
| onepass.stet, failures.stet | The Stack, the calls that make and read objects, and the failures |
| memory/, proofs/ | Ref checks, allocation, marks and the collector, and why their claims hold |
| series/, forms/ | The calls on series and on forms |
| modular/ | Arithmetic on residues, which knows nothing of the stack |
| tests/ | Tests of the public calls, in folders named for the code, and the programs that two scripts build |
| A .tests file beside the code | Tests of that module's insides. modular/plain.tests has the plain versions that tests share |
| test/ | Scripts that try built programs on large inputs, misuse, copying and several cores |

Run `stet prove` for the proofs, `stet test` for the tests, and `stet test --scripts` to include the scripts. `sh slow/release.sh` tries each misuse in a release too.
