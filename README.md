# onepass

A Stet package for long power series modulo a prime, with a collector for the temporaries that they leave behind. It also has spaces of modular forms, and their Hecke operators.

Immutable numbers, lists and series live on one stack, where an object can only point at older ones. A routine marks a starting point, and later names its results. One downward scan finds all that they need, with no marking stack, and that slides down over the debris.

Add it to a project with `stet add PATH/TO/THIS/FOLDER group/onepass`. Then:

```stet
import group/onepass { Ref, Stack }

// Returns ∏ 1 / (1 - q^n), whose nth coefficient counts the partitions of n.
fn partitions(edit stack: Stack, precision: Size) -> Ref {
  start = stack.mark()
  var kept = [stack.series_by(precision, at => Int(at == 0))]
  for n in 1..precision {
    factor = stack.series_by(precision, at => Int(at == 0) - Int(at == n))
    kept[0] = stack.multiply(kept[0], factor)
    _ = stack.collect_if_due(start, edit kept)
  }

  stack.finish(start, stack.inverse(kept[0]))
}

fn main() {
  var stack = Stack.new(1_000_000_007)
  series = partitions(edit stack, 1000)
  Console.print("{stack.coefficients(series)[100]}")  // This prints 190569292.
}
```

demo/main.stet works out Ramanujan's Δ in two ways: `stet build demo/main.stet -o tmp/demo && tmp/demo`.

## The calls

`Stack.new(prime)` takes any prime that fits an Int. The rest are a Stack's methods.

| To | Call |
|-|-|
| Make an object | `number(value)`, `list(items)`, `series(coefficients)`, `series_by(precision, f)` |
| Read one | `kind`, `size`, `value`, `item`, `coefficients` |
| Do arithmetic on series | `add`, `subtract`, `scale`, `multiply`, `power`, `inverse`, `divide`, `cancel_and_divide`, `truncate` |
| Apply an operator | `shift` (times q^k), `dilate` (V), `decimate` (U), `theta` (q d/dq) |
| Work with a space of forms | `basis`, `echelon_form`, `coordinates`, `hecke`, `hecke_matrix`, `characteristic_polynomial` |
| Name a starting point | `mark()` |
| Collect now | `collect(start, edit results)` |
| Collect if it's worth it | `collect_if_due(start, edit results)` |
| End a routine, and close its mark | `finish(start, answer)`, `finish_all(start, edit results)`, `discard(start)` |
| See how much is used, in 8-byte words | The fields `height` and `peak_height`. An object takes its `size` plus two. |

- **Name all that you still need as a result.** A collection updates those Refs. Any other Ref to an object above the starting point may go stale, and using a stale Ref panics. `has(ref)` asks first.
- **Refs and marks are only for the stack that made them.** A stack for another prime panics if it's given one. One for the same prime can't tell (see "Several stacks").
- **An object of the wrong kind stops the program,** with "wrong kind: that Ref isn't to a series", or "a number" or "a list", whichever the call needed. If a call has two mistakes, you may get either one's message.
- **A failure never hides misuse.** In every call that takes a Ref and can fail, a stale Ref, one for another prime, an object of the wrong kind or an argument out of range stops the program, even if the call would have failed anyway.
- **A Stack can't be copied,** and nor can a record or a list that holds one. A program that tries doesn't build. You can return a stack, move it into a record or a list, and lend it for reading or with `edit`, and its Refs and open marks stay good. To undo a piece of work, use a mark and `discard`.
  - Stet may copy a constant, a stored function's arguments or a web page's state, so a Stack can't be kept in those.
  - Stet lets test code say `copy stack`, though it never copies one unasked. Don't do that in your tests, since the two can't tell their Refs and marks apart.
- **A series has a precision,** which is how many coefficients it has. The later ones are unknown, and not zero, so pad a polynomial with zeros. A sum, a product or a quotient from `divide` has the lower of its operands' precisions.
- **By default a collection is due** once the area is twice the size that the last one left it, and at least 32,768 words. To choose, write `Stack.new(prime, Policy { growth_factor: 1.5, min_words: 0 })`.

## Spaces of forms

This takes the cusp forms of weight 24 from their basis to the polynomial of T_2:

```stet
var stack = Stack.new(1_000_000_007)
forms = stack.basis(24, 5, cusp_only: true)           // [0, 1, 0, 195660, 12080128] and [0, 0, 1, -48, 1080]
matrix = stack.hecke_matrix(forms, 2, 24)             // [[0, 20468736], [1, 1080]]
polynomial = stack.characteristic_polynomial(matrix)  // [-20468736, -1080, 1]
constant = stack.value(stack.item(polynomial, 0))     // 979531271, the residue of -20468736
```

These calls work for every prime. Their lists, numbers and series are objects on the stack, so make a list with `stack.list([f, g])`.

| Call | Gives |
|-|-|
| `basis(weight, precision, cusp_only = false)` | The echelon basis of the level one forms with integer coefficients, modulo the prime. The cusp forms are all but its first member. An odd or negative weight, or 2, has none. |
| `echelon_form(list)` | The reduced echelon basis of a list's span, to its lowest precision. A member that equals a given series, in precision too, is that same object: the first, if there are several. |
| `coordinates(series, list)` | The numbers that combine the list into the series, to the lowest precision among them all. |
| `hecke(series, index, weight, level = 1)` | T_n of the series, for the trivial character. The precision is divided by n and rounded up. T_1 gives the same object. |
| `hecke_matrix(list, index, weight, level = 1)` | A list of rows. Row i is the coordinates of T_n of the ith series, once all are cut to their lowest precision. |
| `characteristic_polynomial(matrix)` | det(xI - M), constant term first. |

- **A Hecke matrix needs a precision of at least n (d - 1) + 1** for T_n on a `basis`. Here d is the dimension of the whole space, even for its cusp forms: it's k/12 rounded down, plus one unless the weight k is 2 modulo 12. For any other independent list, it needs n e + 1, where q^e starts the last member of its echelon form.
- **Agreement to a low precision doesn't prove that two forms are equal.** Coordinates only say that the known coefficients match, and only modulo the prime. The whole space's basis matches any series at all to d terms, so at a matrix's least precision even the wrong weight gives an answer. Ask for more terms, so that such a mistake can show. Two level one forms that you know to have the same weight are congruent once their first d coefficients are. Other levels need Sturm's bound.
- **Each call leaves only its answer,** and one that fails leaves nothing. Your Refs stay good, and your marks stay as they were. `basis` collects its debris by your policy as it goes. The others make none, and their working tables are off the stack, where `height` doesn't count them: a few words for each entry of a matrix, and one series.
- **Misuse stops the program:** a stale Ref, one for another prime, an object of the wrong kind, a matrix that isn't square, or an argument out of range. A Hecke operator's index is from 1 to 1,000,000,000, its weight is even and at least 2, and its level is at least 1.

There are two failures. `Undetermined` means that a basis' precision is below the whole space's dimension, or that a list isn't independent to the working precision. `OutsideSpan` has the lowest `exponent` e such that no combination matches through q^e. A matrix fails as its first failing row would.

```stet
matrix = stack.hecke_matrix(forms, 2, 24) catch e {
  match e {
    Undetermined(_) => Console.print("That needs more terms, or fewer series.")
    OutsideSpan(failure) => Console.print("T_2 leaves the span at q^{failure.exponent}.")
  }

  return
}
```

### Characters

If f has the coefficients a(0), a(1), …, then in weight k the mth coefficient of T_n f is

    Σ d^(k-1) a(mn/d²), over each d that divides both m and n and is coprime to the level.

**`hecke` and `hecke_matrix` both use that formula, which assumes the trivial character.** An odd weight needs another character, so it stops the program. In an even weight they can't notice another character, and give no warning. For instance, [0, 1, 1, 2, 3, 5, 2, 6, 5] has weight 2, level 5 and χ(2) = -1. Its T_2 is [0, 1, 1, 2, 3], but `hecke` gives [0, 1, 5, 2, 7].

For a prime p and a character χ, in an odd or even weight, work out T_p f as U_p f + χ(p) p^(k-1) V_p f. Give χ(p) as an Int modulo the stack's prime. It's 0 if p divides the level.

```stet
// Returns T_p f for a prime p, where `chi` is χ(p).
fn hecke_with_character(edit stack: Stack, f: Ref, p: Size, weight: Int, chi: Int) -> Ref {
  start = stack.mark()
  power = stack.power(stack.series([p]), weight - 1)  // As an Int, p^(k-1) could overflow.
  factor = stack.scale(power, chi)
  u = stack.decimate(f, p)
  v = stack.dilate(stack.truncate(f, stack.size(u).ceil_div(p)), p)  // The sum needs no more of f.
  stack.finish(start, stack.add(u, stack.scale(v, stack.coefficients(factor)[0])))
}

fn main() {
  var stack = Stack.new(1_000_000_007)
  theta_squared = stack.series([1, 4, 4, 0, 4, 8, 0, 0, 4, 4, 8, 0, 0, 8, 0, 0])
  t3 = hecke_with_character(edit stack, theta_squared, 3, 1, -1)
  t5 = hecke_with_character(edit stack, theta_squared, 5, 1, 1)
  Console.print("{stack.coefficients(t3)}")  // [0, 0, 0, 0, 0, 0]
  Console.print("{stack.coefficients(t5)}")  // [2, 8, 8, 0]
}
```

## Dividing by a cusp form

`divide` refuses a divisor with no constant term. `cancel_and_divide(dividend, divisor, precision)` first cancels from both series the power of q that the divisor starts with, and gives a new series with exactly that precision. There are no negative exponents, so to get the coefficients of j = E4³ / Δ, ask for q j:

```stet
var stack = Stack.new(1_000_000_007)
terms = 4
e4 = stack.item(stack.basis(4, terms), 0)
delta = stack.item(stack.basis(12, terms + 1, cusp_only: true), 0)  // Canceling q uses up a term.
qj = stack.cancel_and_divide(stack.shift(stack.power(e4, 3), 1), delta, terms)
Console.print("{stack.coefficients(qj)}")  // [1, 744, 196884, 21493760], which are j's from q^-1 on
```

It works for every prime, and zero means zero modulo the prime. The first of these that applies is its failure:

| If | It fails as |
|-|-|
| Either series has a lower precision than you asked for, or the divisor has no nonzero coefficient | `Undetermined` |
| The dividend has a nonzero coefficient before the divisor's first, even if you asked for precision 0 | `Pole`, whose `order` is how many places earlier the dividend starts |
| An unknown coefficient could change the quotient, or make it a pole | `Undetermined` |

- **Canceling uses up terms.** If the divisor starts at q^v, then n + v terms of each series are always enough for precision n. So E4 Δ over Δ, with 10 terms of each, gives at most 9 terms of E4. The dividend needs all n + v, and the divisor needs one fewer for each zero that the quotient starts with.
- **It leaves only its answer,** and nothing if it fails. Your Refs stay good, and your marks stay as they were. The divisor's inverse is kept off the stack, where `height` doesn't count it.
- **It takes about as long as `divide`** does on series as long as its answer.
- **Misuse stops the program,** even if the call would have failed: a stale Ref, one for another prime, an object that isn't a series, or a negative precision.

## Several stacks

**Use one stack for each prime.** Two stacks that are made separately for the same prime can't tell their Refs and marks apart. Given the other's, one may read the wrong object or free the wrong area with no warning, and `has` may call the Ref good.

To carry a series from one stack to another, give its coefficients to `series`:

```stet
var first = Stack.new(691), second = Stack.new(691), small = Stack.new(5)
f = first.series([1, 5, 10, 10, 5, 1])
carried = second.series(first.coefficients(f))  // On second, this reads [1, 5, 10, 10, 5, 1].
reduced = small.series(first.coefficients(f))   // On small, this reads [1, 0, 0, 0, 0, 1].
```

What's carried are residues. So -1 leaves a stack for 691 as 690, which a stack for 5 takes as 0.

## Speed

memory/compaction.stet explains the collector, which runs on the caller's core. modular/product.stet chooses how to multiply: by the schoolbook method up to 128 terms, a term at a time if a factor is sparse, and otherwise by number-theoretic transforms, on up to four cores. Set `STET_CORES=1` to use just one.

bench/session.stet is a reading group's working session, run modulo each of 691, 998,244,353, 1,000,000,007 and 2^61 - 1. It peaks at 521 MB, nearly all of which is its table. It and bench/main.stet gave about these times on a shared AMD EPYC with four cores and AVX-512, where they vary by a fifth from run to run:

| Job | Time |
|-|-|
| The whole session | 2.3 s, or 3.1 s on one core |
| Its Δ to 1,000,000 terms in two ways, and its partition numbers | 240 ms |
| Its 41 forms of 50,000 terms, and their echelon form | 650 ms |
| Its product of 1 - q^n to 5,000 terms | 40 ms |
| Its table of 2,000,000 entries | 1.4 s |
| One product of 1,000,000 terms modulo 691 or 998,244,353 | 4 ms |
| The same modulo 1,000,000,007 and 2^63 - 25 | 9 and 16 ms |
| Collecting 30,000,000 small objects, of which two thirds live | 160 ms |

On a slower Xeon with four cores, modulo 1,000,000,007:

| Job | Time |
|-|-|
| `basis(480, 50_000)`, which is the session's 41 forms | 100 ms, where the session's own code takes 300 ms |
| Weight 6,000 to 1,001 terms: its basis, T_2 matrix and polynomial | 130, 280 and 400 ms |
| The same for weight 24,000 to 4,001 terms | 17, 28 and 44 s |

## What's proved, and what's tested

The collector is proved to keep your results as they were made, if no stored coefficient is negative. **That the arithmetic gives the right coefficients is only tested.** All the proofs share two more limits:
- They say what's true once a call has answered or failed. That a valid call doesn't panic or run forever is only tested, except where a line below says more.
- They don't protect you from mixing up two stacks for the same prime (see "Several stacks").

`stet prove --list-claims` lists the claims, memory/collection.stet says what a collection has to do, and proofs/ has the arguments.

Proved:
- **Nothing below the starting point is moved or changed** by collecting, finishing or discarding. Making an object, doing arithmetic or working with forms changes nothing that was already on the stack, and leaves the open marks as they were.
- **A call on forms that fails changes nothing.** `basis` fails exactly when the precision is below the whole space's dimension.
- **`hecke`, `coordinates` and `hecke_matrix` add to the stack exactly the room that their answer needs,** and T_1 changes nothing.
- **`cancel_and_divide` fails exactly when** one of the first two rows of its table applies, or a series is shorter than "Canceling uses up terms" asks for. It gives the right failure, with the right order for a pole, and changes nothing. Otherwise it adds just one new object, of the size that you asked for. That a multiple of the prime counts as zero is only tested.
- **`collect_if_due` collects exactly when** the area isn't empty, has at least `min_words`, and has grown by the factor since the last collection from that mark. If there hasn't been one, any growth is enough. When it doesn't collect, it changes nothing. The factor and `min_words` are always those given to `Stack.new`.
- **A closed mark never opens again.**
- **No Ref is good, and no mark is open, on two stacks with different primes.**
- **A Ref that `has` rejects never gives an answer,** whether it's read, put in a list or used in arithmetic. Nor does it give a failure that you could catch.

Proved, provided that no series was ever stored with a negative coefficient, which is only tested. A *good* Ref is one that `has` accepts.
- **A good Ref reads what its object was made with,** however many collections there have been, and so never another object's data. That covers its kind, its size, a number's value, a series' coefficients and which objects a list's items are.
- **A collection keeps the results and all that they lead to,** in their order, and gives back a good Ref for each good result.
- **It frees all the rest** of the area.
- **Shared parts stay shared, and separate objects stay separate.** An object is on the stack at most once, and two good Refs are equal exactly if they're to the same object.
- **A failure never hides an object of the wrong kind,** even as a list's item. The calls that take a Ref and can fail are `inverse`, `divide`, `cancel_and_divide`, `coordinates` and `hecke_matrix`.
- **`basis` leaves nothing but its answer.**
- **The scan and the slide never panic,** if each result is a good Ref.

Of the arithmetic, only these small parts are proved:
- `number` stores its value modulo the prime.
- The plain sum, difference and product of two single residues are exact. But `scale` and `multiply` work out their products by quicker methods, which use floats.
- Two steps of those methods are right, each taken by itself. One estimates a quotient by the prime, and the other gets the exact remainder from a good estimate. That they're exact together is only tested.

Only tested:
- **The rest of the arithmetic,** including the coefficients that `series` and `series_by` store. Rounding a float to an Int, multiplying by a scalar, and reducing and multiplying in floats have `tested claim`s, which the tests try on a sample of their calls. The bounds for whole products and transforms are argued in comments, and tested at their limits. The answers are compared with plain sums for primes of every width, and at a million terms with products' values at a point and with Ramanujan's congruences. Quotients are checked at a point up to 70,001 terms.
- **A quotient from `cancel_and_divide`, times the divisor, is the dividend.** That's checked with plain products for primes of every width, and test/large_quotient.stet compares a million terms with E4. That it refuses just the quotients that an unknown coefficient could change is tested by trying every way that short series could go on, modulo 2 and 3.
- **The answers about forms, and when coordinates or a matrix fail.** That coordinates rebuild the series is checked on every call, with the same arithmetic that found them. That they're the only ones is tested by trying every combination, for small primes. The operator, echelon forms, bases and polynomials are compared with plain versions, for primes from 2 to 2^63 - 25. test/large_forms.stet checks weight 6,000 against the trace formula and the Eisenstein eigenvalue, and bases of a million terms.
- **No answer depends on an unknown coefficient, and an answer's parts are new and separate.** The tests also check that `echelon_form` and `characteristic_polynomial` leave only their answers, and that `basis` follows the policy.
- **Nothing below the starting point is read.** The collector is only given the slice above it. A test fills the rest with nonsense, and ends random areas in each of the five ways.
- **The answers don't depend on the number of cores.** test/cores.sh compares 1, 2, 3, 4 and 7.
- **Moving or lending a stack keeps its Refs good and its marks open.** A test puts one through random runs of moves.
- **Valid calls succeed.** Random nested routines are compared with a plain model.

Checked by the compiler, and not proved: that collecting, finishing and discarding allocate no memory. It checks this package's own native build, and not JavaScript. An importer can have its own build checked, by writing `claim never allocates` on a function that makes those calls.

The compiler is also what refuses a copy of a Stack, which is a `unique type`. test/copies.sh tries ten ways of copying on each of eight things that hold one, from a project that grants the package no access.

Only reading memory/compaction.stet shows that a single scan finds what's live. If anything has to move, the live objects above the highest gap are walked once more, to mend their pointers before the slide.

Checked at run time, and tested by test/misuse.sh, which makes each mistake on each call and reads the message (slow/release.sh does the same in a release):
- A Ref that's read is good, is for this prime, and is to the right kind of object.
- A collection's results are for this prime, and those above the starting point are good. `collect_if_due` only checks them when it collects, so a stale one can go unnoticed in a small run.
- A mark is open, a matrix is square, and a precision, an index, a weight and a level are in range. So the Hecke calls never answer for an odd weight.
