# Reviews

## 2027-01-08, at 9c95b05

**No bug found.**

### What I tried
I imported the package into a project of my own, and compared its answers with a separate model in Python's big integers. Most runs were of a plain build, and shorter ones were of a release and of JavaScript. The arithmetic also ran without AVX-512.
- **Collecting:** 16,000 random sessions of nested marks, ended in all five ways, with shared, repeated and empty objects, and results from below the starting point. I checked heights, contents, sharing, which Refs go stale and when a collection is due. Also 3,000 nested routines, and a chain of 10,000,000 doubled lists, which took 17 collections and 0.8 s.
- **Arithmetic:** 16,000 rounds, for primes from 2 to 2^63 - 25, among them those on each side of a power of two and the transform's own helpers. The lengths were around each change of method, and the series were dense, sparse, constant or alternating. Also the largest possible sums at 2,097,152 terms, strong pseudoprimes as the modulus, and five stacks in five tasks.
- **`cancel_and_divide`:** every pair of series of up to five terms modulo 2, against every way that they could go on. Also quotients built from a known answer, and Δ² over Δ to 5,000,000 terms.
- **Forms:** 60,000 rounds, with dependent, repeated, uneven and empty lists, and precisions on each side of the least that's allowed.
- **Times:** zero, identity, triangular, all-ones and random matrices of 1,000 rows each gave their polynomial in 1 to 5 s. A list of 20,000 series with only 100 different ones gave its echelon form in under 0.2 s.

### For the owner to decide
README.md or NOTES.md already names each of these, so none counts as a bug.
1. **Should two stacks for the same prime still accept each other's Refs and marks?** Make `a` and `b` for 691, mark each, and then put [1, 2, 3] on `a` and [7, 8, 9] on `b`. Given `a`'s Ref, `b.has` says true and `b.coefficients` gives [7, 8, 9]. Given `a`'s mark, `b.discard` frees `b`'s series. Nothing warns of either.
2. **Should `hecke_matrix` answer when it has no term to spare for a check?** Modulo 1,000,000,007, take `basis(24, 5, cusp_only: true)`, and ask for T_2 with the weight 12 by mistake. It gives [[0, 12082176], [1, 1080]], where the right weight gives 20468736 in the first row. With 7 terms, the same mistake fails as `OutsideSpan` at q^3.
3. **May `cancel_and_divide` refuse a precision that both series have?** This is the open question in NOTES.md. With 10 terms of each, E4 Δ over Δ works to precision 9, and is undetermined to 10, which the ticket allows. I agree that the tenth coefficient depends on unknown ones. Δ over that very same Δ is refused too, though it could only be 1.

## 2027-01-08, at 7dd099a

**No bug found.** This review looked where the one above didn't.

### What I tried
I imported the package into projects of my own, and checked its answers against identities and known values.
- **Uneven factors:** 170,000 products of up to 16,384 terms, for 17 primes, each checked at a point, and divided back unless the divisor was zero. The factors had leading zeros, trailing zeros, gaps, one large term among small ones, the extreme Ints, or sizes on each side of needing another helper prime. Some also checked f^p = f(q^p), and the product rule for `theta`. A run of 1,700 gave the same answers in plain, development and Wasm builds.
- **Larger sizes:** products, squares and quotients of up to 40,000,000 terms for four primes, which is past the longest transform that 998,244,353 has of its own. Also a collection that slid a shared series of 600,000,000 terms, or 4.8 GB.
- **Other levels and primes:** the eta products of levels 2, 3, 5 and 11 had the right eigenvalue for each of T_1 to T_300, modulo five primes. `Stack.new` accepted 78,498 moduli below a million, which is how many primes there are, and `basis` gave the right τ(100) for each. Also the extreme weights, levels, steps and exponents, and series with no coefficients.
- **Copying a stack:** about 50 more ways to copy or tamper with one, by list and map methods, `..`, generics, tasks, shared types, providers and serializing. None made a copy or changed a field. Nor does a program build if it holds `coefficients` across a collection.
- **Long and interrupted runs:** memory didn't pile up over 50,000,000 routines that failed with their marks open, or over 100 large stacks that were dropped. A power was unchanged in a canceled task, and after 69 others had been stopped by limits on time or memory. A loop whose results grew to 4,000,000 Refs took about linear time: 0.6 s by default, and 33 s with a factor of 1.01.
- **README.md's examples** all ran as it says in an importer's release, which also accepted `claim never allocates` on a function that collects.

### For the owner to decide
The three questions above still stand. This one isn't a bug either, since `hecke` follows its ticket's formula.
1. **Should `hecke` take a character, or README.md say that it assumes the trivial one?** It accepts an odd weight with a level, though a form of odd weight can't have the trivial character. Modulo 1,000,000,007, take θ², which counts the ways to be a sum of two squares: [1, 4, 4, 0, 4, 8, 0, 0, 4, 4, 8, 0, 0, 8, 0, 0]. It has weight 1 and level 4, and its character is -1 at 3, so the usual T_3 takes it to zero. `hecke(f, 3, 1, level: 4)` gives [2, 0, 0, 8, 0, 0] with no warning, and `hecke_matrix` on that eigenform alone fails as `OutsideSpan` at q^1. README.md gives neither the formula nor this limit.

I also tried the gaps that README.md and NOTES.md name and the review above didn't list. A stale result that `collect_if_due` or `finish` lets through still panics when it's read. `copy stack` in a test does let a Ref read the wrong series, which the ticket on forms accepted.
