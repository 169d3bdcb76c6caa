# Reviews

## 2027-01-08, at 9c95b05

**No bug found.**

### What I tried
I imported the package into a project of my own, and compared its answers with a separate model in Python's big integers. Most runs were of a plain build, and shorter ones were of a release and of JavaScript. The arithmetic also ran without AVX-512.
- **Collecting:** 16,000 random sessions of nested marks, ended in all five ways, with shared, repeated and empty objects, and results from below the starting point. I checked heights, contents, sharing, which Refs go stale and when a collection is due. Also 3,000 nested routines, and a chain of 10,000,000 doubled lists, which took 17 collections and 0.8 s.
- **Arithmetic:** 16,000 rounds, for primes from 2 to 2^63 - 25, among them those on each side of a power of two and the transform's own helpers. The lengths were around each change of method, and the series were dense, sparse, constant or alternating. Also the largest possible sums at 2,097,152 terms, strong pseudoprimes as the modulus, and five stacks in five tasks.
- **`cancel_and_divide`:** every pair of series of up to five terms modulo 2, against every way that they could go on. Also quotients built from a known answer, and Δ² over Δ to 5,000,000 terms.
- **Forms:** 60,000 rounds, with dependent, repeated, uneven and empty lists, and precisions on each side of the least that's allowed.
- **Times:** zero, identity, triangular, all-ones and random matrices of 1,000 rows each gave their polynomial in 1 to 5 s. A list of 20,000 series with only 100 different ones gave its echelon form in under 0.2 s.

### For the owner to decide
README.md or NOTES.md already names each of these, so none counts as a bug.
1. **Should two stacks for the same prime still accept each other's Refs and marks?** Make `a` and `b` for 691, mark each, and then put [1, 2, 3] on `a` and [7, 8, 9] on `b`. Given `a`'s Ref, `b.has` says true and `b.coefficients` gives [7, 8, 9]. Given `a`'s mark, `b.discard` frees `b`'s series. Nothing warns of either.
2. **Should `hecke_matrix` answer when it has no term to spare for a check?** Modulo 1,000,000,007, take `basis(24, 5, cusp_only: true)`, and ask for T_2 with the weight 12 by mistake. It gives [[0, 12082176], [1, 1080]], where the right weight gives 20468736 in the first row. With 7 terms, the same mistake fails as `OutsideSpan` at q^3.
3. **May `cancel_and_divide` refuse a precision that both series have?** This is the open question in NOTES.md. With 10 terms of each, E4 Δ over Δ works to precision 9, and is undetermined to 10, which the ticket allows. I agree that the tenth coefficient depends on unknown ones. Δ over that very same Δ is refused too, though it could only be 1.
