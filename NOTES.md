# Notes

## Rules that must always hold
1. Nothing below my starting point is read or moved.
2. My results, and all that they point at, come through a collection with every coefficient unchanged.
3. Shared parts stay shared, and separate objects stay separate.
4. A collection frees all the rest. It finds what's live in one downward scan, and moves it in one slide, with no marking stack or other memory.
5. An automatic collection runs only after my area has grown by my factor since its last collection.
6. A reference that I forgot to keep never gives me some other object's data. Nor does one for another prime.
7. Every coefficient that the arithmetic gives me is exact, whatever the prime and the length.
8. A Stack can't be copied. A program that would copy mine is refused before it runs.
9. Moving or lending a stack changes nothing that its Refs read, and closes no mark.
10. Importing the package needs no grant, of randomness or of anything else.
11. Coordinates rebuild my series exactly to the working precision, and are the only ones that do.
12. No answer depends on an unknown coefficient.
13. Each call on forms leaves only its answer on the stack, and one that fails leaves nothing. My Refs stay good, and my marks stay as they were.
14. The quotient from `cancel_and_divide`, times the divisor, is the dividend, to the precision that I asked for.
15. `cancel_and_divide` leaves only its answer on the stack, and nothing if it fails. My Refs stay good, and my marks stay as they were.
16. `hecke` and `hecke_matrix` never answer for an odd weight.
17. A failure that I can catch never hides a stale Ref, one for another prime, or an object of the wrong kind.

## Other rules
- A number is a residue modulo the stack's prime.
- The prime is any that fits an Int.
- Two stacks that are made separately for the same prime needn't tell their Refs and marks apart.
- Collecting, finishing or discarding a mark closes every later mark. So a routine that fails without closing its own is cleaned up by its caller's next collection.
- A mark that has never been collected counts as having kept nothing, so its first automatic collection waits only for `min_words`. An explicit `collect` counts as its last collection too.
- A result that's older than the starting point is handed back as it is, even if it's stale, since checking that would read it. `collect_if_due` doesn't check its results at all unless it collects.
- Kept objects keep their order, and a Ref stays good if its object didn't have to move.
- A product's precision isn't raised when a factor starts with zeros.
- Because of rule 12, `cancel_and_divide` fails as undetermined wherever an unknown coefficient could change its outcome. That's so even at a precision that both series have, for a series over itself, and at precision 0 if the dividend ends too soon to rule out a pole. Its divisor's inverse may be off the stack.
- The first power of a series is that same object, and not a copy.
- Each part of an answer about forms is a new, separate object, even an empty list or a number that's there twice. The exceptions are T_1 of a series, and an echelon member that equals a given series.
- A call on forms checks all its arguments first. So misuse stops the program even if the list is empty or the index is 1.
- Freed words are kept for reuse, and go back to the system when the Stack is dropped. So is the scratch space for products, but that's also freed when the stack's room doubles and is more than twice as large as it. `height` doesn't count the scratch space.
- Arithmetic on long series may use several cores, and its answers don't depend on how many. A collection never does.
