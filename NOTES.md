# Notes

## Rules that must always hold
1. Nothing below my starting point is read or moved.
2. My results, and all that they point at, come through a collection with every coefficient unchanged.
3. Shared parts stay shared, and separate objects stay separate.
4. A collection frees all the rest. It finds what's live in one downward scan, and moves it in one slide, with no marking stack or other memory.
5. An automatic collection runs only after my area has grown by my factor since its last collection.
6. A Ref that I forgot to keep never gives me some other object's data. Nor does one for another prime.
7. A failure that I can catch never hides a stale Ref, one for another prime, or an object of the wrong kind.
8. A program that would copy my Stack is refused before it runs. Moving or lending it changes nothing that its Refs read, and closes no mark.
9. Importing the package needs no grant, of randomness or of anything else.
10. Every coefficient that the arithmetic gives me is exact, whatever the prime and the length.
11. No answer depends on an unknown coefficient.
12. `cancel_and_divide` and each call on forms leave only their answer on the stack, and nothing if they fail. My Refs stay good, and my marks stay as they were.
13. The quotient from `cancel_and_divide`, times the divisor, is the dividend, to the precision that I asked for.
14. Coordinates rebuild my series exactly to the working precision, and are the only ones that do.
15. `hecke` and `hecke_matrix` never answer for an odd weight.

## Other rules
- Collecting, finishing or discarding a mark closes every later mark. So a routine that fails without closing its own is cleaned up by its caller's next collection.
- A result that's older than the starting point is handed back as it is, even if it's stale, since checking that would read it.
- A Ref stays good through a collection if its object was kept and didn't have to move.
- A product's precision isn't raised when a factor starts with zeros.
- `cancel_and_divide` needs as many terms for a series over itself as for two different series. Even at precision 0, it fails as undetermined if the dividend ends too soon to rule out a pole.
- The first power of a series is that same object. Truncating it to its own precision, shifting it by 0, or dilating, decimating or scaling it by 1 gives a new one.
- Freed words are kept for reuse, and go back to the system when the Stack is dropped. So is the scratch space for products, but that's also freed when the stack's room doubles and is more than twice as large as it. `height` doesn't count the scratch space.
