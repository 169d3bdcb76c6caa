# Notes

## Open questions
- SPEC.md doesn't say what a "number" is. Here it's a residue modulo the stack's prime, as a coefficient is, and not an integer of any size.
- It doesn't say how large the prime may be. Here it's any prime that fits an Int, so that a coefficient takes one word.

## Rules that must always hold
1. Nothing below my starting point is read or moved.
2. My results, and all that they point at, come through a collection with every coefficient unchanged.
3. Shared parts stay shared, and separate objects stay separate.
4. A collection frees all the rest, in one downward scan and one slide, with no marking stack or other memory.
5. An automatic collection runs only after my area has grown by my factor since its last collection.
6. A reference that I forgot to keep never gives me some other object's data.
7. Every coefficient that the arithmetic gives me is exact, whatever the prime and the length.
