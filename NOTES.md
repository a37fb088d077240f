# Notes

## Open questions
None.

## Rules that must always hold
1. Sums, products and powers are what ordinary wide arithmetic and a remainder would give, for every odd modulus from 3 to 2^64 - 1.
2. An inverse really is one, and I'm refused exactly when there is none.
3. No composite is ever called prime, and no prime is called composite.
4. Before scaling, my row or grid has every nonzero residue as a depth exactly once.
5. No other row is closer to the number of wells that I asked for, and no other grid is closer to the shape.
6. A grid chosen for my space fits it, and no grid with more wells would.
7. Any grid that I'm given, I can get again by its rows and columns.
8. Every cut is a multiple of my step, which is 1 if I gave none, and is no deeper than I allowed. It's within half a step of its exact depth, unless the nearest multiple is deeper than I allowed.
9. The cutting list has exactly the blocks on the map, apart from those of length 0.
10. Every length that comes back is exact, even above 4,294,967,295.
11. The demo names a frequency exactly when the panel's cuts aren't all equal.
12. Tens of millions of multiplications, a hundred thousand large primality tests, or the largest grid's blocks or cutting list take seconds. Choosing a grid takes well under a second.

## Other rules
- 0 to the power 0 is 1.
- Prime factors come smallest first, each as often as it divides the number, and 1 has none.
- Two lists of residues are equal when they have the same modulus, and the same values in order. Two rows are equal when their primes are, and two grids when their rows and columns are.
- Before scaling, the first well's depth is the root itself, and the last well's is 1.
- Asking for one well gives the panel for the prime 2, whose only depth is 1.
- A coarse unit or step can make a cut 0, and a step above the deepest cut makes every cut 0.
- The design frequency takes sound to travel at 343 m/s, and a depth before scaling that equals the prime to be half a wavelength.
- Asking the package for more depths than memory holds stops my program as out of memory.
- The demo's limit is on the wells that I ask for, so asking for 100,000,000 gives 100,000,006.
- The demo accepts a deepest cut of 0 for a grid, which is then flat. For a row it prints its usage.
- If several things are wrong with a request, the demo tells me one. Its usage comes first, then too many or too few wells, then a step of 0, and then a space that's refused.
