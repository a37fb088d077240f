# Notes

## Open questions
None.

## Rules that must always hold
1. Sums, products and powers are what ordinary wide arithmetic and a remainder would give, for every odd modulus from 3 to 2^64 - 1.
2. An inverse really is one, and I'm refused exactly when there is none.
3. No composite is ever called prime, and no prime is called composite.
4. Before scaling, my panel has every nonzero residue as a depth exactly once.
5. No other panel is closer to the number of wells that I asked for.
6. No well is cut deeper than I allowed, with or without a step. Nor is it more than half a unit from its exact depth, or half a step if I gave one, unless the nearest multiple of my step is deeper than I allowed.
7. Tens of millions of multiplications, or a hundred thousand large primality tests, take seconds.
8. Before scaling, my grid has every nonzero residue as a depth exactly once.
9. No other grid is closer to the shape that I asked for.
10. A grid chosen for my space fits it, and no grid with more wells would.
11. The cutting list has exactly the blocks on the map, apart from those of length 0.
12. Every length that comes back is exact, even above 4,294,967,295.
13. Choosing a grid takes well under a second, and the largest grid's blocks or cutting list take seconds.
14. With a step, every cut is a multiple of it.
15. A step of 1 gives the same answers as no step.
16. The demo names a frequency exactly when the panel's cuts aren't all equal.
17. Any grid that I'm given, I can get again by its rows and columns.

## Other rules
- There's no well of depth zero, so a panel for the prime p has p - 1 wells.
- Of two row panels that are equally close to the wells that I asked for, I get the one with the smaller prime.
- The first well's depth is the root itself, and the last well's is 1. The root is the least one, so a request always gives the same panel.
- Asking for one well gives the panel for the prime 2, whose only depth is 1.
- A cut that's exactly halfway between two units rounds up. A coarse unit can make cuts equal, or 0.
- I can give a step from 1 to 4,294,967,295 for a row panel's cuts, and for a grid's cuts, blocks and cutting list. A step of 0 is refused, and I'm told why.
- With a step, a cut is the multiple that's nearest to the well's exact depth, of those that are no deeper than I allowed. Of two that are equally near, I get the deeper. It's rounded only once. A step above the deepest cut makes every cut 0.
- The deepest cut, the shortest block and the kerf needn't be multiples of the step. The design frequency and the lengths of the demo's bars take no notice of it.
- The design frequency takes sound to travel at 343 m/s, and a depth of p before scaling to be half a wavelength.
- Asking the package for more depths than memory holds stops my program as out of memory.
- The demo's limit is on the wells that I ask for, so asking for 100,000,000 gives 100,000,006.
- 0 to the power 0 is 1.
- Prime factors come smallest first, each as often as it divides the number, and 1 has none.
- A grid's numbers of rows and columns share no factor above 1, and their product plus one is prime. Counting from 0, well k of that prime's row panel goes in row k mod rows and column k mod columns. Its root, cuts and frequency are the row panel's.
- By shape, I ask for 1 to 10,000 rows and columns, or up to 10,007 if my shape is a grid as it stands. Otherwise I'm refused. The closest grid has the least difference in rows plus difference in columns, and may have a side above 10,000. A tie goes to fewer wells, and then to fewer rows.
- By space, columns run across the width, and n wells take n sides and n + 1 fins. A tie goes to the smaller difference between rows and columns, and then to fewer rows.
- A space is refused if the side is 0, or else if not even one well fits, or else if more than 10,000 would fit along either edge. I'm told which.
- A block's length is the shortest block plus the deepest cut that I gave, less its well's cut.
- The cutting list gives each length once, longest first. Its timber is the listed blocks' lengths plus one kerf for each, so a block of length 0 takes no kerf.
- The demo accepts a deepest cut of 0 for a grid, which is then flat. For a row it refuses that depth.
