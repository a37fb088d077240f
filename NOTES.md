# Notes

## Open questions
- **Does a panel have a well of depth zero?** Some published designs add one, for p wells in all. The spec speaks only of nonzero residues, so a panel for the prime p has p - 1 wells.
- **Which prime is "nearby"?** We take the one whose panel is closest to the wells that were asked for. Of two that are equally close we take the smaller, since it will fit the same wall.

## Rules that must always hold
1. Sums, products and powers are what ordinary wide arithmetic and a remainder would give, for every odd modulus from 3 to 2^64 - 1.
2. An inverse really is one, and I'm refused exactly when there is none.
3. No composite is ever called prime, and no prime is called composite.
4. Before scaling, my panel has every nonzero residue as a depth exactly once.
5. No other panel is closer to the number of wells that I asked for.
6. No well is cut deeper than I allowed, or more than half a unit from its exact depth.
7. Tens of millions of multiplications, or a hundred thousand large primality tests, take seconds.
