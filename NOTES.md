# Notes

## Open questions
- **Does a panel have a well of depth zero?** Some published designs add one, for p wells in all. The spec speaks only of nonzero residues, so a panel for the prime p has p - 1 wells.
- **Which prime is "nearby"?** We take the one whose panel is closest to the wells that were asked for. Of two that are equally close we take the smaller, since it will fit the same wall.

## Rules that must always hold
1. Sums, products and powers are what ordinary wide arithmetic and a remainder would give, for every odd modulus from 3 to 2^64 - 1.
2. An inverse really is one, and I'm refused exactly when there is none.
3. No composite is ever called prime, and no prime is called composite.
4. Before scaling, my panel has every nonzero residue as a depth exactly once.
5. No other panel is closer to the number of wells that I asked for.
6. No well is cut deeper than I allowed, or more than half a unit from its exact depth.
7. Tens of millions of multiplications, or a hundred thousand large primality tests, take seconds.

## Other rules
- The first well's depth is the root itself, and the last well's is 1. The root is the least one, so a request always gives the same panel.
- Asking for one well gives the panel for the prime 2, whose only depth is 1.
- A cut that's exactly halfway between two units rounds up. A coarse unit can make cuts equal, or 0.
- The design frequency takes sound to travel at 343 m/s, and a depth of p before scaling to be half a wavelength.
- Asking for more depths than memory holds stops the program as out of memory.
- 0 to the power 0 is 1.
- Prime factors come smallest first, each as often as it divides the number, and 1 has none.
