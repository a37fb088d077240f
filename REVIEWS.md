# Reviews

## 2027-01-06, at 7a115d4

**No bug found.**

### What I tried
- An outside caller, built with and without AVX-512, against Python's exact integers and fractions and SymPy. All 178,508 cases agreed:
  - Arithmetic, inverses and lists, with moduli up to 2^64 - 1, and their refusals.
  - Primality and nearest primes, with Carmichael numbers and composites that fool up to eleven bases. Least roots, up to the top of the range.
  - 30,000 factorings built from known primes, since that search is only tested. They include every prime near each place where it changes method, squared, cubed and beside the largest cofactor.
  - Rows, grids, blocks and cutting lists, with ties, lengths up to 4,294,967,295, and steps below, at and above the deepest cut. Shapes and spaces against brute force, with spaces one unit either side of a fit.
- Cuts for rows on both sides of 2^31 wells, and for 300 million wells in steps of 7. 20,000 sampled cuts of each were right.
- The demo, on malformed numbers, a step of 0, flat grids and the largest grid. That took 11 s in steps of 5, with the right timber, and 29 s with the longest lengths.
- Small programs written for the package before it had steps, with labeled arguments, a `Step` type of their own, or `Panel.cut_depths` and `Grid.blocks` passed and stored as functions. They print the same as before.
- README.md's examples, through `stet add`. A caller can't forge a `Panel` or a `Step`.

### For the owner to decide
README.md or NOTES.md gives each of these, so none counts as a bug.
1. **A step above the deepest cut gives a flat panel that's still called tuned.** `demo 600 600 45 0 150 20 3 151` lists 156 blocks, all of 170 mm, under "tuned to 1136 Hz". `demo 6 90 100` prints six cuts of 0, with the usual bars and "tuned to 1633 Hz". Neither would scatter sound, and a grid whose deepest cut is 0 does say that it's flat. Should these say so too, or be refused?
2. **A deepest cut that isn't a multiple of the step is never reached, and the demo doesn't say so.** This is the open question in NOTES.md. `demo 6 90 60` cuts five of the six wells to 60 and one to 0, under the frequency for 90. `demo 600 600 45 0 150 20 3 20` has no block under 30, though 20 was asked for, so each of its 156 blocks takes 10 mm more timber than the same surface needs.
3. **A row has no limit short of memory.** `demo 1000000000000 5` prints its heading, and then stops as out of memory. A program that calls `depths()` or `cut_depths()` on such a panel gets no failure to catch. Grids stop at about 10,000 a side. Should rows have a limit too?
