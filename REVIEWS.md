# Reviews

## 2027-01-06, at 7a115d4

**No bug found.**

### What I tried
- An outside caller, built with and without AVX-512, against Python's exact integers and fractions and SymPy. All 178,508 cases agreed:
  - Arithmetic, inverses and lists, with moduli up to 2^64 - 1, and their refusals.
  - Primality and nearest primes, with Carmichael numbers and composites that fool up to eleven bases. Least roots, up to the top of the range.
  - 30,000 factorings built from known primes, since that search is only tested. They include every prime near each place where it changes method, squared, cubed and beside the largest cofactor.
  - Rows, grids, blocks and cutting lists, with ties, lengths up to 4,294,967,295, and steps below, at and above the deepest cut. Shapes and spaces against brute force, with spaces one unit either side of a fit.
- Cuts for rows on both sides of 2^31 wells, and for 300 million wells in steps of 7. 20,000 sampled cuts of each were right.
- The demo, on malformed numbers, a step of 0, flat grids and the largest grid. That took 11 s in steps of 5, with the right timber, and 29 s with the longest lengths.
- Small programs written for the package before it had steps, with labeled arguments, a `Step` type of their own, or `Panel.cut_depths` and `Grid.blocks` passed and stored as functions. They print the same as before.
- README.md's examples, through `stet add`. A caller can't forge a `Panel` or a `Step`.

### For the owner to decide
README.md or NOTES.md gives each of these, so none counts as a bug.
1. **A step above the deepest cut gives a flat panel that's still called tuned.** `demo 600 600 45 0 150 20 3 151` lists 156 blocks, all of 170 mm, under "tuned to 1136 Hz". `demo 6 90 100` prints six cuts of 0, with the usual bars and "tuned to 1633 Hz". Neither would scatter sound, and a grid whose deepest cut is 0 does say that it's flat. Should these say so too, or be refused?
2. **A deepest cut that isn't a multiple of the step is never reached, and the demo doesn't say so.** This is the open question in NOTES.md. `demo 6 90 60` cuts five of the six wells to 60 and one to 0, under the frequency for 90. `demo 600 600 45 0 150 20 3 20` has no block under 30, though 20 was asked for, so each of its 156 blocks takes 10 mm more timber than the same surface needs.
3. **A row has no limit short of memory.** `demo 1000000000000 5` prints its heading, and then stops as out of memory. A program that calls `depths()` or `cut_depths()` on such a panel gets no failure to catch. Grids stop at about 10,000 a side. Should rows have a limit too?

## 2027-01-06, at f782c77

**No bug found.** This review looked where the one above didn't. The code is the same, and that review's three questions still stand.

### What I tried
- **Other builds.** An outside caller agreed with Python and SymPy on 27,404 cases in each of six builds: JavaScript, Wasm, development, plain, `--min` and release. They covered arithmetic, lists, primes, factors, rows, grids, steps and design frequencies. Many had numbers beside 2^32, 2^53 and 2^64, or panels on each side of 2^48 wells, and some had least roots as large as 335. I ran nothing on ARM, or natively without AVX2.
- **Every divisor in the floating-point search for factors,** which is only tested. Each of the 892 million was noticed in its largest multiple below 2^64, and in its square where that fits. No turn of the wheel raised a false alarm for the largest prime.
- **Every shape that can be asked for.** None of the 100 million calls of `Grid.near` panicked, or gave a grid more than 14 away or with more wells than 9,999 by 10,000. None of 3 million calls of `Grid.fit` panicked either, and those had every count of wells in a space up to 100 wells wide or high. The slowest choice took 0.2 ms, at the best of three tries.
- **README.md's figures.** The largest grid took the memory that it says. Times were up to about twice as long here. The slowest factoring took 55 s in JavaScript, and 36 s in Wasm, which README.md doesn't mention.
- **Other ways to call it.** Constants worked out at build time, and 64 tasks sharing a grid, got the right answers. Mixed moduli or sizes, an index past either end, a negative or NaN depth and factoring 0 all panic in an optimized build, as README.md says.
- **Callers' proofs.** Eleven claims about cuts, blocks and lists, written for the package before it had steps, are still proved. After `stet add`, `stet prove deps` proves all of the package's claims.

### For the owner to decide
Neither breaks a rule in SPEC.md, README.md or NOTES.md, so neither counts as a bug.
1. **Some grids can't be asked for by their own shape.** `Grid.near(1, 10_000)` gives 1 by 10,006, and `Grid.near(1, 10_006)` is refused. A `Grid` can't be saved as JSON, so a program that saves its rows and columns instead can't get that grid back from them. This only affects sides from 10,001 to 10,007. Should those grids be accepted?
2. **A caller under `must only panic explicitly` can't simply index a panel's cuts.** `stet prove` leaves both guards in `90 - panel.cut_depths(90)[0]` unproved, and says that a release would reject them, though the claims say that there's a first cut and that it's at most 90. `panel.depths()[0]` passes. It was the same before steps, and I didn't find whether the package or the prover is the cause. Do such callers matter to you?
