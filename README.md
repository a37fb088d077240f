# soundpanel

This Stet package designs wooden wall panels that scatter sound. You give it a space on the wall and the sizes of your timber, and it tells you which blocks to saw and where to glue each one.

A panel scatters sound because its depths follow the powers of a primitive root modulo a prime. The package gives you that arithmetic too: integers in Montgomery form for any odd 64-bit modulus above 1, and an exact primality test. It uses no ports and no other packages.

Most of it is proved, including the choice of a panel, its blocks and its cutting list. The frequency, the printing and the speed are only tested. The [last section](#whats-proved-and-what-isnt) has the full account, with the proofs' conditions.

## From a space on the wall to a cutting list

- A **well** is one of the square hollows in a panel's face. A panel is a single **row** of wells, or a **grid** of them, which scatters sound both ways.
- A well's **cut** is how deep it is. A grid is built from upright **blocks** glued to a board, one for each well, so a deeper well has a shorter block.
- A **fin** is a thin wall between two wells, or along an outer edge. Give a thickness of 0 if you want none.
- The **kerf** is the width of wood that the saw turns to dust each time it cuts off a block.
- A **step** is a length that every cut is a multiple of, so that there are fewer different blocks to saw. You can leave it out.

Say that your space is 1200 mm wide and 600 mm high. Your timber is 45 mm on each side, and your fins are 3 mm thick. You want the deepest cut to be 150 mm and the shortest block 20 mm. Your kerf is 3 mm, and you'll work in steps of 25 mm. From this folder, build the demo and give it those numbers in that order.

```text
$ stet build demo/main.stet -o tmp/demo
$ tmp/demo 1200 600 45 3 150 20 3 25
12 rows by 23 columns (prime 277, root 5), tuned to 1139 Hz
finished at 1107 mm wide and 579 mm high

block lengths in mm
170 145  45  70  70 145  20 170  45  45  20 120  95 120  95  45  20  70  20 120  45  95 120
 70 145  45  20 145 120 145  45 120 145 145  70 120  95  95  70  45  70 145  70  45 170  70
 45  95  95  20  20  95  70 145 170 120 145  45  95  95 145 145  95 145 120  70 145 145 145
145  95  45 120  45  70  70 170  70 170 120  70 145 120  95  20 145  70  70  45  95  20  95
 45  95  70 120 120 120  70 145 145  95 145  70  20 145  70  95  70  95  95 120 120  70  45
120  95 170 120  45 120 120 145  95  45 145  45  20  45 170 145 120 170  95 145  70  20  20
 20  45 145 120 120  45 170  20 145 145 170  70  95  70  95 145 170 120 170  70 145  95  70
120  45 145 170  45  70  45 145  45  45  45 120  70  95  95 120 145 120  45 120 145  20  95
145  95  95 170 170  95 120  45  20  70  45 145  95  95  45  45  95  45  70 120  45  45  45
 20  95 145  70 145 120 120  20 120  20  70 120  45  70  95 170  45 120 120 145  95 170  95
145  70 120  70  70  70 120  20  45  95  45 120 170  45 120  95 120  95  95  70  70 120 145
 70  95  20  70 120  70  70  45  95 145  45 145 170 145  20  45  70  20  95  45 120 170 170

        mm    blocks
       170        22
       145        46
       120        46
        95        46
        70        46
        45        46
        20        24
26898 mm of timber in all
```

The heading gives the largest grid that fits, and the frequency that it's tuned to, which is about the lowest that it scatters well. The map shows each block in its place. The table at the end is the cutting list, so you'd saw 22 blocks of 170 mm, 46 of 145 mm and so on. With their kerfs they take just under 27 m of timber, which doesn't include the fins or the board.

### More about the demo

For a single row, give it a rough number of wells and the deepest cut in millimeters. It prints each well's cut, with a bar that shows the panel from the side. It refuses a request for more than 100,000,000 wells, and exits with 1.

```text
$ tmp/demo 7 90
6 wells (prime 7, root 3), tuned to 1633 Hz
well    mm
   1    45  ####################
   2    30  #############
   3    90  ########################################
   4    60  ###########################
   5    75  #################################
   6    15  #######
```

A row can have a step as its last number too, as in `tmp/demo 7 90 10`. The lengths of its bars don't change with it.

A row or a grid whose cuts are all equal scatters nothing, so its heading ends "flat, so not tuned". The rest is still printed, except that a flat row has no bars.

If the deepest cut isn't a multiple of the step, a line straight after the heading says so, as in "the deepest cut is 140 mm, since 150 isn't a multiple of 20". The blocks and the frequency still go by the 150.

## Using it in a program

Add it to your project with `stet add PATH/TO/THIS/FOLDER workshop/soundpanel`. The scope, here `workshop`, is yours to choose.

```stet
import workshop/soundpanel { Panel }
import workshop/soundpanel/modular { Modulus }
import workshop/soundpanel/primes

fn main() {
  panel = Panel.near(7)  // The closest panel has 6 wells, for the prime 7.
  Console.print("{panel.depths()}")  // [3, 2, 6, 4, 5, 1]
  Console.print("{panel.cut_depths(90)}")  // [45, 30, 90, 60, 75, 15]

  modulus = Modulus.new(101)
  x = modulus.residue(20)
  Console.print("{x.times(x).plus(x.pow(100))}")  // 98 (mod 101)
  Console.print("{x.inverse().value()}")  // 96

  xs = modulus.residues([20, 30, 40])  // Keep long lists of residues like this.
  Console.print("{xs.times(xs).values()}")  // [97, 92, 85]

  Console.print("{primes.is_prime(18_446_744_073_709_551_557)}")  // true
}
```

| Call | What it does |
|-|-|
| `Panel.near(wells)` | Finds the panel with the closest number of wells, with its `prime`, `root` and `well_count()`. A tie goes to fewer wells, and the root is the prime's least. It fails below 1 well, or if that panel has over 2^48. |
| `panel.depths()` | Lists the depths before scaling. That takes 8 bytes a well, so limit a count that comes from a stranger. |
| `panel.cut_depths(deepest)` | Scales them so that the deepest well is `deepest`, in any unit, and rounds to whole units. That takes 4 bytes a well. |
| `panel.design_frequency(deepest_mm)` | Gives the frequency in hertz that a panel that deep is tuned to. The depth has to be above 0. |
| `Modulus.new(n)` | Sets up a modulus. It fails if n is even or 1. |
| `modulus.residue(n)`, `x.value()` | Convert to and from Montgomery form. |
| `x.plus(y)`, `x.minus(y)`, `x.times(y)`, `x.pow(n)` | Do arithmetic, without dividing. Mixing two moduli panics. |
| `x.inverse()` | Finds the inverse, or fails with the factor that x shares with the modulus. |
| `modulus.residues(numbers)`, `xs.values()` | Convert a whole list to and from `Residues`, which also has `size()` and `at(i)`. It takes a quarter of the memory of a `List<Residue>`, and is about three times as fast to make and multiply. |
| `xs.times(ys)` | Multiplies two of those, item by item. It panics if their moduli or sizes differ. |
| `primes.is_prime(n)`, `primes.nearest_prime(n)` | Test for a prime, and find the closest one, for any u64. |
| `primes.prime_factors(n)` | Factors a number above 0, by trial division. |
| `primes.primitive_root(p)` | Finds the least primitive root. It fails if p isn't prime. |

The time that a call takes depends on its values, so don't use this for secrets.

## Grids

A grid's numbers of rows and columns share no factor, and their product plus one is prime. Counting from 0, well k of that prime's row panel goes in row k mod rows and column k mod columns.

```stet
import workshop/soundpanel/grids { Grid }

fn main() {
  grid = Grid.near(3, 4)
  Console.print("{grid.depths()}")  // [[2, 10, 11, 3], [6, 4, 7, 9], [5, 12, 8, 1]]
  Console.print("{grid.blocks(4, 0)}")  // [[3, 1, 0, 3], [2, 3, 2, 1], [2, 0, 1, 4]]

  list = grid.cutting_list(deepest: 4, shortest: 0, kerf: 1)
  for batch in list.batches { Console.print("{batch.count} of {batch.length}") }  // 1 of 4, …
  Console.print("{list.timber}")  // 32

  fit = Grid.fit(width: 626, height: 579, side: 45, fin: 3)
  Console.print("{fit.grid.rows} by {fit.grid.columns}, {fit.width} wide")  // 8 by 11, 531 wide
}
```

The lengths that you give are u32s, all in one unit. Blocks and timber come back as u64s, since they can be larger.

| Call | What it does |
|-|-|
| `Grid.near(rows, columns)` | Finds the grid with the least difference in rows plus difference in columns. A tie goes to fewer wells, and then fewer rows. It fails unless each is from 1 to 10,000, or the shape is a grid as it stands with no side above 10,007. So you can get any grid again by its rows and columns. |
| `Grid.fit(width, height, side, fin)` | Finds the `grid` with the most wells that fits, and its finished `width` and `height`. Columns run across the width, and n wells take n sides and n + 1 fins. A tie goes to the smaller difference between rows and columns, and then fewer rows. It fails with `:zero_side`, or else `:no_well_fits`, or else `:too_many_fit` if over 10,000 would along an edge. |
| `grid.rows`, `grid.columns`, `grid.prime()`, `grid.root()`, `grid.panel` | Give its shape, its prime and root, and the row panel that it's folded from. |
| `grid.depths()`, `grid.cut_depths(deepest)` | Give the row panel's depths or cuts, as a list of rows. They take 16 and 8 bytes a well while they work, and half that afterward. |
| `grid.design_frequency(deepest_mm)` | Gives the row panel's frequency. The depth has to be above 0. |
| `grid.blocks(deepest, shortest)` | Gives the length of the block to glue in each well's place, as a list of rows. That's the shortest plus the deepest, less the well's cut. It takes 12 bytes a well while it works, and 8 afterward. |
| `grid.cutting_list(deepest, shortest, kerf)` | Gives `batches`, with each `length` above 0 once, longest first, and its `count`. `timber` is those blocks' lengths plus a kerf for each. It takes 16 bytes a batch. |

## Cuts in steps

To move your saw's stop less often, give a `Step` as the last argument of `panel.cut_depths`, `grid.cut_depths`, `grid.blocks` or `grid.cutting_list`. `Step.new(length)` takes a u32 in the same unit as your other lengths, and fails with `ZeroStep` for 0. Leaving the step out is the same as a step of 1.

```stet
import workshop/soundpanel { Panel, Step }
import workshop/soundpanel/grids { Grid }

fn main() {
  step = Step.new(10)
  Console.print("{Panel.near(6).cut_depths(90, step)}")  // [50, 30, 90, 60, 80, 20]
  Console.print("{Grid.near(3, 4).blocks(90, 12, step)[0]}")  // [82, 22, 22, 82]
  Console.print("{Grid.near(3, 4).cutting_list(90, 12, 3, step).timber}")  // 660
}
```

Each cut is the multiple of the step that's nearest to the well's exact depth, or the deeper of two that are equally near. The shortest block and the kerf needn't be multiples, and the design frequency doesn't change.

**It's best to make the deepest cut a multiple of the step.** No well is ever cut deeper than you allowed, so with 90 in steps of 20, the deepest well gets 80 and not 100. Blocks still go by the 90, so the least of them is then 10 longer than your shortest.

## Careful programs

A program that begins with `must only panic explicitly` can rely on the package's claims, with nothing added. Count through a panel's own `well_count()`, or a grid's own `rows` and `columns`, since they may not be the numbers that you asked for.

```stet
must only panic explicitly

import workshop/soundpanel { Panel }
import workshop/soundpanel/grids { Grid }

fn main() {
  Console.print("{90 - Panel.near(6).cut_depths(90)[0]}")  // 45

  grid = Grid.near(3, 4)
  cuts = grid.cut_depths(4)
  for row in 0..grid.rows {
    for column in 0..grid.columns { Console.print("{4 - cuts[row][column]}") }  // 3, 1, 0, …
  }
}
```

Its first release proves the claims that it relies on, which can take about a minute.

## Speed

These are from one core of a Xeon with AVX-512. To get your own, run `stet build bench/main.stet -o tmp/bench && tmp/bench`.

| Work | Time |
|-|-:|
| 50,000,000 products, each needing the one before | 0.17 s |
| 1,000,000 powers with 64-bit exponents | 0.23 s |
| 1,000,000 inverses | 0.10 s |
| 100,000 tests of 64-bit primes | 0.10 s |
| The depths of a panel with 10,000,000 wells | 0.012 s |
| Factoring a product of two 32-bit primes, which is the slowest case | 0.14 s |

Choosing a grid takes under a millisecond. The largest is 10,004 by 10,007, and bench/largest_grid.stet gives these times for it, with the longest lengths. Each call needs up to 1.6 GB.

| The largest grid's | With no step | In steps of 5 |
|-|-:|-:|
| Depths | 1.2 s | |
| Cuts | 0.8 s | 1.9 s |
| Blocks | 0.9 s | 2.0 s |
| Cutting list | 0.6 s | 0.9 s |

The largest grid that the demo gives is 9,999 by 10,000. With the longest lengths its plans come to 3.2 GB, and take about 15 s to print to a pipe.

bench/load.stet is a longer run that mixes all of those with lists, over 1,000 moduli. It takes 1.9 s, or 2.7 s with only AVX2. It needs 120 MB, nearly all of it for the depths and cuts of its largest panel.

Lists, primality tests, factors and panels use vector instructions, and factors use fused multiply-add. A development build or a processor without those gives the same answers, but much more slowly. The slowest factoring takes 8 s in a development build, and 40 s in JavaScript. A panel of 2^31 wells or more is worked out without vectors, and takes nearly three times as long for each well. Cuts in steps above 1 use no vectors either, and take about 17 ns a well.

## What's proved, and what isn't

A proof covers every input, and is about the tuned code that you run. Running out of memory is outside all of the proofs. Some have one of two further conditions, which is named wherever it applies.

- **If twelve bases are enough.** The primality test is Miller-Rabin with twelve bases. That no composite below 2^64 passes them all is a published result (Sorenson and Webster, 2017), which isn't proved here. The claims that need it say `if twelve_rounds_suffice()`.
- **If the call returns.** A few calls aren't proved to be free of panics, as "Where a call could panic" explains. Their proofs cover each answer or refusal that they do give.

### Proved about arithmetic
- A modulus is accepted exactly when it's odd and above 1.
- Conversions, sums, differences, products and powers give what exact arithmetic and a remainder give. So do the conversions and products of `Residues`.
- Two residues are equal exactly when their moduli and values are.
- An inverse's product with the number is 1. A number is refused only if it has no inverse, and the refusal names its greatest common divisor with the modulus.

### Proved about primes
- `is_prime` calls every prime prime. Anything else that it calls prime passes the plain Miller-Rabin test for all twelve bases. So **if twelve bases are enough,** no composite is called prime.
- `nearest_prime` chooses the closest number that `is_prime` accepts, and the smaller one in a tie.
- **If the call returns,** the product of `prime_factors(n)` is n.
- **If the call returns,** `primitive_root` refuses exactly the numbers that `is_prime` does, and no number below its answer is a primitive root.
- **If twelve bases are enough,** `primitive_root(p)` always finds a root once it has factored p - 1, and that root is primitive.

### Proved about choosing a panel
Each of these holds **if the call returns.**
- `Panel.near` chooses the closest panel whose prime `is_prime` accepts, and the smaller one in a tie.
- A grid's rows and columns share no factor. Their product plus one is its panel's prime, which `is_prime` accepts.
- **If twelve bases are enough,** a panel's or a grid's prime is prime, and its root is primitive.
- `Grid.near` and `Grid.fit` refuse just what the table under "Grids" says, and `Grid.fit` gives the right reason.
- No grid is nearer to your shape than the one that you get, or wins a tie with it.
- A grid for your space fits it at exactly its finished size. None that fits has more wells, or wins a tie.
- Given the rows and columns of any grid with no side above 10,007, `Grid.near` returns a grid of that same shape.

It's also proved, with no condition, that the demo never asks the package for more than 100,000,000 wells.

### Proved about cuts and blocks
A step is refused exactly when it's 0. Each of the rest holds **if the call returns.**
- Before scaling, a panel's depths are its root's powers in order, and have each nonzero residue exactly once. Rounded cuts can repeat.
- No cut is deeper than you allowed. Within that limit, each is the multiple of the step that's nearest to its exact depth, and a tie goes to the deeper.
- It follows that a cut is within half a step of its exact depth if the deepest cut is a multiple of the step, and otherwise less than a whole step away. With no step, or a step of 1, it's the exact depth to the nearest unit, with halves going up.
- A grid has each of its panel's depths and cuts in the right place, so before scaling it too has each nonzero residue exactly once.
- Each block's length is exact, with or without a step.
- The cutting list has exactly the blocks on the map for the same step, apart from those of length 0. It has each length once, with the longest first, and its timber is exact.

### Where a call could panic
Your program panics if it mixes moduli or sizes, indexes past the end, factors 0, or gives `design_frequency` a depth that isn't above 0. Apart from those mistakes, `Modulus.new`, `Step.new`, the conversions, the arithmetic, `is_prime`, `nearest_prime` and `cutting_list` are proved never to panic.

The calls below are proved to end, and to panic only as is said here.
- That the factors are in order and pass `is_prime` is **checked on every call** of `prime_factors`. It panics if its search has missed one, and then so do `primitive_root`, `Panel.near`, `Grid.near` and `Grid.fit`, which call it.
- Those four would also panic if they found no root. That can't happen if twelve bases are enough.
- `depths`, `cut_depths` and `blocks` **check the root on every call,** and panic if it isn't primitive. That can't happen either if twelve bases are enough.

### Only tested
- **The search for factors** isn't proved never to miss one, and so never to panic. It tries large divisors 480 at a time in floating point, whose roundings the prover can't follow. The rest of the search is proved, given that this part is right, which the claims call `turns_are_exact()`. Tests compare that part with integer division, and factors with brute force and with products of known primes of every width.
- **A panel's root** is shown to be its prime's least by worked examples. The proof that a root is the least covers only `primitive_root`, which `Panel.near` calls.
- **The design frequency** is tested by a worked example, and by the deepest echo's delay in panels of every size. It goes by the depth that you give it, even if a step leaves the panel shallower, or flat.
- **A grid's root and frequency** are compared with those of the row panel for its prime.
- **The longest side that a request can give** is shown to be 10,007 by tests. They ask again for the grid of every request with a side of 10,000, since those reach as far as any do.
- **What the demo prints,** and what the refusals say, are tested.
- **Other programs' releases** are tested by scripts. test/careful_caller.sh releases a careful program that reads a row and a grid. slow/careful_caller.sh, which is run by hand, does so for any row or grid, and for primes and residues. slow/proving_caller.sh, also run by hand, releases a program with claims of its own about cuts, blocks and lists.
- **The speed** is tested by test/full_size.sh. It fails if 44 million products, 100,000 large primes, or the largest grid's blocks or cutting list, with or without a step, take over 20 seconds. It also fails if choosing 72 grids takes over a second. The times above are only measured, by the programs in bench/ or by hand.

The tests also cover what's proved, in case a claim says the wrong thing. They compare the package with plain versions at the edges of the range and on random words. test/full_size.sh and test/full_size_avx2.sh do that in optimized builds, with and without AVX-512: 44 million products, a sieve up to 10 million, GNU factor's count of the primes among the top 4.5 million u64s, composites that fool fewer bases, panels of up to 10 million wells, and the largest grid.

### Where to find the proofs
The claims are at the top of each function, and most of the lemmas are in proofs/. The mathematics of primes, roots and shapes is in definitions.stet, that of cuts is in rounding.stet, and that of blocks and cutting lists is in block_specs.stet. A few other terms, such as `Panel.depth`, are defined beside the code that they describe. To check it all, run `stet prove` and then `stet test --scripts`.
