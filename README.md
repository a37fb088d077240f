# soundpanel

A wall panel scatters sound if its row of wells has depths that follow the powers of a primitive root modulo a prime. This Stet package designs such panels. It also gives you the arithmetic behind them: integers in Montgomery form for any odd 64-bit modulus above 1, and an exact primality test. It uses no ports and no other packages.

## Using it

Add it to your project with `stet add PATH/TO/THIS/FOLDER workshop/soundpanel`. The scope, here `workshop`, is yours to choose.

```stet
import workshop/soundpanel { Panel }
import workshop/soundpanel/modular { Modulus }
import workshop/soundpanel/primes

fn main() {
  panel = Panel.near(7)  // The closest panel has 6 wells, for the prime 7.
  Console.print("{panel.depths()}")  // [3, 2, 6, 4, 5, 1]
  Console.print("{panel.cut_depths(90)}")  // [45, 30, 90, 60, 75, 15]

  modulus = Modulus.new(101)
  x = modulus.residue(20)
  Console.print("{x.times(x).plus(x.pow(100))}")  // 98 (mod 101)
  Console.print("{x.inverse().value()}")  // 96

  xs = modulus.residues([20, 30, 40])  // Keep long lists of residues like this.
  Console.print("{xs.times(xs).values()}")  // [97, 92, 85]

  Console.print("{primes.is_prime(18_446_744_073_709_551_557)}")  // true
}
```

| Call | What it does |
|-|-|
| `Panel.near(wells)` | Finds the panel with the closest number of wells, with its `prime`, `root` and `well_count()`. It fails below 1 well, or if that panel has over 2^48. |
| `panel.depths()` | Lists the depths before scaling. That takes 8 bytes a well, so limit a count that comes from a stranger. |
| `panel.cut_depths(deepest)` | Scales them so that the deepest well is `deepest`, in any unit, and rounds to whole units. That takes 4 bytes a well. |
| `panel.design_frequency(deepest_mm)` | Gives the frequency in hertz that a panel that deep is tuned to. The depth has to be above 0. |
| `Modulus.new(n)` | Sets up a modulus. It fails if n is even or 1. |
| `modulus.residue(n)`, `x.value()` | Convert to and from Montgomery form. |
| `x.plus(y)`, `x.minus(y)`, `x.times(y)`, `x.pow(n)` | Do arithmetic, without dividing. Mixing two moduli panics. |
| `x.inverse()` | Finds the inverse, or fails with the factor that x shares with the modulus. |
| `modulus.residues(numbers)`, `xs.values()` | Convert a whole list to and from `Residues`, which also has `size()` and `at(i)`. It takes a quarter of the memory of a `List<Residue>`, and is about three times as fast to make and multiply. |
| `xs.times(ys)` | Multiplies two of those, item by item. It panics if their moduli or sizes differ. |
| `primes.is_prime(n)`, `primes.nearest_prime(n)` | Test for a prime, and find the closest one, for any u64. |
| `primes.prime_factors(n)` | Factors a number above 0, by trial division. |
| `primes.primitive_root(p)` | Finds the least primitive root. It fails if p isn't prime. |

The time that a call takes depends on its values, so don't use this for secrets.

## The demo

It takes a rough number of wells and the deepest cut in millimeters, and prints a cutting list.

```text
$ stet build demo/main.stet -o tmp/demo
$ tmp/demo 7 90
6 wells (prime 7, root 3), tuned to 1633 Hz
well    mm
   1    45  ####################
   2    30  #############
   3    90  ########################################
   4    60  ###########################
   5    75  #################################
   6    15  #######
```

## Speed

These are from one core of a Xeon with AVX-512. To get your own, run `stet build bench/main.stet -o tmp/bench && tmp/bench`.

| Work | Time |
|-|-:|
| 50,000,000 products, each needing the one before | 0.17 s |
| 1,000,000 powers with 64-bit exponents | 0.23 s |
| 1,000,000 inverses | 0.10 s |
| 100,000 tests of 64-bit primes | 0.10 s |
| The depths of a panel with 10,000,000 wells | 0.012 s |
| Factoring a product of two 32-bit primes, which is the slowest case | 0.14 s |

bench/load.stet is a longer run that mixes all of those with lists, over 1,000 moduli. It takes 1.9 s, or 2.7 s with only AVX2. It needs 120 MB, nearly all of it for the depths and cuts of its largest panel.

Lists, primality tests, factors and panels use vector instructions, and the last two use fused multiply-add. A development build or a processor without those gives the same answers, but much more slowly.

## What's proved, and what isn't

**Proved,** for every call that returns. It isn't proved that no call panics.
- A modulus is accepted exactly when it's odd and above 1.
- `nearest_prime` and `Panel.near` choose the closest prime, and the smaller one in a tie, and `primitive_root` refuses exactly the numbers that aren't prime. Here "prime" means what `is_prime` says, and that is only tested.
- A panel has one depth fewer than its prime, and a cut for each depth.
- A `Residues` has as many items as the list or lists that it was made from.

**Checked on every call.** `depths()` and `cut_depths()` panic unless the powers reach -1 at the middle well without having been 1. The second half is the first negated, so if the multiplication is right, each nonzero residue is there exactly once.

**Only tested.**
- Sums, products, powers, inverses and lists of products are compared with plain wide arithmetic, on small moduli, at the edges of the range and on random words. test/full_size.sh compares 44 million more products, in optimized builds with and without AVX-512.
- `is_prime` is compared with a sieve up to 10 million, with GNU factor's count of the primes among the top 4.5 million u64s, and with composites that are known to fool fewer bases. That twelve bases are enough is a published result (Sorenson and Webster, 2017).
- Factors and primitive roots are compared with brute force and with known values, and panels of up to 10 million wells are sorted to see each residue once.
- No cut is deeper than you allowed, or more than half a unit from its exact proportion. Cuts are worked out in floating point, and compared with plain integer division, including at exact halves and at the largest sizes that floats are used for.
- The design frequency has a worked example.
