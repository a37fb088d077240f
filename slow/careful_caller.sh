#!/bin/sh
# Does what test/careful_caller.sh does, with a program that relies on every module's claims. Run it
# from the project's top after you change a claim. It can take over a minute.
set -e
. test/support/caller.sh

release_caller <<'END'
must only panic explicitly

import workshop/soundpanel { Panel, Step }
import workshop/soundpanel/grids { Grid }
import workshop/soundpanel/modular { Modulus }
import workshop/soundpanel/primes

// Each index, difference and quotient in these is safe only by what the package promises, and has
// to be proved for any arguments.
fn read_row(panel: Panel, deepest: u32, step: Step) {
  (depths, cuts) = (panel.depths(), panel.cut_depths(deepest, step))
  for well in 0..panel.well_count() {
    Log.line("{panel.prime - depths[well]} {deepest - cuts[well]}")
  }
}

fn read_grid(grid: Grid, deepest: u32, shortest: u32, step: Step) {
  (depths, cuts) = (grid.depths(), grid.cut_depths(deepest, step))
  blocks = grid.blocks(deepest, shortest, step)
  Log.line("{depths[0][0]} {cuts[0][0]} {blocks[0][0]}")
  for r in 0..grid.rows {
    for c in 0..grid.columns {
      Log.line("{grid.prime() - depths[r][c]} {deepest - cuts[r][c]} {blocks[r][c] - shortest}")
    }
  }

  for batch in grid.cutting_list(deepest, shortest, 3, step).batches {
    Log.line("{2400 / batch.length}")
  }
}

fn read_space(width: u32, height: u32) {
  fit = Grid.fit(width, height, 45, 3)
  Log.line("{width - fit.width} {height - fit.height}")
}

fn read_primes(n: u64) {
  prime = primes.nearest_prime(n)
  Log.line("{prime - 2} {prime - primes.primitive_root(prime)} {primes.prime_factors(prime)[0]}")
}

fn read_residues(modulus: Modulus, n: u64) {
  (x, xs) = (modulus.residue(n), modulus.residues([n, 1]))
  Log.line("{n / x.pow(0).value()} {n / x.inverse().value()}")
  Log.line("{modulus.value - xs.times(xs).values()[1]}")
}

fn main() {
  read_row(Panel.near(6), 90, Step.new(20))
  read_grid(Grid.near(3, 4), 90, 10, Step.new(20))
  read_space(600, 600)
  read_primes(100)
  read_residues(Modulus.new(101), 20)
}
END

"$caller"
