#!/bin/sh
# Releases and runs a separate program that has to prove its guards from the package's claims.
set -e
. test/support/caller.sh

release_caller <<'END'
must only panic explicitly

import workshop/soundpanel { Panel }
import workshop/soundpanel/grids { Grid }

fn main() {
  panel = Panel.near(6)
  Console.print("{90 - panel.cut_depths(90)[0]}")
  for cut in panel.cut_depths(90) { Console.print("{90 - cut}") }

  grid = Grid.near(3, 4)
  (depths, cuts, blocks) = (grid.depths(), grid.cut_depths(4), grid.blocks(4, 0))
  for row in 0..grid.rows {
    for column in 0..grid.columns {
      Console.print("{depths[row][column]},{cuts[row][column]},{blocks[row][column]}")
    }
  }
}
END

"$caller" > "$folder/printed"
printf '%s\n' 45 45 60 0 30 15 75 \
  2,1,3 10,3,1 11,4,0 3,1,3 6,2,2 4,1,3 7,2,2 9,3,1 5,2,2 12,4,0 8,3,1 1,0,4 |
  diff - "$folder/printed"
