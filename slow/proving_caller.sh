#!/bin/sh
# Releases a separate program that proves claims of its own about calls with no step. Run it from
# the project's top after you change a claim. It can take over a minute.
set -e
. test/support/caller.sh

release_caller <<'END'
import workshop/soundpanel { Panel, is_within_half, nearest }
import workshop/soundpanel/definitions { cells }
import workshop/soundpanel/grids { CuttingList, Grid, list_has_the_blocks_on_the_map }

fn row_cuts(panel: Panel, deepest: u32) -> List<u32> {
  spec wells = panel.well_count()
  claim every well, cut in result { cut == nearest(panel.depth(well) * deepest, wells) }
  claim every well, cut in result { is_within_half(cut, panel.depth(well) * deepest, wells) }

  panel.cut_depths(deepest)
}

fn grid_cuts(grid: Grid, deepest: u32) -> List<List<u32>> {
  spec wells = grid.rows * grid.columns
  claim every k in 0..wells {
    result[k % grid.rows][k % grid.columns] == nearest(grid.panel.depth(k) * deepest, wells)
  }

  grid.cut_depths(deepest)
}

fn grid_blocks(grid: Grid, deepest: u32, shortest: u32) -> List<List<u64>> {
  spec wells = grid.rows * grid.columns
  claim every k in 0..wells {
    result[k % grid.rows][k % grid.columns] == grid.block(grid.panel.depth(k), deepest, shortest)
  }

  claim is_permutation(grid.blocks_by_depth(wells, deepest, shortest), cells(result))

  grid.blocks(deepest, shortest)
}

fn plans(grid: Grid, deepest: u32, shortest: u32, kerf: u32) -> (List<List<u64>>, CuttingList) {
  claim result.1.is_for(cells(result.0), kerf)

  proof list_has_the_blocks_on_the_map(grid, deepest, shortest, kerf)
  (grid.blocks(deepest, shortest), grid.cutting_list(deepest, shortest, kerf))
}

fn main() {
  grid = Grid.near(3, 4)
  Console.print("{row_cuts(Panel.near(6), 90)}")
  Console.print("{grid_cuts(grid, 90)[0]}")
  Console.print("{grid_blocks(grid, 90, 10)[0]}")
  Console.print("{plans(grid, 90, 10, 3).1.timber}")
}
END

"$caller" > "$folder/printed"
diff - "$folder/printed" <<'END'
[45, 30, 90, 60, 75, 15]
[15, 75, 83, 23]
[85, 25, 17, 77]
648
END
