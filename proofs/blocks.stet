// Why going through the depths in order gives the same blocks as the map has.

part of grids

proof fn deeper_is_no_longer(grid: Grid, depth: Int, deepest: u32, shortest: u32, step: Step) {
  require 0 < depth <= grid.rows * grid.columns
  claim grid.stepped_block(depth, deepest, shortest, step)
    <= grid.stepped_block(depth - 1, deepest, shortest, step)
}

// A primitive root's powers reorder the depths, and folding reorders them again.
proof fn map_has_each_depths_block(
  grid: Grid,
  map: [List<u64>],
  deepest: u32,
  shortest: u32,
  step: Step,
) {
  spec (count, panel) = (grid.rows * grid.columns, grid.panel)
  spec by_depth = grid.stepped_blocks_by_depth(count, deepest, shortest, step)

  require is_primitive_root(panel.root, panel.prime), is_rectangle(map, grid.rows, grid.columns)
  require every k in 0..count {
    map[k % grid.rows][k % grid.columns]
      == grid.stepped_block(panel.depth(k), deepest, shortest, step)
  }

  claim is_permutation(by_depth, cells(map))

  spec depths = range_list(0, count).map(k => panel.depth(k))
  spec by_well =
    range_list(0, count).map(k => grid.stepped_block(panel.depth(k), deepest, shortest, step))
  powers_are_the_residues(depths, panel.root, panel.prime)
  is_reordering(by_well, by_depth, depths.map(depth => depth - 1))
  folding_reorders(by_well, map, grid.rows, grid.columns)
}
