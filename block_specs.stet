// The terms that claims about a grid's blocks and cutting list are stated in. None of it is
// compiled. A spec can't have a default, so each that takes a step also has a version without one.
// Those are for callers' proofs, such as the ones in slow/proving_caller.sh.

part of grids

// The length of the block for a well of this depth before scaling.
pub spec fn Grid.stepped_block(self, depth: Int, deepest: u32, shortest: u32, step: Step) -> u64 {
  require 0 <= depth <= @rows * @columns
  claim shortest <= result <= shortest + deepest

  u64(shortest + deepest - stepped_cut(depth, @rows * @columns, deepest, step))
}

// The same, with no step.
pub spec fn Grid.block(self, depth: Int, deepest: u32, shortest: u32) -> u64 {
  require 0 <= depth <= @rows * @columns
  claim shortest <= result <= shortest + deepest
  claim result == shortest + deepest - nearest(depth * deepest, @rows * @columns)

  @stepped_block(depth, deepest, shortest, unit_step)
}

// The blocks for the depths from 1 to `count`.
pub spec fn Grid.stepped_blocks_by_depth(
  self,
  count: Int,
  deepest: u32,
  shortest: u32,
  step: Step,
) -> [u64] {
  require 0 <= count <= @rows * @columns
  decreases count
  claim result.size == count
  claim every i in 0..count { result[i] == @stepped_block(i + 1, deepest, shortest, step) }

  if count == 0 { return [] }
  @stepped_blocks_by_depth(count - 1, deepest, shortest, step)
    + [@stepped_block(count, deepest, shortest, step)]
}

// The same, with no step.
pub spec fn Grid.blocks_by_depth(self, count: Int, deepest: u32, shortest: u32) -> [u64] {
  require 0 <= count <= @rows * @columns
  claim result.size == count
  claim every i in 0..count { result[i] == @block(i + 1, deepest, shortest) }

  @stepped_blocks_by_depth(count, deepest, shortest, unit_step)
}

// Whether it lists exactly these blocks, apart from those of length 0, and the timber for them.
pub spec fn CuttingList.is_for(self, blocks: [u64], kerf: u32) -> Bool {
  (every i in 0..@batches.size {
    every j in 0..i { @batches[j].length > @batches[i].length }
  })
    and (every batch in @batches {
      batch.length > 0 and batch.count > 0 and batch.count == blocks.count_of(batch.length)
    })
    and (every length in blocks {
      length == 0 or any batch in @batches { batch.length == length }
    })
    and @timber == blocks.sum(length => if length == 0 { 0 } else { length + kerf })
}

// The list is made without the map, so this is what ties the two together.
pub proof fn stepped_list_has_the_blocks_on_the_map(
  grid: Grid,
  deepest: u32,
  shortest: u32,
  kerf: u32,
  step: Step,
) {
  spec list = grid.cutting_list(deepest, shortest, kerf, step)
  claim if grid.blocks(deepest, shortest, step) returns map { list.is_for(cells(map), kerf) }
}

// The same, with no step.
pub proof fn list_has_the_blocks_on_the_map(grid: Grid, deepest: u32, shortest: u32, kerf: u32) {
  spec list = grid.cutting_list(deepest, shortest, kerf)
  claim if grid.blocks(deepest, shortest) returns map { list.is_for(cells(map), kerf) }
}
