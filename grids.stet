// Designs a panel that scatters sound both ways, by folding a row panel's wells into a grid.
//
//     grid = Grid.near(3, 4)  // Its prime is 13, and its root is 2.
//     grid.depths()  // [[2, 10, 11, 3], [6, 4, 7, 9], [5, 12, 8, 1]]

pub module

import ./definitions {
  cells, has_each_residue_once, is_as_large, is_as_near_in_shape, is_gcd, is_grid, is_rectangle,
  is_primitive_root, span, twelve_rounds_suffice,
}
import ./primes
import ./proofs/folding { folding_reorders, is_reordering, places_differ }
import ./proofs/orbits { powers_are_the_residues }
import ./shapes {
  Shape, largest_shape, max_search_edge, max_grid_edge, proved_edge_bound, nearest_shape,
}
import ./soundpanel { Panel, Step, nearest, root_is_not_primitive, scaled, stepped_cut, unit_step }
import ./trial_division { missed_a_factor }

part block_specs
part proofs/blocks

// A grid has the wells of its row panel. Its numbers of rows and columns share no factor above 1.
pub type Grid { pub readonly rows: Int, pub readonly columns: Int, pub readonly panel: Panel }
  where 1 <= rows <= proved_edge_bound and 1 <= columns <= proved_edge_bound
  claim is_gcd(1, @rows, @columns) and @panel.prime == @rows * @columns + 1
  claim primes.is_prime(@panel.prime)
  claim if twelve_rounds_suffice() { @panel.is_sound() }

pub Grid is Equal

fn Grid.of_shape(shape: Shape) -> Grid {
  require shape.makes_a_grid()
  claim result.rows == shape.rows and result.columns == shape.columns

  panel = Panel.near(shape.rows * shape.columns) catch _ { panic("a grid's wells make a panel") }
  Grid { rows: shape.rows, columns: shape.columns, panel }
}

pub data InvalidShape { rows: Int, columns: Int }

InvalidShape is Shown {
  fn text(self) -> Text {
    limit = max_search_edge.with_commas()
    "rows and columns have to be from 1 to {limit}, not {@rows} by {@columns}"
  }
}

// Returns the grid for which the difference in rows plus the difference in columns is least. A tie
// goes to fewer wells, and then to fewer rows. You can ask for 1 to 10,000 of each, and may get a
// few more than that. So that you can get those again, a shape that's a grid as it stands may have
// up to 10,007. It takes no memory until you ask for its wells.
pub fn Grid.near(rows: Int, columns: Int) -> Grid fails InvalidShape {
  spec is_exact = 1 <= rows <= 10_007
    and 1 <= columns <= 10_007
    and is_gcd(1, rows, columns)
    and primes.is_prime(u64(rows * columns + 1))

  claim never panics except [primes.found_no_root, missed_a_factor]
  claim terminates
  claim succeeds == ((1 <= rows <= 10_000 and 1 <= columns <= 10_000) or is_exact)
  claim if succeeds and is_exact { result.rows == rows and result.columns == columns }
  claim if succeeds {
    every r: Int, c: Int {
      if is_grid(r, c) {
        is_as_near_in_shape((rows, columns), (result.rows, result.columns), (r, c))
      }
    }
  }

  if is_within(max_grid_edge, rows, columns) and Shape { rows, columns }.makes_a_grid() {
    Grid.of_shape(Shape { rows, columns })
  } else if is_within(max_search_edge, rows, columns) {
    Grid.of_shape(nearest_shape(Shape { rows, columns }))
  } else {
    fail InvalidShape { rows, columns }
  }
}

fn is_within(limit: Int, rows: Int, columns: Int) -> Bool {
  1 <= rows <= limit and 1 <= columns <= limit
}

// A grid's own shape gives it again. That no request gives a longer side than this is only tested.
pub proof fn shape_gives_the_grid_again(grid: Grid) {
  require grid.rows <= 10_007, grid.columns <= 10_007
  claim Grid.near(grid.rows, grid.columns) never fails
  claim if Grid.near(grid.rows, grid.columns) returns again {
    again.rows == grid.rows and again.columns == grid.columns
  }
}

// A grid with its finished size, which includes the outer fins.
pub data FittedGrid { grid: Grid, width: u32, height: u32 }

pub type InvalidSpace = zero_side | no_well_fits | too_many_fit

InvalidSpace is Shown {
  fn text(self) -> Text {
    match self {
      :zero_side => "a well's side can't be 0"
      :no_well_fits => "not even one well fits in the space"
      :too_many_fit => "more than {max_search_edge.with_commas()} wells would fit along an edge"
    }
  }
}

// Returns the grid with the most wells that fits a space, with its columns across the width. Wells
// are square, and a fin stands between them and along each outer edge. A tie goes to the smaller
// difference between rows and columns, and then to fewer rows. All lengths are in one unit.
pub fn Grid.fit(width: u32, height: u32, side: u32, fin: u32) -> FittedGrid fails InvalidSpace {
  claim never panics except [primes.found_no_root, missed_a_factor]
  claim terminates
  claim if side == 0 {
    fails :zero_side
  } else if span(1, side, fin) > min(width, height) {
    fails :no_well_fits
  } else if span(10_001, side, fin) <= max(width, height) {
    fails :too_many_fit
  } else {
    succeeds
  }

  claim if succeeds {
    result.width == span(result.grid.columns, side, fin) <= width
      and result.height == span(result.grid.rows, side, fin) <= height
  }

  claim if succeeds {
    every r: Int, c: Int {
      if is_grid(r, c) and span(c, side, fin) <= width and span(r, side, fin) <= height {
        is_as_large((result.grid.rows, result.grid.columns), (r, c))
      }
    }
  }

  if side == 0 { fail :zero_side }
  (rows, columns) = (wells_along(height, side, fin), wells_along(width, side, fin))
  if rows == 0 or columns == 0 { fail :no_well_fits }
  if rows > max_search_edge or columns > max_search_edge { fail :too_many_fit }

  grid = Grid.of_shape(largest_shape(Shape { rows, columns }))
  FittedGrid {
    grid,
    width: u32(grid.columns * (Int(side) + fin) + fin),
    height: u32(grid.rows * (Int(side) + fin) + fin),
  }
}

// Returns how many wells fit in a length. After the first fin, each takes a side and a fin.
fn wells_along(length: u32, side: u32, fin: u32) -> Int {
  require side > 0
  claim result >= 0
  claim every wells: Int {
    if wells >= 1 { (span(wells, side, fin) <= length) == (wells <= result) }
  }

  if length < fin { 0 } else { Int(length - fin) / (Int(side) + fin) }
}

pub fn Grid.prime(self) -> u64 { @panel.prime }

pub fn Grid.root(self) -> u64 { @panel.root }

// Returns the wells' depths before scaling, row by row. Each number from 1 to prime - 1 is there
// exactly once.
pub fn Grid.depths(self) -> List<List<u64>> {
  claim never panics except [root_is_not_primitive]
  claim terminates
  claim is_rectangle(result, @rows, @columns)
  claim every k in 0..@rows * @columns { result[k % @rows][k % @columns] == @panel.depth(k) }
  claim has_each_residue_once(cells(result), @prime())

  wells = @panel.depths()
  map = @fold(wells, u64(0), depth => depth)
  proof folding_reorders(wells, map, @rows, @columns)
  map
}

// Returns how deep to cut each well, row by row. The cuts are those of `Panel.cut_depths`.
pub fn Grid.cut_depths(self, deepest: u32, step: Step = unit_step) -> List<List<u32>> {
  claim never panics except [root_is_not_primitive]
  claim terminates
  claim is_rectangle(result, @rows, @columns)
  claim every row in result {
    every cut in row { cut <= deepest }
  }

  claim every k in 0..@rows * @columns {
    result[k % @rows][k % @columns] == stepped_cut(@panel.depth(k), @rows * @columns, deepest, step)
  }

  @fold(@panel.cut_depths(deepest, step), u32(0), cut => cut)
}

// Puts what `convert` makes of well k in row k % rows and column k % columns. Since those share no
// factor, each place gets exactly one well.
inline fn Grid.fold<W: Plain, T: Plain>(
  self,
  wells: [W],
  blank: T,
  convert: fn(W) -> T,
) -> List<List<T>> {
  proved require wells.size == @rows * @columns
  claim is_rectangle(result, @rows, @columns)
  claim every k, well in wells { identical(result[k % @rows][k % @columns], convert(well)) }
  claim every row in result {
    every item in row {
      identical(item, blank) or any well in wells { identical(item, convert(well)) }
    }
  }

  var map = List.filled(@rows, List.filled(@columns, blank))
  for k, well in wells {
    invariant is_rectangle(map, @rows, @columns)
    invariant every done in 0..k {
      identical(map[done % @rows][done % @columns], convert(wells[done]))
    }

    prove every done in 0..k { done % @rows != k % @rows or done % @columns != k % @columns } by {
      places_differ(@rows, @columns, done, k)
    }

    map[k % @rows][k % @columns] = convert(well)
  }

  map
}

// Returns the frequency in hertz that the grid is tuned to when its deepest well is cut to this
// many millimeters.
pub fn Grid.design_frequency(self, deepest_mm: F64) -> F64 {
  require deepest_mm > 0.0

  @panel.design_frequency(deepest_mm)
}

// Returns the length of the upright block to glue in each well's place, row by row. That's
// `shortest` plus `deepest`, less the well's cut, so the deepest well has the shortest block.
pub fn Grid.blocks(self, deepest: u32, shortest: u32, step: Step = unit_step) -> List<List<u64>> {
  claim never panics except [root_is_not_primitive]
  claim terminates
  claim is_rectangle(result, @rows, @columns)
  claim every row in result {
    every length in row { shortest <= length <= shortest + deepest }
  }

  claim every k in 0..@rows * @columns {
    result[k % @rows][k % @columns] == @stepped_block(@panel.depth(k), deepest, shortest, step)
  }

  claim is_permutation(
    @stepped_blocks_by_depth(@rows * @columns, deepest, shortest, step),
    cells(result),
  )

  map = @fold(@panel.cut_depths(deepest, step), u64(0), cut => block_length(cut, deepest, shortest))
  proof map_has_each_depths_block(self, map, deepest, shortest, step)
  prove every length in cells(map) { length >= shortest }
  map
}

fn block_length(cut: u32, deepest: u32, shortest: u32) -> u64 {
  require cut <= deepest

  u64(shortest) + deepest - cut
}

// How many blocks to saw to one length.
pub data Batch { length: u64, count: Int }

// The timber is the blocks' lengths, plus one kerf for each block.
pub data CuttingList { batches: List<Batch>, timber: u64 }

// Lists each length in `blocks(deepest, shortest, step)` once, longest first, and leaves off a
// length of 0. The kerf is the width of the saw's cut.
pub fn Grid.cutting_list(
  self,
  deepest: u32,
  shortest: u32,
  kerf: u32,
  step: Step = unit_step,
) -> CuttingList {
  claim never panics
  claim terminates
  claim result.is_for(@stepped_blocks_by_depth(@rows * @columns, deepest, shortest, step), kerf)

  wells = @panel.well_count()
  var batches = List<Batch>(), timber: u64 = 0
  batches.reserve(min(wells, Int(deepest / step.length) + 1))

  // Each depth is in the grid once, and a deeper well never has a longer block. So this meets the
  // blocks in order, with no map to make or sort.
  for depth in 1..wells + 1 {
    invariant timber <= (depth - 1) * 3 * u32.max_value()
    invariant CuttingList { batches, timber }.is_for(
      @stepped_blocks_by_depth(depth - 1, deepest, shortest, step),
      kerf,
    )
    invariant every batch in batches {
      batch.length >= @stepped_block(depth - 1, deepest, shortest, step)
    }

    proof deeper_is_no_longer(self, depth, deepest, shortest, step)
    length = block_length(scaled(u64(depth), wells, deepest, step), deepest, shortest)
    if length == 0 { continue }

    timber += length + kerf
    if batches.last() is some(last) and last.length == length {
      batches[batches.size - 1].count += 1
    } else {
      batches.push(Batch { length, count: 1 })
    }
  }

  CuttingList { batches, timber }
}
