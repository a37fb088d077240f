import random
import ./soundpanel { ZeroStep }
import ./tests/plain

type Edge = Int where 1 <= it <= 10_000

fn Grid.shape(self) -> (Int, Int) { (@rows, @columns) }

test "a grid has its row panel's prime, root and frequency" {
  small = Grid.near(3, 4)
  expect small.shape() == (3, 4) and small.prime() == 13 and small.root() == 2
  expect small.design_frequency(90.0).round() == 1759.0

  large = Grid.near(12, 12)
  expect large.shape() == (12, 13) and large.prime() == 157 and large.root() == 5
}

test "a grid with its rows and columns swapped is another grid, with the same row panel" {
  (wide, tall) = (Grid.near(3, 4), Grid.near(4, 3))
  expect wide != tall and wide.panel == tall.panel
}

test "the closest grid is chosen, and in a tie the one with fewer wells, and then fewer rows" {
  expect Grid.near(1, 7).shape() == (1, 6)
  expect Grid.near(2, 2).shape() == (1, 2)
  expect Grid.near(10, 10).shape() == (7, 10)
  expect Grid.near(10_000, 10_000).shape() == (9999, 10_000)
}

// A separate search of all 100 million requests found these. None is further from a grid than the
// last one is.
test "the closest grid may have a side above 10,000, or be 14 away" {
  expect Grid.near(1, 10_000).shape() == (1, 10_006)
  expect Grid.near(10_000, 690).shape() == (10_007, 690)
  expect Grid.near(5309, 5314).shape() == (5298, 5311)
}

test "a shape with a side up to 10,007 is accepted if it's a grid as it stands" {
  (wide, tall, largest) = (Grid.near(1, 10_006), Grid.near(10_007, 690), Grid.near(10_004, 10_007))
  expect wide == Grid.near(1, 10_000) and wide.prime() == 10_007 and wide.root() == 5
  expect tall == Grid.near(10_000, 690) and tall.prime() == 6_904_831 and tall.root() == 3
  expect largest.shape() == (10_004, 10_007)
  expect largest.prime() == 100_110_029 and largest.root() == 2
}

test "any other shape outside 1 to 10,000 is refused" {
  expect Grid.near(0, 5) fails InvalidShape { rows: 0, columns: 5 }
  expect Grid.near(5, 10_001) fails InvalidShape { rows: 5, columns: 10_001 }
  expect Grid.near(1, 10_007) fails InvalidShape { rows: 1, columns: 10_007 }
  expect plain.is_grid(1, 10_008)
  expect Grid.near(1, 10_008) fails InvalidShape { rows: 1, columns: 10_008 }
  expect Grid.near(10_008, 1) fails InvalidShape { rows: 10_008, columns: 1 }

  bad = each(0, -1, 10_001, Int.min_value(), Int.max_value())
  expect Grid.near(bad, 5) fails InvalidShape { .. }
  expect Grid.near(5, bad) fails InvalidShape { .. }
}

// Moving a request toward its grid keeps that grid the nearest. So each grid with a side above
// 10,000 that any request gives is also given by one of these.
test "the grid for every request at the limit can be had again by its shape" {
  for edge in 1..=10_000 {
    for grid in [Grid.near(edge, 10_000), Grid.near(10_000, edge)] {
      expect Grid.near(grid.rows, grid.columns) == grid
    }
  }
}

fn expect_nearest(rows: Int, columns: Int) {
  grid = Grid.near(rows, columns)
  expect grid.shape() == plain.nearest_grid(rows, columns)
  expect grid.prime() == u64(grid.rows * grid.columns + 1)
  expect Grid.near(grid.rows, grid.columns) == grid

  row = Panel.near(grid.rows * grid.columns)
  expect grid.root() == row.root and grid.design_frequency(90.5) == row.design_frequency(90.5)
}

test "every small shape gives the grid that a plain search finds" {
  for rows in 1..=20 {
    for columns in 1..=20 { expect_nearest(rows, columns) }
  }
}

test "larger shapes give the grid that a plain search finds" (rows: Edge, columns: Edge) {
  expect_nearest(rows, columns)
}

test "depths and cuts come row by row" {
  grid = Grid.near(3, 4)
  expect grid.depths() == [[2, 10, 11, 3], [6, 4, 7, 9], [5, 12, 8, 1]]
  expect grid.cut_depths(90) == [[15, 75, 83, 23], [45, 30, 53, 68], [38, 90, 60, 8]]
  expect Grid.near(4, 3).depths() == [[2, 6, 5], [10, 4, 12], [11, 7, 8], [3, 9, 1]]
  expect Grid.near(12, 12).depths()[0] == [5, 151, 70, 73, 38, 80, 61, 21, 69, 137, 24, 34, 22]
}

test "a grid of one row or one column is the row panel" {
  expect Grid.near(1, 1).depths() == [[1]]
  expect Grid.near(1, 6).depths() == [[3, 2, 6, 4, 5, 1]]
  expect Grid.near(6, 1).depths() == [[3], [2], [6], [4], [5], [1]]
}

type SmallEdge = Int where 1 <= it <= 60

test "a grid has each nonzero residue once, with each power in its place" (
  rows: SmallEdge,
  columns: SmallEdge,
  deepest: u32,
) {
  grid = Grid.near(rows, columns)
  (depths, cuts, wells) = (grid.depths(), grid.cut_depths(deepest), grid.rows * grid.columns)
  expect depths.size == grid.rows and depths.all(row => row.size == grid.columns)
  expect depths.flat_map(row => row).sorted() == List.filled_by(wells, i => u64(i) + 1)
  expect cuts == depths.map(row => row.map(depth => plain.cut(depth, u64(wells), deepest)))

  var power: u64 = 1
  for k in 0..wells {
    power = power * grid.root() % grid.prime()
    expect depths[k % grid.rows][k % grid.columns] == power
  }
}

// Returns the rows and columns, and then the finished width and height.
fn fitted(width: u32, height: u32, side: u32, fin: u32) -> (Int, Int, u32, u32) {
  fit = Grid.fit(width, height, side, fin)
  (fit.grid.rows, fit.grid.columns, fit.width, fit.height)
}

test "a space gets the grid with the most wells that fits" {
  expect fitted(627, 579, 45, 3) == (12, 13, 627, 579)
  expect fitted(626, 579, 45, 3) == (8, 11, 531, 387)
  expect fitted(10_000, 10_000, 1, 0) == (9999, 10_000, 10_000, 9999)
}

test "a tie for a space goes to the squarer grid, and then to fewer rows" {
  expect fitted(200, 40, 10, 0) == (4, 15, 150, 40)
  expect fitted(40, 200, 10, 0) == (15, 4, 40, 150)
  expect fitted(600, 600, 45, 0) == (12, 13, 585, 540)
}

test "the smallest space has one well" {
  expect fitted(51, 51, 45, 3) == (1, 1, 51, 51)
  grid = Grid.fit(51, 51, 45, 3).grid
  expect grid.prime() == 2 and grid.depths() == [[1]]
}

test "a space is refused for a side of 0, or else for no well, or else for too many" {
  expect Grid.fit(each(0, 600, 20_000), 600, 0, each(0, 1)) fails :zero_side
  expect Grid.fit(50, 600, 45, 3) fails :no_well_fits
  expect Grid.fit(600, 50, 45, 3) fails :no_well_fits
  expect Grid.fit(2, 600, 45, 3) fails :no_well_fits
  expect Grid.fit(10_001, 0, 1, 0) fails :no_well_fits
  expect Grid.fit(0, 10_001, 1, 0) fails :no_well_fits
  expect Grid.fit(10_001, 5, 1, 0) fails :too_many_fit
  expect Grid.fit(5, 10_001, 1, 0) fails :too_many_fit
}

test "a space is too large only once the 10,001st well and its fin fit" {
  expect Grid.fit(480_050, 51, 45, 3).grid.shape() == (1, 9972)
  expect Grid.fit(480_051, 51, 45, 3) fails :too_many_fit
}

const longest: u32 = 4_294_967_295

test "a space is measured exactly with the longest lengths" {
  expect fitted(longest, longest, longest, 0) == (1, 1, longest, longest)
  expect fitted(longest, longest, 1, longest / 2) == (1, 1, longest, longest)
  expect Grid.fit(longest, longest, longest, each(1, longest)) fails :no_well_fits
}

fn expect_largest(width: u32, height: u32, side: u32, fin: u32) {
  (rows, columns) = plain.largest_grid(width, height, side, fin) else {
    expect Grid.fit(width, height, side, fin) fails :no_well_fits
    return
  }

  finished = (u32(plain.span(columns, side, fin)), u32(plain.span(rows, side, fin)))
  expect fitted(width, height, side, fin) == (rows, columns, finished.0, finished.1)
}

test "every small space gives the grid that a plain search finds" {
  for width in u32(0)..=30 {
    for height in u32(0)..=30 {
      expect_largest(width, height, 1, 0)
      expect_largest(width, height, 2, 3)
    }
  }
}

// The side is long enough that the plain search has at most 100 wells along an edge.
test "spaces of any length give the grid that a plain search finds" (seed: u64) {
  var rng = random.new(seed)
  limit = 1 << (1 + rng.below(32))
  (width, height) = (u32(rng.below(limit)), u32(rng.below(limit)))
  (side, fin) = (1 + limit / 100 + rng.below(1 + limit / 20), rng.below(1 + limit / 50))
  expect_largest(width, height, u32(side), u32(fin))
}

fn CuttingList.pairs(self) -> List<(u64, Int)> {
  @batches.map(batch => (batch.length, batch.count))
}

test "the deepest well has the shortest block, and each block takes a kerf" {
  grid = Grid.near(3, 4)
  expect grid.blocks(90, 10) == [[85, 25, 17, 77], [55, 70, 47, 32], [62, 10, 40, 92]]

  list = grid.cutting_list(90, 10, 3)
  expect list.batches.map(batch => batch.length) == [92, 85, 77, 70, 62, 55, 47, 40, 32, 25, 17, 10]
  expect list.batches.all(batch => batch.count == 1) and list.timber == 648
}

test "equal blocks are listed together, and those of length 0 are left off" {
  grid = Grid.near(3, 4)
  expect grid.blocks(4, 0) == [[3, 1, 0, 3], [2, 3, 2, 1], [2, 0, 1, 4]]

  list = grid.cutting_list(4, 0, 1)
  expect list.pairs() == [(4, 1), (3, 3), (2, 3), (1, 3)] and list.timber == 32
}

test "a flat grid has blocks of one length, or none to saw" {
  grid = Grid.near(3, 4)
  expect grid.cutting_list(0, 10, 3).pairs() == [(10, 12)]
  expect grid.cutting_list(0, 0, 3) == CuttingList { batches: [], timber: 0 }
}

test "blocks and timber are exact beyond the longest length that can be given" {
  grid = Grid.near(1, 2)
  expect grid.blocks(longest, longest) == [[4_294_967_295, 6_442_450_942]]
  expect grid.cutting_list(longest, longest, longest).timber == 19_327_352_827
}

fn expect_list_matches_map(
  grid: Grid,
  deepest: u32,
  shortest: u32,
  kerf: u32,
  step: Step = unit_step,
) {
  blocks = grid.blocks(deepest, shortest, step)
  cuts = grid.cut_depths(deepest, step)
  expect blocks == cuts.map(row => row.map(cut => u64(shortest) + deepest - cut))

  sawn = blocks.flat_map(row => row).filter(length => length > 0).sorted().reversed()
  list = grid.cutting_list(deepest, shortest, kerf, step)
  expect list.pairs() == sawn.chunks_by(length => length).map(run => (run[0], run.size))
  expect list.timber == sawn.sum(length => length + kerf)
}

test "the cutting list has exactly the blocks on the map" (
  rows: SmallEdge,
  columns: SmallEdge,
  deepest: u32,
  shortest: u32,
  kerf: u32,
) {
  grid = Grid.near(rows, columns)
  expect_list_matches_map(grid, deepest, shortest, kerf)

  // A coarse unit gives many equal blocks, and several of length 0.
  expect_list_matches_map(grid, deepest % 50, 0, kerf)
}

test "a grid's cuts, blocks and list follow the step, which the shortest block and kerf needn't" {
  (grid, step) = (Grid.near(3, 4), Step.new(10))
  expect grid.cut_depths(90, step) == [[20, 80, 80, 20], [50, 30, 50, 70], [40, 90, 60, 10]]
  expect grid.blocks(90, 12, step) == [[82, 22, 22, 82], [52, 72, 52, 32], [62, 12, 42, 92]]

  list = grid.cutting_list(90, 12, 3, step)
  expect list.batches.map(batch => batch.length) == [92, 82, 72, 62, 52, 42, 32, 22, 12]
  expect list.batches.map(batch => batch.count) == [1, 2, 1, 1, 2, 1, 1, 2, 1]
  expect list.timber == 660
}

test "a grid can't be given a step of 0" {
  expect timber_in_steps(10) == 660
  expect timber_in_steps(0) fails ZeroStep {}
}

fn timber_in_steps(step: u32) -> u64 {
  Grid.near(3, 4).cutting_list(90, 12, 3, Step.new(step)).timber
}

test "blocks that a step brings to length 0 are left off the list" {
  (grid, step) = (Grid.near(3, 4), Step.new(30))
  expect grid.blocks(90, 0, step) == [[60, 0, 0, 60], [30, 60, 30, 30], [60, 0, 30, 90]]

  list = grid.cutting_list(90, 0, 2, step)
  expect list.pairs() == [(90, 1), (60, 4), (30, 4)] and list.timber == 468
}

test "blocks and timber in steps are exact with the longest lengths" {
  (grid, step) = (Grid.near(1, 2), Step.new(1_431_655_765))
  expect grid.blocks(longest, longest, step) == [[4_294_967_295, 5_726_623_060]]
  expect grid.cutting_list(longest, longest, longest, step).timber == 18_611_524_945
}

// A cut of 100 for the deepest well would need a block of -10.
test "no block is too short when the deepest cut isn't a multiple of the step" {
  (grid, step) = (Grid.near(3, 4), Step.new(20))
  expect grid.cut_depths(90, step) == [[20, 80, 80, 20], [40, 40, 60, 60], [40, 80, 60, 0]]
  expect grid.blocks(90, 0, step) == [[70, 10, 10, 70], [50, 50, 30, 30], [50, 10, 30, 90]]
  expect grid.cutting_list(90, 0, 1, step).pairs() == [(90, 1), (70, 2), (50, 3), (30, 3), (10, 3)]
  expect grid.cutting_list(90, 5, 1, Step.new(longest)).pairs() == [(95, 12)]
}

test "a grid's cuts in any step agree with the plain version, and its list with its map" (
  rows: SmallEdge,
  columns: SmallEdge,
  deepest: u32,
  shortest: u32,
  kerf: u32,
  seed: u64,
) {
  (grid, step) = (Grid.near(rows, columns), Step.new(plain.any_step(seed)))
  wells = u64(grid.rows * grid.columns)
  expect grid.cut_depths(deepest, step) == grid.depths().map(row => {
    row.map(depth => plain.stepped_cut(depth, wells, deepest, step.length))
  })

  expect_list_matches_map(grid, deepest, shortest, kerf, step)
  expect_list_matches_map(grid, deepest % 50, 0, kerf, Step.new(1 + step.length % 12))
}
