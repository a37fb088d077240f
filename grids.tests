import ./tests/plain

type Edge = Int where 1 <= it <= 10_000

fn Grid.shape(self) -> (Int, Int) { (@rows, @columns) }

test "a grid has its row panel's prime, root and frequency" {
  small = Grid.near(3, 4)
  expect small.shape() == (3, 4) and small.prime() == 13 and small.root() == 2
  expect small.design_frequency(90.0).round() == 1759.0

  large = Grid.near(12, 12)
  expect large.shape() == (12, 13) and large.prime() == 157 and large.root() == 5
}

test "the closest grid is chosen, and in a tie the one with fewer wells, and then fewer rows" {
  expect Grid.near(1, 7).shape() == (1, 6)
  expect Grid.near(2, 2).shape() == (1, 2)
  expect Grid.near(10, 10).shape() == (7, 10)
  expect Grid.near(10_000, 10_000).shape() == (9999, 10_000)
}

// A separate search of all 100 million requests found these. None is further from a grid than the
// last one is.
test "the closest grid may have a side above 10,000, or be 14 away" {
  expect Grid.near(1, 10_000).shape() == (1, 10_006)
  expect Grid.near(10_000, 690).shape() == (10_007, 690)
  expect Grid.near(5309, 5314).shape() == (5298, 5311)
}

test "a shape outside 1 to 10,000 is refused" {
  expect Grid.near(0, 5) fails InvalidShape { rows: 0, columns: 5 }
  expect Grid.near(5, 10_001) fails InvalidShape { rows: 5, columns: 10_001 }

  bad = each(0, -1, 10_001, Int.min_value(), Int.max_value())
  expect Grid.near(bad, 5) fails InvalidShape { .. }
  expect Grid.near(5, bad) fails InvalidShape { .. }
}

fn expect_nearest(rows: Int, columns: Int) {
  grid = Grid.near(rows, columns)
  expect grid.shape() == plain.nearest_grid(rows, columns)
  expect grid.prime() == u64(grid.rows * grid.columns + 1)
}

test "every small shape gives the grid that a plain search finds" {
  for rows in 1..=20 {
    for columns in 1..=20 { expect_nearest(rows, columns) }
  }
}

test "larger shapes give the grid that a plain search finds" (rows: Edge, columns: Edge) {
  expect_nearest(rows, columns)
}

test "depths and cuts come row by row" {
  grid = Grid.near(3, 4)
  expect grid.depths() == [[2, 10, 11, 3], [6, 4, 7, 9], [5, 12, 8, 1]]
  expect grid.cut_depths(90) == [[15, 75, 83, 23], [45, 30, 53, 68], [38, 90, 60, 8]]
  expect Grid.near(4, 3).depths() == [[2, 6, 5], [10, 4, 12], [11, 7, 8], [3, 9, 1]]
  expect Grid.near(12, 12).depths()[0] == [5, 151, 70, 73, 38, 80, 61, 21, 69, 137, 24, 34, 22]
}

test "a grid of one row or one column is the row panel" {
  expect Grid.near(1, 1).depths() == [[1]]
  expect Grid.near(1, 6).depths() == [[3, 2, 6, 4, 5, 1]]
  expect Grid.near(6, 1).depths() == [[3], [2], [6], [4], [5], [1]]
}

type SmallEdge = Int where 1 <= it <= 60

test "a grid has each nonzero residue once, with each power in its place" (
  rows: SmallEdge,
  columns: SmallEdge,
  deepest: u32,
) {
  grid = Grid.near(rows, columns)
  (depths, cuts, wells) = (grid.depths(), grid.cut_depths(deepest), grid.rows * grid.columns)
  expect depths.size == grid.rows and depths.all(row => row.size == grid.columns)
  expect depths.flat_map(row => row).sorted() == List.filled_by(wells, i => u64(i) + 1)
  expect cuts == depths.map(row => row.map(depth => plain.cut(depth, u64(wells), deepest)))

  var power: u64 = 1
  for k in 0..wells {
    power = power * grid.root() % grid.prime()
    expect depths[k % grid.rows][k % grid.columns] == power
  }
}
