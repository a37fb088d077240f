// Searches for the numbers of rows and columns that a row panel can be folded into.

import ./primes

// The most wells along an edge that can be asked for.
internal const max_edge = 10_000

internal data Shape { rows: Int, columns: Int }

fn Shape.wells(self) -> Int { @rows * @columns }

fn Shape.makes_a_grid(self) -> Bool {
  @rows.gcd(@columns) == 1 and primes.is_prime(u64(@wells() + 1))
}

fn Shape.distance_to(self, other: Shape) -> Int {
  (@rows - other.rows).abs() + (@columns - other.columns).abs()
}

// Of two shapes, the one with the lower rank is the better answer to a request for `wanted`.
fn Shape.rank_near(self, wanted: Shape) -> (Int, Int, Int) {
  (@distance_to(wanted), @wells(), @rows)
}

// Returns the grid's shape that's nearest to this one. A tie goes to fewer wells, and then rows.
internal fn nearest_shape(wanted: Shape) -> Shape {
  require 1 <= wanted.rows <= max_edge, 1 <= wanted.columns <= max_edge

  // One well makes a grid. The search goes outward until it's past the best that it has seen.
  var best = Shape { rows: 1, columns: 1 }, distance = 0
  while distance <= best.distance_to(wanted) {
    for rows in max(wanted.rows - distance, 1)..wanted.rows + distance + 1 {
      rest = distance - (rows - wanted.rows).abs()
      for columns in [wanted.columns - rest, wanted.columns + rest] {
        shape = Shape { rows, columns }
        if columns >= 1 and shape.rank_near(wanted) < best.rank_near(wanted) {
          if shape.makes_a_grid() { best = shape }
        }
      }
    }

    distance += 1
  }

  best
}

// Of two shapes that both fit, the one with the lower rank is the better use of the space.
fn Shape.rank_in_space(self) -> (Int, Int, Int) { (-@wells(), (@rows - @columns).abs(), @rows) }

// Returns the grid's shape with the most wells, among those with no more rows or columns than
// `room`. A tie goes to the squarer one, and then to fewer rows.
internal fn largest_shape(room: Shape) -> Shape {
  require 1 <= room.rows <= max_edge, 1 <= room.columns <= max_edge

  // Going from the largest down finds a good one early, and then most rows end at their first try.
  var best = Shape { rows: 1, columns: 1 }
  for rows in reverse 1..room.rows + 1 {
    for columns in reverse 1..room.columns + 1 {
      shape = Shape { rows, columns }
      if shape.wells() < best.wells() { break }
      if shape.rank_in_space() < best.rank_in_space() and shape.makes_a_grid() { best = shape }
    }
  }

  best
}
