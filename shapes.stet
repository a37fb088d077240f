// Searches for the numbers of rows and columns that a row panel can be folded into.

import ./definitions { is_as_large, is_as_near_in_shape, is_gcd, is_grid, shape_distance }
import ./primes

// The most wells along an edge that a search can be asked for, by a rough shape or by a space.
internal const max_search_edge = 10_000

// The longest side of any grid that a search gives, as the tests show. A shape that's exactly a
// grid needs no search, and can be asked for up to this.
internal const max_grid_edge = 10_007

// The proofs know only this looser bound, which is enough to show that no length overflows. One
// well makes a grid, so the nearest is less than 2 * max_search_edge from any request.
internal const proved_edge_bound = 3 * max_search_edge

internal data Shape { rows: Int, columns: Int }
  where 1 <= rows <= proved_edge_bound and 1 <= columns <= proved_edge_bound

fn Shape.wells(self) -> Int { @rows * @columns }

internal fn Shape.makes_a_grid(self) -> Bool {
  claim result == (is_gcd(1, @rows, @columns) and primes.is_prime(u64(@rows * @columns + 1)))
  claim if is_grid(@rows, @columns) { result }

  @rows.gcd(@columns) == 1 and primes.is_prime(u64(@wells() + 1))
}

fn Shape.distance_to(self, other: Shape) -> Int {
  (@rows - other.rows).abs() + (@columns - other.columns).abs()
}

// Of two shapes, the one with the lower rank is the better answer to a request for `wanted`.
fn Shape.rank_near(self, wanted: Shape) -> (Int, Int, Int) {
  (@distance_to(wanted), @wells(), @rows)
}

// Returns the grid's shape that's nearest to this one. A tie goes to fewer wells, and then rows.
internal fn nearest_shape(wanted: Shape) -> Shape {
  spec target = (wanted.rows, wanted.columns)
  require wanted.rows <= max_search_edge, wanted.columns <= max_search_edge
  claim never panics
  claim terminates
  claim result.makes_a_grid()
  claim every r: Int, c: Int {
    if is_grid(r, c) {
      is_as_near_in_shape(target, (result.rows, result.columns), (r, c))
    }
  }

  // One well makes a grid. The search goes outward until it's past the best that it has seen.
  var best = Shape { rows: 1, columns: 1 }, distance = 0
  while distance <= best.distance_to(wanted) {
    invariant distance >= 0 and best.makes_a_grid()
    invariant best.distance_to(wanted) <= wanted.rows + wanted.columns - 2
    invariant every r: Int, c: Int {
      if is_grid(r, c) and shape_distance((r, c), target) < distance {
        is_as_near_in_shape(target, (best.rows, best.columns), (r, c))
      }
    }

    decreases 2 * max_search_edge - distance

    for rows in max(wanted.rows - distance, 1)..wanted.rows + distance + 1 {
      invariant best.makes_a_grid()
      invariant best.distance_to(wanted) <= wanted.rows + wanted.columns - 2
      invariant every r: Int, c: Int {
        if is_grid(r, c) and shape_distance((r, c), target) < distance + Int(r < rows) {
          is_as_near_in_shape(target, (best.rows, best.columns), (r, c))
        }
      }

      rest = distance - (rows - wanted.rows).abs()
      best = nearer(best, Shape { rows, columns: wanted.columns + rest }, wanted)
      if rest < wanted.columns {
        best = nearer(best, Shape { rows, columns: wanted.columns - rest }, wanted)
      }
    }

    distance += 1
  }

  best
}

// Returns the candidate if it makes a grid and is the better answer, and otherwise the best so far.
fn nearer(best: Shape, candidate: Shape, wanted: Shape) -> Shape {
  is_better = candidate.rank_near(wanted) < best.rank_near(wanted) and candidate.makes_a_grid()
  if is_better { candidate } else { best }
}

// Of two shapes that both fit, the one with the lower rank is the better use of the space.
fn Shape.rank_in_space(self) -> (Int, Int, Int) { (-@wells(), (@rows - @columns).abs(), @rows) }

// Returns the grid's shape with the most wells, among those with no more rows or columns than
// `room`. A tie goes to the squarer one, and then to fewer rows.
internal fn largest_shape(room: Shape) -> Shape {
  claim never panics
  claim terminates
  claim result.makes_a_grid() and result.rows <= room.rows and result.columns <= room.columns
  claim every r in 1..=room.rows {
    every c in 1..=room.columns {
      if is_grid(r, c) { is_as_large((result.rows, result.columns), (r, c)) }
    }
  }

  // Going from the largest down finds a good one early, and then most rows end at their first try.
  var best = Shape { rows: 1, columns: 1 }
  for rows in reverse 1..room.rows + 1 {
    for columns in reverse 1..room.columns + 1 {
      invariant every r in rows..=room.rows {
        every c in 1..=room.columns {
          if is_grid(r, c) and (r > rows or c >= columns) {
            is_as_large((best.rows, best.columns), (r, c))
          }
        }
      }

      shape = Shape { rows, columns }
      if shape.wells() < best.wells() { break }
      if shape.rank_in_space() < best.rank_in_space() and shape.makes_a_grid() { best = shape }
    }
  }

  best
}
