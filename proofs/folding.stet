// Why folding a row into a grid only reorders its wells.

import ../definitions { cells, is_gcd, is_rectangle }

// Euclid's algorithm takes a and b down to 1, and m divides q times each number on the way.
proof fn coprime_factors_cancel(a: Int, b: Int, q: Int, m: Int) {
  require a >= 0, b > 0, q >= 0, m > 0, is_gcd(1, a, b), a * q % m == 0, b * q % m == 0
  decreases b
  claim q % m == 0

  if a % b != 0 { coprime_factors_cancel(b, a % b, q, m) }
}

// No two wells go in the same place. This is half of the Chinese remainder theorem.
pub proof fn places_differ(rows: Int, columns: Int, low: Int, high: Int) {
  require rows > 0, columns > 0, is_gcd(1, rows, columns), 0 <= low < high < rows * columns
  claim low % rows != high % rows or low % columns != high % columns

  if low % rows == high % rows and low % columns == high % columns {
    spec turns = high / rows - low / rows

    // Columns would divide rows * turns, and so turns, which is too small for that.
    prove high - low == rows * turns and 0 < turns < columns
    coprime_factors_cancel(rows, columns, turns, columns)
  }
}

// Where each place on a map is, once its rows are joined.
proof fn cells_by_place(map: [List<u64>], rows: Int, columns: Int) {
  require is_rectangle(map, rows, columns)
  decreases map.size
  claim cells(map).size == rows * columns
  claim every r in 0..rows {
    every c in 0..columns { cells(map).get(r * columns + c) == map[r][c] }
  }

  if rows > 0 { cells_by_place(map[..rows - 1], rows - 1, columns) }
}

// If each item of a has its own place in b, and b has no others, then b is a in another order.
pub proof fn is_reordering(a: [u64], b: [u64], places: [Int]) {
  require a.size == b.size, places.size == a.size, places.all_distinct(place => place)
  require every i, place in places { 0 <= place < b.size and b[place] == a[i] }
  claim is_permutation(a, b)

  spec in_order = range_list(0, b.size)
  pigeonhole_in_range(places, place => place, 0, b.size)
  prove every n in places + in_order { places.count_of(n) == in_order.count_of(n) } by {
    prove in_order[n] == n
  }

  permutation_map(places, in_order, place => b.get(place) else 0)
  prove places.map(place => b.get(place) else 0) == a
  prove in_order.map(place => b.get(place) else 0) == b
}

// There are as many places as wells, and no two wells share one.
pub proof fn folding_reorders(wells: [u64], map: [List<u64>], rows: Int, columns: Int) {
  require rows > 0, columns > 0, is_gcd(1, rows, columns)
  require wells.size == rows * columns, is_rectangle(map, rows, columns)
  require every k, well in wells { map[k % rows][k % columns] == well }
  claim is_permutation(wells, cells(map))

  spec places = range_list(0, wells.size).map(k => k % rows * columns + k % columns)
  cells_by_place(map, rows, columns)
  prove every high in 0..wells.size {
    every low in 0..high { places[high] != places[low] }
  } by {
    places_differ(rows, columns, low, high)
  }

  is_reordering(wells, cells(map), places)
}
