// The mathematics that the package's claims are stated in. None of it is compiled, and it calls
// none of the package's code, so each definition can be as slow as it is plain.

pub module

// Whether this is the greatest common divisor of a and a number n above 0.
pub spec fn is_gcd(divisor: Int, a: Int, n: Int) -> Bool {
  divisor > 0 and a % divisor == 0 and n % divisor == 0 and every other in 1..=n {
    if a % other == 0 and n % other == 0 { other <= divisor }
  }
}

// Whether an odd n above 1 passes one round of the Miller-Rabin test.
pub spec fn is_strong_probable_prime(n: Int, base: Int) -> Bool {
  require n > 1

  passes_from(n, base, n - 1)
}

// Halves the exponent until it's odd. Either a power on the way is -1, or the last one is 1.
pub spec fn passes_from(n: Int, base: Int, exponent: Int) -> Bool {
  opaque

  require n > 1, exponent > 0
  decreases exponent

  if exponent % 2 == 1 { return base.power(exponent) % n == 1 }
  base.power(exponent / 2) % n == n - 1 or passes_from(n, base, exponent / 2)
}

// Whether an odd n above 1 passes a round for each of the first twelve primes.
pub spec fn passes_twelve_rounds(n: Int) -> Bool {
  require n > 1

  every base in [2, 3, 5, 7, 11, 13, 17, 19, 23, 29, 31, 37] { is_strong_probable_prime(n, base) }
}

// Whether n is above 1, and nothing between 1 and n divides it.
pub spec fn is_prime_number(n: Int) -> Bool {
  opaque

  claim if result { n > 1 }

  n > 1 and every divisor in 2..n { n % divisor != 0 }
}

pub spec fn has_no_factor_below(n: Int, limit: Int) -> Bool {
  every divisor in 2..limit { n % divisor != 0 }
}

// That no composite below 2^64 passes all twelve rounds. Sorenson and Webster (2017) showed it by a
// long search, which can't be repeated here. So each claim that needs it says so with an `if`.
pub spec fn twelve_rounds_suffice() -> Bool {
  opaque

  every n: u64 {
    if n > 37 and n % 2 == 1 and passes_twelve_rounds(n) { is_prime_number(n) }
  }
}

pub spec fn product_of(factors: [u64]) -> Int {
  claim result >= 0

  last = factors.last() else return 1
  product_of(factors[..factors.size - 1]) * last
}

// Whether the powers of the root first come back to 1 at the (p - 1)th.
pub spec fn is_primitive_root(root: Int, p: Int) -> Bool {
  opaque

  require p > 1

  root.power(p - 1) % p == 1 and every exponent in 1..p - 1 { root.power(exponent) % p != 1 }
}

// Whether each nonzero residue is in the list exactly once, and nothing else is.
pub spec fn has_each_residue_once(numbers: [u64], p: Int) -> Bool {
  (every n in numbers { 0 < n < p })
    and numbers.all_distinct(n => Int(n))
    and every residue in 1..p {
      any n in numbers { n == residue }
    }
}

// Whether a row panel can be folded into this many rows and columns.
pub spec fn is_grid(rows: Int, columns: Int) -> Bool {
  rows >= 1 and columns >= 1 and is_gcd(1, rows, columns) and is_prime_number(rows * columns + 1)
}

// The difference in rows plus the difference in columns. A shape is its rows and its columns.
pub spec fn shape_distance(a: (Int, Int), b: (Int, Int)) -> Int {
  max(a.0 - b.0, b.0 - a.0) + max(a.1 - b.1, b.1 - a.1)
}

// Whether shape a is at least as near to the wanted one as b is. In a tie it mustn't have more
// wells, or as many wells and more rows.
pub spec fn is_as_near_in_shape(wanted: (Int, Int), a: (Int, Int), b: (Int, Int)) -> Bool {
  (a_distance, b_distance) = (shape_distance(a, wanted), shape_distance(b, wanted))
  if a_distance != b_distance { return a_distance < b_distance }
  if a.0 * a.1 != b.0 * b.1 { return a.0 * a.1 < b.0 * b.1 }
  a.0 <= b.0
}

// Whether shape a has at least as many wells as b. In a tie it mustn't be less square, or as square
// with more rows.
pub spec fn is_as_large(a: (Int, Int), b: (Int, Int)) -> Bool {
  (a_excess, b_excess) = (max(a.0 - a.1, a.1 - a.0), max(b.0 - b.1, b.1 - b.0))
  if a.0 * a.1 != b.0 * b.1 { return a.0 * a.1 > b.0 * b.1 }
  if a_excess != b_excess { return a_excess < b_excess }
  a.0 <= b.0
}

// The length that a line of wells takes, with a fin between them and at each end.
pub spec fn span(wells: Int, side: Int, fin: Int) -> Int { wells * side + (wells + 1) * fin }

pub spec fn is_rectangle<T: Exact>(map: [List<T>], rows: Int, columns: Int) -> Bool {
  map.size == rows and every row in map { row.size == columns }
}

// All the numbers on a map, row by row.
pub spec fn cells(map: [List<u64>]) -> [u64] { map.flat_map(row => row) }
