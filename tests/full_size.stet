// Runs the package on as much work as SPEC.md speaks of, and checks each answer another way.
import random
import ../grids { Batch, Grid }
import ../modular { Modulus }
import ../primes
import ../soundpanel { Panel, Step }

const top: u64 = 0xffff_ffff_ffff_ffff

data WrongAnswer { about: Text }

WrongAnswer is Shown {
  fn text(self) -> Text { "wrong answer for {@about}" }
}

data TooSlow { about: Text, time: Duration, limit: Duration }

TooSlow is Shown {
  fn text(self) -> Text { "{@about} should take under {@limit}, but took {@time}" }
}

// The work takes a second or two at most, so this leaves room for a slow or busy machine.
const time_limit = 20s

fn check_time<E>(about: Str, work: fn() fails E, limit: Duration = time_limit) fails E | TooSlow {
  start = Clock.monotonic()
  work()
  time = Clock.monotonic() - start
  if time > limit { fail TooSlow { about, time, limit } }
}

fn wide_product(a: u64, b: u64, modulus: u64) -> u64 { a.mul_high(b).div_wide(a *% b, modulus).1 }

fn check_products(n: u64, count: Int) {
  modulus = Modulus.new(n)
  var rng = random.new(n)
  for _ in 0..count {
    (a, b) = (rng.next() % n, rng.next() % n)
    if modulus.residue(a).times(modulus.residue(b)).value() != wide_product(a, b, n) {
      fail WrongAnswer { about: "{a} * {b} modulo {n}" }
    }
  }
}

fn check_list_products(n: u64, size: Size) {
  modulus = Modulus.new(n)
  var rng = random.new(n)
  (left, right) = (List.filled_by(size, _ => rng.next()), List.filled_by(size, _ => rng.next()))
  expected = List.filled_by(size, i => wide_product(left[i] % n, right[i] % n, n))
  if modulus.residues(left).times(modulus.residues(right)).values() != expected {
    fail WrongAnswer { about: "lists modulo {n}" }
  }
}

fn check_against_sieve(limit: Size) {
  var is_crossed_out = List.filled(limit, false)
  for n in 2..limit {
    if primes.is_prime(u64(n)) == is_crossed_out[n] { fail WrongAnswer { about: "is_prime({n})" } }
    if is_crossed_out[n] { continue }
    var multiple = n * n
    while multiple < limit {
      is_crossed_out[multiple] = true
      multiple += n
    }
  }
}

// The count and the sum were worked out separately, with GNU factor.
fn check_largest_primes() {
  var count = 0, sum_of_distances: u64 = 0
  for distance in u64(0)..4_500_000 {
    if primes.is_prime(top - distance) {
      count += 1
      sum_of_distances += distance
    }
  }

  if count != 101_379 or sum_of_distances != 228_503_951_706 {
    fail WrongAnswer { about: "the primes just below 2^64" }
  }
}

// A product p * (2 * p - 1) of two primes passes for up to a quarter of all bases, so these get
// past the first base far more often than other composites do.
fn check_pseudoprimes() {
  for start in [u64(2), 1 << 20, 3_000_000_000] {
    for p in start..start + 5_000_000 {
      if primes.is_prime(p) and primes.is_prime(2 * p - 1) and primes.is_prime(p * (2 * p - 1)) {
        fail WrongAnswer { about: "is_prime({p * (2 * p - 1)})" }
      }
    }
  }

  for n in [u64(3_474_749_660_383), 341_550_071_728_321, 3_825_123_056_546_413_051] {
    if primes.is_prime(n) { fail WrongAnswer { about: "is_prime({n})" } }
  }
}

// The smaller prime has each width in turn, and the product is close to 2^64.
fn check_factors() {
  var rng = random.new(1)
  for bits in 4..=31 {
    for _ in 0..(if bits <= 26 { 200 } else { 4 }) {
      p = primes.nearest_prime((rng.next() | (1 << 63)) >> (64 - bits))
      q = primes.nearest_prime(top / p - 2000)
      if primes.prime_factors(p * q) != [p, q] { fail WrongAnswer { about: "factors of {p * q}" } }
    }
  }

  largest: u64 = 4_294_967_291
  if primes.prime_factors(largest * largest) != [largest, largest] {
    fail WrongAnswer { about: "factors of the largest square of a prime" }
  }
}

const longest: u32 = 0xffff_ffff

// The multiple that's nearest to the longest length is 2^32, which is too deep.
const coarse_step = 1 << 16

// The cut for a depth, when the deepest cut is as long as it can be.
fn longest_cut(depth: u64, wells: u64, step: u64) -> u64 {
  min((2 * depth * longest + wells * step) / (2 * wells * step), longest / step) * step
}

fn check_panel(wells: Int) {
  panel = Panel.near(wells)
  depths = panel.depths()
  var power: u64 = 1
  for depth in depths {
    power = power * panel.root % panel.prime
    if depth != power {
      fail WrongAnswer { about: "the order of the depths near {wells} wells" }
    }
  }

  count = u64(depths.size)
  for deepest in [u32(200), 1 << 25, 0xffff_ffff] {
    if panel.cut_depths(deepest) != depths.map(n => u32((2 * n * deepest + count) / (2 * count))) {
      fail WrongAnswer { about: "the cuts to {deepest} near {wells} wells" }
    }
  }

  cuts = panel.cut_depths(longest, Step.new(coarse_step))
  if cuts != depths.map(n => u32(longest_cut(n, count, coarse_step))) {
    fail WrongAnswer { about: "the cuts in steps near {wells} wells" }
  }

  if depths.sorted() != List.filled_by(panel.well_count(), i => u64(i) + 1) {
    fail WrongAnswer { about: "the panel near {wells} wells" }
  }
}

// No shape is further from a grid than 5,309 by 5,314, which is 14 away.
fn check_choosing_grids() {
  for edge in [1, 2, 5309, 5314, 9973, 10_000] {
    for other in [1, 2, 5309, 5314, 9973, 10_000] {
      (near, fit) = (Grid.near(edge, other), Grid.fit(u32(other), u32(edge), 1, 0))
      if (near.rows - edge).abs() + (near.columns - other).abs() > 14
          or fit.grid.rows > edge
          or fit.grid.columns > other {
        fail WrongAnswer { about: "the grids for {edge} by {other}" }
      }
    }
  }
}

// The block for a depth, when the deepest cut and the shortest block are as long as they can be.
fn longest_block(depth: u64, wells: u64, step: u64) -> u64 {
  2 * u64(longest) - longest_cut(depth, wells, step)
}

fn check_blocks(grid: Grid, blocks: [List<u64>], step: u64) {
  wells = grid.rows * grid.columns
  var power: u64 = 1
  for k in 0..wells {
    power = power * grid.root() % grid.prime()
    if blocks[k % grid.rows][k % grid.columns] != longest_block(power, u64(wells), step) {
      fail WrongAnswer { about: "the block for well {k} in steps of {step}" }
    }
  }
}

// With so deep a cut, no two blocks are the same length, so the list is as long as it can be.
fn check_cutting_list(grid: Grid) {
  list = grid.cutting_list(longest, longest, longest)
  wells = grid.rows * grid.columns
  var timber: u64 = 0
  for i, batch in list.batches {
    if batch.count != 1 or batch.length != longest_block(u64(i) + 1, u64(wells), step: 1) {
      fail WrongAnswer { about: "line {i} of the cutting list" }
    }

    timber += batch.length + longest
  }

  if list.batches.size != wells or list.timber != timber {
    fail WrongAnswer { about: "the cutting list's totals" }
  }
}

// Counts the blocks on the map into a batch for each number of steps that a cut can be.
fn check_list_in_steps(grid: Grid, blocks: [List<u64>]) {
  var batches = List.filled((1 << 32) / coarse_step, Batch { length: 0, count: 0 })
  var timber: u64 = 0
  for row in blocks {
    for block in row {
      edit batch = batches[Int((2 * u64(longest) - block) / coarse_step)]
      batch = Batch { length: block, count: batch.count + 1 }
      timber += block + longest
    }
  }

  list = grid.cutting_list(longest, longest, longest, Step.new(coarse_step))
  if list.batches != batches or list.timber != timber {
    fail WrongAnswer { about: "the cutting list in steps" }
  }
}

fn main() {
  check_time("44 million products", () => {
    for n in [top, top - 58, top / 2 + 2, 0xffff_fffb] {
      check_products(n, 10_000_000)
      check_list_products(n, 1_000_003)
    }
  })

  check_against_sieve(10_000_000)
  check_time("finding 100,000 large primes", check_largest_primes)
  check_pseudoprimes()
  check_factors()
  for wells in 1..=2000 { check_panel(wells) }
  check_panel(5_000_000)
  check_panel(10_000_000)

  check_time("choosing 72 grids", check_choosing_grids, limit: 1s)
  largest = Grid.near(10_004, 10_007)
  check_time("the largest grid's blocks", () => {
    check_blocks(largest, largest.blocks(longest, longest), step: 1)
  })

  check_time("the largest grid's cutting list", () => check_cutting_list(largest))
  check_time("the largest grid's plans in steps", () => {
    blocks = largest.blocks(longest, longest, Step.new(coarse_step))
    check_blocks(largest, blocks, coarse_step)
    check_list_in_steps(largest, blocks)
  })
}
