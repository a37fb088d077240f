// Designs a wall panel that scatters sound: a row of wells whose depths are the powers of a
// primitive root modulo a prime.
//
//     panel = Panel.near(6)  // Its prime is 7, and its root is 3.
//     panel.depths()  // [3, 2, 6, 4, 5, 1]
//
// The arithmetic is in the modules `modular` and `primes`, which are useful by themselves.

pub module

import ./fractions { Fraction, max_denominator }
import ./modular { Modulus }
import ./primes

// A panel has one well for each nonzero residue of its prime.
pub type Panel { pub readonly prime: u64, pub readonly root: u64 }
  where 0 < root < prime and prime - 1 <= Size.max_items()

pub Panel is Equal

// A panel's depths are a List, and too_many means that no List could hold them.
pub type InvalidWellCount = too_few | too_many

InvalidWellCount is Shown {
  fn text(self) -> Text {
    match self {
      :too_few => "a panel needs at least one well"
      :too_many => "a panel can't have more wells than a list has room for, which is 2^48"
    }
  }
}

// Returns the panel whose number of wells is closest to this one, or the smaller of two that are
// equally close. It takes no memory until you ask for its depths.
pub fn Panel.near(wells: Int) -> Panel fails InvalidWellCount {
  claim succeeds == (wells >= 1 and primes.nearest_prime(u64(wells) + 1) - 1 <= Size.max_items())
  claim if succeeds { primes.is_prime(result.prime) }
  claim if succeeds {
    every other: u64 {
      if primes.is_prime(other) { primes.is_as_near(wells, result.prime - 1, other - 1) }
    }
  }

  if wells < 1 { fail :too_few }
  prime = primes.nearest_prime(u64(wells) + 1)
  if prime - 1 > Size.max_items() { fail :too_many }
  root = primes.primitive_root(prime) catch _ { panic("the nearest prime is prime") }
  Panel { prime, root }
}

pub fn Panel.well_count(self) -> Size {
  claim result == @prime - 1

  Size(@prime - 1)
}

// Returns the wells' depths before scaling: root, root^2, root^3 and so on, modulo the prime. Each
// number from 1 to prime - 1 is there exactly once. The list takes 8 bytes for each well.
pub simd fn Panel.depths(self) -> List<u64> {
  claim result.size == @prime - 1

  if not @suits_rows() { return @map_singly(depth => depth) }
  @map_in_rows(u64(0), depth => u64(depth))
}

// Rows need an even number of wells, and hold 32-bit numbers.
inline fn Panel.suits_rows(self) -> Bool { 2 < @prime <= max_denominator }

// Returns what `convert` makes of each well's depth, for a panel of any size.
inline fn Panel.map_singly<T: Plain>(self, convert: fn(u64) -> T) -> List<T> {
  claim result.size == @prime - 1

  if @prime == 2 { return [convert(1)] }

  modulus = Modulus.new(@prime) catch _ { panic("a prime above 2 is odd") }
  root = modulus.residue(@root)
  var wells = List<T>(), power = root
  wells.reserve(@well_count())
  for well in 1..@prime {
    if (power.value() == 1) != (well == @prime - 1) { panic("the root isn't primitive") }
    wells.push(convert(power.value()))
    power = power.times(root)
  }

  wells
}

// This many powers are worked out side by side, each from the one a whole row before it.
const row_size = 32

// Does what map_singly does, in vectors.
inline fn Panel.map_in_rows<T: Plain>(self, blank: T, convert: fn(u32) -> T) -> List<T> {
  claim result.size == @prime - 1

  // Halfway along, a primitive root's power is -1. So the second half is the first, negated.
  (prime, half) = (u32(@prime), @well_count() / 2)
  var wells = List.filled(@well_count(), blank)
  var row = first_powers(u32(@root), prime, half), ones = [u32(0); row_size], at = 0
  step = Fraction.new(row[row_size - 1], prime)
  while at + row_size < half {
    for k in 0..row_size { wells[at + k] = convert(row[k]) }
    for k in 0..row_size { wells[half + at + k] = convert(prime -% row[k]) }
    for k in 0..row_size {
      ones[k] = if row[k] == 1 { 1 } else { ones[k] }
      row[k] = step.remainder(row[k])
    }

    at += row_size
  }

  last_row = row
  var has_one = ones.any(flag => flag != 0)
  for k in 0..half - at {
    (wells[at + k], wells[half + at + k]) = (convert(last_row[k]), convert(prime -% last_row[k]))
    has_one |= last_row[k] == 1
  }

  // If powers reach -1 halfway, their period divides the number of wells. If they haven't been 1
  // by then, it's no smaller, so they can't have repeated, or have been 0.
  if has_one or last_row[half - at - 1] != prime - 1 { panic("the root isn't primitive") }
  wells
}

// Returns root, root^2 and so on, modulo the prime, until the row is full or has `count` of them.
inline fn first_powers(root: u32, prime: u32, count: Size) -> [u32; row_size] {
  var row = [root; row_size]
  for k in 1..min(count, row_size) { row[k] = u32(u64(row[k / 2]) * row[(k - 1) / 2] % prime) }
  row
}

// Returns how deep to cut each well, so that the deepest is `deepest` and the rest are in
// proportion. The unit is yours, such as millimeters or 32nds of an inch. Each depth is rounded to
// the nearest unit, with halves going up, so a coarse unit can make wells equal or 0.
pub simd fn Panel.cut_depths(self, deepest: u32) -> List<u32> {
  claim result.size == @well_count()
  tested claim every cut in result { cut <= deepest }
  tested claim every well, depth in @depths() {
    is_within_half(result[well], depth * deepest, @well_count())
  }

  wells = @well_count()
  if not @suits_rows() { return @map_singly(depth => scaled(depth, wells, deepest)) }

  scale = Scale.new(deepest, u32(wells))
  @map_in_rows(u32(0), depth => scale.cut(depth))
}

// The deepest cut over the number of wells, as a whole number and a fraction.
type Scale { whole: u32, fraction: Fraction }

inline fn Scale.new(deepest: u32, wells: u32) -> Scale {
  require 0 < wells <= max_denominator

  Scale { whole: deepest / wells, fraction: Fraction.new(deepest % wells, wells) }
}

// Does what `scaled` does, in a way that suits vectors.
inline fn Scale.cut(self, depth: u32) -> u32 { depth *% @whole +% @fraction.nearest(depth) }

// Returns depth * deepest / wells, to the nearest whole number.
fn scaled(depth: u64, wells: Size, deepest: u32) -> u32 {
  require 0 < depth <= wells
  claim result <= deepest
  claim is_within_half(result, depth * deepest, wells)

  u32((2 * i128(depth) * deepest + wells) / (2 * wells))
}

// Whether n is no more than a half away from numerator / denominator.
pub spec fn is_within_half(n: Int, numerator: Int, denominator: Int) -> Bool {
  -denominator <= 2 * (n * denominator - numerator) <= denominator
}

const speed_of_sound = 343_000.0  // In millimeters a second, in air at 20 °C.

// Returns the frequency in hertz that the panel is tuned to when its deepest well is cut to this
// many millimeters. That's about the lowest that it scatters well. A depth of `prime` before
// scaling would be half a wavelength.
pub fn Panel.design_frequency(self, deepest_mm: F64) -> F64 {
  require deepest_mm > 0.0

  half_wavelength = deepest_mm * F64(@prime) / F64(@well_count())
  speed_of_sound / (2.0 * half_wavelength)
}
