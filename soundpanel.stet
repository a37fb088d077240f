// Designs a wall panel that scatters sound: a row of wells whose depths are the powers of a
// primitive root modulo a prime.
//
//     panel = Panel.near(6)  // Its prime is 7, and its root is 3.
//     panel.depths()  // [3, 2, 6, 4, 5, 1]
//
// The arithmetic is in the modules `modular` and `primes`, which are useful by themselves.

pub module

import ./modular { Modulus }
import ./primes

// A panel has one well for each nonzero residue of its prime.
pub type Panel { pub readonly prime: u64, pub readonly root: u64 }
  where 0 < root < prime and prime - 1 <= Size.max_items()

pub Panel is Equal

// A panel's depths are a List, and too_many means that no List could hold them.
pub type InvalidWellCount = too_few | too_many

InvalidWellCount is Shown {
  fn text(self) -> Text {
    match self {
      :too_few => "a panel needs at least one well"
      :too_many => "a panel can't have more wells than a list has room for, which is 2^48"
    }
  }
}

// Returns the panel whose number of wells is closest to this one, or the smaller of two that are
// equally close. It takes no memory until you ask for its depths.
pub fn Panel.near(wells: Int) -> Panel fails InvalidWellCount {
  claim succeeds == (wells >= 1 and primes.nearest_prime(u64(wells) + 1) - 1 <= Size.max_items())
  claim if succeeds { primes.is_prime(result.prime) }
  claim if succeeds {
    every other: u64 {
      if primes.is_prime(other) { primes.is_as_near(wells, result.prime - 1, other - 1) }
    }
  }

  if wells < 1 { fail :too_few }
  prime = primes.nearest_prime(u64(wells) + 1)
  if prime - 1 > Size.max_items() { fail :too_many }
  root = primes.primitive_root(prime) catch _ { panic("the nearest prime is prime") }
  Panel { prime, root }
}

pub fn Panel.well_count(self) -> Size {
  claim result == @prime - 1

  Size(@prime - 1)
}

// Returns the wells' depths before scaling: root, root^2, root^3 and so on, modulo the prime. Each
// number from 1 to prime - 1 is there exactly once. The list takes 8 bytes for each well.
pub fn Panel.depths(self) -> List<u64> {
  claim result.size == @prime - 1

  // Montgomery form needs an odd modulus.
  if @prime == 2 { return [1] }

  modulus = Modulus.new(@prime) catch _ { panic("a prime above 2 is odd") }
  root = modulus.residue(@root)
  var depths = List<u64>(), depth: u64 = 1
  depths.reserve(@well_count())
  for well in 1..=@well_count() {
    depth = root.value_times(depth)

    // Powers that first come back to 1 at the last well can't have repeated, or have been 0.
    if (depth == 1) != (well == @well_count()) { panic("the root isn't primitive") }
    depths.push(depth)
  }

  depths
}

// Returns how deep to cut each well, so that the deepest is `deepest` and the rest are in
// proportion. The unit is yours, such as millimeters or 32nds of an inch. Each depth is rounded to
// the nearest unit, with halves going up, so a coarse unit can make wells equal or 0.
pub fn Panel.cut_depths(self, deepest: u32) -> List<u32> {
  claim result.size == @well_count()
  claim every cut in result { cut <= deepest }
  claim every well, depth in @depths() {
    is_within_half(result[well], depth * deepest, @well_count())
  }

  @depths().map(depth => scaled(depth, @well_count(), deepest))
}

// Returns depth * deepest / wells, to the nearest whole number.
fn scaled(depth: u64, wells: Size, deepest: u32) -> u32 {
  require 0 < depth <= wells
  claim result <= deepest
  claim is_within_half(result, depth * deepest, wells)

  u32((2 * i128(depth) * deepest + wells) / (2 * wells))
}

// Whether n is no more than a half away from numerator / denominator.
pub spec fn is_within_half(n: Int, numerator: Int, denominator: Int) -> Bool {
  -denominator <= 2 * (n * denominator - numerator) <= denominator
}

const speed_of_sound = 343_000.0  // In millimeters a second, in air at 20 °C.

// Returns the frequency in hertz that the panel is tuned to when its deepest well is cut to this
// many millimeters. That's about the lowest that it scatters well. A depth of `prime` before
// scaling would be half a wavelength.
pub fn Panel.design_frequency(self, deepest_mm: F64) -> F64 {
  require deepest_mm > 0.0

  half_wavelength = deepest_mm * F64(@prime) / F64(@well_count())
  speed_of_sound / (2.0 * half_wavelength)
}
