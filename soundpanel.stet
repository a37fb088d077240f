// Designs a wall panel that scatters sound: a row of wells whose depths are the powers of a
// primitive root modulo a prime.
//
//     panel = Panel.near(6)  // Its prime is 7, and its root is 3.
//     panel.depths()  // [3, 2, 6, 4, 5, 1]
//
// The module `grids` folds a row into a grid. The arithmetic is in the modules `modular` and
// `primes`, which are useful by themselves.

pub module

import ./definitions {
  has_each_residue_once, is_prime_number, is_primitive_root, twelve_rounds_suffice,
}
import ./fractions { Fraction, max_denominator }
import ./modular { Modulus }
import ./primes
import ./proofs/orbits { first_power, power_modulo, powers_multiply }
import ./trial_division { missed_a_factor }

part rounding, scaling, steps, wells
part proofs/scaling, proofs/wells

// A panel has one well for each nonzero residue of its prime.
pub type Panel { pub readonly prime: u64, pub readonly root: u64 }
  where 0 < root < prime and prime - 1 <= Size.max_items()
  claim @prime == 2 or @prime % 2 == 1

pub Panel is Equal

// A panel's depths are a List, and too_many means that no List could hold them.
pub type InvalidWellCount = too_few | too_many

InvalidWellCount is Shown {
  fn text(self) -> Text {
    match self {
      :too_few => "a panel needs at least one well"
      :too_many => "a panel can't have more wells than a list has room for, which is 2^48"
    }
  }
}

// Returns the panel whose number of wells is closest to this one, or the smaller of two that are
// equally close. It takes no memory until you ask for its depths.
pub fn Panel.near(wells: Int) -> Panel fails InvalidWellCount {
  claim never panics except [primes.found_no_root, missed_a_factor]
  claim terminates
  claim succeeds == (wells >= 1 and primes.nearest_prime(u64(wells) + 1) - 1 <= Size.max_items())
  claim if succeeds { primes.is_prime(result.prime) }
  claim if succeeds {
    every other: u64 {
      if primes.is_prime(other) { primes.is_as_near(wells, result.prime - 1, other - 1) }
    }
  }

  claim if succeeds and twelve_rounds_suffice() { result.is_sound() }

  if wells < 1 { fail :too_few }
  prime = primes.nearest_prime(u64(wells) + 1)
  if prime - 1 > Size.max_items() { fail :too_many }
  root = primes.primitive_root(prime) catch _ { panic("the nearest prime is prime") }
  Panel { prime, root }
}

// Whether its prime really is one, and its root is primitive.
pub spec fn Panel.is_sound(self) -> Bool {
  is_prime_number(@prime) and is_primitive_root(@root, @prime)
}

// A well's depth before scaling. The first well is number 0.
pub spec fn Panel.depth(self, well: Int) -> u64 { u64(power_modulo(@root, well + 1, @prime)) }

pub fn Panel.well_count(self) -> Size {
  claim result == @prime - 1

  Size(@prime - 1)
}

// Returns the wells' depths before scaling: root, root^2, root^3 and so on, modulo the prime. Each
// number from 1 to prime - 1 is there exactly once. The list takes 8 bytes for each well.
pub simd fn Panel.depths(self) -> List<u64> {
  claim never panics except [root_is_not_primitive]
  claim terminates
  claim result.size == @prime - 1
  claim every well, depth in result { depth == Int(@root).power(well + 1) % @prime }
  claim has_each_residue_once(result, @prime)

  depths = if @suits_vectors() {
    @map_in_vectors(u64(0), depth => u64(depth))
  } else {
    @map_singly(depth => depth)
  }

  proof orbits.powers_are_the_residues(depths, @root, @prime)
  depths
}

// Returns how deep to cut each well, so that the deepest is `deepest` and the rest are in
// proportion. The unit is yours, such as millimeters or 32nds of an inch. Each depth is rounded to
// the nearest multiple of the step, with halves going up, so a coarse step can make wells equal or
// 0. If that multiple is deeper than `deepest`, the well gets the one before it.
pub simd fn Panel.cut_depths(self, deepest: u32, step: Step = unit_step) -> List<u32> {
  claim never panics except [root_is_not_primitive]
  claim terminates
  claim result.size == @well_count() and is_primitive_root(@root, @prime)
  claim every cut in result { cut <= deepest and cut % step.length == 0 }
  claim every well, cut in result {
    cut == stepped_cut(@depth(well), @well_count(), deepest, step)
  }

  wells = @well_count()
  if step.length > 1 or not @suits_vectors() {
    return @map_singly(depth => scaled(depth, wells, deepest, step))
  }

  scale = Scale.new(deepest, u32(wells))
  @map_in_vectors(u32(0), depth => scale.cut(depth))
}

const speed_of_sound = 343_000.0  // In millimeters a second, in air at 20 °C.

// Returns the frequency in hertz that the panel is tuned to when its deepest well is cut to this
// many millimeters. That's about the lowest that it scatters well. A depth of `prime` before
// scaling would be half a wavelength.
pub fn Panel.design_frequency(self, deepest_mm: F64) -> F64 {
  require deepest_mm > 0.0

  half_wavelength = deepest_mm * F64(@prime) / F64(@well_count())
  speed_of_sound / (2.0 * half_wavelength)
}
