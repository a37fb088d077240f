// Designs a wall panel that scatters sound: a row of wells whose depths are the powers of a
// primitive root modulo a prime.
//
//     panel = Panel.near(6)  // Its prime is 7, and its root is 3.
//     panel.depths()  // [3, 2, 6, 4, 5, 1]
//
// The module `grids` folds a row into a grid. The arithmetic is in the modules `modular` and
// `primes`, which are useful by themselves.

pub module

import ./definitions {
  has_each_residue_once, is_prime_number, is_primitive_root, twelve_rounds_suffice,
}
import ./fractions { Fraction, max_denominator }
import ./modular { Modulus }
import ./primes
import ./proofs/orbits { first_power, power_modulo, powers_multiply }
import ./trial_division { missed_a_factor }

part wells
part proofs/wells

// A panel has one well for each nonzero residue of its prime.
pub type Panel { pub readonly prime: u64, pub readonly root: u64 }
  where 0 < root < prime and prime - 1 <= Size.max_items()
  claim @prime == 2 or @prime % 2 == 1

pub Panel is Equal

// A panel's depths are a List, and too_many means that no List could hold them.
pub type InvalidWellCount = too_few | too_many

InvalidWellCount is Shown {
  fn text(self) -> Text {
    match self {
      :too_few => "a panel needs at least one well"
      :too_many => "a panel can't have more wells than a list has room for, which is 2^48"
    }
  }
}

// Returns the panel whose number of wells is closest to this one, or the smaller of two that are
// equally close. It takes no memory until you ask for its depths.
pub fn Panel.near(wells: Int) -> Panel fails InvalidWellCount {
  claim never panics except [primes.found_no_root, missed_a_factor]
  claim terminates
  claim succeeds == (wells >= 1 and primes.nearest_prime(u64(wells) + 1) - 1 <= Size.max_items())
  claim if succeeds { primes.is_prime(result.prime) }
  claim if succeeds {
    every other: u64 {
      if primes.is_prime(other) { primes.is_as_near(wells, result.prime - 1, other - 1) }
    }
  }

  claim if succeeds and twelve_rounds_suffice() { result.is_sound() }

  if wells < 1 { fail :too_few }
  prime = primes.nearest_prime(u64(wells) + 1)
  if prime - 1 > Size.max_items() { fail :too_many }
  root = primes.primitive_root(prime) catch _ { panic("the nearest prime is prime") }
  Panel { prime, root }
}

// Whether its prime really is one, and its root is primitive.
pub spec fn Panel.is_sound(self) -> Bool {
  is_prime_number(@prime) and is_primitive_root(@root, @prime)
}

// A well's depth before scaling. The first well is number 0.
pub spec fn Panel.depth(self, well: Int) -> u64 { u64(power_modulo(@root, well + 1, @prime)) }

pub fn Panel.well_count(self) -> Size {
  claim result == @prime - 1

  Size(@prime - 1)
}

// Returns the wells' depths before scaling: root, root^2, root^3 and so on, modulo the prime. Each
// number from 1 to prime - 1 is there exactly once. The list takes 8 bytes for each well.
pub simd fn Panel.depths(self) -> List<u64> {
  claim never panics except [root_is_not_primitive]
  claim terminates
  claim result.size == @prime - 1
  claim every well, depth in result { depth == Int(@root).power(well + 1) % @prime }
  claim has_each_residue_once(result, @prime)

  depths = if @suits_vectors() {
    @map_in_vectors(u64(0), depth => u64(depth))
  } else {
    @map_singly(depth => depth)
  }

  proof orbits.powers_are_the_residues(depths, @root, @prime)
  depths
}

// A length that every cut is a multiple of, in the same unit as the cuts.
pub type Step { pub readonly length: u32 } where length > 0

pub Step is Equal

// This is the step wherever none is given.
pub const unit_step: Step = Step { length: 1 }

pub data ZeroStep {}

ZeroStep is Shown {
  fn text(self) -> Text {
    "a step can't be 0, since every cut has to be a multiple of it"
  }
}

pub fn Step.new(length: u32) -> Step fails ZeroStep {
  claim never panics
  claim succeeds == (length > 0)
  claim if succeeds { result.length == length }

  if length == 0 { fail ZeroStep {} }
  Step { length }
}

// Returns how deep to cut each well, so that the deepest is `deepest` and the rest are in
// proportion. The unit is yours, such as millimeters or 32nds of an inch. Each depth is rounded to
// the nearest multiple of the step, with halves going up, so a coarse step can make wells equal or
// 0. If that multiple is deeper than `deepest`, the well gets the one before it.
pub simd fn Panel.cut_depths(self, deepest: u32, step: Step = unit_step) -> List<u32> {
  claim never panics except [root_is_not_primitive]
  claim terminates
  claim result.size == @well_count() and is_primitive_root(@root, @prime)
  claim every cut in result { cut <= deepest and cut % step.length == 0 }
  claim every well, cut in result {
    cut == stepped_cut(@depth(well), @well_count(), deepest, step)
  }

  claim if step.length == 1 {
    every well, cut in result { is_within_half(cut, @depth(well) * deepest, @well_count()) }
  }

  claim if step.length == 1 {
    every well, cut in result { cut == nearest(@depth(well) * deepest, @well_count()) }
  }

  wells = @well_count()
  if step.length > 1 or not @suits_vectors() {
    return @map_singly(depth => scaled(depth, wells, deepest, step))
  }

  scale = Scale.new(deepest, u32(wells))
  @map_in_vectors(u32(0), depth => scale.cut(depth))
}

// The deepest cut over the number of wells, as a whole number and a fraction.
type Scale { whole: u32, fraction: Fraction }

spec fn Scale.deepest(self) -> Int { @whole * @fraction.denominator + @fraction.numerator }

inline fn Scale.new(deepest: u32, wells: u32) -> Scale {
  require 0 < wells <= max_denominator
  claim result.fraction.denominator == wells and result.deepest() == deepest

  Scale { whole: deepest / wells, fraction: Fraction.new(deepest % wells, wells) }
}

// Does what `scaled` does for a step of 1, in a way that suits vectors.
inline fn Scale.cut(self, depth: u32) -> u32 {
  spec wells = @fraction.denominator
  claim if depth <= wells and @deepest() <= u32.max_value() {
    result == nearest(depth * @deepest(), wells)
  }

  proof if depth <= wells {
    whole_part_is_exact(depth, wells, @whole, @fraction.numerator)
    nearest_is_within_half(depth, wells, @deepest())
  }

  depth *% @whole +% @fraction.nearest(depth)
}

// Returns depth * deepest / wells, to the nearest multiple of the step that isn't above `deepest`.
internal inline fn scaled(depth: u64, wells: Size, deepest: u32, step: Step = unit_step) -> u32 {
  require depth <= wells, wells > 0
  claim result <= deepest and result % step.length == 0
  claim result == stepped_cut(depth, wells, deepest, step)
  claim if step.length == 1 { is_within_half(result, depth * deepest, wells) }
  claim if step.length == 1 { result == nearest(depth * deepest, wells) }

  // This is only for speed. It takes a third off a cutting list that has no step.
  if step.length == 1 {
    return u32((2 * i128(depth) * deepest + wells) / (2 * wells))
  }

  divisor = i128(wells) * step.length
  cut = (2 * i128(depth) * deepest + divisor) / (2 * divisor) * step.length
  u32(if cut > deepest { cut - step.length } else { cut })
}

// The cut for a well of this depth before scaling. It's the nearest number of steps, or else as
// many as there's room for.
pub spec fn stepped_cut(depth: Int, wells: Int, deepest: u32, step: Step) -> Int {
  require wells > 0

  min(nearest(depth * deepest, wells * step.length), deepest / step.length) * step.length
}

// What `stepped_cut` means to a carpenter. Distances are multiplied by `wells`, to keep them whole.
pub proof fn stepped_cut_is_the_best_allowed(
  depth: Int,
  wells: Int,
  deepest: u32,
  step: Step,
  steps: Int,
) {
  require 0 <= depth <= wells, wells > 0

  spec (cut, other) = (stepped_cut(depth, wells, deepest, step), steps * step.length)
  spec (miss, others_miss) =
    ((cut * wells - depth * deepest).abs(), (other * wells - depth * deepest).abs())

  claim 0 <= cut <= deepest and cut % step.length == 0

  // No other multiple that's allowed is nearer, or as near and deeper.
  claim if other <= deepest { miss < others_miss or (miss == others_miss and cut >= other) }

  // It's within half a step unless the next multiple is too deep, and always within a whole one.
  claim 2 * miss <= step.length * wells
    or (cut + step.length > deepest and deepest % step.length != 0)
  claim miss < step.length * wells
}

// The whole number that's nearest to numerator / denominator, with halves going up.
pub spec fn nearest(numerator: Int, denominator: Int) -> Int {
  require denominator > 0

  (2 * numerator + denominator) / (2 * denominator)
}

// Whether n is no more than a half away from numerator / denominator.
pub spec fn is_within_half(n: Int, numerator: Int, denominator: Int) -> Bool {
  -denominator <= 2 * (n * denominator - numerator) <= denominator
}

const speed_of_sound = 343_000.0  // In millimeters a second, in air at 20 °C.

// Returns the frequency in hertz that the panel is tuned to when its deepest well is cut to this
// many millimeters. That's about the lowest that it scatters well. A depth of `prime` before
// scaling would be half a wavelength.
pub fn Panel.design_frequency(self, deepest_mm: F64) -> F64 {
  require deepest_mm > 0.0

  half_wavelength = deepest_mm * F64(@prime) / F64(@well_count())
  speed_of_sound / (2.0 * half_wavelength)
}
