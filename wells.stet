// Works out the depths of a panel's wells, one at a time or in vectors, and checks its root on the
// way. The lemmas are in proofs/wells.stet.

part of soundpanel

// The checks that lead here are proved to pass for every sound panel.
internal fn root_is_not_primitive(_panel: Panel) -> never {
  proved require not _panel.is_sound()

  panic("the root isn't primitive")
}

// Vectors need an even number of wells, and hold 32-bit numbers.
inline fn Panel.suits_vectors(self) -> Bool { 2 < @prime <= max_denominator }

// Returns what `convert` makes of each well's depth, for a panel of any size.
inline fn Panel.map_singly<T: Plain>(self, convert: fn(u64) -> T) -> List<T> {
  claim result.size == @prime - 1 and is_primitive_root(@root, @prime)
  claim every well in 0..result.size { identical(result[well], convert(@depth(well))) }

  proof first_power(@root, @prime)
  if @prime == 2 { return [convert(1)] }

  modulus = Modulus.new(@prime) catch _ { panic("a prime above 2 is odd") }
  root = modulus.residue(@root)
  var wells = List<T>(), power = root
  wells.reserve(@well_count())
  for well in 0..@well_count() {
    invariant power.modulus == modulus and power.value() == @depth(well) and wells.size == well
    invariant every done in 0..well { identical(wells[done], convert(@depth(done))) }
    invariant every exponent in 1..=well {
      (Int(@root).power(exponent) % @prime == 1) == (exponent == @prime - 1)
    }

    // The powers come back to 1 at the last well, and no sooner.
    depth = power.value()
    if (depth == 1) != (well == @well_count() - 1) { root_is_not_primitive(self) }

    wells.push(convert(depth))
    proof powers_multiply(@root, well + 1, 1, @prime)
    power = power.times(root)
  }

  wells
}

// This many powers are worked out side by side, each from the one a whole vector before it.
const lanes = 32

type DepthVector = [u32; lanes]

// Does what map_singly does, in vectors.
inline fn Panel.map_in_vectors<T: Plain>(self, blank: T, convert: fn(u32) -> T) -> List<T> {
  require @suits_vectors()
  claim result.size == @prime - 1 and is_primitive_root(@root, @prime)
  claim every well in 0..result.size { identical(result[well], convert(u32(@depth(well)))) }

  // Halfway along, a primitive root's power is -1. So the second half is the first, negated.
  (prime, half) = (u32(@prime), @well_count() / 2)
  var wells = List.filled(@well_count(), blank)
  var vector = @first_powers(half), ones = [u32(0); lanes], at = 0
  stride = Fraction.new(vector[lanes - 1], prime)
  while at + lanes < half {
    invariant 0 <= at < half and wells.size == 2 * half
    invariant every k in 0..min(half, lanes) { vector[k] == @depth(at + k) }

    // Both halves are filled in side by side.
    invariant every well in 0..at {
      identical(wells[well], convert(u32(@depth(well))))
        and identical(wells[half + well], convert(prime -% u32(@depth(well))))
    }

    invariant is_clear(ones) == @has_no_one(at)

    for k in 0..lanes { wells[at + k] = convert(vector[k]) }
    for k in 0..lanes { wells[half + at + k] = convert(prime -% vector[k]) }
    ones = flag_ones(ones, vector)
    vector = @next_vector(vector, stride, proof_only(at))
    at += lanes
  }

  last_vector = vector
  var has_one = ones.any(flag => flag != 0)
  for k in 0..half - at {
    invariant has_one == not @has_no_one(at + k) and wells.size == 2 * half
    invariant every well in 0..at + k {
      identical(wells[well], convert(u32(@depth(well))))
        and identical(wells[half + well], convert(prime -% u32(@depth(well))))
    }

    (wells[at + k], wells[half + at + k]) =
      (convert(last_vector[k]), convert(prime -% last_vector[k]))
    has_one |= last_vector[k] == 1
  }

  // If powers reach -1 halfway, their period divides the number of wells. If they haven't been 1
  // by then, it's no smaller, so they can't have repeated, or have been 0.
  proof half_decides(self)
  if has_one or last_vector[half - at - 1] != prime - 1 { root_is_not_primitive(self) }

  prove every well in half..2 * half { identical(wells[well], convert(u32(@depth(well)))) }

  wells
}

// Moves each depth in a vector on by `lanes` wells. The stride is the root to that power.
inline fn Panel.next_vector(
  self,
  vector: DepthVector,
  stride: Fraction,
  at: ProofOnly<Int>,
) -> DepthVector {
  proved require at >= 0 and every k in 0..lanes { vector[k] == @depth(at + k) }
  proved require stride.numerator == @depth(lanes - 1) and stride.denominator == @prime
  claim every k in 0..lanes { result[k] == @depth(at + lanes + k) }

  var next = vector
  for k in 0..lanes {
    proof powers_multiply(@root, at + k + 1, lanes, @prime)
    next[k] = stride.remainder(vector[k])
  }

  next
}

// Raises the flag in each place where the vector has a 1.
inline fn flag_ones(flags: DepthVector, vector: DepthVector) -> DepthVector {
  claim every k in 0..lanes { (result[k] == 0) == (flags[k] == 0 and vector[k] != 1) }

  var raised = flags
  for k in 0..lanes {
    raised[k] = if vector[k] == 1 { 1 } else { flags[k] }
  }

  raised
}

// Returns the first wells' depths, until the vector is full or has `count` of them.
inline fn Panel.first_powers(self, count: Size) -> DepthVector {
  require @suits_vectors()
  claim every k in 0..lanes { result[k] < @prime }
  claim every k in 0..min(count, lanes) { result[k] == @depth(k) }

  proof first_power(@root, @prime)
  var vector = [u32(@root); lanes]
  for k in 1..min(count, lanes) {
    proof powers_multiply(@root, k / 2 + 1, (k - 1) / 2 + 1, @prime)
    vector[k] = u32(u64(vector[k / 2]) * vector[(k - 1) / 2] % @prime)
  }

  vector
}
