// Multiplies many small numbers by one fraction, exactly and without dividing, in a way that suits
// vectors. This is Shoup's method: the fraction's first 32 binary places give a quotient that's
// right or one too small, and the remainder shows which.

// Twice this fits in 32 bits, as a remainder has to before it's corrected.
internal const max_denominator = (1 << 31) - 1

internal type Fraction { pub readonly numerator: u32, pub readonly denominator: u32, places: u32 }
  where numerator < denominator <= max_denominator

// Sets up a fraction below 1. This divides, so do it once and keep the result.
internal inline fn Fraction.new(numerator: u32, denominator: u32) -> Fraction {
  require numerator < denominator <= max_denominator

  Fraction { numerator, denominator, places: u32((u64(numerator) << 32) / denominator) }
}

// Returns n * numerator % denominator.
internal inline fn Fraction.remainder(self, n: u32) -> u32 {
  rest = n *% @numerator -% @rough_quotient(n) *% @denominator

  // If the rest is right already, subtracting wraps it around to a larger number.
  min(rest, rest -% @denominator)
}

// Returns n * numerator / denominator to the nearest whole number, with halves going up.
internal inline fn Fraction.nearest(self, n: u32) -> u32 {
  guess = u32.wrap((u64(n) * u64(@places) + (1 << 31)) >> 32)
  rest = n *% @numerator +% @denominator / 2 -% guess *% @denominator
  if rest < @denominator { guess } else { guess +% 1 }
}

inline fn Fraction.rough_quotient(self, n: u32) -> u32 { u32.wrap((u64(n) * u64(@places)) >> 32) }
