// Multiplies many small numbers by one fraction, exactly and without dividing, in a way that suits
// vectors. This is Shoup's method: the fraction's first 32 binary places give a quotient that's
// right or one too small, and the remainder shows which.

// Twice this fits in 32 bits, as a remainder has to before it's corrected.
internal const max_denominator = (1 << 31) - 1

internal type Fraction { pub readonly numerator: u32, pub readonly denominator: u32, places: u32 }
  where numerator < denominator <= max_denominator
  claim @places == @numerator * (1 << 32) / @denominator

// Sets up a fraction below 1. This divides, so do it once and keep the result.
internal inline fn Fraction.new(numerator: u32, denominator: u32) -> Fraction {
  require numerator < denominator <= max_denominator
  claim result.numerator == numerator and result.denominator == denominator

  Fraction { numerator, denominator, places: u32((u64(numerator) << 32) / denominator) }
}

// Returns n * numerator % denominator.
internal inline fn Fraction.remainder(self, n: u32) -> u32 {
  claim result == n * @numerator % @denominator

  guess = u32.wrap((u64(n) * u64(@places)) >> 32)
  rest = n *% @numerator -% guess *% @denominator
  proof guess_is_close(self, n, 0, guess)

  // If the rest is right already, subtracting wraps it around to a larger number.
  min(rest, rest -% @denominator)
}

// Returns n * numerator / denominator to the nearest whole number, with halves going up.
internal inline fn Fraction.nearest(self, n: u32) -> u32 {
  claim if n <= @denominator { result == (n * @numerator + @denominator / 2) / @denominator }

  guess = u32.wrap((u64(n) * u64(@places) + (1 << 31)) >> 32)
  rest = n *% @numerator +% @denominator / 2 -% guess *% @denominator
  proof if n <= @denominator { guess_is_close(self, n, 1 << 31, guess) }

  if rest < @denominator { guess } else { guess +% 1 }
}

// The guess has nothing added for rounding down, or a half for rounding to the nearest.
proof fn guess_is_close(fraction: Fraction, n: u32, added: Int, guess: Int) {
  spec denominator = fraction.denominator
  spec exact = n * fraction.numerator + (if added == 0 { 0 } else { denominator / 2 })
  spec rest = exact - guess * denominator

  require added == 0 or (added == 1 << 31 and n <= denominator)
  require guess == (n * fraction.places + added) / (1 << 32)

  claim 0 <= rest < 2 * denominator
  claim exact / denominator == if rest < denominator { guess } else { guess + 1 }
  claim exact % denominator == if rest < denominator { rest } else { rest - denominator }

  spec lost = fraction.numerator * (1 << 32) % denominator
  spec dropped = (n * fraction.places + added) % (1 << 32)
  prove (n * fraction.numerator - guess * denominator) * (1 << 32) + added * denominator
    == n * lost + dropped * denominator
}
