// Scales a well's depth to a cut, one at a time or in vectors. The rule that both follow is in
// rounding.stet, and the lemmas are in proofs/scaling.stet.

part of soundpanel

// Returns depth * deepest / wells, to the nearest multiple of the step that isn't above `deepest`.
internal inline fn scaled(depth: u64, wells: Size, deepest: u32, step: Step) -> u32 {
  require depth <= wells, wells > 0
  claim result <= deepest and result % step.length == 0
  claim result == stepped_cut(depth, wells, deepest, step)

  // This is only for speed. It takes a third off a cutting list that has no step.
  if step.length == 1 {
    return u32((2 * i128(depth) * deepest + wells) / (2 * wells))
  }

  divisor = i128(wells) * step.length
  cut = (2 * i128(depth) * deepest + divisor) / (2 * divisor) * step.length
  u32(if cut > deepest { cut - step.length } else { cut })
}

// The deepest cut over the number of wells, as a whole number and a fraction.
type Scale { whole: u32, fraction: Fraction }

spec fn Scale.deepest(self) -> Int { @whole * @fraction.denominator + @fraction.numerator }

inline fn Scale.new(deepest: u32, wells: u32) -> Scale {
  require 0 < wells <= max_denominator
  claim result.fraction.denominator == wells and result.deepest() == deepest

  Scale { whole: deepest / wells, fraction: Fraction.new(deepest % wells, wells) }
}

// Does what `scaled` does for a step of 1, in a way that suits vectors.
inline fn Scale.cut(self, depth: u32) -> u32 {
  spec wells = @fraction.denominator
  claim if depth <= wells and @deepest() <= u32.max_value() {
    result == nearest(depth * @deepest(), wells)
  }

  proof if depth <= wells {
    whole_part_is_exact(depth, wells, @whole, @fraction.numerator)
    nearest_is_within_half(depth, wells, @deepest())
  }

  depth *% @whole +% @fraction.nearest(depth)
}
