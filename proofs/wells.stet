// Why the first half of a panel's wells is enough to check its root and to give the second half,
// and why cuts are rounded as they should be.

part of soundpanel

spec fn is_clear(flags: DepthVector) -> Bool {
  every k in 0..lanes { flags[k] == 0 }
}

// Whether none of the first `count` wells has a depth of 1.
spec fn Panel.has_no_one(self, count: Int) -> Bool {
  every well in 0..count { @depth(well) != 1 }
}

proof fn half_decides(panel: Panel) {
  spec (root, prime, half) = (panel.root, panel.prime, panel.prime / 2)
  spec turns = panel.has_no_one(half) and panel.depth(half - 1) == prime - 1

  require prime > 2

  claim if panel.is_sound() { turns }
  claim if turns { is_primitive_root(root, prime) }
  claim if turns {
    every well in half..2 * half { panel.depth(well) == prime - panel.depth(well - half) }
  }

  if panel.is_sound() { orbits.primitive_root_turns(root, prime) }
  if turns {
    orbits.turning_root_is_primitive(root, prime)
    prove every well in half..2 * half {
      panel.depth(well) == prime - panel.depth(well - half)
    } by {
      orbits.second_half_is_negated(root, well - half + 1, prime)
    }
  }
}

proof fn nearest_is_within_half(depth: Int, wells: Int, deepest: Int) {
  require 0 <= depth <= wells, wells > 0, deepest >= 0

  spec cut = nearest(depth * deepest, wells)
  claim 0 <= cut <= deepest and is_within_half(cut, depth * deepest, wells)
}

// Only the fraction's part of a cut needs rounding.
proof fn whole_part_is_exact(depth: Int, wells: Int, whole: Int, numerator: Int) {
  require depth >= 0, wells > 0, whole >= 0, numerator >= 0

  spec part = depth * numerator + wells / 2
  claim nearest(depth * (whole * wells + numerator), wells) == depth * whole + part / wells
}
