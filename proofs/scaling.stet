// Why the cuts that are worked out in vectors are rounded as they should be.

part of soundpanel

proof fn nearest_is_within_half(depth: Int, wells: Int, deepest: Int) {
  require 0 <= depth <= wells, wells > 0, deepest >= 0

  spec cut = nearest(depth * deepest, wells)
  claim 0 <= cut <= deepest and is_within_half(cut, depth * deepest, wells)
}

// Only the fraction's part of a cut needs rounding.
proof fn whole_part_is_exact(depth: Int, wells: Int, whole: Int, numerator: Int) {
  require depth >= 0, wells > 0, whole >= 0, numerator >= 0

  spec part = depth * numerator + wells / 2
  claim nearest(depth * (whole * wells + numerator), wells) == depth * whole + part / wells
}
