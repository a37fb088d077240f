// Why the first half of a panel's wells is enough to check its root and to give the second half.

part of soundpanel

spec fn is_clear(flags: DepthVector) -> Bool {
  every k in 0..lanes { flags[k] == 0 }
}

// Whether none of the first `count` wells has a depth of 1.
spec fn Panel.has_no_one(self, count: Int) -> Bool {
  every well in 0..count { @depth(well) != 1 }
}

proof fn half_decides(panel: Panel) {
  spec (root, prime, half) = (panel.root, panel.prime, panel.prime / 2)
  spec turns = panel.has_no_one(half) and panel.depth(half - 1) == prime - 1

  require prime > 2

  claim if panel.is_sound() { turns }
  claim if turns { is_primitive_root(root, prime) }
  claim if turns {
    every well in half..2 * half { panel.depth(well) == prime - panel.depth(well - half) }
  }

  if panel.is_sound() { orbits.primitive_root_turns(root, prime) }
  if turns {
    orbits.turning_root_is_primitive(root, prime)
    prove every well in half..2 * half {
      panel.depth(well) == prime - panel.depth(well - half)
    } by {
      orbits.second_half_is_negated(root, well - half + 1, prime)
    }
  }
}
