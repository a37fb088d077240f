// The mathematics of rounding a cut, which the claims are stated in. Like definitions.stet, none of
// it is compiled, and it calls none of the package's code. It's a part of the top module because
// callers import it from there.

part of soundpanel

// The rule for every cut, given the well's depth before scaling. It's the nearest number of steps,
// or else as many as there's room for.
pub spec fn stepped_cut(depth: Int, wells: Int, deepest: u32, step: Step) -> Int {
  require wells > 0

  // It follows that with no step, a cut is just the nearest whole number. This is a claim and not a
  // lemma so that callers' proofs know it without asking.
  claim if step.length == 1 and 0 <= depth <= wells { result == nearest(depth * deepest, wells) }

  min(nearest(depth * deepest, wells * step.length), deepest / step.length) * step.length
}

// What `stepped_cut` means to a carpenter. Distances are multiplied by `wells`, to keep them whole.
pub proof fn stepped_cut_is_the_best_allowed(
  depth: Int,
  wells: Int,
  deepest: u32,
  step: Step,
  steps: Int,
) {
  require 0 <= depth <= wells, wells > 0

  spec (cut, other) = (stepped_cut(depth, wells, deepest, step), steps * step.length)
  spec (miss, others_miss) =
    ((cut * wells - depth * deepest).abs(), (other * wells - depth * deepest).abs())

  claim 0 <= cut <= deepest and cut % step.length == 0

  // No other multiple that's allowed is nearer, or as near and deeper.
  claim if other <= deepest { miss < others_miss or (miss == others_miss and cut >= other) }

  // It's within half a step unless the next multiple is too deep, and always within a whole one.
  claim 2 * miss <= step.length * wells
    or (cut + step.length > deepest and deepest % step.length != 0)
  claim miss < step.length * wells
}

// The whole number that's nearest to numerator / denominator, with halves going up.
pub spec fn nearest(numerator: Int, denominator: Int) -> Int {
  require denominator > 0

  (2 * numerator + denominator) / (2 * denominator)
}

// Whether n is no more than a half away from numerator / denominator. For a cut with no step, this
// follows from the rule, as `nearest_is_within_half` shows.
pub spec fn is_within_half(n: Int, numerator: Int, denominator: Int) -> Bool {
  -denominator <= 2 * (n * denominator - numerator) <= denominator
}
