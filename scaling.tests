import random
import ./tests/plain

// The hardest cuts are at a half, or as little short of one as a cut can be.
test "vectors round cuts as the plain version does, right up to their limit" (
  seed: u64,
  deepest: u32,
) {
  var rng = random.new(seed)
  half = max(rng.next() >> (34 + rng.below(30)), 1)
  wells = 2 * half
  scale = Scale.new(deepest, u32(wells))

  // If deepest has an inverse modulo wells, this is it.
  inverse = u64(extended_gcd(Int(deepest), Int(wells)).0.floor_mod(Int(wells)))
  for depth in [half, wells, plain.product(half - 1, inverse, wells), 1 + rng.next() % wells] {
    expect scale.cut(u32(depth)) == plain.cut(depth, wells, deepest)
  }
}

// Returns x and y for which a * x + b * y is the greatest common divisor.
fn extended_gcd(a: Int, b: Int) -> (Int, Int) {
  if b == 0 { return (1, 0) }
  (x, y) = extended_gcd(b, a % b)
  (y, x - a / b * y)
}

test "scaling doesn't overflow for the largest panel and the deepest cut" {
  wells = Size.max_items()
  expect scaled(u64(wells), wells, 0xffff_ffff, unit_step) == 0xffff_ffff
  expect scaled(u64(wells / 2), wells, 0xffff_ffff, unit_step) == 0x8000_0000

  longest = Step.new(0xffff_ffff)
  expect scaled(u64(wells / 2), wells, 0xffff_ffff, longest) == 0xffff_ffff
  expect scaled(u64(wells / 2 - 1), wells, 0xffff_ffff, longest) == 0
}
