import random
import ./tests/plain

fn expect_plain_answers(n: u32, numerator: u32, denominator: u32) {
  fraction = Fraction.new(numerator, denominator)
  expect fraction.remainder(n) == plain.product(n, numerator, denominator)
  expect fraction.nearest(n) == plain.cut(n, denominator, numerator)
}

test "fractions agree with the plain version at the edges" {
  n: u32 = each(3, 4, 65_537, (1 << 26) + 15, max_denominator - 1, max_denominator)
  edges = [0, 1, 2, n / 2, n / 2 + 1, n - 2, n - 1]
  for numerator in edges {
    for a in edges.list() + [n] { expect_plain_answers(a, numerator, n) }
  }
}

test "fractions agree with the plain version on random numbers of every width" (seed: u64) {
  var rng = random.new(seed)
  for bits in 2..=31 {
    n = (rng.next() | (1 << 63)) >> (64 - bits)
    expect_plain_answers(u32(rng.next() % n), u32(rng.next() % n), u32(n))
  }
}
