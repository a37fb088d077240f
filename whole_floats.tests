import random
import ./tests/plain

fn expect_plain_product(a: u64, b: u64, modulus: u64) {
  expect product_modulo(F64(a), F64(b), F64(modulus)) == F64(plain.product(a, b, modulus))
}

test "products agree with the plain version at the edges" {
  n: u64 = each(3, 65_537, (1 << 26) + 15, (1 << 32) + 15, (1 << 48) + 1, 1 << 49)
  edges = [0, 1, 2, n / 2, n / 2 + 1, n - 2, n - 1]
  for a in edges {
    for b in edges { expect_plain_product(a, b, n) }
  }
}

test "products agree with the plain version on random numbers of every width" (seed: u64) {
  var rng = random.new(seed)
  for bits in 2..=49 {
    n = (rng.next() | (1 << 63)) >> (64 - bits)
    expect_plain_product(rng.next() % n, rng.next() % n, n)
  }
}
