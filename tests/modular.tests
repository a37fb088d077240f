import random
import ../modular { InvalidModulus, Modulus }
import ./plain { largest_prime, top }

// The ends of the range, and each side of the places where a sum or a product gains a word.
const edge_moduli: List<u64> = [
  3,
  5,
  9,
  0xffff_ffff,
  0x1_0000_0001,
  top / 2,
  top / 2 + 2,
  largest_prime,
  top - 2,
  top,
]

fn edge_numbers(modulus: u64) -> List<u64> {
  [0, 1, 2, modulus / 2, modulus / 2 + 1, modulus - 2, modulus - 1, modulus, top - 1, top]
}

// Generated numbers lean toward small ones, so this draws the bits. Half of its moduli fill a word.
fn random_modulus(edit rng: random.Rng) -> u64 {
  bits = rng.next() | (1 << 63)
  (if rng.chance(0.5) { bits } else { bits >> rng.below(63) }) | 1
}

fn expect_plain_arithmetic(a: u64, b: u64, n: u64) {
  modulus = Modulus.new(n)
  (x, y) = (modulus.residue(a), modulus.residue(b))
  expect x.value() == a % n
  expect (x == y) == (a % n == b % n)
  expect x.plus(y).value() == plain.sum(a, b, n)
  expect x.minus(y).value() == plain.difference(a, b, n)
  expect x.times(y).value() == plain.product(a, b, n)
}

test "a modulus that's even or 1 is refused" {
  value: u64 = each(0, 1, 2, 100, 1 << 63, top - 1)
  expect Modulus.new(value) fails InvalidModulus { value }
}

test "a residue prints its value and its modulus" {
  expect "{Modulus.new(101).residue(600)}" == "95 (mod 101)"
}

test "residues of different moduli aren't equal" {
  expect Modulus.new(3).residue(0) != Modulus.new(5).residue(0)
}

test "arithmetic agrees with the plain version for every small case" {
  for n in u64(3)..32 by 2 {
    for a in 0..=n {
      for b in 0..=n { expect_plain_arithmetic(a, b, n) }
    }
  }
}

test "arithmetic agrees with the plain version at the edges" {
  n = each(edge_moduli)
  for a in edge_numbers(n) {
    for b in edge_numbers(n) { expect_plain_arithmetic(a, b, n) }
  }
}

test "arithmetic agrees with the plain version on random words" (seed: u64) {
  var rng = random.new(seed)
  for _ in 0..50 {
    expect_plain_arithmetic(rng.next(), rng.next(), random_modulus(edit rng))
  }
}
