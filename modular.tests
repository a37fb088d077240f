// Tests of the private parts. Those of what callers see are in tests/modular.tests.
import random
import ./tests/plain { top }

fn expect_vectors_agree(n: u64, a: Vector, b: Vector) {
  modulus = Modulus.new(n)
  products = modulus.for_vectors().reduced_product(a, b)
  squares = modulus.for_vectors().reduced_square(a)
  for k in 0..lanes {
    expect products[k] == modulus.reduced_product(a[k], b[k])
    expect squares[k] == modulus.reduced_product(a[k], a[k])
  }
}

test "vectors agree with single products where halves carry" {
  n: u64 = each(3, 0xffff_ffff, 0x1_0000_0001, 0xffff_ffff_0000_0001, top / 2 + 2, top)
  a: Vector = [0, 1, 0xffff_ffff % n, (1 << 32) % n, (1 << 63) % n, n / 2, n - 2, n - 1]
  for b in a.list() + [top, top - 0xffff_ffff] { expect_vectors_agree(n, a, [b; lanes]) }
}

test "vectors agree with single products on random words" (seed: u64) {
  var rng = random.new(seed)
  n = (rng.next() >> (if rng.chance(0.5) { 0 } else { rng.below(62) })) | 3
  var a = [u64(0); lanes], b = [u64(0); lanes]
  for k in 0..lanes { (a[k], b[k]) = (rng.next() % n, rng.next()) }
  expect_vectors_agree(n, a, b)
}

test "a list's squares are right in its vectors and after them" (seed: u64) {
  var rng = random.new(seed)
  modulus = Modulus.new(rng.next() | 3)
  xs = modulus.residues(List.filled_by(lanes + 3, _ => rng.next()))
  expect xs.times(xs).values() == xs.values().map(x => plain.product(x, x, modulus.value))
}

test "the bases are the first twelve primes" {
  expected = List.filled_by(38, n => u64(n)).filter(plain.is_prime)
  expect [first_primes.first[1]].list()
      + first_primes.trio[1].list()
      + first_primes.vector[1].list()
    == expected
}

// Every number passes for the base 1, so the answer is that for the one base that isn't 1.
fn expect_plain_round(n: u64, base: u8, place: Int) {
  var bases = [u8(1); 12]
  bases[place] = base
  expect Modulus.new(n).passes_for(Bases.new(bases)) == plain.is_strong_probable_prime(n, base)
}

test "each round of Miller-Rabin follows the definition" {
  place = each(0, 1, 4)
  for n in u8(3)..130 by 2 {
    for base in 1..n { expect_plain_round(n, base, place) }
  }
}

// The second composite passes for every prime up to 31, and the third fills a word.
test "one witness is enough, wherever it is among the bases" {
  (n, liar, witness): (u64, u8, u8) =
    each((2047, 2, 3), (3_825_123_056_546_413_051, 31, 37), (14_969_703_834_359_832_421, 17, 19))
  var bases = [liar; 12]
  expect Modulus.new(n).passes_for(Bases.new(bases))
  bases[each(0..12)] = witness
  expect not Modulus.new(n).passes_for(Bases.new(bases))
}

// The groups of bases go at different speeds, and a prime fails if one of them is left unfinished.
test "numbers pass as the definition says, for exponents of every width" {
  var n = (u64(1) << each(6..64)) + 3
  loop {
    passes = plain.first_primes.all(base => plain.is_strong_probable_prime(n, base))
    expect Modulus.new(n).passes_miller_rabin() == passes
    if passes { break }
    n += 4
  }
}
