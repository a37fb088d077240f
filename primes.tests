import random
import ./tests/plain { largest_prime, top }

test "is_prime agrees with trial division on every small number" {
  for n in u64(0)..20_000 { expect is_prime(n) == plain.is_prime(n) }
}

test "is_prime agrees with trial division on 32-bit numbers" (seed: u64) {
  var rng = random.new(seed)
  start = rng.next() >> 32
  for n in start..start + 20 { expect is_prime(n) == plain.is_prime(n) }
}

// These are the least composites that pass for the first so many primes (OEIS A014233), and then
// one that fills a word.
test "composites that fool the first few bases are caught" {
  (n, fooled): (u64, Int) = each(
    (2047, 1),
    (1_373_653, 2),
    (25_326_001, 3),
    (3_215_031_751, 4),
    (2_152_302_898_747, 5),
    (3_474_749_660_383, 6),
    (341_550_071_728_321, 8),
    (3_825_123_056_546_413_051, 11),
    (14_969_703_834_359_832_421, 7),
  )

  expect not is_prime(n)
  expect plain.first_primes[..fooled].all(base => plain.is_strong_probable_prime(n, base))
}

// 1093 and 3511 are the primes whose squares pass for base 2.
test "Carmichael numbers and products of two close primes are caught" {
  expect not is_prime(each(561, 252_601, 1_152_271, 9_585_921_133_193_329))
  expect not is_prime(41 * 41) and not is_prime(1093 * 1093) and not is_prime(3511 * 3511)
  expect not is_prime(4_294_967_291 * 4_294_967_291)
  expect not is_prime(4_294_967_291 * 4_294_967_279)
}

test "the primes just below 2^64 are the published ten" {
  var distances = List<u64>()
  for distance in u64(1)..=363 {
    if is_prime(top - distance + 1) { distances.push(distance) }
  }

  expect distances == [59, 83, 95, 179, 189, 257, 279, 323, 353, 363]
}

// These have 1, 16, 32 and 57 factors of two in n - 1, and so that many squarings.
test "primes next to multiples of large powers of two are found" {
  expect is_prime(each((1 << 61) - 1, 65_537, 0xffff_ffff_0000_0001, 29 * (1 << 57) + 1))
}

test "the prime that needs the most squarings is found" { expect is_prime(27 * (1 << 59) + 1) }

test nearest_prime {
  0                     => 2
  2                     => 2
  3                     => 3
  4                     => 3
  9                     => 7
  10                    => 11
  120                   => 113
  121                   => 127
  0x8000_0000_0000_0000 => 0x7fff_ffff_ffff_ffe7
  top                   => largest_prime
}

test prime_factors {
  1                        => []
  2                        => [2]
  360                      => [2, 2, 2, 3, 3, 5]
  65_519 * 65_519          => [65_519, 65_519]
  65_521 * 65_521 * 65_521 => [65_521, 65_521, 65_521]
  largest_prime - 1        => [2, 2, 11, 137, 547, 5_594_472_617_641]
  largest_prime            => [largest_prime]
  top                      => [3, 5, 17, 257, 641, 65_537, 6_700_417]
}

fn expect_prime_factors(n: u64) {
  factors = prime_factors(n)
  var product: u64 = 1
  for factor in factors { product *= factor }
  expect product == n and factors.is_sorted() and factors.all(plain.is_prime)
}

test "every small number is the product of its prime factors" {
  for n in u64(1)..3000 { expect_prime_factors(n) }
}

test "a product of four 16-bit numbers is the product of its prime factors" (parts: [u16; 4]) {
  var n: u64 = 1
  for part in parts { n *= max(u64(part), 1) }
  expect_prime_factors(n)
}

// The search goes on from the last factor. These cover more than a turn of trial division's wheel.
test "a large factor is found again when it repeats" {
  for p in u64(40_000)..50_000 {
    if plain.is_prime(p) { expect prime_factors(p * p * p) == [p, p, p] }
  }
}

test "each small prime gets its least primitive root, and other numbers are refused" {
  for n in u64(0)..1000 {
    if not plain.is_prime(n) {
      expect primitive_root(n) fails NotPrime { value: n }
      continue
    }

    root = primitive_root(n)
    expect plain.order(root, n) == n - 1
    for smaller in 1..root { expect plain.order(smaller, n) < n - 1 }
  }
}

// Only the largest factor of 86,170, which is 1231, shows that 2 isn't a root of 86,171.
test primitive_root {
  86_171                => 7
  110_881               => 69
  998_244_353           => 3
  0x7fff_ffff           => 7
  89_637_484_042_681    => 335
  0x1fff_ffff_ffff_ffff => 37
  0xffff_ffff_0000_0001 => 7
  largest_prime         => 2
}
