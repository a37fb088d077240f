// Tests for a small prime factor, which rules out most composites far faster than Miller-Rabin.

import ./definitions { is_prime_number }
import ./modular { word_inverse_of }
import ./proofs/remainders { product_of_remainders }

part proofs/tables

// Beyond this, one more prime would cost the numbers that get that far more than it saves.
const count = 160

const odd_primes: List<u64> = first_odd_primes()

internal const largest_small_prime = odd_primes[count - 1]

// Multiplying by p's inverse modulo 2^64 divides p's multiples by p, which takes them to the
// numbers up to p's limit. No two numbers have the same product, so the rest go above the limit.
const inverses: List<u64> = odd_primes.map(word_inverse_of)
const limits: List<u64> = odd_primes.map(prime => u64.max_value() / prime)

fn first_odd_primes() -> List<u64> {
  var primes = List<u64>(), n: u64 = 3
  while primes.size < count {
    if primes.all(prime => n % prime != 0) { primes.push(n) }
    n += 2
  }

  primes
}

internal fn is_small_odd_prime(n: u64) -> Bool {
  claim if 3 <= n <= largest_small_prime { result == is_prime_number(n) }

  proof if 3 <= n <= largest_small_prime { table_has_the_primes(n) }
  prove odd_primes.is_sorted()
  odd_primes.get(odd_primes.partition_point(prime => prime < n)) == n
}

// Whether an odd prime up to largest_small_prime divides n. The first 16 catch three quarters of
// odd numbers, so they're tried before the rest.
internal simd fn has_small_odd_factor(n: u64) -> Bool {
  claim if result and n > largest_small_prime { not is_prime_number(n) }

  has_factor_among(n, 0, 16) or has_factor_among(n, 16, count)
}

inline fn has_factor_among(n: u64, from: Int, to: Int) -> Bool {
  proved require 0 <= from <= to <= count and from % 8 == 0 and to % 8 == 0
  claim if result and n > largest_small_prime { not is_prime_number(n) }

  spec is_large_prime = n > largest_small_prime and is_prime_number(n)
  proof if is_large_prime { prime_is_over_limits(n) }

  var found = [u64(0); 8]
  for at in from..to by 8 {
    invariant if is_large_prime {
      every k in 0..8 { found[k] == 0 }
    }

    for k in 0..8 {
      found[k] = if n *% inverses[at + k] <= limits[at + k] { 1 } else { found[k] }
    }
  }

  var any: u64 = 0
  for k in 0..8 { any |= found[k] }
  any != 0
}
