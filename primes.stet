// Primality, nearby primes, factors and primitive roots, for 64-bit numbers.

pub module

import ./definitions {
  has_no_factor_below, is_prime_number, is_primitive_root, passes_twelve_rounds, product_of,
  twelve_rounds_suffice,
}
import ./modular { Modulus, equal_values_are_equal_residues }
import ./proofs/divisors { least_factor_is_prime }
import ./proofs/fermat { prime_passes_twelve_rounds }
import ./proofs/gauss { prime_has_a_root }
import ./proofs/roots { factors_divide_product, early_repeat_rules_out_root, root_is_primitive }
import ./small_primes { has_small_odd_factor, is_small_odd_prime, largest_small_prime }
import ./trial_division { least_factor, missed_a_factor, turns_are_exact }

// Returns whether n is prime. The answer is exact, and involves no chance.
pub fn is_prime(n: u64) -> Bool {
  claim never panics
  claim terminates

  // No prime is called composite.
  claim if is_prime_number(n) { result }

  // Nothing is called prime unless it is, or the plain twelve-base test says so too.
  claim if result {
    is_prime_number(n) or (n > 37 and n % 2 == 1 and passes_twelve_rounds(n))
  }

  claim if twelve_rounds_suffice() { result == is_prime_number(n) }

  proof if is_prime_number(n) and n > 37 { prime_passes_twelve_rounds(n) }

  if n < 3 or n % 2 == 0 { return n == 2 }
  if n <= largest_small_prime { return is_small_odd_prime(n) }
  if has_small_odd_factor(n) { return false }

  modulus = Modulus.new(n) catch _ { panic("n is odd and above 1") }
  modulus.passes_miller_rabin()
}

// Returns the prime below 2^64 that's closest to n, or the smaller of two that are equally close.
pub fn nearest_prime(n: u64) -> u64 {
  claim never panics
  claim terminates
  claim is_prime(result)
  claim every other: u64 {
    if is_prime(other) { is_as_near(n, result, other) }
  }

  if n <= 2 { return 2 }

  // The search can't go below 0, since it would stop at 2.
  var distance: u64 = 0
  loop {
    // Everything closer has been tried, so the first prime that's found is the nearest.
    invariant every other: u64 {
      if n - distance < other < n + distance { not is_prime(other) }
    }

    decreases n - distance

    if is_prime(n - distance) { return n - distance }
    if n.checked_add(distance) is some(above) and is_prime(above) { return above }
    distance += 1
  }
}

// Whether a is at least as close to the target as b is. In a tie, a mustn't be the larger.
pub spec fn is_as_near(target: Int, a: Int, b: Int) -> Bool {
  a_distance = max(a - target, target - a)
  b_distance = max(b - target, target - b)
  a_distance < b_distance or (a_distance == b_distance and a <= b)
}

// Returns the primes whose product is n, smallest first, and each as often as it divides n.
//
// This is trial division, which stops as soon as what's left is prime. So its time depends on the
// second largest factor, and the product of two 32-bit primes takes longest.
pub fn prime_factors(n: u64) -> List<u64> {
  require n > 0
  claim never panics except [missed_a_factor]
  claim before missed_a_factor() { not turns_are_exact() }
  claim terminates
  claim product_of(result) == n
  claim result.is_sorted() and every factor in result { is_prime(factor) }

  var factors = List<u64>(), rest = n, divisor: u64 = 2
  while rest > 1 {
    invariant rest > 0 and product_of(factors) * rest == n
    invariant factors.is_sorted()
      and every factor in factors { is_prime(factor) and factor <= divisor }
    invariant if turns_are_exact() { has_no_factor_below(rest, divisor) }

    // The prover can't follow the exact roundings in the search, so its answer is checked.
    is_last = is_prime(rest)
    next = if is_last { rest } else { least_factor(rest, divisor) else missed_a_factor() }
    proof if turns_are_exact() and not is_last { least_factor_is_prime(rest, next) }
    if next < divisor or not (is_last or is_prime(next)) { missed_a_factor() }

    divisor = next
    factors.push(divisor)
    rest /= divisor
  }

  factors
}

pub data NotPrime { value: u64 }

NotPrime is Shown {
  fn text(self) -> Text { "{@value} isn't prime" }
}

// Returns the least number whose powers include every nonzero residue modulo the prime. This has to
// factor prime - 1, which can take a tenth of a second when the prime is near 2^64.
pub fn primitive_root(prime: u64) -> u64 fails NotPrime {
  claim never panics except [missed_a_factor, found_no_root]
  claim terminates
  claim succeeds == is_prime(prime)
  claim if succeeds { 0 < result < prime }
  claim if succeeds and twelve_rounds_suffice() { is_primitive_root(result, prime) }
  claim if succeeds {
    every smaller in 1..result { not is_primitive_root(smaller, prime) }
  }

  if not is_prime(prime) { fail NotPrime { value: prime } }
  if prime == 2 { return 1 }

  modulus = Modulus.new(prime) catch _ { panic("a prime above 2 is odd") }
  factors = prime_factors(prime - 1)
  proof factors_divide_product(factors)
  proof early_repeat_rules_out_root(1, prime, prime - 1)
  for candidate in 2..prime {
    // The candidates go in order, so the first that passes is the least.
    invariant every smaller in 1..candidate { not is_primitive_root(smaller, prime) }

    if not repeats_early(modulus, candidate, factors) {
      proof if twelve_rounds_suffice() { root_is_primitive(candidate, prime, factors) }
      return candidate
    }
  }

  proof if twelve_rounds_suffice() { prime_has_a_root(prime, factors) }
  found_no_root()
}

// Only a composite that passed all twelve rounds could lead here.
internal fn found_no_root() -> never {
  proved require not twelve_rounds_suffice()

  panic("every prime has a primitive root")
}

// If a number's powers repeat early, their period divides (prime - 1) / factor for some factor.
inline fn repeats_early(modulus: Modulus, base: u64, factors: [u64]) -> Bool {
  spec prime = modulus.value
  proved require base < prime
    and every factor in factors { factor > 1 and (prime - 1) % factor == 0 }
  claim if result { not is_primitive_root(base, prime) }
  claim result or every factor in factors { Int(base).power((prime - 1) / factor) % prime != 1 }

  (residue, one) = (modulus.residue(base), modulus.residue(1))
  for i, factor in factors {
    invariant every tried in factors[..i] { Int(base).power((prime - 1) / tried) % prime != 1 }

    if i > 0 and factors[i - 1] == factor { continue }
    power = residue.pow((modulus.value - 1) / factor)
    proof equal_values_are_equal_residues(power, one)
    if power == one { return true }
  }

  false
}
