// Why the tables of small primes give the right answers. The prover reads them as they were built.

part of small_primes

proof fn table_has_the_primes(n: u64) {
  require 3 <= n <= largest_small_prime
  claim odd_primes.has(n) == is_prime_number(n)

  small_divisors_decide(n)
  prove odd_primes.has(n) == has_no_small_divisor(n)
}

spec fn has_no_small_divisor(n: u64) -> Bool {
  every divisor in 2..32 { divisor >= n or n % divisor != 0 }
}

proof fn small_divisors_decide(n: u64) {
  require 2 <= n < 32 * 32
  claim is_prime_number(n) == has_no_small_divisor(n)

  prove every divisor in 32..n {
    if n % divisor == 0 { not has_no_small_divisor(n) }
  } by {
    division_is_unique(n, n / divisor, divisor, 0)
  }
}

proof fn prime_is_over_limits(n: u64) {
  require is_prime_number(n), n > largest_small_prime
  claim every i in 0..count { n *% inverses[i] > limits[i] } by {
    tables_agree(i)
    prime_is_over_limit(n, odd_primes[i], inverses[i], limits[i])
  }
}

proof fn tables_agree(i: Int) {
  require 0 <= i < count
  claim odd_primes[i] *% inverses[i] == 1 and limits[i] * odd_primes[i] <= u64.max_value()
}

proof fn prime_is_over_limit(n: u64, divisor: u64, inverse: u64, limit: u64) {
  require is_prime_number(n), 1 < divisor < n
  require divisor *% inverse == 1, limit * divisor <= u64.max_value()
  claim n *% inverse > limit

  unfold is_prime_number(n)
  product_of_remainders(n * inverse, divisor, 1 << 64)
  product_of_remainders(n, inverse * divisor, 1 << 64)
  if n *% inverse <= limit {
    prove (n *% inverse) * divisor == n
    division_is_unique(n, divisor, n *% inverse, 0)
  }
}
