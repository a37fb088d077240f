// Fermat's little theorem, and why every prime passes Miller-Rabin.

import ../definitions {
  is_prime_number, is_strong_probable_prime, passes_from, passes_twelve_rounds,
}
import ./remainders { divides_combination, product_of_remainders, same_remainder }

// Euclid's lemma: a prime that divides a product divides one of its factors.
pub proof fn prime_divides_factor(p: Int, a: Int, b: Int) {
  require is_prime_number(p), a >= 0, b >= 0, a * b % p == 0
  claim a % p == 0 or b % p == 0
  decreases a

  if a >= p {
    prime_divides_factor(p, a % p, b)
  } else if a > 1 {
    // p % a is smaller than a, isn't 0, and p divides its product with b too.
    divides_combination(p, p, b, a * b, -(p / a))
    prime_divides_factor(p, p % a, b)
  }
}

// Pascal's triangle.
spec fn choose(n: Int, k: Int) -> Int {
  opaque

  require n >= 0
  claim result >= 0
  claim if k < 0 or k > n { result == 0 }
  claim if k == 0 or k == n { result == 1 }
  decreases n

  if n == 0 {
    return if k == 0 { 1 } else { 0 }
  }

  choose(n - 1, k - 1) + choose(n - 1, k)
}

proof fn choose_absorbs(n: Int, k: Int) {
  require n > 0
  claim k * choose(n, k) == n * choose(n - 1, k - 1)
  decreases n

  if n > 1 {
    choose_absorbs(n - 1, k)
    choose_absorbs(n - 1, k - 1)
  }
}

// The first `count` terms of the expansion of (1 + a)^n.
spec fn terms(a: Int, n: Int, count: Int) -> Int {
  opaque

  require n >= 0
  decreases count

  if count <= 0 {
    0
  } else {
    terms(a, n, count - 1) + choose(n, count - 1) * a.power(count - 1)
  }
}

proof fn terms_of_next_row(a: Int, n: Int, count: Int) {
  require n > 0, count >= 0
  claim terms(a, n, count) == terms(a, n - 1, count) + a * terms(a, n - 1, count - 1)
  decreases count

  unfold terms(a, n, count)
  if count > 0 { terms_of_next_row(a, n, count - 1) }
}

proof fn binomial_theorem(a: Int, n: Int) {
  require n >= 0
  claim (a + 1).power(n) == terms(a, n, n + 1)
  decreases n

  if n > 0 {
    binomial_theorem(a, n - 1)
    terms_of_next_row(a, n, n + 1)
  }
}

proof fn prime_divides_inner_terms(a: Int, p: Int, count: Int) {
  require is_prime_number(p), a >= 0, 1 <= count <= p
  claim terms(a, p, count) >= 0 and terms(a, p, count) % p == 1
  decreases count

  if count > 1 {
    spec k = count - 1
    prime_divides_inner_terms(a, p, k)
    choose_absorbs(p, k)
    prime_divides_factor(p, k, choose(p, k))
    same_remainder(terms(a, p, count), terms(a, p, k), choose(p, k) / p * a.power(k), p)
  }
}

proof fn prime_power_is_base(a: Int, p: Int) {
  require is_prime_number(p), a >= 0
  claim a.power(p) % p == a % p
  decreases a

  if a > 0 {
    prime_power_is_base(a - 1, p)
    binomial_theorem(a - 1, p)
    prime_divides_inner_terms(a - 1, p, p)
  }
}

// A prime's nonzero residue can be canceled from both sides of a product.
proof fn factor_cancels(p: Int, a: Int, x: Int, y: Int) {
  require is_prime_number(p), 0 < a < p, 0 <= x <= y, a * x % p == a * y % p
  claim x % p == y % p

  prime_divides_factor(p, a, y - x)
}

pub proof fn little_theorem(a: Int, p: Int) {
  require is_prime_number(p), 0 < a < p
  claim a.power(p - 1) % p == 1

  prime_power_is_base(a, p)
  factor_cancels(p, a, 1, a.power(p - 1))
}

// Modulo a prime, the only square roots of 1 are 1 and -1.
pub proof fn half_power_is_one_or_minus_one(a: Int, half: Int, p: Int) {
  require is_prime_number(p), a > 0, half >= 0, a.power(2 * half) % p == 1
  claim a.power(half) % p == 1 or a.power(half) % p == p - 1

  spec x = a.power(half) % p
  power_of_sum(a, half, half)
  product_of_remainders(a.power(half), a.power(half), p)
  prime_divides_factor(p, x - 1, x + 1)
}

proof fn prime_passes_from(p: Int, base: Int, exponent: Int) {
  require is_prime_number(p), p > 1, base > 0, exponent > 0, base.power(exponent) % p == 1
  claim passes_from(p, base, exponent)
  decreases exponent

  if exponent % 2 == 0 {
    half_power_is_one_or_minus_one(base, exponent / 2, p)
    if base.power(exponent / 2) % p == 1 { prime_passes_from(p, base, exponent / 2) }
  }
}

pub proof fn prime_passes_twelve_rounds(p: Int) {
  require is_prime_number(p), p > 37
  claim passes_twelve_rounds(p)

  prove every base in 2..=37 { is_strong_probable_prime(p, base) } by {
    little_theorem(base, p)
    prime_passes_from(p, base, p - 1)
  }
}
