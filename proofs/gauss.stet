// Gauss's theorem, that every prime has a primitive root. One is built up, for one prime factor of
// p - 1 at a time.

import ../definitions { is_prime_number, is_primitive_root, product_of }
import ./differences { some_power_is_not_one }
import ./fermat { little_theorem, prime_divides_factor }
import ./roots { divisor_has_a_factor, factors_divide_product, powers_repeat, root_is_primitive }

pub proof fn prime_has_a_root(p: Int, factors: [u64]) {
  require is_prime_number(p), product_of(factors) == p - 1
  require every factor in factors { is_prime_number(factor) }
  claim any root in 1..p { is_primitive_root(root, p) }

  factors_divide_product(factors)
  some_root_passes_all(p, factors)
  prove every root in 1..p {
    if passes_all(root, p, factors) { is_primitive_root(root, p) }
  } by {
    root_is_primitive(root, p, factors)
  }
}

// Whether a root passes the test that primitive_root makes for this factor of p - 1.
spec fn passes(root: Int, p: Int, factor: Int) -> Bool {
  opaque

  p > 1 and factor > 1 and root.power((p - 1) / factor) % p != 1
}

spec fn passes_all(root: Int, p: Int, factors: [u64]) -> Bool {
  every factor in factors { passes(root, p, factor) }
}

proof fn some_root_passes_all(p: Int, factors: [u64]) {
  require is_prime_number(p)
  require every factor in factors { is_prime_number(factor) and (p - 1) % factor == 0 }
  claim any root in 1..p { passes_all(root, p, factors) }
  decreases factors.size

  if factors.last() is some(last) {
    spec before = factors[..factors.size - 1]
    some_root_passes_all(p, before)
    some_power_is_not_one((p - 1) / last, p)
    prove every root in 1..p {
      every other in 1..p {
        if passes_all(root, p, before) and passes(other, p, last) {
          any both in 1..p { passes_all(both, p, factors) }
        }
      }
    } by {
      roots_combine(root, other, p, factors)
    }
  }
}

// If a root fails only for the last factor, it's multiplied by one that passes for that, raised to
// the product of the other factors so that they don't notice.
proof fn roots_combine(root: Int, other: Int, p: Int, factors: [u64]) {
  require is_prime_number(p), 0 < root < p, 0 < other < p, factors.size > 0
  require every factor in factors { is_prime_number(factor) and (p - 1) % factor == 0 }

  spec (before, last) = (factors[..factors.size - 1], factors[factors.size - 1])

  require passes_all(root, p, before), passes(other, p, last)

  claim any both in 1..p { passes_all(both, p, factors) }

  if not passes(root, p, last) {
    spec exponent = product_of(before)
    spec mend = other.power(exponent)
    spec both = root * mend % p
    factors_divide_product(before)
    if exponent % last == 0 { divisor_has_a_factor(before, last, exponent / last) }
    prove exponent % last != 0
    prove every factor in factors { passes(both, p, factor) } by {
      power_passes(other, exponent, p, factor)
      product_passes(root, mend, p, factor)
    }

    product_is_not_zero(root, other, exponent, p)
  }
}

proof fn product_is_not_zero(a: Int, b: Int, exponent: Int, p: Int) {
  require is_prime_number(p), 0 < a < p, 0 < b < p, exponent >= 0
  claim a * b.power(exponent) % p > 0
  decreases exponent

  if exponent > 0 {
    product_is_not_zero(a, b, exponent - 1, p)
    if a * b.power(exponent) % p == 0 { prime_divides_factor(p, a * b.power(exponent - 1), b) }
  }
}

proof fn product_passes(a: Int, b: Int, p: Int, factor: Int) {
  require a > 0, b > 0, p > 1, factor > 1
  claim if passes(a, p, factor) != passes(b, p, factor) { passes(a * b % p, p, factor) }

  spec n = (p - 1) / factor
  power_of_remainder(a * b, n, p)
  power_of_product(a, b, n)
}

proof fn power_passes(root: Int, exponent: Int, p: Int, factor: Int) {
  require is_prime_number(p), 0 < root < p, exponent >= 0
  require is_prime_number(factor), (p - 1) % factor == 0
  claim passes(root.power(exponent), p, factor)
    == (passes(root, p, factor) and exponent % factor != 0)

  spec n = (p - 1) / factor
  little_theorem(root, p)
  power_of_power(root, n, exponent)
  powers_repeat(root.power(n), factor, exponent / factor, exponent % factor, p)
  if not passes(root, p, factor) {
    powers_repeat(root, n, exponent, 0, p)
  } else if exponent % factor != 0 {
    prime_period_is_shortest(root.power(n), factor, exponent % factor, p)
  }
}

// A shorter period wouldn't divide a prime one, and so would leave one that's shorter still.
proof fn prime_period_is_shortest(x: Int, period: Int, shorter: Int, p: Int) {
  require x > 0, p > 1, x % p != 1
  require is_prime_number(period), x.power(period) % p == 1, 0 < shorter < period
  claim x.power(shorter) % p != 1
  decreases shorter

  if shorter > 1 and x.power(shorter) % p == 1 {
    powers_repeat(x, shorter, period / shorter, period % shorter, p)
    prime_period_is_shortest(x, period, period % shorter, p)
  }
}
