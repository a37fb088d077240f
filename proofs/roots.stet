// Why testing one power for each prime factor of p - 1 tells whether a root is primitive.

import ../definitions { is_prime_number, is_primitive_root, product_of }
import ./fermat { little_theorem, prime_divides_factor }
import ./remainders { divides_combination, product_of_remainders }

pub proof fn factors_divide_product(factors: [u64]) {
  require every factor in factors { factor > 0 }
  claim every factor in factors { product_of(factors) % factor == 0 }
  decreases factors.size

  if factors.last() is some(last) {
    spec before = factors[..factors.size - 1]
    factors_divide_product(before)
  }
}

// A divisor above 1 of a product of primes is a multiple of one of them.
pub proof fn divisor_has_a_factor(factors: [u64], divisor: Int, cofactor: Int) {
  require every factor in factors { is_prime_number(factor) }
  require divisor > 1, cofactor >= 0, divisor * cofactor == product_of(factors)
  claim any factor in factors { divisor % factor == 0 }
  decreases factors.size

  if factors.last() is some(last) and divisor % last != 0 {
    spec before = factors[..factors.size - 1]
    prime_divides_factor(last, divisor, cofactor)
    divisor_has_a_factor(before, divisor, cofactor / last)
  }
}

// Once the powers have come back to 1, they repeat.
pub proof fn powers_repeat(root: Int, period: Int, times: Int, more: Int, p: Int) {
  require root > 0, period >= 0, times >= 0, more >= 0, p > 1, root.power(period) % p == 1
  claim root.power(period * times + more) % p == root.power(more) % p
  decreases times

  if times > 0 {
    powers_repeat(root, period, times - 1, more, p)
    power_of_sum(root, period, period * (times - 1) + more)
  }
}

// A period that doesn't divide p - 1 leaves a remainder that's a shorter one.
proof fn no_early_period(root: Int, p: Int, factors: [u64], period: Int) {
  require root > 0, p > 1, root.power(p - 1) % p == 1, 0 < period < p - 1
  require product_of(factors) == p - 1
  require every factor in factors {
    is_prime_number(factor) and root.power((p - 1) / factor) % p != 1
  }

  claim root.power(period) % p != 1
  decreases period

  spec (times, left) = ((p - 1) / period, (p - 1) % period)
  if root.power(period) % p == 1 {
    if left > 0 {
      powers_repeat(root, period, times, left, p)
      no_early_period(root, p, factors, left)
    } else {
      divisor_has_a_factor(factors, times, period)
      prove every factor in factors { times % factor != 0 } by {
        division_is_unique(p - 1, factor, period * (times / factor), 0)
        powers_repeat(root, period, times / factor, 0, p)
      }
    }
  }
}

pub proof fn root_is_primitive(root: Int, p: Int, factors: [u64]) {
  require is_prime_number(p), 0 < root < p, product_of(factors) == p - 1
  require every factor in factors {
    is_prime_number(factor) and root.power((p - 1) / factor) % p != 1
  }

  claim is_primitive_root(root, p)

  little_theorem(root, p)
  prove every period in 1..p - 1 { root.power(period) % p != 1 } by {
    no_early_period(root, p, factors, period)
  }
}

pub proof fn early_repeat_rules_out_root(root: Int, p: Int, factor: Int) {
  require p > 1, factor > 1, (p - 1) % factor == 0, root.power((p - 1) / factor) % p == 1
  claim not is_primitive_root(root, p)
}
