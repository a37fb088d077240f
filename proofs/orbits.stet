// Why a primitive root's powers are the nonzero residues, and how half of them give the rest.

import ../definitions { has_each_residue_once, is_prime_number, is_primitive_root }
import ./fermat { half_power_is_one_or_minus_one }
import ./remainders { product_of_remainders }

// The remainder of a power.
pub spec fn power_modulo(root: Int, exponent: Int, p: Int) -> Int {
  opaque

  require root > 0, p > 1
  claim 0 <= result < p and result == root.power(exponent) % p

  root.power(exponent) % p
}

pub proof fn powers_multiply(root: Int, m: Int, n: Int, p: Int) {
  require root > 0, p > 1, m >= 0, n >= 0
  claim power_modulo(root, m, p) * power_modulo(root, n, p) % p == power_modulo(root, m + n, p)

  power_of_sum(root, m, n)
}

pub proof fn first_power(root: Int, p: Int) {
  require 0 < root < p
  claim power_modulo(root, 1, p) == root
}

// Multiplying by the rest of the way round gives 1, so no power is 0, and no two are the same.
pub proof fn powers_are_the_residues(powers: [u64], root: Int, p: Int) {
  require root > 0, p > 1, is_primitive_root(root, p), powers.size == p - 1
  require every i in 0..p - 1 { powers[i] == power_modulo(root, i + 1, p) }
  claim has_each_residue_once(powers, p)

  prove every i in 0..p - 1 { powers[i] > 0 } by { power_is_not_zero(root, i + 1, p) }
  prove every i in 0..p - 1 {
    every j in 0..i { powers[i] != powers[j] }
  } by {
    powers_differ(root, j + 1, i + 1, p)
  }

  pigeonhole_in_range(powers, n => Int(n), 1, p)
}

proof fn power_is_not_zero(root: Int, exponent: Int, p: Int) {
  require root > 0, p > 1, is_primitive_root(root, p), 0 <= exponent < p
  claim power_modulo(root, exponent, p) > 0

  powers_multiply(root, exponent, p - 1 - exponent, p)
}

proof fn powers_differ(root: Int, low: Int, high: Int, p: Int) {
  require root > 0, p > 1, is_primitive_root(root, p), 0 < low < high < p
  claim power_modulo(root, low, p) != power_modulo(root, high, p)

  powers_multiply(root, low, p - 1 - high, p)
  powers_multiply(root, high, p - 1 - high, p)
}

// Whether the powers reach -1 halfway along, without having been 1.
pub spec fn turns_halfway(root: Int, p: Int) -> Bool {
  require root > 0, p > 2

  power_modulo(root, p / 2, p) == p - 1
    and every exponent in 1..=p / 2 { power_modulo(root, exponent, p) != 1 }
}

pub proof fn second_half_is_negated(root: Int, exponent: Int, p: Int) {
  require root > 0, p > 2, power_modulo(root, p / 2, p) == p - 1, 0 <= exponent <= p / 2
  claim power_modulo(root, p / 2 + exponent, p) == p - power_modulo(root, exponent, p)

  spec x = power_modulo(root, exponent, p)
  powers_multiply(root, exponent, p / 2 - exponent, p)
  powers_multiply(root, p / 2, exponent, p)
  division_is_unique((p - 1) * x, p, x - 1, p - x)
}

pub proof fn turning_root_is_primitive(root: Int, p: Int) {
  require root > 0, p > 2, p % 2 == 1, turns_halfway(root, p)
  claim is_primitive_root(root, p)

  second_half_is_negated(root, p / 2, p)

  // A 1 in the second half would have another as far before the middle as it is before the end.
  prove every exponent in 1..p - 1 { root.power(exponent) % p != 1 } by {
    powers_multiply(root, exponent, p - 1 - exponent, p)
  }
}

pub proof fn primitive_root_turns(root: Int, p: Int) {
  require root > 0, p > 2, p % 2 == 1, is_prime_number(p), is_primitive_root(root, p)
  claim turns_halfway(root, p)

  half_power_is_one_or_minus_one(root, p / 2, p)
}
