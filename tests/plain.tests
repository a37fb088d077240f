// Slow and obvious versions for the tests to compare with. They call nothing in the package.
import big { Nat }
import random

pub const top: u64 = 0xffff_ffff_ffff_ffff
pub const largest_prime: u64 = top - 58
pub const first_primes: [u64; 12] = [2, 3, 5, 7, 11, 13, 17, 19, 23, 29, 31, 37]

fn remainder(n: Nat, modulus: u64) -> u64 {
  division = n.div_rem(Nat.from_u64(modulus)) else panic("the modulus is 0")
  division.remainder.to_u64() else panic("a remainder is below its divisor")
}

pub fn sum(a: u64, b: u64, modulus: u64) -> u64 { u64((i128(a) + b) % modulus) }

pub fn difference(a: u64, b: u64, modulus: u64) -> u64 { u64((i128(a) - b).floor_mod(modulus)) }

pub fn product(a: u64, b: u64, modulus: u64) -> u64 {
  remainder(Nat.from_u64(a).mul(Nat.from_u64(b)), modulus)
}

pub fn power(base: u64, exponent: u64, modulus: u64) -> u64 {
  if exponent == 0 { return 1 % modulus }
  half = power(base, exponent / 2, modulus)
  square = product(half, half, modulus)
  if exponent % 2 == 1 { product(square, base, modulus) } else { square }
}

pub fn gcd(a: u64, b: u64) -> u64 {
  if b == 0 { a } else { gcd(b, a % b) }
}

pub fn is_prime(n: u64) -> Bool {
  var divisor: u64 = 2
  while divisor * divisor <= n {
    if n % divisor == 0 { return false }
    divisor += 1
  }

  n >= 2
}

// Returns the least prime factor of a number above 1.
pub fn least_factor(n: u64) -> u64 {
  for divisor in 2..=n.isqrt() {
    if n % divisor == 0 { return divisor }
  }

  n
}

// Whether an odd number above 1 is a strong probable prime to a base, straight from the definition.
pub fn is_strong_probable_prime(n: u64, base: u64) -> Bool {
  var exponent = n - 1
  while exponent % 2 == 0 {
    exponent /= 2
    if power(base, exponent, n) == n - 1 { return true }
  }

  power(base, exponent, n) == 1
}

// Counts the powers of base, one at a time, until one of them is 1. The modulus is a small prime.
pub fn order(base: u64, prime: u64) -> u64 {
  var count: u64 = 1, power = base
  while power != 1 {
    power = power * base % prime
    count += 1
  }

  count
}

// Returns depth * deepest / wells to the nearest whole number, with halves going up.
pub fn cut(depth: u64, wells: u64, deepest: u32) -> u32 {
  exact = i128(depth) * deepest
  u32(exact / wells + Int(2 * (exact % wells) >= wells))
}

// Takes the multiples of the step on each side of depth * deepest / wells. The deeper one wins if
// it's allowed, and is at least as near.
pub fn stepped_cut(depth: u64, wells: u64, deepest: u32, step: u32) -> u32 {
  exact = i128(depth) * deepest
  shallower = exact / wells - exact / wells % step
  deeper = shallower + step
  is_as_near = deeper * wells - exact <= exact - shallower * wells
  u32(if deeper <= deepest and is_as_near { deeper } else { shallower })
}

// Returns a step of any width, so that it's as likely to be fine as coarse.
pub fn any_step(seed: u64) -> u32 {
  var rng = random.new(seed)
  max(u32(rng.next() >> (32 + rng.below(32))), 1)
}

pub fn is_grid(rows: Int, columns: Int) -> Bool {
  gcd(u64(rows), u64(columns)) == 1 and is_prime(u64(rows * columns + 1))
}

// Ranks every grid within 20 rows and 20 columns. The best has to be no more than 20 away in all,
// or one outside those could beat it.
pub fn nearest_grid(rows: Int, columns: Int) -> (Int, Int) {
  var ranked = List<(Int, Int, Int, Int)>()
  for r in max(rows - 20, 1)..=rows + 20 {
    for c in max(columns - 20, 1)..=columns + 20 {
      if is_grid(r, c) {
        ranked.push(((r - rows).abs() + (c - columns).abs(), r * c, r, c))
      }
    }
  }

  (distance, _, best_rows, best_columns) = ranked.sorted()[0]
  if distance > 20 { panic("the nearest grid may be outside the search") }
  (best_rows, best_columns)
}

pub fn span(wells: Int, side: u32, fin: u32) -> Int { wells * side + (wells + 1) * fin }

// Ranks every grid that fits, if any does. The side is above 0.
pub fn largest_grid(width: u32, height: u32, side: u32, fin: u32) -> (Int, Int)? {
  var ranked = List<(Int, Int, Int, Int)>(), r = 1
  while span(r, side, fin) <= height {
    var c = 1
    while span(c, side, fin) <= width {
      if is_grid(r, c) { ranked.push((-r * c, (r - c).abs(), r, c)) }
      c += 1
    }

    r += 1
  }

  (_, _, rows, columns) = try ranked.min()
  (rows, columns)
}
