import random
import ./primes
import ./tests/plain { top }

fn divisors_near(middle: u64) -> List<u64> {
  List.filled_by(wheel, i => middle - half_wheel + u64(i)).filter(n => n.gcd(wheel) == 1)
}

fn expect_plain_turn(n: u64, middle: u64, divisors: [u64]) {
  expect has_factor_near(n, middle) == divisors.any(divisor => n % divisor == 0)
}

// Quotients are least exact for the largest numbers, in the first turn that finds them each way.
test "every divisor in a turn is tried, at each end of both ways to find a quotient" {
  series_start = first_series_middle.round_up(wheel)
  middle = each(first_middle, series_start - wheel, series_start, u64(1 << 32).round_up(wheel))
  divisors = divisors_near(middle)
  for divisor in divisors {
    multiple = top.round_down(divisor)
    expect has_factor_near(multiple, middle)
    expect_plain_turn(multiple - 1, middle, divisors)
  }
}

test "a turn agrees with integer division, at and beside a multiple" (seed: u64) {
  var rng = random.new(seed)
  middle = first_middle + (rng.next() >> (32 + rng.below(20))).round_down(wheel)
  divisors = divisors_near(middle)
  multiple = (rng.next() >> rng.below(34)).round_down(divisors[rng.below(divisors.size)])
  for n in [multiple, multiple ^ 1, multiple ^ 0x800] { expect_plain_turn(n, middle, divisors) }
}

// This is what turns_are_exact says, from the smallest quotient to the largest.
test "a turn notices the least factor, and the turn before it doesn't" (seed: u64) {
  var rng = random.new(seed)
  p = primes.nearest_prime(first_middle + wheel + ((rng.next() % 4_294_000_000) >> rng.below(20)))
  middle = (p + half_wheel).round_down(wheel)
  for quotient in [1, p, primes.nearest_prime(top / p - 2000)] {
    expect has_factor_near(p * quotient, middle)
    expect not has_factor_near(p * quotient, middle - wheel)
  }
}

test "the least factor is found on each side of where the wheel starts" {
  for p in first_middle - half_wheel - 100..first_middle - half_wheel + 100 {
    if not plain.is_prime(p) { continue }
    for from in [2, p] {
      expect least_factor(p * p, from) == p
      expect least_factor(p * 281_474_976_710_597, from) == p
    }
  }
}

test "the least factor agrees with the plain version" (seed: u64) {
  var rng = random.new(seed)
  n = random_prime(edit rng) * random_prime(edit rng)
  expect least_factor(n, 2) == plain.least_factor(n)
}

// Returns a prime of up to 18 bits.
fn random_prime(edit rng: random.Rng) -> u64 {
  var n = 2 + (rng.next() >> 46)
  while not plain.is_prime(n) { n += 1 }
  n
}

test "the smaller of two factors in one turn is the one that's found" {
  expect least_factor(1_000_003 * 1_000_033, 2) == 1_000_003
  expect least_factor(4_294_967_291 * 4_294_967_279, 4_294_900_000) == 4_294_967_279
}
