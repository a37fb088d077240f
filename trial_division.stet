// Finds a composite's least factor, by trying divisors in order.
//
// Small divisors are tried one at a time. Larger ones are tried a turn of a wheel at a time, in
// floating point, since processors have vectors for that and none for dividing integers.

import ./definitions { has_no_factor_below, is_prime_number }
import ./proofs/divisors { composite_has_a_small_factor, neighbors_of_six_suffice }

// A prime above 11 has no factor in common with this, which leaves 480 divisors to try in a turn.
const wheel: u32 = 2 * 3 * 5 * 7 * 11
const half_wheel = wheel / 2

// A turn's middle is a multiple of the wheel, and its divisors are this far below and above it.
const offsets: List<F64> = List
  .filled_by(Int(half_wheel), i => u64(i))
  .filter(offset => offset.gcd(wheel) == 1)
  .map(offset => F64(offset))

// From this turn on, quotients are small enough for floats, as over_pair_by_division claims.
const first_middle: u64 = 15 * wheel

// From here on, two terms of a series are as good as a division.
const first_series_middle: u64 = 1 << 22

// No u64 has a square root of 2^32.
const max_middle: u64 = (1 << 32) + half_wheel

const lanes = 8

// That a turn of the wheel notices a number's least factor, and raises no alarm before it. The
// prover can't follow the exact roundings that this takes, so it's only tested, and each claim that
// needs it says so. It calls ordinary code, so keep it out of a `proved require` (see AGENTS.md).
internal spec fn turns_are_exact() -> Bool {
  opaque

  every n: u64 {
    every middle in first_middle..=max_middle {
      if middle % wheel == 0 and has_no_factor_below(n, middle - half_wheel) {
        has_factor_near(n, middle) != has_no_factor_below(n, middle + half_wheel)
      }
    }
  }
}

// This keeps the proof below quick, which matters since each program that relies on it repeats it.
proof fn turn_is_exact(n: u64, middle: u64) {
  require turns_are_exact(), first_middle <= middle <= max_middle, middle % wheel == 0
  require has_no_factor_below(n, middle - half_wheel)
  claim has_factor_near(n, middle) != has_no_factor_below(n, middle + half_wheel)
}

// Returns the least prime factor of a composite, which is known to have none below `from`. It only
// returns none if a turn of the wheel went wrong.
internal simd fn least_factor(composite: u64, from: u64) -> u64? {
  spec is_findable = turns_are_exact()
    and composite > 1
    and not is_prime_number(composite)
    and has_no_factor_below(composite, from)

  claim if result is some(factor) { factor > 1 and composite % factor == 0 }
  claim if is_findable {
    result is some(factor) and has_no_factor_below(composite, factor)
  }

  if composite % 2 == 0 { return 2 }
  if composite % 3 == 0 { return 3 }
  if first_factor(composite, from, first_middle - half_wheel) is some(factor) { return factor }

  last_middle = composite.isqrt() + half_wheel
  for middle in max(from.round_down(wheel), first_middle)..=last_middle by wheel {
    // The turns go in order, so the first that has a factor has the least.
    invariant if is_findable { has_no_factor_below(composite, middle - half_wheel) }

    proof if is_findable { turn_is_exact(composite, middle) }
    if has_factor_near(composite, middle) {
      return first_factor(composite, middle - half_wheel, middle + half_wheel)
    }
  }

  proof if is_findable { composite_has_a_small_factor(composite, composite.isqrt()) }
  none
}

// Only a bug in a turn of the wheel could lead here, as `prime_factors` claims.
internal fn missed_a_factor() -> never { panic("trial division missed a factor") }

// Tries the numbers from about `from` to `to` that are next to a multiple of 6, as every prime
// above 3 is.
fn first_factor(n: u64, from: u64, to: u64) -> u64? {
  claim if result is some(factor) { factor > 1 and n % factor == 0 }

  spec has_none_before = n % 2 != 0 and n % 3 != 0 and has_no_factor_below(n, from)
  claim if has_none_before { has_no_factor_below(n, result else to) }

  for multiple in max(from.round_down(6), 6)..=to by 6 {
    // The divisors go in order, so the first that divides is the least.
    invariant if has_none_before { has_no_factor_below(n, multiple - 1) }

    proof if has_none_before { neighbors_of_six_suffice(n, multiple) }
    if n % (multiple - 1) == 0 { return multiple - 1 }
    if n % (multiple + 1) == 0 { return multiple + 1 }
  }

  none
}

// Whether one of the divisors in the turn with this middle divides n.
inline fn has_factor_near(n: u64, middle: u64) -> Bool {
  proved require first_middle <= middle <= max_middle

  if middle < first_series_middle {
    return has_factor_by(n, F64(middle), offset => over_pair_by_division(F64(n), middle, offset))
  }

  has_factor_by(n, F64(middle), offset => over_pair_by_series(F64(n), middle, offset))
}

inline fn over_pair_by_division(n: F64, middle: u64, offset: F64) -> F64 {
  proved require first_middle <= middle <= max_middle
  claim gives_quotient(result, n, F64(middle), offset)

  n / (F64(middle) * F64(middle) - offset * offset)
}

// The divisions don't depend on the offset, so they're done once for a turn.
inline fn over_pair_by_series(n: F64, middle: u64, offset: F64) -> F64 {
  proved require first_series_middle <= middle <= max_middle
  claim gives_quotient(result, n, F64(middle), offset)

  square = F64(middle) * F64(middle)
  first_term = n / square
  (first_term / square).mul_add(offset * offset, first_term)
}

// Whether multiplying by one of a pair gives n over the other, to within 0.4. The offset has either
// sign. A quotient is below 2^49, so rounding n to a float and rounding it here each move it by at
// most 1/32, and the nearest whole number is still the right one.
spec fn gives_quotient(over_pair: F64, n: F64, middle: F64, offset: F64) -> Bool {
  is_in_range = 1.0 <= n <= 1.85e19 and -F64(half_wheel) <= offset <= F64(half_wheel)
  (quotient, divisor) = (over_pair * (middle + offset), middle - offset)
  not is_in_range
    or (quotient < F64(1 << 49) and quotient.mul_add(divisor, -n).abs() <= 0.4 * divisor)
}

// Tries the divisors in pairs, one on each side of the middle. `over_pair` gives roughly n over a
// pair's product, and multiplying that by either divisor gives n over the other.
inline fn has_factor_by(n: u64, middle: F64, over_pair: fn(F64) -> F64) -> Bool {
  // A float has 53 bits, so it takes two to hold n exactly.
  (high, low) = (F64(n & ~0x7ff), F64(n & 0x7ff))

  var found = [u64(0); lanes]
  for at in 0..offsets.size by lanes {
    for k in 0..lanes {
      offset = offsets[at + k]
      (below, above, ratio) = (middle - offset, middle + offset, over_pair(offset))

      // mul_add rounds only its answer, so each test is true just if quotient * divisor is n.
      is_factor = (rounded_product(ratio, above).mul_add(below, -high) == low)
        | (rounded_product(ratio, below).mul_add(above, -high) == low)
      found[k] = if is_factor { 1 } else { found[k] }
    }
  }

  var any: u64 = 0
  for k in 0..lanes { any |= found[k] }
  any != 0
}

// Floats from here to 2^53 are exactly the whole numbers, so adding this rounds a smaller one.
const rounder = 4_503_599_627_370_496.0  // 2^52

// Returns the whole number that's nearest to a * b, which has to be from 0 to 2^52.
inline fn rounded_product(a: F64, b: F64) -> F64 { a.mul_add(b, rounder) - rounder }
