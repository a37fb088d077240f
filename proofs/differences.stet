// Why no exponent below p - 1 takes every nonzero residue of a prime p to 1.
//
// Taking the differences between neighbors in 1^n, 2^n, 3^n and so on, n times over, leaves n
// factorial, which p doesn't divide. It would, if all those powers had the same remainder.

import ../definitions { is_prime_number }
import ./fermat { prime_divides_factor }

// What's left at x, after taking the differences of the nth powers this many times.
spec fn difference(times: Int, n: Int, x: Int) -> Int {
  opaque

  decreases times

  if times <= 0 { return x.power(n) }
  difference(times - 1, n, x + 1) - difference(times - 1, n, x)
}

proof fn product_rule(times: Int, n: Int, x: Int) {
  require times >= 0, n > 0
  claim difference(times, n, x)
    == x * difference(times, n - 1, x) + times * difference(times - 1, n - 1, x + 1)
  decreases times

  if times > 0 {
    product_rule(times - 1, n, x)
    product_rule(times - 1, n, x + 1)
  }
}

proof fn differences_run_out(times: Int, n: Int, x: Int) {
  require times >= 0, n >= 0, x >= 0
  claim difference(times, n, x) >= 0
  claim if times > n { difference(times, n, x) == 0 }
  decreases times + n

  if times > 0 and n > 0 {
    product_rule(times, n, x)
    differences_run_out(times, n - 1, x)
    differences_run_out(times - 1, n - 1, x + 1)
  } else if times > 0 {
    differences_run_out(times - 1, 0, x)
    differences_run_out(times - 1, 0, x + 1)
  }
}

proof fn last_difference_is_no_multiple(n: Int, x: Int, p: Int) {
  require is_prime_number(p), 0 <= n < p, x >= 0
  claim difference(n, n, x) % p != 0
  decreases n

  if n > 0 {
    product_rule(n, n, x)
    differences_run_out(n, n - 1, x)
    differences_run_out(n - 1, n - 1, x + 1)
    last_difference_is_no_multiple(n - 1, x + 1, p)
    if difference(n, n, x) % p == 0 { prime_divides_factor(p, n, difference(n - 1, n - 1, x + 1)) }
  }
}

proof fn differences_of_ones_are_multiples(times: Int, n: Int, x: Int, p: Int) {
  require n >= 0, times > 0, 0 < x < p - times
  require every base in 1..p { base.power(n) % p == 1 }
  claim difference(times, n, x) % p == 0
  decreases times

  if times > 1 {
    differences_of_ones_are_multiples(times - 1, n, x, p)
    differences_of_ones_are_multiples(times - 1, n, x + 1, p)
  }
}

pub proof fn some_power_is_not_one(n: Int, p: Int) {
  require is_prime_number(p), 0 < n < p - 1
  claim any base in 1..p { base.power(n) % p != 1 }

  last_difference_is_no_multiple(n, 1, p)
  if (every base in 1..p { base.power(n) % p == 1 }) {
    differences_of_ones_are_multiples(n, n, 1, p)
  }
}
