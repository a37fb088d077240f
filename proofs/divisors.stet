// Why trial division can skip the divisors that it does, and stop where it does.

import ../definitions { has_no_factor_below, is_prime_number }

proof fn divisor_of_a_factor(n: Int, factor: Int, divisor: Int) {
  require n >= 0, factor > 0, divisor > 0
  claim if n % factor == 0 and factor % divisor == 0 { n % divisor == 0 }
}

// The other four numbers in each six are multiples of 2 or 3.
pub proof fn neighbors_of_six_suffice(n: Int, multiple: Int) {
  require n >= 0, n % 2 != 0, n % 3 != 0, multiple > 0, multiple % 6 == 0
  require has_no_factor_below(n, multiple - 1)
  claim if n % (multiple - 1) != 0 {
    has_no_factor_below(n, if n % (multiple + 1) == 0 { multiple + 1 } else { multiple + 5 })
  }

  // The numbers that are skipped are multiples of 2 or 3.
  divisor_of_a_factor(n, multiple + 2, 2)
  divisor_of_a_factor(n, multiple + 3, 3)
}

// A factor above the square root has a partner that isn't.
pub proof fn composite_has_a_small_factor(n: Int, root: Int) {
  require n > 1, not is_prime_number(n), root >= 0, n < (root + 1) * (root + 1)
  claim not has_no_factor_below(n, root + 1)

  prove every divisor in root + 1..n {
    if n % divisor == 0 { not has_no_factor_below(n, root + 1) }
  } by {
    division_is_unique(n, n / divisor, divisor, 0)
  }
}

// What's left after dividing by it has no smaller factor either.
pub proof fn least_factor_is_prime(n: Int, factor: Int) {
  require n > 0, factor > 1, n % factor == 0, has_no_factor_below(n, factor)
  claim is_prime_number(factor) and has_no_factor_below(n / factor, factor)
}
