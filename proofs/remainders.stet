// Lemmas about remainders, which know nothing of the package's code.

// Taking a remainder early doesn't change a product's.
pub proof fn product_of_remainders(a: Int, b: Int, n: Int) {
  require a >= 0, b >= 0, n > 0
  claim a % n * b % n == a * b % n
  claim a * (b % n) % n == a * b % n
  claim a % n * (b % n) % n == a * b % n
}

// Numbers that differ by a multiple of n have the same remainder.
pub proof fn same_remainder(a: Int, b: Int, times: Int, n: Int) {
  require a >= 0, b >= 0, n > 0, a == b + times * n
  claim a % n == b % n
}

// Either factor of a product can be swapped for one with the same remainder.
pub proof fn same_factors(a: Int, other_a: Int, b: Int, other_b: Int, n: Int) {
  require a >= 0, other_a >= 0, b >= 0, other_b >= 0, n > 0
  require a % n == other_a % n, b % n == other_b % n
  claim a * b % n == other_a * other_b % n
}

// Splits a power at its exponent's lowest digit.
pub proof fn power_by_digit(x: Int, exponent: Int, radix: Int, n: Int) {
  require x >= 0, exponent >= 0, radix > 0, n > 0

  spec (digit, rest) = (exponent % radix, exponent / radix)
  claim x.power(exponent) == x.power(digit) * x.power(radix).power(rest)
  claim (x.power(radix) % n).power(rest) % n == x.power(radix).power(rest) % n
  claim x.power(digit) >= 0 and x.power(radix) >= 0
  claim x.power(radix).power(rest) >= 0 and (x.power(radix) % n).power(rest) >= 0

  power_of_sum(x, digit, radix * rest)
  power_of_power(x, radix, rest)
  power_of_remainder(x.power(radix), rest, n)
}

// A divisor of a and b also divides a * x + b * y.
pub proof fn divides_combination(divisor: Int, a: Int, x: Int, b: Int, y: Int) {
  require divisor > 0, a >= 0, b >= 0, a * x + b * y >= 0
  require a % divisor == 0, b % divisor == 0
  claim (a * x + b * y) % divisor == 0
}

// A divisor of a and n also divides the remainder of any multiple of a.
pub proof fn divides_remainder(divisor: Int, a: Int, times: Int, n: Int) {
  require divisor > 0, a >= 0, times >= 0, n > 0, a % divisor == 0, n % divisor == 0
  claim a * times % n % divisor == 0
}
