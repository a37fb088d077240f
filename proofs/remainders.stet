// Lemmas about remainders, which know nothing of the package's code.

// Taking a remainder early doesn't change a product's.
pub proof fn product_of_remainders(a: Int, b: Int, n: Int) {
  require a >= 0, b >= 0, n > 0
  claim a % n * b % n == a * b % n
  claim a * (b % n) % n == a * b % n
  claim a % n * (b % n) % n == a * b % n

  same_remainder(a * b, a % n * b, a / n * b, n)
  same_remainder(a * b, a * (b % n), b / n * a, n)
  same_remainder(a % n * b, a % n * (b % n), b / n * (a % n), n)
}

// Numbers that differ by a multiple of n have the same remainder.
pub proof fn same_remainder(a: Int, b: Int, times: Int, n: Int) {
  require a >= 0, b >= 0, n > 0, a == b + times * n
  claim a % n == b % n

  division_is_unique(a, n, b / n + times, b % n)
}
