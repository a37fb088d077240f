import random
import ./tests/plain { top }

test "the table has the odd primes up to its largest" {
  numbers = List.filled_by(Int(largest_small_prime) - 2, i => u64(i) + 3)
  expect odd_primes == numbers.filter(plain.is_prime)
}

fn expect_plain_answer(n: u64) {
  expect has_small_odd_factor(n) == odd_primes.any(prime => n % prime == 0)
}

// One more step from the largest multiple wraps around, and its product is just past the limit.
test "each prime's multiples are found, right up to the largest" {
  for prime in odd_primes {
    largest = top.round_down(prime)
    for n in [prime, prime * 1_000_003, largest, largest +% prime] { expect_plain_answer(n) }
  }
}

test "small factors are found in random words" (seed: u64) {
  var rng = random.new(seed)
  for _ in 0..10 { expect_plain_answer(rng.next()) }
}
