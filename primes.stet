// Primality for 64-bit numbers.

pub module

import ./modular { Modulus }

// The first twelve primes are 2 and these. The least composite that passes Miller-Rabin for all
// twelve is about 3 * 10^23 (Sorenson and Webster, 2017), which is far above 2^64. Eleven aren't
// enough, since 3825123056546413051 passes for all but 37.
const odd_bases: [u64; 11] = [3, 5, 7, 11, 13, 17, 19, 23, 29, 31, 37]

// Returns whether n is prime. The answer is exact, and involves no chance.
pub fn is_prime(n: u64) -> Bool {
  if n < 3 or n % 2 == 0 { return n == 2 }
  for base in odd_bases {
    if n % base == 0 { return n == base }
  }

  // Nearly every composite fails for 2, so that's tried before paying for the other eleven.
  modulus = Modulus.new(n) catch _ { panic("n is odd and above 1") }
  passes_miller_rabin(modulus, [2]) and passes_miller_rabin(modulus, odd_bases)
}

// Whether the modulus is a strong probable prime to each of the bases.
fn passes_miller_rabin<count>(modulus: Modulus, bases: [u64; count]) -> Bool {
  twos = (modulus.value - 1).trailing_zeros()
  odd_part = (modulus.value - 1) >> twos
  one = modulus.residue(1)
  minus_one = modulus.residue(modulus.value - 1)

  for power in modulus.powers(bases, odd_part) {
    if power == one { continue }
    var square = power
    for _ in 1..twos {
      if square == minus_one { break }
      square = square.times(square)
    }

    if square != minus_one { return false }
  }

  true
}
