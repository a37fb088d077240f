// The mathematics that the package's claims are stated in. None of it is compiled, and it calls
// none of the package's code, so each definition can be as slow as it is plain.

pub module

// Whether this is the greatest common divisor of a and a number n above 0.
pub spec fn is_gcd(divisor: Int, a: Int, n: Int) -> Bool {
  divisor > 0 and a % divisor == 0 and n % divisor == 0 and every other in 1..=n {
    if a % other == 0 and n % other == 0 { other <= divisor }
  }
}
