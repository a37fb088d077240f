// Exact arithmetic on whole numbers that are held in floats, which processors multiply in vectors
// much faster than they do 64-bit integers.

// Floats from here to 2^53 are exactly the whole numbers, so adding this rounds a smaller one, and
// leaves it in the low bits.
const rounder = 4_503_599_627_370_496.0  // 2^52

// Returns the whole number that's nearest to a * b, which has to be from 0 to 2^52.
internal inline fn rounded_product(a: F64, b: F64) -> F64 { a.mul_add(b, rounder) - rounder }

// The same, as an integer.
internal inline fn rounded_product_u64(a: F64, b: F64) -> u64 {
  a.mul_add(b, rounder).bits() & ((1 << 52) - 1)
}

// Returns a * b % modulus, for whole numbers below a modulus of up to 2^49.
internal inline fn product_modulo(a: F64, b: F64, modulus: F64) -> F64 {
  // mul_add rounds only its answer, so high + low is the exact product.
  high = a * b
  low = a.mul_add(b, -high)

  // The quotient is within 1 of exact, so what's left is small enough to need no rounding.
  quotient = rounded_product(a, b / modulus)
  rest = quotient.mul_add(-modulus, high) + low
  if rest < 0.0 { rest + modulus } else { rest }
}
