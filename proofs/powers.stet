// Why Yao's method gives a power. A Power and each lane of a VectorPower share these lemmas.

part of modular

// What the piles multiply up to: pile 1 * pile 2^2 * pile 3^3.
spec fn piled(first: Int, second: Int, third: Int) -> Int {
  first * second * second * third * third * third
}

// The answer that a power with these forms will give, once it has taken in these bits.
spec fn Modulus.outcome(self, square: u64, first: u64, second: u64, third: u64, bits: u64) -> Int {
  opaque

  piled(@meaning(first), @meaning(second), @meaning(third)) * @meaning(square).power(bits) % @value
}

// The reduced product of two forms.
spec fn Modulus.product(self, a: Int, b: Int) -> u64 {
  opaque

  require a >= 0, b >= 0
  claim result < @value and result == @meaning(a * b)
  claim @meaning(result) == @meaning(a) * @meaning(b) % @value

  proof meaning_of_product(self, a, b)

  u64(@meaning(a * b))
}

// What a step leaves in a pile, which it multiplies only if the bits choose it.
spec fn Modulus.pile_after(self, pile: u64, square: u64, is_chosen: Bool) -> u64 {
  if is_chosen { @product(pile, square) } else { pile }
}

proof fn first_outcome(modulus: Modulus, base: u64, factor: u64, one: u64, bits: u64) {
  require modulus.meaning(one) == 1

  about modulus.outcome(base, factor, one, one, bits)
  claim modulus.outcome(base, factor, one, one, bits)
    == modulus.meaning(factor) * modulus.meaning(base).power(bits) % modulus.value
}

proof fn step_keeps_outcome(
  modulus: Modulus,
  square: u64,
  first: u64,
  second: u64,
  third: u64,
  bits: u64,
) {
  spec squared = modulus.product(square, square)
  spec next = modulus.product(squared, squared)
  spec new_first = modulus.pile_after(first, square, bits % 4 == 1)
  spec new_second = modulus.pile_after(second, square, bits % 4 == 2)
  spec new_third = modulus.pile_after(third, square, bits % 4 == 3)
  claim modulus.outcome(next, new_first, new_second, new_third, bits / 4)
    == modulus.outcome(square, first, second, third, bits)

  spec (n, x) = (modulus.value, modulus.meaning(square))
  spec (a, b, c) = (modulus.meaning(first), modulus.meaning(second), modulus.meaning(third))
  spec new_piles =
    piled(modulus.meaning(new_first), modulus.meaning(new_second), modulus.meaning(new_third))
  piles_take_digit(a, b, c, x, bits % 4, n)
  prove new_piles % n == piled(a, b, c) * x.power(bits % 4) % n
  product_of_remainders(x * x, x * x, n)
  power_by_digit(x, bits, 4, n)
  same_factors(
    new_piles,
    piled(a, b, c) * x.power(bits % 4),
    modulus.meaning(next).power(bits / 4),
    x.power(4).power(bits / 4),
    n,
  )
}

proof fn piles_take_digit(a: Int, b: Int, c: Int, x: Int, digit: Int, n: Int) {
  require a >= 0, b >= 0, c >= 0, x >= 0, 0 <= digit < 4, n > 0

  spec new_a = if digit == 1 { a * x % n } else { a }
  spec new_b = if digit == 2 { b * x % n } else { b }
  spec new_c = if digit == 3 { c * x % n } else { c }
  claim piled(new_a, new_b, new_c) % n == piled(a, b, c) * x.power(digit) % n

  unfold x.power(digit) 4
  if digit == 1 { product_of_remainders(a * x, b * b * c * c * c, n) }
  if digit == 2 {
    same_factors(new_b * new_b, b * x * b * x, a * c * c * c, a * c * c * c, n)
  }

  if digit == 3 {
    same_factors(new_c * new_c * new_c, c * x * c * x * c * x, a * b * b, a * b * b, n)
  }
}

proof fn last_outcome(modulus: Modulus, square: u64, first: u64, second: u64, third: u64) {
  spec once = modulus.product(first, third)
  spec twice = modulus.product(second, third)
  claim modulus.meaning(modulus.product(once, modulus.product(twice, twice)))
    == modulus.outcome(square, first, second, third, 0)

  spec (a, b, c) = (modulus.meaning(first), modulus.meaning(second), modulus.meaning(third))
  product_of_remainders(b * c, b * c, modulus.value)
  product_of_remainders(a * c, b * c * b * c, modulus.value)
}

// One pass of the loop that takes an exponent a bit at a time.
proof fn bit_keeps_outcome(power: Int, square: Int, bits: Int, n: Int) {
  require 0 <= power < n, square >= 0, bits >= 0

  spec new_power = power * (if bits % 2 == 1 { square } else { 1 }) % n
  claim new_power * (square * square % n).power(bits / 2) % n == power * square.power(bits) % n

  prove square.power(2) == square * square
  prove square.power(bits % 2) == if bits % 2 == 1 { square } else { 1 }

  power_by_digit(square, bits, 2, n)
}
