// Integers modulo any odd 64-bit number above 1.
//
//     modulus = Modulus.new(101)
//     product = modulus.residue(20).times(modulus.residue(30))  // product.value() is 95
//
// A number x is held in Montgomery form, as x * 2^64 % modulus. Multiplying two of those takes
// three machine multiplications and no division. Timing depends on the values, so this isn't for
// secrets.

pub module

import ./definitions { is_gcd, is_strong_probable_prime, passes_from, passes_twelve_rounds }
import ./proofs/halves { high_half, low_half, product_by_halves }
import ./proofs/remainders {
  divides_remainder, power_by_digit, product_of_remainders, same_factors, same_remainder,
}

part miller_rabin, power, residues, vectors
part proofs/inverses, proofs/montgomery, proofs/powers, proofs/rounds

// A modulus, with the two constants that let its arithmetic do without division.
pub type Modulus {
  pub readonly value: u64,
  word_inverse: u64,   // The inverse of value, modulo 2^64.
  radix_squared: u64,  // 2^128 % value
} where value >= 3 and value *% word_inverse == 1 and radix_squared < value
  claim @radix_squared == (1 << 128) % @value

// An integer modulo some Modulus. Two are equal if they have the same modulus and the same value.
pub type Residue { form: u64, pub readonly modulus: Modulus } where form < modulus.value

pub Modulus is Equal
pub Residue is Equal

pub data InvalidModulus { value: u64 }

InvalidModulus is Shown {
  fn text(self) -> Text { "a modulus has to be odd and above 1, and {@value} isn't" }
}

// Has the greatest common divisor of the number and the modulus, which is above 1.
pub data NoInverse { common_factor: u64 }

NoInverse is Shown {
  fn text(self) -> Text {
    "there's no inverse, since {@common_factor} divides both the number and the modulus"
  }
}

Residue is Shown {
  fn text(self) -> Text { "{@value()} (mod {@modulus.value})" }
}

// `==` compares forms, and a value has only one of those.
pub proof fn equal_values_are_equal_residues(a: Residue, b: Residue) {
  claim (a == b) == (a.modulus.value == b.modulus.value and a.value() == b.value())

  if a.modulus.value == b.modulus.value {
    same_modulus(a.modulus, b.modulus)
    forms_are_unique(a.modulus, a.form, b.form)
  }
}

// Sets up a modulus. This divides, so do it once and keep the result.
pub fn Modulus.new(value: u64) -> Modulus fails InvalidModulus {
  claim never panics
  claim succeeds == (value > 1 and value % 2 == 1)
  claim if succeeds { result.value == value }

  if value < 3 or value % 2 == 0 { fail InvalidModulus { value } }

  (_, radix) = u64(1).div_wide(0, value)
  (_, radix_squared) = radix.div_wide(0, value)
  Modulus { value, word_inverse: word_inverse_of(value), radix_squared }
}

// Returns the inverse of an odd number, modulo 2^64.
internal inline fn word_inverse_of(odd: u64) -> u64 {
  claim if odd % 2 == 1 { odd *% result == 1 }

  // The first guess is right in its low 5 bits, and each Newton step doubles that.
  var inverse = (odd *% 3) ^ 2
  proof if odd % 2 == 1 { first_guess_is_right(odd) }
  for step in 0..4 {
    proof if odd % 2 == 1 { newton_step(odd, inverse, step) }
    inverse = inverse *% (2 -% odd *% inverse)
  }

  inverse
}

// Returns n modulo this modulus. It may be any size.
pub inline fn Modulus.residue(self, n: u64) -> Residue {
  claim never panics
  claim result.value() == n % @value and result.modulus == self

  Residue { form: @form_of(n), modulus: self }
}

// Returns the ordinary number that this stands for, from 0 up to one less than the modulus.
pub inline fn Residue.value(self) -> u64 {
  claim never panics
  claim result < @modulus.value
  claim result == @modulus.meaning(@form)

  @modulus.reduced_product(@form, 1)
}

pub inline fn Residue.plus(self, other: Residue) -> Residue {
  require @modulus.value == other.modulus.value
  claim never panics
  claim result.value() == (@value() + other.value()) % @modulus.value
  claim result.modulus == @modulus

  // The plain sum could overflow when the modulus is above 2^63.
  room = @modulus.value - other.form
  @with_form(if @form < room { @form + other.form } else { @form - room })
}

pub inline fn Residue.minus(self, other: Residue) -> Residue {
  require @modulus.value == other.modulus.value
  claim never panics
  claim (result.value() + other.value()) % @modulus.value == @value()
  claim result.modulus == @modulus

  proof same_modulus(@modulus, other.modulus)
  proof meaning_of_sum(@modulus, @modulus.difference(@form, other.form), other.form)
  @with_form(@modulus.difference(@form, other.form))
}

pub inline fn Residue.times(self, other: Residue) -> Residue {
  require @modulus.value == other.modulus.value
  claim never panics
  claim result.value() == @value() * other.value() % @modulus.value
  claim result.modulus == @modulus and result.form == @modulus.product(@form, other.form)

  proof same_modulus(@modulus, other.modulus)

  // This is reduced_product, but with `other` multiplied first. In a chain such as x = x.times(y),
  // that part then needn't wait for x, which saves a quarter of the time.
  multiple = @form *% (other.form *% @modulus.word_inverse)
  prove multiple == @form *% other.form *% @modulus.word_inverse
  prove @modulus.reduced(@form.mul_high(other.form), multiple)
    == @modulus.reduced_product(@form, other.form)
  @with_form(@modulus.reduced(@form.mul_high(other.form), multiple))
}

// Returns this to a power. Anything to the power 0 is 1, even 0.
pub fn Residue.pow(self, exponent: u64) -> Residue {
  claim terminates
  claim never panics
  claim result.value() == Int(@value()).power(exponent) % @modulus.value
  claim result.modulus == @modulus

  // Putting a Power's piles together takes longer than they save on a short exponent.
  if exponent < 1 << 12 { return @short_pow(exponent) }

  var power = Power.new(@modulus, @modulus.form_of(1), @form), bits = exponent
  while bits != 0 {
    invariant power.outcome(@modulus, bits) == Int(@value()).power(exponent) % @modulus.value

    power.step(@modulus, bits)
    bits >>= 2
  }

  @with_form(power.result(@modulus))
}

// Goes a bit at a time. A clear bit multiplies by 1, which costs less than a mispredicted branch.
inline fn Residue.short_pow(self, exponent: u64) -> Residue {
  claim result.value() == Int(@value()).power(exponent) % @modulus.value
  claim result.modulus == @modulus

  one = @modulus.form_of(1)
  var power = one, square = @form, bits = exponent
  while bits != 0 {
    invariant power < @modulus.value and square < @modulus.value
    invariant @modulus.meaning(power) * @modulus.meaning(square).power(bits) % @modulus.value
      == Int(@value()).power(exponent) % @modulus.value

    proof bit_keeps_outcome(@modulus.meaning(power), @modulus.meaning(square), bits, @modulus.value)
    power = @modulus.reduced_product(power, if (bits & 1) == 1 { square } else { one })
    square = @modulus.reduced_product(square, square)
    bits >>= 1
  }

  @with_form(power)
}

// Returns the residue whose product with this one is 1. The modulus needn't be prime, but there's
// no inverse if the two have a common factor.
pub fn Residue.inverse(self) -> Residue fails NoInverse {
  claim terminates
  claim never panics
  claim if succeeds { result.value() * @value() % @modulus.value == 1 }
  claim if succeeds {
    result.modulus == @modulus and is_gcd(1, @value(), @modulus.value)
  }

  claim if fails NoInverse { common_factor: factor } {
    factor > 1 and is_gcd(factor, @value(), @modulus.value)
  }

  // It never refuses a number that has an inverse.
  claim if fails {
    every other: u64 { other * @value() % @modulus.value != 1 }
  }

  if @form == 0 { fail NoInverse { common_factor: @modulus.value } }

  (common_factor, almost, halvings) = almost_inverse(@form, @modulus.value)
  proof {
    spec inverse = @modulus.product((1 << (192 - halvings)) % @modulus.value, almost)
    halvings_cancel(@modulus, @form, almost, common_factor, halvings)
    common_factor_is_greatest(@modulus, @form, common_factor, @modulus.meaning(inverse))
    if common_factor != 1 {
      common_factor_rules_out_inverse(@value(), @modulus.value, common_factor)
    }
  }

  if common_factor != 1 { fail NoInverse { common_factor } }

  // The form is value * 2^64, so `almost` has to be multiplied by 2^(128 - halvings) to be the
  // inverse's form. The reduction takes away another 2^64.
  @with_form(@modulus.reduced_product(@modulus.power_of_two(192 - halvings), almost))
}

// Returns the greatest common divisor g of x and an odd n, with a number y and a count of halvings
// for which x * y == g * 2^halvings, modulo n.
//
// This is the binary extended GCD, with its halvings put off to the end, as in Kaliski's method.
// Each pass keeps x * s == v * 2^halvings and x * r == -u * 2^halvings, modulo n, or both negated.
inline fn almost_inverse(x: u64, n: u64) -> (u64, u64, Int) {
  require 0 < x < n
  proved require n % 2 == 1
  claim 1 <= result.2 <= 128
  claim 1 <= result.0 <= x and x % result.0 == 0 and n % result.0 == 0
  claim x * result.1 % n == result.0 * (1 << result.2) % n

  var halvings = x.trailing_zeros(), swaps: u64 = 0
  var u = n, v = x >> halvings, r: u64 = 0, s: u64 = 1

  // These make up x from u and v, as s and r make up n.
  spec var x_per_u = 0
  spec var x_per_v = 1 << halvings
  prove halvings < 64 and v % 2 == 1 and v << halvings == x by bits
  while u != v {
    invariant u % 2 == 1 and v % 2 == 1 and u * s + v * r == n
    invariant x_per_u >= 0 and x_per_v >= 0 and u * x_per_u + v * x_per_v == x
    invariant s * x_per_v - r * x_per_u
      == if swaps % 2 == 0 { 1 << halvings } else { -(1 << halvings) }
    invariant 0 <= halvings <= u.leading_zeros() + v.leading_zeros()

    // The gap has the same zeros whichever way round it's taken, so they're counted while the two
    // numbers are compared. That's the wait that sets this loop's speed.
    zeros = (v -% u).trailing_zeros()
    is_swapped = u >= v
    gap = if is_swapped { u - v } else { v - u }
    kept = if is_swapped { s } else { r }

    // Guards would take a fifth of the time, so it's proved that none of these wraps.
    prove 0 < zeros < 64 and 1 << zeros <= gap by bits
    prove (gap >> zeros) % 2 == 1 and (gap >> zeros) << zeros == gap by bits
    prove r + s <= n and gap * kept <= n
    prove kept << zeros <= n
    prove (gap >> zeros).leading_zeros() >= max(u, v).leading_zeros() + zeros by bits
    proof shift_of_sum(halvings, zeros)
    spec kept_per = if is_swapped { x_per_u } else { x_per_v }
    spec x_per_u += x_per_v
    spec x_per_v = kept_per * (1 << zeros)
    (u, v) = (if is_swapped { v } else { u }, gap >> (zeros & 63))
    (r, s) = (kept <<% (zeros & 63), r +% s)
    halvings = halvings +% zeros
    swaps = swaps +% u64(Int(is_swapped))
  }

  proof division_is_unique(n, u, r + s, 0)
  proof division_is_unique(x, u, x_per_u + x_per_v, 0)
  proof if swaps % 2 == 1 {
    same_remainder(x * r, u * (1 << halvings), x_per_v, n)
  } else {
    same_remainder(x * s, u * (1 << halvings), x_per_u, n)
  }

  (u, if swaps % 2 == 1 { r } else { s }, halvings)
}

// Returns 2^exponent modulo this modulus.
inline fn Modulus.power_of_two(self, exponent: Int) -> u64 {
  require 64 <= exponent < 192
  claim result == (1 << exponent) % @value

  radix_cubed = @reduced_product(@radix_squared, @radix_squared)
  start = if exponent < 128 { @radix_squared } else { radix_cubed }
  proof if exponent < 128 {
    meaning_of_shift(self, start, 128, exponent % 64)
  } else {
    meaning_of_conversion(self, @radix_squared)
    meaning_of_shift(self, start, 192, exponent % 64)
  }

  @reduced_product(start, u64(1) << (exponent % 64))
}

inline fn Residue.with_form(self, form: u64) -> Residue { Residue { form, modulus: @modulus } }

inline fn Modulus.form_of(self, n: u64) -> u64 {
  claim result < @value and @meaning(result) == n % @value

  proof meaning_of_conversion(self, n)
  @reduced_product(@radix_squared, n)
}

// Montgomery's reduction, which gives a * b / 2^64 modulo this modulus. It needs a to be below the
// modulus, but b may be any size.
//
// It subtracts the multiple of the modulus that has the same low word as the product. The textbook
// adds a multiple instead, which needs a 129th bit when the modulus is above 2^63.
inline fn Modulus.reduced_product(self, a: u64, b: u64) -> u64 {
  claim if a < @value { result == @product(a, b) }

  proof if a < @value { reduction(self, a * b, a *% b *% @word_inverse) }
  @reduced(a.mul_high(b), a *% b *% @word_inverse)
}

inline fn Modulus.reduced(self, high_word: u64, multiple: u64) -> u64 {
  @difference(high_word, multiple.mul_high(@value))
}

// Returns a - b modulo this modulus, for numbers below it. Adding the modulus undoes the wrap.
inline fn Modulus.difference(self, a: u64, b: u64) -> u64 {
  if a < b { a -% b +% @value } else { a -% b }
}
