// Why Montgomery form gives ordinary arithmetic's answers.

part of modular

spec fn radix() -> Int { 1 << 64 }

// The inverse of 2^64, modulo this modulus.
spec fn Modulus.radix_inverse(self) -> Int {
  opaque

  claim result >= 0 and result * radix() % @value == 1

  spec wraps = @value * @word_inverse / radix()
  prove @value * @word_inverse == wraps * radix() + 1
  prove wraps < @value
  proof same_remainder((@value - wraps) * radix(), 1, radix() - @word_inverse, @value)
  @value - wraps
}

// The number that a form stands for, which is form / 2^64 modulo this modulus.
spec fn Modulus.meaning(self, form: Int) -> Int {
  opaque

  require form >= 0
  claim 0 <= result < @value

  form * @radix_inverse() % @value
}

// A number's form stands for that number, and no other form below the modulus does.
proof fn meaning_undoes_radix(modulus: Modulus, x: Int) {
  require x >= 0
  claim modulus.meaning(x * radix()) == x % modulus.value
  claim modulus.meaning(x) * radix() % modulus.value == x % modulus.value
}

proof fn meaning_of_remainder(modulus: Modulus, x: Int) {
  require x >= 0
  claim modulus.meaning(x % modulus.value) == modulus.meaning(x)

  product_of_remainders(x, modulus.radix_inverse(), modulus.value)
}

proof fn forms_are_unique(modulus: Modulus, a: Int, b: Int) {
  require 0 <= a < modulus.value, 0 <= b < modulus.value
  claim (modulus.meaning(a) == modulus.meaning(b)) == (a == b)

  meaning_undoes_radix(modulus, a)
  meaning_undoes_radix(modulus, b)
}

proof fn meaning_of_sum(modulus: Modulus, a: Int, b: Int) {
  require a >= 0, b >= 0

  spec n = modulus.value
  claim modulus.meaning((a + b) % n) == (modulus.meaning(a) + modulus.meaning(b)) % n
}

proof fn meaning_of_multiple(modulus: Modulus, a: Int, b: Int) {
  require a >= 0, b >= 0
  claim modulus.meaning(a * b) == modulus.meaning(a) * b % modulus.value
}

// The reduced product of two forms is the form of the product.
proof fn meaning_of_product(modulus: Modulus, a: Int, b: Int) {
  require a >= 0, b >= 0
  claim modulus.meaning(modulus.meaning(a * b))
    == modulus.meaning(a) * modulus.meaning(b) % modulus.value
}

// The reduced product of 2^128 and a number is that number's form.
proof fn meaning_of_conversion(modulus: Modulus, x: Int) {
  require x >= 0
  claim modulus.meaning(modulus.radix_squared * x) == x * radix() % modulus.value
  claim modulus.meaning(x * radix() % modulus.value) == x % modulus.value
}

// This is the reduction itself, which each way of writing it cites. The multiple of the modulus has
// the same low word as the product, so subtracting it leaves a difference of high words.
proof fn reduction(modulus: Modulus, product: Int, multiple: Int) {
  spec n = modulus.value
  spec gap = product / radix() - multiple * n / radix()

  require 0 <= product < n * radix()
  require multiple == product % radix() * modulus.word_inverse % radix()

  claim -n < gap < n
  claim modulus.meaning(product) == if gap < 0 { gap + n } else { gap }

  product_of_remainders(product % radix() * modulus.word_inverse, n, radix())
  product_of_remainders(product % radix(), n * modulus.word_inverse, radix())
  prove multiple * n % radix() == product % radix()

  // The low words cancel, so the product is gap * 2^64, give or take a multiple of the modulus.
  prove product == gap * radix() + multiple * n
  same_remainder(product, (gap + n) * radix(), multiple - radix(), n)
  meaning_of_remainder(modulus, product)
  meaning_of_remainder(modulus, (gap + n) * radix())
  meaning_undoes_radix(modulus, gap + n)
}

// A modulus's constants follow from its value.
proof fn same_modulus(a: Modulus, b: Modulus) {
  require a.value == b.value
  claim a == b

  product_of_remainders(a.word_inverse, b.value * b.word_inverse, radix())
  product_of_remainders(b.word_inverse, a.value * a.word_inverse, radix())
}

// The power of two that a word's inverse is right for, after this many Newton steps.
spec fn right_part(steps: Int) -> Int {
  match steps {
    0 => 1 << 4
    1 => 1 << 8
    2 => 1 << 16
    3 => 1 << 32
    else => 1 << 64
  }
}

proof fn first_guess_is_right(odd: u64) {
  require odd % 2 == 1

  spec guess = (odd *% 3) ^ 2
  claim odd * guess % 16 == 1

  prove odd % 16 * (guess % 16) % 16 == 1 by bits
}

// If odd * inverse is 1 + error, a step makes it 1 - error^2.
proof fn newton_step(odd: u64, inverse: u64, step: Int) {
  require 0 <= step < 4, odd * inverse % right_part(step) == 1
  claim odd * (inverse *% (2 -% odd *% inverse)) % right_part(step + 1) == 1

  spec factor = 2 -% odd *% inverse
  prove odd *% (inverse *% factor) == (odd *% inverse) *% factor
  if step == 0 { error_squares(odd *% inverse, 1 << 4, 1 << 56) }
  if step == 1 { error_squares(odd *% inverse, 1 << 8, 1 << 48) }
  if step == 2 { error_squares(odd *% inverse, 1 << 16, 1 << 32) }
  if step == 3 { error_squares(odd *% inverse, 1 << 32, 1) }
}

proof fn error_squares(product: u64, part: Int, rest: Int) {
  require part > 1, rest > 0, part * part * rest == radix(), product % part == 1
  claim (product *% (2 -% product)) % (part * part) == 1

  spec error = product / part
  spec wraps = (if product > 2 { product } else { 0 }) - product * (2 -% product) / radix()
  division_is_unique(product *% (2 -% product), part * part, wraps * rest - error * error, 1)
}
