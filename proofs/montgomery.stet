// Why Montgomery form gives ordinary arithmetic's answers.

part of modular

spec fn radix() -> Int { 1 << 64 }

// The inverse of 2^64, modulo this modulus.
spec fn Modulus.radix_inverse(self) -> Int {
  opaque

  claim result >= 0 and result * radix() % @value == 1

  spec wraps = @value * @word_inverse / radix()
  prove @value * @word_inverse == wraps * radix() + 1
  prove wraps < @value
  proof same_remainder((@value - wraps) * radix(), 1, radix() - @word_inverse, @value)
  @value - wraps
}

// The number that a form stands for, which is form / 2^64 modulo this modulus.
spec fn Modulus.meaning(self, form: Int) -> Int {
  opaque

  require form >= 0
  claim 0 <= result < @value

  form * @radix_inverse() % @value
}

// A number's form stands for that number, and no other form below the modulus does.
proof fn meaning_undoes_radix(modulus: Modulus, x: Int) {
  require x >= 0
  claim modulus.meaning(x * radix()) == x % modulus.value
  claim modulus.meaning(x) * radix() % modulus.value == x % modulus.value

  unfold modulus.meaning(x * radix())
  unfold modulus.meaning(x)
  product_of_remainders(x, modulus.radix_inverse() * radix(), modulus.value)
  product_of_remainders(x * modulus.radix_inverse(), radix(), modulus.value)
}

proof fn meaning_of_remainder(modulus: Modulus, x: Int) {
  require x >= 0
  claim modulus.meaning(x % modulus.value) == modulus.meaning(x)

  unfold modulus.meaning(x % modulus.value)
  unfold modulus.meaning(x)
  product_of_remainders(x, modulus.radix_inverse(), modulus.value)
}

proof fn forms_are_unique(modulus: Modulus, a: Int, b: Int) {
  require 0 <= a < modulus.value, 0 <= b < modulus.value
  claim (modulus.meaning(a) == modulus.meaning(b)) == (a == b)

  meaning_undoes_radix(modulus, a)
  meaning_undoes_radix(modulus, b)
}

proof fn meaning_of_sum(modulus: Modulus, a: Int, b: Int) {
  require a >= 0, b >= 0

  spec n = modulus.value
  claim modulus.meaning((a + b) % n) == (modulus.meaning(a) + modulus.meaning(b)) % n

  meaning_of_remainder(modulus, a + b)
  unfold modulus.meaning(a + b)
  unfold modulus.meaning(a)
  unfold modulus.meaning(b)
  spec (x, y) = (a * modulus.radix_inverse(), b * modulus.radix_inverse())
  same_remainder(x + y, x % n + y % n, x / n + y / n, n)
}

proof fn meaning_of_multiple(modulus: Modulus, a: Int, b: Int) {
  require a >= 0, b >= 0
  claim modulus.meaning(a * b) == modulus.meaning(a) * b % modulus.value

  unfold modulus.meaning(a * b)
  unfold modulus.meaning(a)
  product_of_remainders(a * modulus.radix_inverse(), b, modulus.value)
}

// The reduced product of two forms is the form of the product.
proof fn meaning_of_product(modulus: Modulus, a: Int, b: Int) {
  require a >= 0, b >= 0
  claim modulus.meaning(modulus.meaning(a * b))
    == modulus.meaning(a) * modulus.meaning(b) % modulus.value

  meaning_of_multiple(modulus, a, b)
  meaning_of_remainder(modulus, b * modulus.meaning(a))
  meaning_of_multiple(modulus, b, modulus.meaning(a))
}

// The reduced product of 2^128 and a number is that number's form.
proof fn meaning_of_conversion(modulus: Modulus, x: Int) {
  require x >= 0
  claim modulus.meaning(modulus.radix_squared * x) == x * radix() % modulus.value
  claim modulus.meaning(x * radix() % modulus.value) == x % modulus.value

  meaning_of_multiple(modulus, modulus.radix_squared, x)
  meaning_of_remainder(modulus, radix() * radix())
  meaning_undoes_radix(modulus, radix())
  product_of_remainders(radix(), x, modulus.value)
  meaning_of_remainder(modulus, x * radix())
  meaning_undoes_radix(modulus, x)
}

// This is the reduction itself, which each way of writing it cites. The multiple of the modulus has
// the same low word as the product, so subtracting it leaves a difference of high words.
proof fn reduction(modulus: Modulus, product: Int, multiple: Int) {
  spec n = modulus.value
  spec gap = product / radix() - multiple * n / radix()

  require 0 <= product < n * radix()
  require multiple == product % radix() * modulus.word_inverse % radix()

  claim -n < gap < n
  claim modulus.meaning(product) == if gap < 0 { gap + n } else { gap }

  product_of_remainders(product % radix() * modulus.word_inverse, n, radix())
  product_of_remainders(product % radix(), n * modulus.word_inverse, radix())
  prove multiple * n % radix() == product % radix()
  prove multiple * n < n * radix()
  prove product == gap * radix() + multiple * n
  same_remainder(product, (gap + n) * radix(), multiple - radix(), n)
  meaning_of_remainder(modulus, product)
  meaning_of_remainder(modulus, (gap + n) * radix())
  meaning_undoes_radix(modulus, gap + n)
}

// A modulus's constants follow from its value.
proof fn same_modulus(a: Modulus, b: Modulus) {
  require a.value == b.value
  claim a == b

  product_of_remainders(a.word_inverse, b.value * b.word_inverse, radix())
  product_of_remainders(b.word_inverse, a.value * a.word_inverse, radix())
}

// The power of two that a word's inverse is right for, after this many Newton steps.
spec fn right_part(steps: Int) -> Int {
  match steps {
    0 => 1 << 4
    1 => 1 << 8
    2 => 1 << 16
    3 => 1 << 32
    else => 1 << 64
  }
}

proof fn first_guess_is_right(odd: u64) {
  require odd % 2 == 1

  spec guess = (odd *% 3) ^ 2
  claim odd * guess % 16 == 1

  product_of_remainders(odd, guess, 16)
  prove odd % 16 * (guess % 16) % 16 == 1 by bits
}

// If odd * inverse is 1 + error, a step makes it 1 - error^2.
proof fn newton_step(odd: u64, inverse: u64, step: Int) {
  require 0 <= step < 4, odd * inverse % right_part(step) == 1
  claim odd * (inverse *% (2 -% odd *% inverse)) % right_part(step + 1) == 1

  spec factor = 2 -% odd *% inverse
  product_of_remainders(odd, inverse * factor, radix())
  product_of_remainders(odd * inverse, factor, radix())
  prove odd *% (inverse *% factor) == (odd *% inverse) *% factor
  if step == 0 { error_squares(odd *% inverse, 1 << 4, 1 << 56) }
  if step == 1 { error_squares(odd *% inverse, 1 << 8, 1 << 48) }
  if step == 2 { error_squares(odd *% inverse, 1 << 16, 1 << 32) }
  if step == 3 { error_squares(odd *% inverse, 1 << 32, 1) }
}

proof fn error_squares(product: u64, part: Int, rest: Int) {
  require part > 1, rest > 0, part * part * rest == radix(), product % part == 1
  claim (product *% (2 -% product)) % (part * part) == 1

  spec error = product / part
  spec wraps = (if product > 2 { product } else { 0 }) - product * (2 -% product) / radix()
  prove product *% (2 -% product) == product * (2 - product) + wraps * radix()
  prove product * (2 - product) == 1 - error * error * part * part
  division_is_unique(product *% (2 -% product), part * part, wraps * rest - error * error, 1)
}
