// Why what almost_inverse finds is an inverse, or else shows that there's none.

part of modular

// Multiplying by 2^(192 - halvings) undoes the halvings, and the reductions take away the rest.
proof fn halvings_cancel(modulus: Modulus, form: u64, almost: u64, factor: u64, halvings: Int) {
  spec n = modulus.value

  require 0 <= halvings <= 192, factor < n, form * almost % n == factor * (1 << halvings) % n

  spec scale = (1 << (192 - halvings)) % n
  claim modulus.meaning(form) * modulus.meaning(modulus.product(scale, almost)) % n == factor

  spec inverse = modulus.product(scale, almost)
  shift_of_sum(halvings, 192 - halvings)
  same_factors(form * almost, factor * (1 << halvings), scale, 1 << (192 - halvings), n)
  meaning_of_remainder(modulus, form * almost * scale)
  meaning_of_remainder(modulus, factor * radix() * radix() * radix())
  meaning_undoes_radix(modulus, factor * radix() * radix())
  meaning_of_multiple(modulus, scale * almost, form)
  prove inverse * form % n == factor * radix() * radix() % n
  meaning_of_remainder(modulus, inverse * form)
  meaning_undoes_radix(modulus, factor * radix())
  meaning_of_remainder(modulus, factor * radix())
  meaning_undoes_radix(modulus, factor)
  meaning_of_product(modulus, inverse, form)
}

// A common divisor that's also a multiple of the value, modulo n, is the greatest one.
proof fn common_factor_is_greatest(modulus: Modulus, form: u64, factor: u64, times: Int) {
  spec (n, value) = (modulus.value, modulus.meaning(form))

  require factor > 0, form % factor == 0, n % factor == 0
  require times >= 0, value * times % n == factor

  claim is_gcd(factor, value, n)

  prove every divisor in 1..=n {
    if value % divisor == 0 and n % divisor == 0 { divisor <= factor }
  } by {
    divides_remainder(divisor, value, times, n)
  }
}

proof fn common_factor_rules_out_inverse(value: Int, n: Int, factor: Int) {
  require value >= 0, n > 0, factor > 1, value % factor == 0, n % factor == 0
  claim every other: u64 { other * value % n != 1 }
}

// The reduced product of 2^exponent and a number takes 64 from the exponent.
proof fn meaning_of_shift(modulus: Modulus, start: Int, exponent: Int, more: Int) {
  spec n = modulus.value

  require exponent >= 64, more >= 0, start == (1 << exponent) % n

  claim modulus.meaning(start * (1 << more)) == (1 << (exponent - 64 + more)) % n

  shift_of_sum(exponent - 64, 64)
  shift_of_sum(exponent - 64, more)
}
