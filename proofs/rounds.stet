// Why the rounds of Miller-Rabin, which go up by squaring, match the definition, which goes down.

part of modular

// Whether this is the form of base^exponent.
spec fn Modulus.is_power(self, form: u64, base: Int, exponent: Int) -> Bool {
  form < @value and @meaning(form) == base.power(exponent) % @value
}

spec fn Modulus.are_powers(self, forms: [u64; 3], bases: [u64; 3], exponent: Int) -> Bool {
  every i in 0..3 { @is_power(forms[i], bases[i], exponent) }
}

// Whether this will give base^exponent, once it has taken in these bits.
spec fn Power.leads_to(self, modulus: Modulus, bits: u64, base: Int, exponent: Int) -> Bool {
  @is_reduced(modulus) and @outcome(modulus, bits) == base.power(exponent) % modulus.value
}

spec fn VectorPower.leads_to(
  self,
  modulus: Modulus,
  bits: u64,
  bases: Vector,
  exponent: Int,
) -> Bool {
  @is_reduced(modulus) and every k in 0..lanes {
    @outcome(modulus, k, bits) == Int(bases[k]).power(exponent) % modulus.value
  }
}

proof fn exponents_add(modulus: Modulus, a: u64, b: u64, base: Int, m: Int, n: Int) {
  require base >= 0, m >= 0, n >= 0, modulus.is_power(a, base, m), modulus.is_power(b, base, n)
  claim modulus.is_power(modulus.product(a, b), base, m + n)

  power_of_sum(base, m, n)
}

// Three squarings and a product append an octal digit to the exponent.
proof fn trio_takes_digit(
  modulus: Modulus,
  trio: [u64; 3],
  digit_forms: [u64; 3],
  bases: [u64; 3],
  exponent: Int,
) {
  require exponent >= 0, modulus.are_powers(trio, bases, exponent / 8)
  require modulus.are_powers(digit_forms, bases, exponent % 8)
  claim every i in 0..3 {
    modulus.is_power(
      modulus.product(modulus.squared(trio[i], 3), digit_forms[i]),
      bases[i],
      exponent,
    )
  } by {
    spec eighth = modulus.squared(trio[i], 3)
    squaring_doubles_exponent(modulus, trio[i], bases[i], exponent / 8, 3)
    exponents_add(modulus, eighth, digit_forms[i], bases[i], exponent / 8 * 8, exponent % 8)
  }
}

// A power can start from a table's entry for the exponent's lowest three bits.
proof fn table_starts_power(base: Int, exponent: Int, n: Int) {
  require base >= 0, exponent >= 0, n > 0
  claim base.power(exponent % 8) % n * (base.power(8) % n).power(exponent / 8) % n
    == base.power(exponent) % n

  power_by_digit(base, exponent, 8, n)
}

// Whether this form is 1, or comes to -1 in fewer than `twos` squarings.
spec fn Modulus.passes_within(self, form: u64, twos: Int) -> Bool {
  opaque

  require twos >= 0
  decreases twos

  if twos == 0 { return @meaning(form) == 1 }
  @meaning(@squared(form, twos - 1)) == @value - 1 or @passes_within(form, twos - 1)
}

// A form, squared this many times.
spec fn Modulus.squared(self, form: u64, times: Int) -> u64 {
  opaque

  require times >= 0
  decreases times

  if times == 0 { return form }
  before = @squared(form, times - 1)
  @product(before, before)
}

proof fn squaring_doubles_exponent(modulus: Modulus, form: u64, base: Int, start: Int, times: Int) {
  require base >= 0, start >= 0, times >= 0, modulus.is_power(form, base, start)
  claim modulus.is_power(modulus.squared(form, times), base, start * (1 << times))
  decreases times

  if times > 0 {
    spec (before, exponent) = (modulus.squared(form, times - 1), start * (1 << (times - 1)))
    squaring_doubles_exponent(modulus, form, base, start, times - 1)
    exponents_add(modulus, before, before, base, exponent, exponent)
  }
}

proof fn round_matches_definition(modulus: Modulus, form: u64, base: Int, odd: Int, twos: Int) {
  require base >= 0, odd > 0, odd % 2 == 1, twos >= 0, modulus.is_power(form, base, odd)
  claim modulus.passes_within(form, twos) == passes_from(modulus.value, base, odd * (1 << twos))
  decreases twos

  if twos > 0 {
    squaring_doubles_exponent(modulus, form, base, odd, twos - 1)
    round_matches_definition(modulus, form, base, odd, twos - 1)
  }
}

// The code compares forms, where the definition compares what they stand for.
proof fn ones_are_recognized(modulus: Modulus, one: u64) {
  spec n = modulus.value

  require one < n, modulus.meaning(one) == 1

  claim one > 0
  claim every form: u64 {
    if form < n {
      (form == one) == (modulus.meaning(form) == 1)
        and (form == n - one) == (modulus.meaning(form) == n - 1)
    }
  }

  prove every form: u64 {
    if form < n {
      (form == one) == (modulus.meaning(form) == 1)
        and (form == n - one) == (modulus.meaning(form) == n - 1)
    }
  } by {
    forms_are_unique(modulus, form, one)
    forms_are_unique(modulus, form, n - one)
  }
}
