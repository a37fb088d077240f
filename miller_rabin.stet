// The Miller-Rabin test, with the first twelve primes as bases.
//
// A base's power is a long chain of products that each wait for the last, so the bases go side by
// side. Eight are in a vector, and the ordinary multiplier takes the other four at the same time.

part of modular

// The least composite that passes for all twelve is about 3 * 10^23 (Sorenson and Webster, 2017),
// which is far above 2^64. Eleven aren't enough, since 3825123056546413051 passes for all but 37.
const first_primes: Bases = Bases.new([2, 3, 5, 7, 11, 13, 17, 19, 23, 29, 31, 37])

// The powers 0 to 8 of twelve bases, which all fit in a word, in the groups that they're tried in.
type Bases { first: [u64; 9], trio: [[u64; 3]; 9], vector: [Vector; 9] }

spec fn Bases.has_powers(self) -> Bool {
  every exponent in 0..9 {
    @first[exponent] == Int(@first[1]).power(exponent)
      and (every i in 0..3 { @trio[exponent][i] == Int(@trio[1][i]).power(exponent) })
      and (every k in 0..lanes { @vector[exponent][k] == Int(@vector[1][k]).power(exponent) })
  }
}

fn Bases.new(bases: [u8; 12]) -> Bases {
  var powers = Bases { first: [0; 9], trio: [[0; 3]; 9], vector: [[0; lanes]; 9] }
  for exponent in 0..9 {
    powers.first[exponent] = u64(bases[0]).pow(exponent)
    for i in 0..3 { powers.trio[exponent][i] = u64(bases[1 + i]).pow(exponent) }
    for k in 0..lanes { powers.vector[exponent][k] = u64(bases[4 + k]).pow(exponent) }
  }

  powers
}

// Whether the modulus is a strong probable prime to each of the first twelve primes. Above 37, that
// means that it's prime.
internal simd fn Modulus.passes_miller_rabin(self) -> Bool {
  claim result == passes_twelve_rounds(@value)

  @passes_for(first_primes)
}

inline fn Modulus.passes_for(self, bases: Bases) -> Bool {
  proved require bases.has_powers()
  claim result
    == (is_strong_probable_prime(@value, bases.first[1])
      and (every i in 0..3 { is_strong_probable_prime(@value, bases.trio[1][i]) })
      and (every k in 0..lanes { is_strong_probable_prime(@value, bases.vector[1][k]) }))

  (exponent, twos) = @odd_part()

  // The table has the powers for the exponent's lowest three bits.
  var bits = exponent >> 3, vector_bits = bits
  var first = @start_first(bases, exponent), vector = @start_vector(bases, exponent)
  vector_modulus = @for_vectors()

  // Nearly every composite fails for the first base, so that one is hurried along. A vector's step
  // takes three times as long, so it gets through a third of its bits meanwhile.
  while bits != 0 {
    invariant first.leads_to(self, bits, bases.first[1], exponent)
    invariant vector.leads_to(self, vector_bits, bases.vector[1], exponent)
    invariant 3 * vector_bits.bit_width() <= bits.bit_width() + 2 * (exponent >> 3).bit_width()

    first.step(self, bits)
    vector.step(vector_modulus, vector_bits)
    first.step(self, bits >> 2)
    first.step(self, bits >> 4)
    prove (bits >> 6).bit_width() >= bits.bit_width() - 6 by bits
    prove (vector_bits >> 2).bit_width() == max(vector_bits.bit_width() - 2, 0) by bits
    (bits, vector_bits) = (bits >> 6, vector_bits >> 2)
  }

  proof round_matches_definition(self, first.result(self), bases.first[1], exponent, twos)
  if not @is_strong(first.result(self), twos) { return false }

  // The trio goes down from the highest bit, which takes fewer products. Three bits at a time, it
  // has as many steps as the vector needs for its other two thirds.
  forms = @trio_forms(bases)
  steps = (exponent.bit_width() - 1) / 3
  var trio = forms[Int(exponent >> (3 * steps))]
  for step in reverse 0..steps {
    invariant vector.leads_to(self, vector_bits, bases.vector[1], exponent)
    invariant vector_bits.bit_width() <= 2 * step
    invariant @are_powers(trio, bases.trio[1], exponent >> (3 * step))

    vector.step(vector_modulus, vector_bits)
    vector_bits >>= 2
    taken = exponent >> (3 * step)
    prove exponent >> (3 * (step + 1)) == taken / 8 by bits
    proof trio_takes_digit(self, trio, forms[taken % 8], bases.trio[1], taken)
    trio = @trio_step(trio, forms[Int(taken & 7)])
  }

  powers = vector.result(vector_modulus)
  prove every k in 0..lanes {
    @passes_within(powers[k], twos) == is_strong_probable_prime(@value, bases.vector[1][k])
  } by {
    round_matches_definition(self, powers[k], bases.vector[1][k], exponent, twos)
  }

  prove every i in 0..3 {
    @passes_within(trio[i], twos) == is_strong_probable_prime(@value, bases.trio[1][i])
  } by {
    round_matches_definition(self, trio[i], bases.trio[1][i], exponent, twos)
  }

  @are_strong(powers, twos)
    & @is_strong(trio[0], twos)
    & @is_strong(trio[1], twos)
    & @is_strong(trio[2], twos)
}

// Splits one less than the modulus into an odd number and a count of twos.
inline fn Modulus.odd_part(self) -> (u64, Int) {
  claim 0 < result.1 < 64 and result.0 % 2 == 1 and result.0 * (1 << result.1) == @value - 1

  twos = (@value - 1).trailing_zeros()
  odd = (@value - 1) >> twos
  (odd, twos)
}

inline fn Modulus.start_first(self, bases: Bases, exponent: u64) -> Power {
  proved require bases.has_powers()
  claim result.leads_to(self, exponent >> 3, bases.first[1], exponent)

  proof table_starts_power(bases.first[1], exponent, @value)
  Power.new(self, @form_of(bases.first[Int(exponent & 7)]), @form_of(bases.first[8]))
}

inline fn Modulus.start_vector(self, bases: Bases, exponent: u64) -> VectorPower {
  proved require bases.has_powers()
  claim result.leads_to(self, exponent >> 3, bases.vector[1], exponent)

  vector = VectorPower.new(self, bases.vector[Int(exponent & 7)], bases.vector[8])
  prove every k in 0..lanes {
    vector.outcome(self, k, exponent >> 3) == Int(bases.vector[1][k]).power(exponent) % @value
  } by {
    table_starts_power(bases.vector[1][k], exponent, @value)
  }

  vector
}

// Returns the forms of the trio's powers, for each octal digit.
inline fn Modulus.trio_forms(self, bases: Bases) -> [[u64; 3]; 8] {
  proved require bases.has_powers()
  claim every digit in 0..8 { @are_powers(result[digit], bases.trio[1], digit) }

  var forms = [[u64(0); 3]; 8]
  for digit in 0..8 {
    powers = bases.trio[digit]
    forms[digit] = [@form_of(powers[0]), @form_of(powers[1]), @form_of(powers[2])]
  }

  forms
}

// Squares each of the trio three times, and multiplies it by a digit's power.
inline fn Modulus.trio_step(self, trio: [u64; 3], digit_forms: [u64; 3]) -> [u64; 3] {
  proved require every i in 0..3 { trio[i] < @value }
  claim every i in 0..3 { result[i] == @product(@squared(trio[i], 3), digit_forms[i]) }

  var squares = trio
  for done in 0..3 {
    invariant every i in 0..3 {
      squares[i] < @value and squares[i] == @squared(trio[i], done)
    }

    squares = @trio_product(squares, squares)
  }

  @trio_product(squares, digit_forms)
}

inline fn Modulus.trio_product(self, a: [u64; 3], b: [u64; 3]) -> [u64; 3] {
  claim every i in 0..3 {
    if a[i] < @value { result[i] == @product(a[i], b[i]) }
  }

  [@reduced_product(a[0], b[0]), @reduced_product(a[1], b[1]), @reduced_product(a[2], b[2])]
}

// Whether a base's power is 1, or comes to -1 in fewer than `twos` squarings.
inline fn Modulus.is_strong(self, power: u64, twos: Int) -> Bool {
  proved require power < @value and twos > 0
  claim result == @passes_within(power, twos)

  one = @form_of(1)
  proof ones_are_recognized(self, one)
  minus_one = @value - one
  var passes = (power == one) | (power == minus_one), square = power
  for done in 1..twos {
    invariant square < @value and square == @squared(power, done - 1)
    invariant passes == @passes_within(power, done)

    square = @reduced_product(square, square)
    passes |= square == minus_one
  }

  passes
}

// The same, for every base in a vector.
inline fn Modulus.are_strong(self, powers: Vector, twos: Int) -> Bool {
  proved require twos > 0 and every k in 0..lanes { powers[k] < @value }
  claim result == every k in 0..lanes { @passes_within(powers[k], twos) }

  one = @form_of(1)
  proof ones_are_recognized(self, one)
  minus_one = @value - one
  var witnesses = [u64(0); lanes], squares = powers
  for k in 0..lanes {
    witnesses[k] = if powers[k] == one or powers[k] == minus_one { 0 } else { 1 }
  }

  for done in 1..twos {
    invariant every k in 0..lanes {
      squares[k] < @value
        and squares[k] == @squared(powers[k], done - 1)
        and (witnesses[k] == 0) == @passes_within(powers[k], done)
    }

    squares = @for_vectors().reduced_square(squares)
    for k in 0..lanes {
      witnesses[k] = if squares[k] == minus_one { 0 } else { witnesses[k] }
    }
  }

  var any: u64 = 0
  for k in 0..lanes { any |= witnesses[k] }
  any == 0
}
