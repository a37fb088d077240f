// Raises a number to a power by Yao's method, two bits of the exponent at a time.
//
// The squarings are the one chain that the processor has to wait for, so they go from the lowest
// bit up, and the other products are done beside them. Every second square is multiplied into one
// of four piles, chosen by the exponent's next two bits, and the answer is pile 1 * pile 2^2 *
// pile 3^3. Pile 0 is thrown away, which costs less than a mispredicted branch.

part of modular

// A power that's partly worked out, in Montgomery form.
type Power { square: Signed, piles: [u64; 4] }

// A number that's less than the modulus from 0, as its low 64 bits and a mask that's all ones if
// it's negative. Squaring one needn't wait for the modulus to be added.
type Signed { low: u64, sign: u64 }

spec fn Signed.number(self) -> Int {
  if @sign == 0 { @low } else { @low - radix() }
}

spec fn Signed.is_reduced(self, modulus: Modulus) -> Bool {
  (@sign == 0 or @sign == u64.max_value()) and -modulus.value < @number() < modulus.value
}

spec fn Signed.form(self, modulus: Modulus) -> u64 {
  if @sign == 0 { @low } else { @low +% modulus.value }
}

spec fn Power.is_reduced(self, modulus: Modulus) -> Bool {
  @square.is_reduced(modulus) and every pile in 0..4 { @piles[pile] < modulus.value }
}

// The answer that this will give, once it has taken in these bits.
spec fn Power.outcome(self, modulus: Modulus, bits: u64) -> Int {
  modulus.outcome(@square.form(modulus), @piles[1], @piles[2], @piles[3], bits)
}

// Starts on factor * base^exponent.
inline fn Power.new(modulus: Modulus, factor: u64, base: u64) -> Power {
  proved require factor < modulus.value and base < modulus.value
  claim result.is_reduced(modulus)
  claim every bits: u64 {
    result.outcome(modulus, bits)
      == modulus.meaning(factor) * modulus.meaning(base).power(bits) % modulus.value
  }

  one = modulus.form_of(1)
  Power { square: Signed { low: base, sign: 0 }, piles: [one, factor, one, one] }
}

// Takes in the lowest two of these bits. Extra steps with bits of 0 do no harm.
inline fn Power.step(edit self, modulus: Modulus, bits: u64) {
  proved require @is_reduced(modulus)
  claim @is_reduced(modulus)
  claim @outcome(modulus, bits >> 2) == (old self).outcome(modulus, bits)

  form = @square.low +% (@square.sign & modulus.value)
  proof step_keeps_outcome(modulus, form, @piles[1], @piles[2], @piles[3], bits)
  @square = modulus.signed_square(modulus.signed_square(@square))
  pile = Int(bits & 3)
  @piles[pile] = modulus.reduced_product(@piles[pile], form)
}

inline fn Power.result(self, modulus: Modulus) -> u64 {
  proved require @is_reduced(modulus)
  claim result < modulus.value and modulus.meaning(result) == @outcome(modulus, 0)

  proof last_outcome(modulus, @square.form(modulus), @piles[1], @piles[2], @piles[3])
  once = modulus.reduced_product(@piles[1], @piles[3])
  twice = modulus.reduced_product(@piles[2], @piles[3])
  modulus.reduced_product(once, modulus.reduced_product(twice, twice))
}

// This is reduced_product(x, x), without its last addition.
inline fn Modulus.signed_square(self, x: Signed) -> Signed {
  proved require x.is_reduced(self)
  claim result.is_reduced(self) and result.form(self) == @product(x.form(self), x.form(self))

  spec square = x.number() * x.number()
  spec form = x.form(self)
  prove x.low *% x.low == square % radix()
  proof reduction(self, square, x.low *% x.low *% @word_inverse)
  proof same_remainder(form * form, square, if x.sign == 0 { 0 } else { form + x.number() }, @value)
  proof meaning_of_remainder(self, square)

  // A negative x has 2^64 + x for its low bits, whose square's high word is 2 * x too large.
  high = x.low.mul_high(x.low) -% (x.sign & (x.low +% x.low))
  prove high == square / radix()
  multiple = (x.low *% x.low *% @word_inverse).mul_high(@value)
  Signed { low: high -% multiple, sign: 0 -% u64(Int(high < multiple)) }
}

// A Power for each number in a vector.
type VectorPower { square: Vector, piles: [Vector; 4] }

spec fn VectorPower.is_reduced(self, modulus: Modulus) -> Bool {
  every k in 0..lanes {
    @square[k] < modulus.value and every pile in 0..4 { @piles[pile][k] < modulus.value }
  }
}

spec fn VectorPower.outcome(self, modulus: Modulus, k: Int, bits: u64) -> Int {
  require 0 <= k < lanes

  modulus.outcome(@square[k], @piles[1][k], @piles[2][k], @piles[3][k], bits)
}

// Starts on factor * base^exponent, for ordinary numbers.
inline fn VectorPower.new(modulus: Modulus, factors: Vector, bases: Vector) -> VectorPower {
  spec n = modulus.value
  claim result.is_reduced(modulus)
  claim every k in 0..lanes {
    every bits: u64 {
      result.outcome(modulus, k, bits) == factors[k] % n * Int(bases[k] % n).power(bits) % n
    }
  }

  prove every k in 0..lanes {
    modulus.meaning(modulus.product(modulus.radix_squared, bases[k])) == bases[k] % n
      and modulus.meaning(modulus.product(modulus.radix_squared, factors[k])) == factors[k] % n
  } by {
    meaning_of_conversion(modulus, bases[k])
    meaning_of_conversion(modulus, factors[k])
  }

  (vector_modulus, radix_squared) = (modulus.for_vectors(), [modulus.radix_squared; lanes])
  ones = [modulus.form_of(1); lanes]
  VectorPower {
    square: vector_modulus.reduced_product(radix_squared, bases),
    piles: [ones, vector_modulus.reduced_product(radix_squared, factors), ones, ones],
  }
}

inline fn VectorPower.step(edit self, modulus: VectorModulus, bits: u64) {
  proved require @is_reduced(modulus.single)
  claim @is_reduced(modulus.single)
  claim every k in 0..lanes {
    @outcome(modulus.single, k, bits >> 2) == (old self).outcome(modulus.single, k, bits)
  } by {
    spec piles = old @piles
    step_keeps_outcome(modulus.single, old @square[k], piles[1][k], piles[2][k], piles[3][k], bits)
  }

  forms = @square
  @square = modulus.reduced_square(modulus.reduced_square(forms))
  pile = Int(bits & 3)
  @piles[pile] = modulus.reduced_product(@piles[pile], forms)
}

inline fn VectorPower.result(self, modulus: VectorModulus) -> Vector {
  proved require @is_reduced(modulus.single)
  claim every k in 0..lanes {
    result[k] < modulus.single.value
      and modulus.single.meaning(result[k]) == @outcome(modulus.single, k, 0)
  } by {
    last_outcome(modulus.single, @square[k], @piles[1][k], @piles[2][k], @piles[3][k])
  }

  once = modulus.reduced_product(@piles[1], @piles[3])
  twice = modulus.reduced_product(@piles[2], @piles[3])
  modulus.reduced_product(once, modulus.reduced_square(twice))
}
