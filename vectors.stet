// Montgomery's reduction on eight numbers at once, for a `simd fn` to call.
//
// Vectors multiply only 32 bits by 32, so each word is taken in halves. The loops are split, and
// the constants repeated in each lane, where the compiler would otherwise use slower
// multiplications.

part of modular

const lanes = 8

type Vector = [u64; lanes]

type VectorModulus { value: Vector, word_inverse: Vector, single: ProofOnly<Modulus> }
  claim every k in 0..lanes {
    @value[k] == @single.value and @word_inverse[k] == @single.word_inverse
  }

inline fn Modulus.for_vectors(self) -> VectorModulus {
  claim result.single == self

  VectorModulus {
    value: [@value; lanes],
    word_inverse: [@word_inverse; lanes],
    single: proof_only(self),
  }
}

// 128-bit numbers. Only the low halves of `low` and `middle` count, as bits 0 to 31 and 32 to 63.
type WideVector { low: Vector = [0; lanes], middle: Vector = [0; lanes], high: Vector = [0; lanes] }

spec fn WideVector.number(self, k: Int) -> Int {
  require 0 <= k < lanes

  low_half(@low[k]) + low_half(@middle[k]) * (1 << 32) + @high[k] * radix()
}

// Multiplies the low halves of two words.
inline fn half_product(a: u64, b: u64) -> u64 {
  claim result == low_half(a) * low_half(b) and result <= 0xffff_ffff * 0xffff_ffff

  u64(u32.wrap(a)) * u64(u32.wrap(b))
}

// Gives Modulus.reduced_product of each pair.
inline fn VectorModulus.reduced_product(self, a: Vector, b: Vector) -> Vector {
  claim every k in 0..lanes {
    if a[k] < @single.value { result[k] == @single.product(a[k], b[k]) }
  }

  var product = WideVector {}, cross = [u64(0); lanes]
  for k in 0..lanes {
    invariant every i in 0..k {
      product.low[i] == half_product(a[i], b[i])
        and cross[i] == half_product(a[i], b[i] >> 32) + (product.low[i] >> 32)
    }

    product.low[k] = half_product(a[k], b[k])
    cross[k] = half_product(a[k], b[k] >> 32) + (product.low[k] >> 32)
  }

  for k in 0..lanes {
    invariant every i in 0..k { product.number(i) == a[i] * b[i] }

    proof product_by_halves(a[k], b[k])
    product.middle[k] = half_product(a[k] >> 32, b[k]) + (cross[k] & 0xffff_ffff)
    product.high[k] =
      half_product(a[k] >> 32, b[k] >> 32) + (cross[k] >> 32) + (product.middle[k] >> 32)
  }

  @reduced(product)
}

// A square's two cross products are the same, which saves a multiplication.
inline fn VectorModulus.reduced_square(self, a: Vector) -> Vector {
  claim every k in 0..lanes {
    if a[k] < @single.value { result[k] == @single.product(a[k], a[k]) }
  }

  var square = WideVector {}
  for k in 0..lanes {
    invariant every i in 0..k { square.number(i) == a[i] * a[i] }

    proof product_by_halves(a[k], a[k])
    cross = half_product(a[k], a[k] >> 32)
    square.low[k] = half_product(a[k], a[k])
    square.middle[k] = (square.low[k] >> 32) +% (cross <<% 1)
    square.high[k] = half_product(a[k] >> 32, a[k] >> 32) + ((cross + (square.low[k] >> 33)) >> 31)
  }

  @reduced(square)
}

inline fn VectorModulus.reduced(self, wide: WideVector) -> Vector {
  claim every k in 0..lanes {
    if wide.high[k] < @single.value { result[k] == @single.meaning(wide.number(k)) }
  }

  // These are the halves of the multiple, which is the low word times word_inverse, modulo 2^64.
  var low = [u64(0); lanes], high = [u64(0); lanes], reduced = [u64(0); lanes]
  for k in 0..lanes {
    invariant every i in 0..k {
      low_half(low[i]) + low_half(high[i]) * (1 << 32)
        == wide.number(i) % radix() * @single.word_inverse % radix()
    }

    proof product_by_halves(u64(wide.number(k) % radix()), @word_inverse[k])
    low[k] = half_product(wide.low[k], @word_inverse[k])
    high[k] = (low[k] >> 32)
      +% half_product(wide.low[k], @word_inverse[k] >> 32)
      +% half_product(wide.middle[k], @word_inverse[k])
  }

  for k in 0..lanes {
    invariant every i in 0..k {
      if wide.high[i] < @single.value { reduced[i] == @single.meaning(wide.number(i)) }
    }

    spec multiple = low_half(low[k]) + low_half(high[k]) * (1 << 32)
    n = @value[k]
    cross = half_product(low[k], n >> 32) + (half_product(low[k], n) >> 32)
    middle = half_product(high[k], n) + (cross & 0xffff_ffff)
    top = half_product(high[k], n >> 32) + (cross >> 32) + (middle >> 32)
    prove top == multiple * n / radix() by { product_by_halves(u64(multiple), n) }
    proof if wide.high[k] < n { reduction(@single, wide.number(k), multiple) }
    reduced[k] = if wide.high[k] < top { wide.high[k] +% n -% top } else { wide.high[k] -% top }
  }

  reduced
}
