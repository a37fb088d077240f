// Montgomery's reduction on eight numbers at once, for a `simd fn` to call.
//
// Vectors multiply only 32 bits by 32, so each word is taken in halves. The loops are split, and
// the constants repeated in rows, where the compiler would otherwise use slower multiplications.

part of modular

const lanes = 8

type Row = [u64; lanes]

type RowModulus { value: Row, word_inverse: Row }

inline fn Modulus.for_rows(self) -> RowModulus {
  RowModulus { value: [@value; lanes], word_inverse: [@word_inverse; lanes] }
}

// 128-bit numbers. Only the low halves of `low` and `middle` count, as bits 0 to 31 and 32 to 63.
type WideRow { low: Row = [0; lanes], middle: Row = [0; lanes], high: Row = [0; lanes] }

// Multiplies the low halves of two words.
inline fn half_product(a: u64, b: u64) -> u64 { u64(u32.wrap(a)) * u64(u32.wrap(b)) }

// Gives Modulus.reduced_product of each pair.
inline fn RowModulus.reduced_product(self, a: Row, b: Row) -> Row {
  var product = WideRow {}, cross = [u64(0); lanes]
  for k in 0..lanes {
    product.low[k] = half_product(a[k], b[k])
    cross[k] = half_product(a[k], b[k] >> 32) + (product.low[k] >> 32)
  }

  for k in 0..lanes {
    product.middle[k] = half_product(a[k] >> 32, b[k]) + (cross[k] & 0xffff_ffff)
    product.high[k] =
      half_product(a[k] >> 32, b[k] >> 32) + (cross[k] >> 32) + (product.middle[k] >> 32)
  }

  @reduced(product)
}

// A square's two cross products are the same, which saves a multiplication.
inline fn RowModulus.reduced_square(self, a: Row) -> Row {
  var square = WideRow {}
  for k in 0..lanes {
    cross = half_product(a[k], a[k] >> 32)
    square.low[k] = half_product(a[k], a[k])
    square.middle[k] = (square.low[k] >> 32) +% (cross <<% 1)
    square.high[k] = half_product(a[k] >> 32, a[k] >> 32) + ((cross + (square.low[k] >> 33)) >> 31)
  }

  @reduced(square)
}

inline fn RowModulus.reduced(self, wide: WideRow) -> Row {
  // These are the halves of the multiple, which is the low word times word_inverse, modulo 2^64.
  var low = [u64(0); lanes], high = [u64(0); lanes], reduced = [u64(0); lanes]
  for k in 0..lanes {
    low[k] = half_product(wide.low[k], @word_inverse[k])
    high[k] = (low[k] >> 32)
      +% half_product(wide.low[k], @word_inverse[k] >> 32)
      +% half_product(wide.middle[k], @word_inverse[k])
  }

  for k in 0..lanes {
    n = @value[k]
    cross = half_product(low[k], n >> 32) + (half_product(low[k], n) >> 32)
    middle = half_product(high[k], n) + (cross & 0xffff_ffff)
    top = half_product(high[k], n >> 32) + (cross >> 32) + (middle >> 32)
    reduced[k] = if wide.high[k] < top { wide.high[k] +% n -% top } else { wide.high[k] -% top }
  }

  reduced
}
