// Why arithmetic on the halves of words gives the same as arithmetic on whole words.

pub spec fn low_half(word: Int) -> Int { word % (1 << 32) }

pub spec fn high_half(word: Int) -> Int { word / (1 << 32) }

// Long multiplication, with a half for each digit.
pub proof fn product_by_halves(a: u64, b: u64) {
  claim a * b
    == low_half(a) * low_half(b)
      + (low_half(a) * high_half(b) + high_half(a) * low_half(b)) * (1 << 32)
      + high_half(a) * high_half(b) * (1 << 64)
}
