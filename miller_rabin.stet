// The Miller-Rabin test, with the first twelve primes as bases.
//
// A base's power is a long chain of products that each wait for the last, so the bases go side by
// side. Eight are in a vector, and the ordinary multiplier takes the other four at the same time.

part of modular

// The least composite that passes for all twelve is about 3 * 10^23 (Sorenson and Webster, 2017),
// which is far above 2^64. Eleven aren't enough, since 3825123056546413051 passes for all but 37.
const first_primes: Bases = Bases.new([2, 3, 5, 7, 11, 13, 17, 19, 23, 29, 31, 37])

// The powers 0 to 8 of twelve bases, which all fit in a word, in the groups that they're tried in.
type Bases { first: [u64; 9], trio: [[u64; 3]; 9], row: [Row; 9] }

fn Bases.new(bases: [u8; 12]) -> Bases {
  var powers = Bases { first: [0; 9], trio: [[0; 3]; 9], row: [[0; lanes]; 9] }
  for exponent in 0..9 {
    powers.first[exponent] = u64(bases[0]).pow(exponent)
    for i in 0..3 { powers.trio[exponent][i] = u64(bases[1 + i]).pow(exponent) }
    for k in 0..lanes { powers.row[exponent][k] = u64(bases[4 + k]).pow(exponent) }
  }

  powers
}

// Whether the modulus is a strong probable prime to each of the first twelve primes. Above 37, that
// means that it's prime.
internal simd fn Modulus.passes_miller_rabin(self) -> Bool { @passes_for(first_primes) }

inline fn Modulus.passes_for(self, bases: Bases) -> Bool {
  twos = (@value - 1).trailing_zeros()
  exponent = (@value - 1) >> twos

  // The table has the powers for the exponent's lowest three bits.
  var bits = exponent >> 3, row_bits = bits
  low_bits = Int(exponent & 7)
  var first = Power.new(self, @form_of(bases.first[low_bits]), @form_of(bases.first[8]))
  var row = RowPower.new(self, bases.row[low_bits], bases.row[8])
  rows = @for_rows()

  // Nearly every composite fails for the first base, so that one is hurried along. A row's step
  // takes three times as long, so it gets through a third of its bits meanwhile.
  while bits != 0 {
    first.step(self, bits)
    row.step(rows, row_bits)
    first.step(self, bits >> 2)
    first.step(self, bits >> 4)
    (bits, row_bits) = (bits >> 6, row_bits >> 2)
  }

  if not @is_strong(first.result(self), twos) { return false }

  // The trio goes down from the highest bit, which takes fewer products. Three bits at a time, it
  // has as many steps as the row needs for its other two thirds.
  var forms = [[u64(0); 3]; 8]
  for digit in 0..8 {
    for i in 0..3 { forms[digit][i] = @form_of(bases.trio[digit][i]) }
  }

  steps = (exponent.bit_width() - 1) / 3
  var trio = forms[Int(exponent >> (3 * steps))]
  for step in reverse 0..steps {
    row.step(rows, row_bits)
    row_bits >>= 2
    for _ in 0..3 { trio = @trio_product(trio, trio) }
    trio = @trio_product(trio, forms[Int((exponent >> (3 * step)) & 7)])
  }

  @are_strong(row.result(rows), twos)
    & @is_strong(trio[0], twos)
    & @is_strong(trio[1], twos)
    & @is_strong(trio[2], twos)
}

inline fn Modulus.trio_product(self, a: [u64; 3], b: [u64; 3]) -> [u64; 3] {
  [@reduced_product(a[0], b[0]), @reduced_product(a[1], b[1]), @reduced_product(a[2], b[2])]
}

// Whether a base's power is 1, or comes to -1 in fewer than `twos` squarings.
inline fn Modulus.is_strong(self, power: u64, twos: Int) -> Bool {
  one = @form_of(1)
  minus_one = @value - one
  var passes = (power == one) | (power == minus_one), square = power
  for _ in 1..twos {
    square = @reduced_product(square, square)
    passes |= square == minus_one
  }

  passes
}

// The same, for every base in a row.
inline fn Modulus.are_strong(self, powers: Row, twos: Int) -> Bool {
  one = @form_of(1)
  minus_one = @value - one
  var witnesses = [u64(0); lanes], squares = powers
  for k in 0..lanes {
    witnesses[k] = if powers[k] == one or powers[k] == minus_one { 0 } else { 1 }
  }

  for _ in 1..twos {
    squares = @for_rows().reduced_square(squares)
    for k in 0..lanes {
      witnesses[k] = if squares[k] == minus_one { 0 } else { witnesses[k] }
    }
  }

  var any: u64 = 0
  for k in 0..lanes { any |= witnesses[k] }
  any == 0
}
