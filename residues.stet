// Lists of residues that share a modulus.

part of modular

// Each item takes 8 bytes. In a List<Residue> it takes 32, since it has its own copy of the
// modulus, and moving those takes longer than multiplying them.
pub type Residues { forms: List<u64>, pub readonly modulus: Modulus }
  claim every form in @forms { form < @modulus.value }

pub Residues is Equal

// Returns each number modulo this modulus. They may be any size.
pub simd fn Modulus.residues(self, numbers: [u64]) -> Residues {
  claim never panics
  claim result.size() == numbers.size and result.modulus == self
  claim every i, n in numbers { result.at(i).value() == n % @value }

  prove every n in numbers { @meaning(@product(@radix_squared, n)) == n % @value }

  Residues { forms: @reduced_multiples(@radix_squared, numbers), modulus: self }
}

pub fn Residues.size(self) -> Size { @forms.size }

pub inline fn Residues.at(self, index: Int) -> Residue {
  require 0 <= index < @size()
  claim never panics

  Residue { form: @forms[index], modulus: @modulus }
}

// Returns the ordinary numbers that these stand for.
pub simd fn Residues.values(self) -> List<u64> {
  claim never panics
  claim result.size == @size()
  claim every i, value in result { value == @at(i).value() }

  @modulus.reduced_multiples(1, @forms)
}

// Multiplies each item by the one at the same index in the other list.
pub simd fn Residues.times(self, other: Residues) -> Residues {
  require @modulus.value == other.modulus.value, @size() == other.size()
  claim never panics
  claim result.size() == @size() and result.modulus == @modulus
  claim every i in 0..@size() { result.at(i) == @at(i).times(other.at(i)) }

  var forms = List<u64>()
  forms.reserve(@size())
  vector_modulus = @modulus.for_vectors()
  for at in 0..@size().round_down(lanes) by lanes {
    forms.extend(vector_modulus.reduced_product(vector_at(@forms, at), vector_at(other.forms, at)))
  }

  for i in forms.size..@size() {
    invariant forms.size == i
    invariant every j in 0..i { forms[j] == @modulus.product(@forms[j], other.forms[j]) }

    forms.push(@modulus.reduced_product(@forms[i], other.forms[i]))
  }

  Residues { forms, modulus: @modulus }
}

// Returns the reduced product of the factor with each number.
inline fn Modulus.reduced_multiples(self, factor: u64, numbers: [u64]) -> List<u64> {
  proved require factor < @value
  claim result.size == numbers.size
  claim every i, n in numbers { result[i] == @product(factor, n) }

  var products = List<u64>()
  products.reserve(numbers.size)
  (vector_modulus, factors) = (@for_vectors(), [factor; lanes])
  for at in 0..numbers.size.round_down(lanes) by lanes {
    invariant every i in 0..at { products[i] == @product(factor, numbers[i]) }

    products.extend(vector_modulus.reduced_product(factors, vector_at(numbers, at)))
  }

  for n in numbers[products.size..] { products.push(@reduced_product(factor, n)) }
  products
}

inline fn vector_at(words: [u64], at: Int) -> Vector {
  require 0 <= at <= words.size - lanes
  claim every k in 0..lanes { result[k] == words[at + k] }

  var vector = [u64(0); lanes]
  for k in 0..lanes { vector[k] = words[at + k] }
  vector
}
