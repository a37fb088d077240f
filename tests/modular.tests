import random
import sim
import tasks
import ../modular { InvalidModulus, Modulus, NoInverse }
import ./plain { largest_prime, top }

// The ends of the range, and each side of the places where a sum or a product gains a word.
const edge_moduli: List<u64> = [
  3,
  5,
  9,
  0xffff_ffff,
  0x1_0000_0001,
  top / 2,
  top / 2 + 2,
  largest_prime,
  top - 2,
  top,
]

fn edge_numbers(modulus: u64) -> List<u64> {
  [0, 1, 2, modulus / 2, modulus / 2 + 1, modulus - 2, modulus - 1, modulus, top - 1, top]
}

// Generated numbers lean toward small ones, so this draws the bits. Half of its moduli fill a word.
fn random_modulus(edit rng: random.Rng) -> u64 {
  bits = rng.next() | (1 << 63)
  (if rng.chance(0.5) { bits } else { bits >> rng.below(63) }) | 1
}

fn expect_plain_arithmetic(a: u64, b: u64, n: u64) {
  modulus = Modulus.new(n)
  (x, y) = (modulus.residue(a), modulus.residue(b))
  expect x.value() == a % n
  expect (x == y) == (a % n == b % n)
  expect x.plus(y).value() == plain.sum(a, b, n)
  expect x.minus(y).value() == plain.difference(a, b, n)
  expect x.times(y).value() == plain.product(a, b, n)
}

test "a modulus that's even or 1 is refused" {
  value: u64 = each(0, 1, 2, 100, 1 << 63, top - 1)
  expect Modulus.new(value) fails InvalidModulus { value }
}

test "a residue prints its value and its modulus" {
  expect "{Modulus.new(101).residue(600)}" == "95 (mod 101)"
}

test "residues of different moduli aren't equal" {
  expect Modulus.new(3).residue(0) != Modulus.new(5).residue(0)
}

test "arithmetic agrees with the plain version for every small case" {
  for n in u64(3)..32 by 2 {
    for a in 0..=n {
      for b in 0..=n { expect_plain_arithmetic(a, b, n) }
    }
  }
}

test "arithmetic agrees with the plain version at the edges" {
  n = each(edge_moduli)
  for a in edge_numbers(n) {
    for b in edge_numbers(n) { expect_plain_arithmetic(a, b, n) }
  }
}

test "arithmetic agrees with the plain version on random words" (seed: u64) {
  var rng = random.new(seed)
  for _ in 0..50 {
    expect_plain_arithmetic(rng.next(), rng.next(), random_modulus(edit rng))
  }
}

fn expect_plain_power(base: u64, exponent: u64, n: u64) {
  expect Modulus.new(n).residue(base).pow(exponent).value() == plain.power(base, exponent, n)
}

test "anything to the power 0 is 1" {
  expect Modulus.new(each(edge_moduli)).residue(each(0, 1, top)).pow(0).value() == 1
}

test "powers agree with the plain version at the edges" {
  n = each(edge_moduli)
  for base in edge_numbers(n) {
    for exponent in [0, 1, 2, 1 << 63, n - 1, top] { expect_plain_power(base, exponent, n) }
  }
}

test "powers agree with the plain version for short exponents, and where long ones begin" {
  n = each(edge_moduli)
  for exponent in u64(0)..70 { expect_plain_power(n / 3 + 1, exponent, n) }
  for exponent in u64(4090)..4120 { expect_plain_power(n / 3 + 1, exponent, n) }
}

test "powers agree with the plain version on random words" (seed: u64) {
  var rng = random.new(seed)
  expect_plain_power(rng.next(), rng.next() >> rng.below(64), random_modulus(edit rng))
}

fn expect_inverse_or_refusal(a: u64, n: u64) {
  x = Modulus.new(n).residue(a)
  common_factor = plain.gcd(a, n)
  if common_factor == 1 {
    expect plain.product(a, x.inverse().value(), n) == 1
  } else {
    expect x.inverse() fails NoInverse { common_factor }
  }
}

test "every small number has an inverse or is refused" {
  for n in u64(3)..106 by 2 {
    for a in 0..n { expect_inverse_or_refusal(a, n) }
  }
}

// Powers of two and their neighbors give the longest runs of halvings, and the most of them.
test "inverses are right at the edges" {
  n = each(edge_moduli)
  for a in edge_numbers(n) { expect_inverse_or_refusal(a, n) }
  for bit in 0..64 {
    power = u64(1) << bit
    for a in [power - 1, power, power + 1, n - power % n] { expect_inverse_or_refusal(a, n) }
  }
}

test "inverses are right on random words" (seed: u64) {
  var rng = random.new(seed)
  for _ in 0..20 {
    expect_inverse_or_refusal(rng.next(), random_modulus(edit rng))
  }
}

test "a refusal names a large common factor" {
  (p, q) = (u64(4_294_967_291), u64(4_294_967_279))
  expect Modulus.new(p * q).residue(p * 7).inverse() fails NoInverse { common_factor: p }
}

fn expect_plain_lists(left: [u64], right: [u64], n: u64) {
  modulus = Modulus.new(n)
  (xs, ys) = (modulus.residues(left), modulus.residues(right))
  expect xs.size() == left.size and xs.values() == left.map(a => a % n)
  for i, a in left { expect xs.at(i) == modulus.residue(a) }
  expect xs.times(ys).values()
    == List.filled_by(left.size, i => plain.product(left[i], right[i], n))
}

test "lists of residues agree with the plain version at the edges" {
  n = each(edge_moduli)
  numbers = edge_numbers(n)
  for b in numbers { expect_plain_lists(numbers, List.filled(numbers.size, b), n) }
}

test "lists of residues agree with the plain version, whatever their size" (seed: u64) {
  var rng = random.new(seed)
  size = rng.below(26)
  (left, right) = (List.filled_by(size, _ => rng.next()), List.filled_by(size, _ => rng.next()))
  expect_plain_lists(left, right, random_modulus(edit rng))
}

test "lists are equal if they have the same modulus, and the same residues in order" {
  modulus = Modulus.new(101)
  xs = modulus.residues([20, 30])
  expect xs == modulus.residues([121, 131])
  expect xs != modulus.residues([30, 20])
  expect xs != Modulus.new(103).residues([20, 30])
}

test "lists of different moduli or sizes can't be multiplied" {
  sim.allow_panics(2)
  xs = Modulus.new(7).residues([1, 2])
  (longer, foreign) = (Modulus.new(7).residues([1, 2, 3]), Modulus.new(11).residues([1, 2]))
  expect tasks.isolated(() => xs.times(longer)) fails tasks.StopReport { .. }
  expect tasks.isolated(() => xs.times(foreign)) fails tasks.StopReport { .. }
}

// Empty lists have no items for a claim to look at, so only the `require` can stop this.
test "even empty lists of different moduli can't be multiplied" {
  sim.allow_panics(1)
  (xs, ys) = (Modulus.new(101).residues([]), Modulus.new(7).residues([]))
  expect tasks.isolated(() => xs.times(ys)) fails tasks.StopReport { .. }
}

test "mixing two moduli panics, and doesn't give a wrong answer" {
  sim.allow_panics(3)
  (x, y) = (Modulus.new(7).residue(1), Modulus.new(11).residue(1))
  expect tasks.isolated(() => x.plus(y)) fails tasks.StopReport { .. }
  expect tasks.isolated(() => x.minus(y)) fails tasks.StopReport { .. }
  expect tasks.isolated(() => x.times(y)) fails tasks.StopReport { .. }
}
