// Times a caller's run of everything that the package does, on inputs drawn from a seed, which is
// the optional argument. Each line has a checksum, so that two builds can be compared. Drawing the
// inputs isn't timed, but turning them into residues is.
import random
import ../modular { Modulus }
import ../primes
import ../soundpanel { Panel }

const top_bit: u64 = 1 << 63
const list_size = 100_000

fn timed<E>(title: Str, work: fn() -> u64 fails E) -> Duration fails E {
  start = Clock.monotonic()
  checksum = work()
  time = Clock.monotonic() - start
  Console.print("{"{time.ms()}".pad_start(6)} ms  {checksum.hex(16)}  {title}")
  time
}

// Every other modulus is above 2^63, and the rest have 16 to 63 bits.
fn random_moduli(edit rng: random.Rng) -> List<Modulus> {
  List.filled_by(1000, i => {
    bits = rng.next() | top_bit
    Modulus.new((if i % 2 == 0 { bits } else { bits >> (1 + rng.below(48)) }) | 1)
  })
}

fn random_primes(edit rng: random.Rng, count: Size) -> List<u64> {
  List.filled_by(count, _ => primes.nearest_prime(rng.next() | top_bit))
}

fn chained_products(moduli: [Modulus], numbers: [u64]) -> u64 {
  var checksum: u64 = 0
  for i, modulus in moduli {
    factor = modulus.residue(numbers[i])
    var product = modulus.residue(1)
    for _ in 0..list_size { product = product.times(factor) }
    checksum = checksum +% product.value()
  }

  checksum
}

fn list_products(moduli: [Modulus], left: [u64], right: [u64]) -> u64 {
  var checksum: u64 = 0
  for i, modulus in moduli {
    products = modulus.residues(left).times(modulus.residues(right))
    checksum = checksum +% products.at(i).value()
  }

  checksum
}

fn powers(moduli: [Modulus], bases: [u64], exponents: [u64]) -> u64 {
  var checksum: u64 = 0
  for i, modulus in moduli {
    for k in 90 * i..90 * i + 2000 {
      checksum = checksum +% modulus.residue(bases[k]).pow(exponents[k] | top_bit).value()
    }
  }

  checksum
}

fn inverses(moduli: [Modulus], numbers: [u64]) -> u64 {
  var checksum: u64 = 0
  for i, modulus in moduli {
    for n in numbers[90 * i..90 * i + 2000] {
      answer = modulus.residue(n).inverse().value() catch e { e.common_factor }
      checksum = checksum +% answer
    }
  }

  checksum
}

fn time_arithmetic(edit rng: random.Rng) -> Duration {
  moduli = random_moduli(edit rng)
  left = List.filled_by(list_size, _ => rng.next())
  right = List.filled_by(list_size, _ => rng.next())

  var total = timed("100,000,000 products in chains", () => chained_products(moduli, left))
  total += timed("100,000,000 products across lists", () => list_products(moduli, left, right))
  total += timed("2,000,000 powers", () => powers(moduli, left, right))
  total + timed("2,000,000 inverses", () => inverses(moduli, left))
}

fn time_primes(edit rng: random.Rng) -> Duration {
  large_primes = random_primes(edit rng, 500_000)
  first = (rng.next() >> 2) | top_bit

  var total = timed("tests of 500,000 primes", () => u64(large_primes.count(primes.is_prime)))
  total += timed("tests of 5,000,000 consecutive numbers", () => {
    var count: u64 = 0
    for n in first..first + 5_000_000 {
      if primes.is_prime(n) { count += 1 }
    }

    count
  })

  total + timed("primitive roots of 200 primes", () => {
    var checksum: u64 = 0
    for prime in large_primes[..200] { checksum = checksum *% 31 +% primes.primitive_root(prime) }
    checksum
  })
}

fn panel_checksum(wells: Int) -> u64 {
  panel = Panel.near(wells)
  depths = panel.depths()
  cuts = panel.cut_depths(200)
  depths[depths.size / 3] + cuts[cuts.size * 2 / 3]
}

fn time_panels() -> Duration {
  small = timed("panels of 1 to 10,000 wells", () => {
    var checksum: u64 = 0
    for wells in 1..=10_000 { checksum = checksum *% 31 +% panel_checksum(wells) }
    checksum
  })

  small + timed("a panel of 10,000,000 wells", () => panel_checksum(10_000_000))
}

fn main() {
  seed = if Env.args() is [arg] { arg.to_u64() else panic("the seed is a number") } else { 1 }
  var rng = random.new(seed)
  total = time_arithmetic(edit rng) + time_primes(edit rng) + time_panels()
  Console.print("{"{total.ms()}".pad_start(6)} ms  in all")
}
