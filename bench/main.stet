// Times the package on as much work as SPEC.md speaks of. Each line has a result as well, so that
// the work can't be optimized away.
import ../modular { Modulus }
import ../primes
import ../soundpanel { Panel }

const top: u64 = 0xffff_ffff_ffff_ffff
const largest_prime: u64 = top - 58

internal fn timed<E>(title: Str, work: fn() -> u64 fails E) fails E {
  start = Clock.monotonic()
  answer = work()
  Console.print("{title}: {answer} in {(Clock.monotonic() - start).ms()} ms")
}

fn main() {
  modulus = Modulus.new(largest_prime)
  three = modulus.residue(3)

  // Each product needs the one before it, which is the slowest case.
  timed("50,000,000 products", () => {
    var power = modulus.residue(1)
    for _ in 0..50_000_000 { power = power.times(three) }
    power.value()
  })

  timed("1,000,000 powers", () => {
    var power = three
    for _ in 0..1_000_000 { power = three.pow(power.value()) }
    power.value()
  })

  timed("1,000,000 inverses", () => {
    var inverse = three
    for _ in 0..1_000_000 { inverse = inverse.plus(three).inverse() }
    inverse.value()
  })

  var found = List<u64>()
  timed("primes among the top 4,500,000 numbers", () => {
    for below in u64(0)..4_500_000 {
      if primes.is_prime(top - below) { found.push(top - below) }
    }

    u64(found.size)
  })

  // A prime is the slowest case, since it has to pass for every base.
  timed("100,000 tests of 64-bit primes", () => u64(found[..100_000].count(primes.is_prime)))

  timed("wells in a panel near 10,000,000", () => u64(Panel.near(10_000_000).depths().size))

  // This is the slowest case for trial division.
  timed("the least factor of a product of two 32-bit primes", () => {
    primes.prime_factors(4_294_967_291 * 4_294_967_279)[0]
  })
}
