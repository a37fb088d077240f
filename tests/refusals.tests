// What the package's refusals say when they're shown as text.
import ../grids { Grid }
import ../modular { Modulus }
import ../primes
import ../soundpanel { Panel }

fn refusal<T, E: Shown>(call: fn() -> T fails E) -> Text {
  _ = call() catch failure { return "{failure}" }
  panic("the call wasn't refused")
}

test "a refused modulus, inverse or root says why" {
  expect refusal(() => Modulus.new(100)) == "a modulus has to be odd and above 1, and 100 isn't"

  six = Modulus.new(15).residue(6)
  expect refusal(() => six.inverse())
    == "there's no inverse, since 3 divides both the number and the modulus"
  expect refusal(() => primes.primitive_root(91)) == "91 isn't prime"
}

test "a refused panel or shape says why" {
  expect refusal(() => Panel.near(0)) == "a panel needs at least one well"
  expect refusal(() => Panel.near(1 << 49))
    == "a panel can't have more wells than a list has room for, which is 2^48"
  expect refusal(() => Grid.near(5, 10_001))
    == "rows and columns have to be from 1 to 10,000, not 5 by 10001"
}
