import ./tests/plain

test "the textbook panel has six wells" {
  panel = Panel.near(6)
  expect panel.prime == 7 and panel.root == 3 and panel.well_count() == 6
  expect panel.depths() == [3, 2, 6, 4, 5, 1]
}

test "the smallest panels have one well and two" {
  expect Panel.near(1).depths() == [1]
  expect Panel.near(2).depths() == [2, 1]
}

test "the closest panel is chosen, and the smaller one in a tie" {
  expect [7, 8, 9, 10, 11].map(wells => Panel.near(wells).well_count()) == [6, 6, 10, 10, 10]
}

test "a number of wells that no panel could have is refused" {
  expect Panel.near(each(0, -1, Int.min_value())) fails :too_few
  expect Panel.near(each(Size.max_items() + 1, Int.max_value())) fails :too_many
}

// The primes on each side of 2^48 are 59 below it and 21 above.
test "a request is refused once its nearest panel wouldn't fit in a list" {
  expect Panel.near(Size.max_items() - 20).well_count() == Size.max_items() - 60
  expect Panel.near(Size.max_items() - each(19, 0)) fails :too_many
}

fn expect_every_residue_once(panel: Panel) {
  depths = panel.depths()
  expect plain.is_prime(panel.prime)
  expect depths.sorted() == List.filled_by(panel.well_count(), i => u64(i) + 1)

  var power: u64 = 1
  for depth in depths {
    power = power * panel.root % panel.prime
    expect depth == power
  }
}

test "every small panel has each nonzero residue once, as the powers of its root" {
  for wells in 1..=200 { expect_every_residue_once(Panel.near(wells)) }
}

test "larger panels have each nonzero residue once" (extra_wells: u16) {
  expect_every_residue_once(Panel.near(200 + Int(extra_wells)))
}
