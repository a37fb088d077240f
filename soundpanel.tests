import random
import ./tests/plain

test "the textbook panel has six wells" {
  panel = Panel.near(6)
  expect panel.prime == 7 and panel.root == 3 and panel.well_count() == 6
  expect panel.depths() == [3, 2, 6, 4, 5, 1]
}

test "the smallest panels have one well and two" {
  expect Panel.near(1).depths() == [1]
  expect Panel.near(2).depths() == [2, 1]
}

test "the closest panel is chosen, and the smaller one in a tie" {
  expect [7, 8, 9, 10, 11].map(wells => Panel.near(wells).well_count()) == [6, 6, 10, 10, 10]
}

test "two requests give equal panels only if they lead to the same prime" {
  expect Panel.near(7) == Panel.near(8)
  expect Panel.near(8) != Panel.near(9)
}

test "a number of wells that no panel could have is refused" {
  expect Panel.near(each(0, -1, Int.min_value())) fails :too_few
  expect Panel.near(each(Size.max_items() + 1, Int.max_value())) fails :too_many
}

test "a panel can have far more wells than the demo prints" {
  panel = Panel.near(1_000_000_000_000)
  expect panel.prime == 999_999_999_989 and panel.root == 2
}

// The primes on each side of 2^48 are 59 below it and 21 above.
test "a request is refused once its nearest panel wouldn't fit in a list" {
  expect Panel.near(Size.max_items() - 20).well_count() == Size.max_items() - 60
  expect Panel.near(Size.max_items() - each(19, 0)) fails :too_many
}

fn expect_every_residue_once(panel: Panel) {
  depths = panel.depths()
  expect plain.is_prime(panel.prime)
  expect depths.sorted() == List.filled_by(panel.well_count(), i => u64(i) + 1)

  var power: u64 = 1
  for depth in depths {
    power = power * panel.root % panel.prime
    expect depth == power
  }
}

test "every small panel has each nonzero residue once, as the powers of its root" {
  for wells in 1..=200 { expect_every_residue_once(Panel.near(wells)) }
}

test "larger panels have each nonzero residue once" (extra_wells: u16) {
  expect_every_residue_once(Panel.near(200 + Int(extra_wells)))
}

test "cut depths are in proportion to the deepest" {
  panel = Panel.near(6)
  expect panel.cut_depths(60) == [30, 20, 60, 40, 50, 10]
  expect panel.cut_depths(100) == [50, 33, 100, 67, 83, 17]
  expect panel.cut_depths(3) == [2, 1, 3, 2, 3, 1]
  expect panel.cut_depths(0) == [0, 0, 0, 0, 0, 0]
}

test "the deepest cut is exactly what was allowed" (extra_wells: u8, deepest: u32) {
  expect Panel.near(1 + Int(extra_wells)).cut_depths(deepest).max() == deepest
}

fn expect_plain_cuts(panel: Panel, deepest: u32) {
  wells = u64(panel.well_count())
  expect panel.cut_depths(deepest) == panel.depths().map(depth => plain.cut(depth, wells, deepest))
}

test "cuts agree with the plain version" (extra_wells: u8, deepest: u32) {
  expect_plain_cuts(Panel.near(1 + 3 * Int(extra_wells)), deepest)
}

test "cuts that are exactly halfway round up, in every small panel" {
  panel = Panel.near(each(2..100))
  for deepest in [1, 3, 200, u32(panel.well_count() / 2), 0xffff_ffff] {
    expect_plain_cuts(panel, deepest)
  }
}

// These panels have 65,536 wells and 65,538.
test "cuts agree with the plain version where a depth outgrows 16 bits" {
  expect_plain_cuts(Panel.near(each(65_536, 65_538)), 0xffff_ffff)
}

test "cuts in steps are the nearest multiples, and the deeper one in a tie" {
  panel = Panel.near(6)
  expect panel.cut_depths(90, Step.new(10)) == [50, 30, 90, 60, 80, 20]
  expect panel.cut_depths(90, Step.new(90)) == [90, 0, 90, 90, 90, 0]
  expect panel.cut_depths(90, Step.new(1)) == [45, 30, 90, 60, 75, 15]
}

test "a step of 0 is refused" { expect Step.new(0) fails ZeroStep {} }

// Rounding 27, 33 and 7 again would give 28, 34 and 8.
test "a cut in steps is rounded only once" {
  panel = Panel.near(6)
  expect panel.cut_depths(40, Step.new(2)) == [20, 14, 40, 26, 34, 6]
  expect panel.cut_depths(40) == [20, 13, 40, 27, 33, 7]
}

test "a well whose nearest multiple is too deep gets the one before it" {
  panel = Panel.near(6)
  expect panel.cut_depths(90, Step.new(20)) == [40, 40, 80, 60, 80, 20]
  expect panel.cut_depths(90, Step.new(50)) == [50, 50, 50, 50, 50, 0]
  expect panel.cut_depths(each(0, 90), Step.new(each(91, 0xffff_ffff))) == [0, 0, 0, 0, 0, 0]

  // The nearest multiple for the deeper well is 2^32.
  expect Panel.near(2).cut_depths(0xffff_ffff, Step.new(1 << 31)) == [1 << 31, 1 << 31]
}

test "a row of 16 wells is cut in steps of 5, to no more than 98" {
  panel = Panel.near(16)
  expect panel.prime == 17 and panel.root == 3
  expect panel.cut_depths(98, Step.new(5))
    == [20, 55, 60, 80, 30, 90, 65, 95, 85, 50, 45, 25, 75, 10, 35, 5]
}

fn expect_plain_stepped_cuts(panel: Panel, deepest: u32, step: u32) {
  (cuts, wells) = (panel.cut_depths(deepest, Step.new(step)), u64(panel.well_count()))
  expect cuts.all(cut => cut <= deepest and cut % step == 0)
  expect cuts == panel.depths().map(depth => plain.stepped_cut(depth, wells, deepest, step))
}

test "cuts in every small step agree with the plain version" {
  panel = Panel.near(each(1, 2, 4, 6, 12))
  for deepest in u32(0)..=30 {
    for step in u32(1)..=32 { expect_plain_stepped_cuts(panel, deepest, step) }
  }
}

test "cuts in any step agree with the plain version" (extra_wells: u8, deepest: u32, seed: u64) {
  panel = Panel.near(1 + Int(extra_wells))
  expect_plain_stepped_cuts(panel, deepest, plain.any_step(seed))
  expect panel.cut_depths(deepest, Step.new(1)) == panel.cut_depths(deepest)
}

// At 1 kHz half a wavelength is 171.5 mm, and six sevenths of that is 147 mm.
test "a panel twice as deep is tuned an octave lower" {
  expect Panel.near(6).design_frequency(147.0) == 1000.0
  expect Panel.near(6).design_frequency(294.0) == 500.0
}

// Sound goes down a well and back at 343 m/s, and the deepest well's depth is prime - 1.
test "at the design frequency, the deepest echo is one step short of a whole cycle" (seed: u64) {
  var rng = random.new(seed)
  panel = Panel.near(1 + Int(rng.next() >> (17 + rng.below(47))))
  deepest_mm = 0.1 + 1000.0 * rng.float()
  echo_seconds = 2.0 * (deepest_mm / 1000.0) / 343.0
  cycles = echo_seconds * panel.design_frequency(deepest_mm)
  expect (cycles + 1.0 / F64(panel.prime) - 1.0).abs() <= 1e-14
}
