import system { FakeEnv, FakeLog, FakeStdout }

const zero_step = "a step can't be 0, since every cut has to be a multiple of it"
const too_few_wells = "a panel needs at least one well"
const too_many_wells = "100,000,000 wells is the most that you can ask for"

type Count = Int where 1 <= it <= 20
type Length = u32 where it > 0

// Returns the exit code, standard output, and the lines on standard error.
fn run(arguments: List<Text>) -> (u8, Text, List<Text>) {
  var stdout = FakeStdout.new(), log = FakeLog.new()
  code = with Console = edit stdout, Log = edit log, Env = FakeEnv { arguments } { main() }
  (code, stdout.out.utf8_lossy(), log.lines)
}

fn words_of(line: Str) -> List<Text> { line.words().map(word => "{word}") }

// Returns what the demo prints for a request that it has to accept.
fn output_of(line: Str) -> Text {
  (code, printed, errors) = run(words_of(line))
  expect code == 0 and errors.is_empty()
  printed
}

fn expect_refusal(line: Str, reason: Str) {
  expect run(words_of(line)) == (1, "", ["error: {reason}"])
}

fn expect_usage(arguments: List<Text>) {
  (code, printed, errors) = run(arguments)
  expect code == 2 and printed == ""
  expect errors == [
    "usage: demo WELLS DEEPEST_MM [STEP_MM], where all are whole numbers above 0",
    "   or: demo WIDTH HEIGHT SIDE FIN DEEPEST SHORTEST KERF [STEP], in whole millimeters",
  ]
}

fn printed_length(word: Str) -> Int { word.to_int() else panic("a length is a number") }

fn printed_cuts(row: Str) -> List<Int> {
  table = row.cut_text("well    mm\n").1 else panic("a row has a table")
  table.lines().map(line => printed_length(line.words().list()[1]))
}

fn printed_blocks(grid: Str) -> List<Int> {
  map = grid.cut_text("block lengths in mm\n").1 else panic("a grid has a map")
  map.cut_text("\n\n").0.words().map(printed_length)
}

// Rows.

test "the demo prints a row's cuts" {
  printed = output_of("5 80")
  expect printed.lines() == [
    "4 wells (prime 5, root 2), tuned to 1715 Hz",
    "well    mm",
    "   1    40  ####################",
    "   2    80  ########################################",
    "   3    60  ##############################",
    "   4    20  ##########",
  ]
}

test "the demo prints a row's cuts in steps, with the same frequency and bars" {
  printed = output_of("7 90 10")
  expect printed.lines() == [
    "6 wells (prime 7, root 3), tuned to 1633 Hz",
    "well    mm",
    "   1    50  ####################",
    "   2    30  #############",
    "   3    90  ########################################",
    "   4    60  ###########################",
    "   5    80  #################################",
    "   6    20  #######",
  ]
}

// Grids.

test "the demo prints a grid's plans" {
  printed = output_of("200 150 45 3 90 10 3")
  expect printed.lines()[..11] == [
    "3 rows by 4 columns (prime 13, root 2), tuned to 1759 Hz",
    "finished at 195 mm wide and 147 mm high",
    "",
    "block lengths in mm",
    "85 25 17 77",
    "55 70 47 32",
    "62 10 40 92",
    "",
    "        mm    blocks",
    "        92         1",
    "        85         1",
  ]

  expect printed.lines()[20..] == ["        10         1", "648 mm of timber in all"]
}

test "the demo prints a grid's plans in steps" {
  printed = output_of("600 600 45 0 150 20 3 5")
  lines = printed.lines()
  expect lines[0] == "12 rows by 13 columns (prime 157, root 5), tuned to 1136 Hz"
  expect lines[4] == "165  25 105 100 135  95 110 150 105  40 145 135 150"
  expect lines[17..19] == ["        mm    blocks", "       170         2"]
  expect lines[18 + 30..] == ["        20         3", "15198 mm of timber in all"]
}

test "the demo plans a panel for a wall space of real size" {
  printed = output_of("1200 600 45 3 150 20 3 25")
  expect printed.lines()[..2] == [
    "12 rows by 23 columns (prime 277, root 5), tuned to 1139 Hz",
    "finished at 1107 mm wide and 579 mm high",
  ]

  expect printed.lines()[17..] == [
    "        mm    blocks",
    "       170        22",
    "       145        46",
    "       120        46",
    "        95        46",
    "        70        46",
    "        45        46",
    "        20        24",
    "26898 mm of timber in all",
  ]
}

test "the map's columns line up, and a block of length 0 is only on the map" {
  expect output_of("2 3 1 0 150 0 2").lines()[3..] == [
    "block lengths in mm",
    " 75  50",
    " 25 100",
    "  0 125",
    "",
    "        mm    blocks",
    "       125         1",
    "       100         1",
    "        75         1",
    "        50         1",
    "        25         1",
    "385 mm of timber in all",
  ]
}

test "the demo prints the longest lengths exactly" {
  expect output_of("2 1 1 0 4294967295 4294967295 4294967295").lines()[4..] == [
    "4294967295 6442450942",
    "",
    "        mm    blocks",
    "6442450942         1",
    "4294967295         1",
    "19327352827 mm of timber in all",
  ]
}

// Steps, and a deepest cut that they keep from being reached.

test "a step of 1 prints the same as no step" {
  line = each("7 90", "600 600 45 0 150 20 3", "51 51 45 3 0 10 3")
  expect output_of("{line} 1") == output_of(line)
}

test "a row says when its deepest cut isn't reached" {
  printed = output_of("6 90 20")
  expect printed.lines() == [
    "6 wells (prime 7, root 3), tuned to 1633 Hz",
    "the deepest cut is 80 mm, since 90 isn't a multiple of 20",
    "well    mm",
    "   1    40  ####################",
    "   2    40  #############",
    "   3    80  ########################################",
    "   4    60  ###########################",
    "   5    80  #################################",
    "   6    20  #######",
  ]
}

test "a grid says when its deepest cut isn't reached" {
  printed = output_of("600 600 45 0 150 20 3 20")
  lines = printed.lines()
  expect lines[..3] == [
    "12 rows by 13 columns (prime 157, root 5), tuned to 1136 Hz",
    "the deepest cut is 140 mm, since 150 isn't a multiple of 20",
    "finished at 585 mm wide and 540 mm high",
  ]

  expect lines[18..20] == ["        mm    blocks", "       170        10"]
  expect lines.last_items(2) == ["        30        21", "15268 mm of timber in all"]
}

// Finds the deepest cut from the printed lengths, and expects to be told if it falls short.
fn expect_true_depth(across: Int, down: Int, deepest: u32, step: u32) {
  row = output_of("{across} {deepest} {step}")
  grid = output_of("{across} {down} 1 0 {deepest} 0 3 {step}")
  grid_cuts = printed_blocks(grid).map(block => Int(deepest) - block)
  for (printed, cuts) in [(row, printed_cuts(row)), (grid, grid_cuts)] {
    reached = cuts.max() else panic("a panel has a well")
    expect printed.count("deepest") == Int(reached != deepest)
    if reached != deepest {
      expect printed.lines()[1]
        == "the deepest cut is {reached} mm, since {deepest} isn't a multiple of {step}"
    }
  }
}

test "any panel says so exactly when no well is as deep as was asked for" (
  across: Count,
  down: Count,
  deepest: Length,
  step: Length,
) {
  expect_true_depth(across, down, deepest, step)

  // A small step often divides the deepest cut.
  expect_true_depth(across, down, deepest, 1 + step % 6)
}

// Flat panels.

test "a flat row isn't called tuned, and has no bars" {
  printed = output_of("2 90 90")
  expect printed.lines()
    == ["2 wells (prime 3, root 2), flat, so not tuned", "well    mm", "   1    90", "   2    90"]
}

test "a single well is flat" {
  expect output_of("1 90").lines()
    == ["1 well (prime 2, root 1), flat, so not tuned", "well    mm", "   1    90"]
  expect output_of("51 51 45 3 90 10 3").lines()[..2] == [
    "1 row by 1 column (prime 2, root 1), flat, so not tuned",
    "finished at 51 mm wide and 51 mm high",
  ]
}

test "a single well has no bar, and says when its deepest cut isn't reached" {
  expect output_of("1 90 20").lines() == [
    "1 well (prime 2, root 1), flat, so not tuned",
    "the deepest cut is 80 mm, since 90 isn't a multiple of 20",
    "well    mm",
    "   1    80",
  ]
}

test "a grid with a deepest cut of 0 has no frequency" {
  printed = output_of("51 51 45 3 0 10 3")
  expect printed.lines()[0] == "1 row by 1 column (prime 2, root 1), flat, so not tuned"
  expect printed.lines().last() == "13 mm of timber in all"
}

test "a grid whose blocks all have length 0 has nothing to saw" {
  expect output_of("200 150 45 3 0 0 3 7").lines() == [
    "3 rows by 4 columns (prime 13, root 2), flat, so not tuned",
    "finished at 195 mm wide and 147 mm high",
    "",
    "block lengths in mm",
    "0 0 0 0",
    "0 0 0 0",
    "0 0 0 0",
    "",
    "        mm    blocks",
    "0 mm of timber in all",
  ]
}

test "a step above the deepest cut makes a row flat" {
  printed = output_of("7 90 91")
  expect printed.lines()[0] == "6 wells (prime 7, root 3), flat, so not tuned"
  expect printed.lines()[1..3]
    == ["the deepest cut is 0 mm, since 90 isn't a multiple of 91", "well    mm"]
  expect printed.lines()[3..]
    == ["   1     0", "   2     0", "   3     0", "   4     0", "   5     0", "   6     0"]
}

test "a step above the deepest cut makes a grid flat" {
  printed = output_of("600 600 45 0 150 20 3 151")
  expect printed.lines()[0] == "12 rows by 13 columns (prime 157, root 5), flat, so not tuned"
  expect printed.lines()[1] == "the deepest cut is 0 mm, since 150 isn't a multiple of 151"
  expect printed.lines().last_items(2) == ["       170       156", "26988 mm of timber in all"]
}

test "the longest step makes every cut 0, so the grid is flat" {
  lines = output_of("2 1 1 0 90 10 3 4294967295").lines().map(line => "{line}")
  expect lines[0] == "1 row by 2 columns (prime 3, root 2), flat, so not tuned"
  expect lines[1] == "the deepest cut is 0 mm, since 90 isn't a multiple of 4294967295"
  expect lines[5] == "100 100"
}

test "two different cuts are enough to keep a row's frequency and bars" {
  expect output_of("2 90").lines() == [
    "2 wells (prime 3, root 2), tuned to 1270 Hz",
    "well    mm",
    "   1    90  ########################################",
    "   2    45  ####################",
  ]

  expect output_of("6 90 90").lines() == [
    "6 wells (prime 7, root 3), tuned to 1633 Hz",
    "well    mm",
    "   1    90  ####################",
    "   2     0  #############",
    "   3    90  ########################################",
    "   4    90  ###########################",
    "   5    90  #################################",
    "   6     0  #######",
  ]
}

// Judges the heading by the lengths that are printed below it, which are what gets built.
fn expect_heading_suits(heading: Str, lengths: [Int]) {
  is_flat = Set.of(lengths).size == 1
  expect not lengths.is_empty()
  expect heading.ends_with(", flat, so not tuned") == is_flat
  expect heading.contains(" Hz") == not is_flat
}

fn expect_true_tuning(across: Int, down: Int, deepest: u32, step: u32) {
  row = output_of("{across} {deepest} {step}")
  expect_heading_suits(row.lines()[0], printed_cuts(row))
  expect row.contains("#") == row.contains(" Hz")

  grid = output_of("{across} {down} 1 0 {deepest} 10 3 {step}")
  expect_heading_suits(grid.lines()[0], printed_blocks(grid))
}

// Rounding can only flatten a panel of a few wells, or one with a coarse step.
test "every small panel has a frequency exactly when its cuts aren't all equal" {
  expect_true_tuning(each(1..=6), each(1..=3), u32(each(1..=6)), u32(each(1..=7)))
}

test "any panel has a frequency exactly when its cuts aren't all equal" (
  across: Count,
  down: Count,
  deepest: Length,
  step: Length,
) {
  expect_true_tuning(across, down, deepest, step)
}

// Refusals.

test "the demo refuses bad arguments" {
  expect_usage(["5"])
  expect_usage(["five", "80"])
  expect_usage(["5", each("0", "-1", "4294967296")])
  expect_refusal("0 80", too_few_wells)
}

test "the demo refuses a bad length in any place" {
  var arguments: List<Text> = ["200", "150", "45", "3", "90", "10", "3"]
  expect_usage(copy arguments[..6])
  arguments[each(0..7)] = each("ten", "1.5", "-1", "4294967296")
  expect_usage(arguments)
}

test "the demo says why a space is refused" {
  (line, reason) = each(
    ("600 600 0 3 90 10 3", "a well's side can't be 0"),
    ("50 600 45 3 90 10 3", "not even one well fits in the space"),
    ("10001 5 1 0 90 10 3", "more than 10,000 wells would fit along an edge"),
  )

  expect_refusal(line, reason)
}

test "the demo refuses a bad step, and says why for 0" {
  line = each("7 90", "600 600 45 0 150 20 3")
  expect_refusal("{line} 0", zero_step)
  expect_usage(words_of("{line} {each("five", "2.5", "-5", "4294967296", "5 5")}"))
}

test "the demo refuses an enormous row, and prints no heading" {
  expect_refusal(each("1000000000000 5", "100000001 90", "100000001 90 10"), too_many_wells)
}

test "the limit is given for a row that's too long for the package, or for an Int" {
  wells = each("9223372036854775807", "9223372036854775808", "+99999999999999999999999")
  expect_refusal("{wells} 90", too_many_wells)
}

test "only a number above the limit is too many wells" {
  expect read_wells("1000000") == 1_000_000 and read_wells("100000000") == 100_000_000
  expect read_wells("0000000000000000000000007") == 7
  expect_usage(["99999999999999999999999x", "90"])
  expect_usage([each("", "+", "1e30", "-99999999999999999999999"), "90"])
}

test "of two faults, the usage comes first, then the wells, then the step, and then the space" {
  expect_usage(words_of(each("100000001 0", "100000001 90 x")))
  expect_refusal("100000001 90 0", too_many_wells)
  expect_refusal("0 90 0", too_few_wells)
  expect_refusal("600 600 0 0 150 20 3 0", zero_step)
}
