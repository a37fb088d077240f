// Prints the cuts for a row panel, given a rough number of wells and the deepest cut in
// millimeters. The bar beside each well shows the panel from the side, unless it's flat.
//
// Given a space on the wall and the sizes to build with, it prints the plans for a grid instead.
// Either use can end with a step, which every cut is then a multiple of.
import ../grids { CuttingList, Grid }
import ../soundpanel { Panel, Step }

// Each well takes memory, so no row or grid is designed for a request of more than this.
claim before Panel.near(wells) { wells <= 100_000_000 }

const max_wells = 100_000_000
const longest_bar = 40

data TooManyWells {}

TooManyWells is Shown {
  fn text(self) -> Text {
    "{max_wells.with_commas()} wells is the most that you can ask for"
  }
}

fn print_row_cuts(panel: Panel, deepest_mm: u32, step: Step) {
  cuts = panel.cut_depths(deepest_mm, step)
  is_flat = cuts.all(cut => cut == cuts[0])
  print_heading(panel.well_count().with_noun("well", "wells"), panel, is_flat, deepest_mm, step)
  Console.print("well    mm")

  bars = panel.cut_depths(longest_bar)
  for i, mm in cuts {
    var line = "{"{i + 1}".pad_start(4)} {"{mm}".pad_start(5)}"
    if not is_flat { line.add("  {"#".repeat(bars[i])}") }
    Console.print(line)
  }
}

fn print_grid_plans(lengths: [u32; 7], step: Step) {
  [width, height, side, fin, deepest, shortest, kerf] = lengths
  fit = Grid.fit(width, height, side, fin)
  grid = fit.grid
  shape = "{grid.rows.with_noun("row", "rows")} by {grid.columns.with_noun("column", "columns")}"
  blocks = grid.blocks(deepest, shortest, step)

  // Two blocks are equal exactly when their wells' cuts are.
  is_flat = blocks.all(row => row.all(length => length == blocks[0][0]))
  print_heading(shape, grid.panel, is_flat, deepest, step)
  Console.print("finished at {fit.width} mm wide and {fit.height} mm high")
  print_map(blocks)
  print_cutting_list(grid.cutting_list(deepest, shortest, kerf, step))
}

fn print_heading(size: Str, panel: Panel, is_flat: Bool, deepest_mm: u32, step: Step) {
  tuning = if is_flat {
    "flat, so not tuned"
  } else {
    "tuned to {panel.design_frequency(F64(deepest_mm)).to_fixed(0)} Hz"
  }

  Console.print("{size} (prime {panel.prime}, root {panel.root}), {tuning}")

  reached = deepest_mm - deepest_mm % step.length
  if reached < deepest_mm {
    Console.print(
      "the deepest cut is {reached} mm, since {deepest_mm} isn't a multiple of {step.length}"
    )
  }
}

fn print_map(blocks: [List<u64>]) {
  longest = blocks.filter_map(row => row.max()).max() else panic("a grid has a well")
  digits = "{longest}".size
  Console.print("\nblock lengths in mm")
  for row in blocks {
    Console.print(row.map(length => "{length}".pad_start(digits)).join(" "))
  }
}

// The columns have room for the longest block and the largest count.
fn print_cutting_list(list: CuttingList) {
  Console.print("\n        mm    blocks")
  for batch in list.batches {
    Console.print("{"{batch.length}".pad_start(10)} {"{batch.count}".pad_start(9)}")
  }

  Console.print("{list.timber} mm of timber in all")
}

// Whether this is a number above the limit, even one that's too long for an Int.
fn is_too_many_wells(arg: Str) -> Bool {
  if arg.to_int() is some(wells) { return wells > max_wells }
  digits = arg.trim_prefix("+")
  not digits.is_empty() and digits.bytes.all(byte => byte.is_digit())
}

fn usage() -> u8 {
  Log.line("usage: demo WELLS DEEPEST_MM [STEP_MM], where all are whole numbers above 0")
  Log.line("   or: demo WIDTH HEIGHT SIDE FIN DEEPEST SHORTEST KERF [STEP], in whole millimeters")
  2
}

fn main() -> u8 {
  var args = Env.args(), step_mm: u32 = 1
  if args.size is 3 | 8 and args.pop() is some(step_arg) {
    step = step_arg.to_int() else return usage()
    step_mm = u32.of(step) else return usage()
  }

  if args.size == 7 {
    var lengths = [u32(0); 7]
    for i, arg in args {
      number = arg.to_int() else return usage()
      lengths[i] = u32.of(number) else return usage()
    }

    print_grid_plans(lengths, Step.new(step_mm))
    return 0
  }

  [wells_arg, deepest_arg] = args else return usage()
  deepest = deepest_arg.to_int() else return usage()
  deepest_mm = u32.of(deepest) else return usage()
  if deepest_mm == 0 { return usage() }
  if is_too_many_wells(wells_arg) { fail TooManyWells {} }
  wells = wells_arg.to_int() else return usage()

  print_row_cuts(Panel.near(wells), deepest_mm, Step.new(step_mm))
  0
}
