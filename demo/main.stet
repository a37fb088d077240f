// Prints the cuts for a row panel, given a rough number of wells and the deepest cut in
// millimeters. The bar beside each well shows the panel from the side, unless it's flat.
//
// Given a space on the wall and the sizes to build with, it prints the plans for a grid instead.
// Either use can end with a step, which every cut is then a multiple of.
import ../grids { CuttingList, Grid }
import ../soundpanel { Panel, Step }

// Each well takes memory, so no row or grid is designed for a request of more than this.
claim before Panel.near(wells) { wells <= 100_000_000 }

const max_wells = 100_000_000
const longest_bar = 40

// Every length in a request is in millimeters.
data RowRequest { wells: Int, deepest: u32, step: u32 }

data GridRequest {
  width: u32,
  height: u32,
  side: u32,
  fin: u32,
  deepest: u32,
  shortest: u32,
  kerf: u32,
  step: u32,
}

data TooManyWells {}

TooManyWells is Shown {
  fn text(self) -> Text {
    "{max_wells.with_commas()} wells is the most that you can ask for"
  }
}

fn print_row_cuts(request: RowRequest) {
  panel = Panel.near(request.wells)
  step = Step.new(request.step)
  cuts = panel.cut_depths(request.deepest, step)
  is_flat = cuts.all(cut => cut == cuts[0])
  size = panel.well_count().with_noun("well", "wells")
  print_heading(size, panel, is_flat, request.deepest, step)
  Console.print("well    mm")

  bars = panel.cut_depths(longest_bar)
  for i, mm in cuts {
    var line = "{"{i + 1}".pad_start(4)} {"{mm}".pad_start(5)}"
    if not is_flat { line.add("  {"#".repeat(bars[i])}") }
    Console.print(line)
  }
}

fn print_grid_plans(request: GridRequest) {
  GridRequest { width, height, side, fin, deepest, shortest, kerf, .. } = request
  step = Step.new(request.step)
  fit = Grid.fit(width, height, side, fin)
  grid = fit.grid
  shape = "{grid.rows.with_noun("row", "rows")} by {grid.columns.with_noun("column", "columns")}"
  blocks = grid.blocks(deepest, shortest, step)

  // Two blocks are equal exactly when their wells' cuts are.
  is_flat = blocks.all(row => row.all(length => length == blocks[0][0]))
  print_heading(shape, grid.panel, is_flat, deepest, step)
  Console.print("finished at {fit.width} mm wide and {fit.height} mm high")
  print_map(blocks)
  print_cutting_list(grid.cutting_list(deepest, shortest, kerf, step))
}

fn print_heading(size: Str, panel: Panel, is_flat: Bool, deepest_mm: u32, step: Step) {
  tuning = if is_flat {
    "flat, so not tuned"
  } else {
    "tuned to {panel.design_frequency(F64(deepest_mm)).to_fixed(0)} Hz"
  }

  Console.print("{size} (prime {panel.prime}, root {panel.root}), {tuning}")

  reached = deepest_mm - deepest_mm % step.length
  if reached < deepest_mm {
    Console.print(
      "the deepest cut is {reached} mm, since {deepest_mm} isn't a multiple of {step.length}"
    )
  }
}

fn print_map(blocks: [List<u64>]) {
  longest = blocks.filter_map(row => row.max()).max() else panic("a grid has a well")
  digits = "{longest}".size
  Console.print("\nblock lengths in mm")
  for row in blocks {
    Console.print(row.map(length => "{length}".pad_start(digits)).join(" "))
  }
}

// The columns have room for the longest block and the largest count.
fn print_cutting_list(list: CuttingList) {
  Console.print("\n        mm    blocks")
  for batch in list.batches {
    Console.print("{"{batch.length}".pad_start(10)} {"{batch.count}".pad_start(9)}")
  }

  Console.print("{list.timber} mm of timber in all")
}

// Each of these readers returns none if its arguments aren't as the usage says.
fn read_row_request(args: [Setting]) -> RowRequest? {
  [wells_arg, deepest_arg, ..] = args else return none
  deepest = try read_length(deepest_arg)
  step = try read_step(args[2..])
  if deepest == 0 { return none }

  // The wells are read last, so that only a request that's well formed is refused for too many.
  RowRequest { wells: try read_wells(wells_arg), deepest, step }
}

fn read_grid_request(args: [Setting]) -> GridRequest? {
  [width, height, side, fin, deepest, shortest, kerf, ..] = args else return none
  GridRequest {
    width: try read_length(width),
    height: try read_length(height),
    side: try read_length(side),
    fin: try read_length(fin),
    deepest: try read_length(deepest),
    shortest: try read_length(shortest),
    kerf: try read_length(kerf),
    step: try read_step(args[7..]),
  }
}

fn read_step(last_args: [Setting]) -> u32? {
  match last_args {
    [] => 1
    [step] => read_length(step)
    else => none
  }
}

fn read_length(arg: Str) -> u32? { u32.of(try arg.to_int()) }

// Fails for any number above the limit, even one that's too long for an Int.
fn read_wells(arg: Str) -> Int? {
  wells = arg.parse_int() catch problem {
    if problem is :too_large and not arg.starts_with("-") { fail TooManyWells {} }
    return none
  }

  if wells > max_wells { fail TooManyWells {} }
  wells
}

fn usage() -> u8 {
  Log.line("usage: demo WELLS DEEPEST_MM [STEP_MM], where all are whole numbers above 0")
  Log.line("   or: demo WIDTH HEIGHT SIDE FIN DEEPEST SHORTEST KERF [STEP], in whole millimeters")
  2
}

fn main() -> u8 {
  args = Env.args()
  if read_row_request(args) is some(row) {
    print_row_cuts(row)
  } else if read_grid_request(args) is some(grid) {
    print_grid_plans(grid)
  } else {
    return usage()
  }

  0
}
