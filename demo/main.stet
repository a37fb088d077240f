// Prints a cutting list for a panel, given a rough number of wells and the deepest cut in
// millimeters. The bar beside each well shows the panel from the side.
import ../soundpanel { Panel }

const longest_bar = 40

fn print_cutting_list(panel: Panel, deepest_mm: u32) {
  hertz = panel.design_frequency(F64(deepest_mm)).to_fixed(0)
  wells = panel.well_count().with_noun("well", "wells")
  Console.print("{wells} (prime {panel.prime}, root {panel.root}), tuned to {hertz} Hz")
  Console.print("well    mm")

  bars = panel.cut_depths(longest_bar)
  for i, mm in panel.cut_depths(deepest_mm) {
    Console.print("{"{i + 1}".pad_start(4)} {"{mm}".pad_start(5)}  {"#".repeat(bars[i])}")
  }
}

fn usage() -> u8 {
  Log.line("usage: demo WELLS DEEPEST_MM, where both are whole numbers above 0")
  2
}

fn main() -> u8 {
  [wells_arg, deepest_arg] = Env.args() else return usage()
  wells = wells_arg.to_int() else return usage()
  deepest = deepest_arg.to_int() else return usage()
  deepest_mm = u32.of(deepest) else return usage()
  if deepest_mm == 0 { return usage() }

  print_cutting_list(Panel.near(wells), deepest_mm)
  0
}
