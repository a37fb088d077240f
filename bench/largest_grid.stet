// Times each of the largest grid's plans, with the longest lengths. Each line has a result as well,
// so that the work can't be optimized away.
import ../grids { Grid }
import ../soundpanel { Step }
import ./main { timed }

const longest: u32 = 0xffff_ffff

fn main() {
  grid = Grid.near(10_004, 10_007)
  timed("depths", () => grid.depths()[0][0])
  for step in [Step.new(1), Step.new(5)] {
    steps = "in steps of {step.length}"
    timed("cuts {steps}", () => grid.cut_depths(longest, step)[0][0])
    timed("blocks {steps}", () => grid.blocks(longest, longest, step)[0][0])
    timed("cutting list {steps}", () => grid.cutting_list(longest, longest, longest, step).timber)
  }
}
