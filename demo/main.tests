import system { FakeEnv, FakeLog, FakeStdout }

fn run(arguments: List<Text>) -> (u8, Text) {
  var stdout = FakeStdout.new()
  code = with Console = edit stdout, Log = FakeLog.new(), Env = FakeEnv { arguments } { main() }
  (code, stdout.out.utf8_lossy())
}

test "the demo prints a cutting list" {
  (code, printed) = run(["5", "80"])
  expect code == 0
  expect printed.lines() == [
    "4 wells (prime 5, root 2), tuned to 1715 Hz",
    "well    mm",
    "   1    40  ####################",
    "   2    80  ########################################",
    "   3    60  ##############################",
    "   4    20  ##########",
  ]
}

test "the demo refuses bad arguments" {
  expect run(["5"]) == (2, "")
  expect run(["five", "80"]) == (2, "")
  expect run(["5", each("0", "-1", "4294967296")]) == (2, "")
  expect run(["0", "80"]) == (1, "")
}
