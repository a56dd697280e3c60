import system { FakeEnv, FakeLog, FakeStdout }

fn run(take arguments: List<Text>) -> (Int, Text) {
  var stdout = FakeStdout.new()
  code = with Console = edit stdout,
      Log = FakeLog.new(),
      Env = FakeEnv { arguments, trusts_arguments: true } {
    main()
  }

  (code, stdout.out.utf8_lossy())
}

// It's known that half of the 720 arrangements can be reached, and that one takes 21 moves.
test "the demo finds the hardest position of a small puzzle" {
  (code, output) = run(["2", "3", "1"])
  expect code == 0 and output.starts_with("Saw 360 positions")
  expect output.contains("1 of them took 21 moves to reach. Here is one:\n  4  5  .\n  1  2  3\n")
}

test "the demo stops when its memory is full" {
  var stdout = FakeStdout.new()
  with Console = edit stdout { Puzzle { rows: 4, columns: 4 }.explore(4000) }
  expect stdout.out.utf8_lossy().starts_with("Memory is full")
}

test "the demo refuses a puzzle that doesn't fit in a key" {
  expect run(["5", "4", "1"]) == (2, "")
  expect run(["3", "x", "3", "1"]) == (2, "")
}
