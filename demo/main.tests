import system { FakeEnv, FakeLog, FakeStdout }

fn run(take arguments: List<Text>) -> (Int, Text) {
  var stdout = FakeStdout.new()
  code = with Console = edit stdout,
      Log = FakeLog.new(),
      Env = FakeEnv { arguments, trusts_arguments: true } {
    main()
  }

  (code, stdout.out.utf8_lossy())
}

// It's known that half of the 720 arrangements can be reached, and that one takes 21 moves.
test "the demo finds the hardest position of a small puzzle" {
  (code, output) = run(["2", "3", "1"])
  expect code == 0 and output.starts_with("Saw 360 positions")
  expect output.contains("1 of them took 21 moves to reach. Here is one:\n  4  5  .\n  1  2  3\n")
}

test "the demo stops when its memory is full" {
  var stdout = FakeStdout.new()
  with Console = edit stdout { Puzzle { rows: 4, columns: 4 }.explore(4000) }
  expect stdout.out.utf8_lossy().starts_with("Memory is full")
}

// Finds how many moves each position needs, up to `depth`, in the plain way.
fn Puzzle.layers(self, depth: Int) -> List<Set<u64>> {
  var layers: List<Set<u64>> = [Set.of([@solved()])]
  for _ in 0..depth {
    var next = Set<u64>()
    for position in layers[layers.size - 1] {
      for move in Move.all {
        neighbor = @after(position, move) else continue
        if not layers.any(layer => layer.has(neighbor)) { next.add(neighbor) }
      }
    }

    layers.push(next)
  }

  layers
}

test "the moves that the demo prints are a shortest solution of the position that it shows" {
  puzzle = each(
    Puzzle { rows: 2, columns: 2 },
    Puzzle { rows: 3, columns: 2 },
    Puzzle { rows: 2, columns: 8 },
    Puzzle { rows: 4, columns: 4 },
  )
  var stdout = FakeStdout.new()
  with Console = edit stdout { puzzle.explore(each(500, 4000, 30_000)) }
  output = stdout.out.utf8_lossy()
  lines = output.lines().last_items(puzzle.rows + 2)

  var position: u64 = 0
  for cell, word in lines[1..=puzzle.rows].join(" ").words().list() {
    if word != "." {
      position |= (word.to_u64() else panic("not a tile")) << (4 * cell)
    }
  }

  names = lines[puzzle.rows + 1].trim_prefix("To solve it, move the gap ").trim_suffix(".")
  moves = names.words().map(name => Move.from_name(name) else panic("not a move"))
  layer = puzzle.layers(moves.size)[moves.size]
  expect layer.has(position)
  expect lines[0]
    == "{layer.size.with_commas()} of them took {moves.size} moves to reach. Here is one:"
  for move in moves {
    position = puzzle.after(position, move) else panic("the gap left the board")
  }

  expect position == puzzle.solved()
}

test "the demo refuses a puzzle that doesn't fit in a key" {
  expect run(["5", "4", "1"]) == (2, "")
  expect run(["3", "x", "3", "1"]) == (2, "")
}
