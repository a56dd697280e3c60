// Explores a sliding puzzle outward from its solved position, until it has seen every position or
// has used up its memory. It then solves one of the hardest positions that it found.
//
// Its arguments are the rows, the columns and the megabytes that it may use, and default to 3 3 2.
import exactset { ExactSet, Refusal }

// Which way the gap goes.
type Move = up | down | left | right

// A position is a key with four bits for each cell, and 0 stands for the gap.
data Puzzle { rows: Int, columns: Int } where is_board(rows, columns)

fn is_board(rows: Int, columns: Int) -> Bool {
  2 <= rows <= 8 and 2 <= columns <= 8 and rows * columns <= 16
}

fn tile(position: u64, cell: Int) -> u64 { (position >> (4 * cell)) & 15 }

fn Puzzle.cells(self) -> Int { @rows * @columns }

fn Puzzle.solved(self) -> u64 {
  var position: u64 = 0
  for cell in 0..@cells() - 1 { position |= u64(cell + 1) << (4 * cell) }
  position
}

// Returns the position after a move, or none if the gap would leave the board.
fn Puzzle.after(self, position: u64, move: Move) -> u64? {
  var gap = 0
  while tile(position, gap) != 0 { gap += 1 }
  cell = match move {
    :up if gap >= @columns => gap - @columns
    :down if gap + @columns < @cells() => gap + @columns
    :left if gap % @columns > 0 => gap - 1
    :right if gap % @columns < @columns - 1 => gap + 1
    else => return none
  }

  moved = tile(position, cell)
  position - (moved << (4 * cell)) + (moved << (4 * gap))
}

// A position's depth is the fewest moves that reach it. Until it's expanded, its value tells it
// from the positions that are one deeper.
fn waiting(depth: Int) -> u64 { u64(depth % 2) }

// Afterward, its value tells it from those that are two deeper. Every move changes the depth by
// exactly one, so that's enough to find the way back.
fn expanded(depth: Int) -> u64 { u64(2 + depth / 2 % 2) }

// Adds the positions that are one move beyond `depth`, and returns one of them, if there are any.
fn Puzzle.expand(self, edit seen: ExactSet, depth: Int) -> u64? {
  var walk = seen.walk(waiting(depth)), newest: u64? = none
  while walk.step(seen) is some(entry) {
    seen.put(entry.key, expanded(depth))
    for move in Move.all {
      neighbor = @after(entry.key, move) else continue
      if seen.insert(neighbor, waiting(depth + 1)) { newest = neighbor }
    }
  }

  newest
}

fn Puzzle.solution(self, start: u64, depth: Int, seen: ExactSet) -> List<Move> {
  var moves = List<Move>(), position = start
  for nearer in reverse 0..depth {
    for move in Move.all {
      neighbor = @after(position, move) else continue
      if seen.get(neighbor) == expanded(nearer) {
        moves.push(move)
        position = neighbor
        break
      }
    }
  }

  moves
}

fn Puzzle.print(self, position: u64) {
  for row in 0..@rows {
    tiles = List.filled_by(@columns, column => tile(position, row * @columns + column))
    Console.print(tiles.map(n => if n == 0 { "  ." } else { "{n}".pad_start(3) }).join(""))
  }
}

fn Puzzle.explore(self, max_bytes: Size) {
  var seen = ExactSet(key_bits: 4 * @cells(), value_bits: 2, max_bytes: max_bytes)
  seen.insert(@solved(), waiting(0))

  // These describe the greatest depth whose positions have all been seen.
  var depth = 0, count = 1, hardest = @solved()
  loop {
    nearer_count = seen.size()
    newest = @expand(edit seen, depth) catch Refusal.full {
      Console.print("Memory is full, so there may be harder positions.")
      break
    }

    hardest = newest else break
    count = seen.size() - nearer_count
    depth += 1
  }

  Console.print("Saw {seen.size().with_commas()} positions, in {seen.bytes().with_commas()} bytes.")
  moves = @solution(hardest, depth, seen)
  Console.print("{count.with_commas()} of them took {depth} moves to reach. Here is one:")
  @print(hardest)
  Console.print("To solve it, move the gap {moves.map(move => move.name).join(" ")}.")
}

fn main() -> u8 {
  args = Env.args()
  numbers: List<Int> = if args.is_empty() {
    [3, 3, 2]
  } else {
    args.filter_map(arg => arg.to_int())
  }

  if args.size <= 3 and numbers is [rows, columns, megabytes] and 1 <= megabytes <= 1 << 30 {
    if is_board(rows, columns) {
      Puzzle { rows, columns }.explore(megabytes * 1_000_000)
      return 0
    }
  }

  Log.line("usage: demo [ROWS COLUMNS MEGABYTES], with 2 or more each way and at most 16 cells")
  2
}
