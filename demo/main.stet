// Explores a sliding puzzle outward from its solved position, until it has seen every position or
// has used up its memory. It then solves one of the hardest positions that it found.
//
// Its arguments are the rows, the columns and the megabytes that it may use, and default to 3 3 2.
import exactset { ExactSet, Refusal }

// Which way the gap goes.
type Move = up | down | left | right

table opposite(move: Move) -> Move {
  :up    => :down
  :down  => :up
  :left  => :right
  :right => :left
}

// A position is a key with four bits for each cell, and 0 stands for the gap.
data Puzzle { rows: Int, columns: Int } where is_board(rows, columns)

fn is_board(rows: Int, columns: Int) -> Bool {
  2 <= rows <= 8 and 2 <= columns <= 8 and rows * columns <= 16
}

fn tile(position: u64, cell: Int) -> u64 { (position >> (4 * cell)) & 15 }

fn Puzzle.cells(self) -> Int { @rows * @columns }

fn Puzzle.solved(self) -> u64 {
  var position: u64 = 0
  for cell in 0..@cells() - 1 { position |= u64(cell + 1) << (4 * cell) }
  position
}

// Returns the position after a move, or none if the gap would leave the board.
fn Puzzle.after(self, position: u64, move: Move) -> u64? {
  var gap = 0
  while tile(position, gap) != 0 { gap += 1 }
  cell = match move {
    :up if gap >= @columns => gap - @columns
    :down if gap + @columns < @cells() => gap + @columns
    :left if gap % @columns > 0 => gap - 1
    :right if gap % @columns < @columns - 1 => gap + 1
    else => return none
  }

  moved = tile(position, cell)
  position - (moved << (4 * cell)) + (moved << (4 * gap))
}

// Returns the positions that are one move beyond `layer`. Each is also added to `seen`, with the
// move that leads back as its value.
fn Puzzle.expand(self, layer: ExactSet, edit seen: ExactSet, max_bytes: Size) -> ExactSet {
  var next = ExactSet(key_bits: 4 * @cells(), max_bytes: max_bytes)
  for position in layer.keys() {
    for move in Move.all {
      neighbor = @after(position, move) else continue
      if seen.insert(neighbor, u64(Int(opposite(move)))) { next.insert(neighbor) }
    }
  }

  next
}

fn Puzzle.solution(self, start: u64, seen: ExactSet) -> List<Move> {
  var moves = List<Move>(), position = start
  while position != @solved() {
    move = Move.all[Int(seen.get(position) else panic("the way back was seen first"))]
    moves.push(move)
    position = @after(position, move) else panic("a move can be undone")
  }

  moves
}

fn Puzzle.print(self, position: u64) {
  for row in 0..@rows {
    tiles = List.filled_by(@columns, column => tile(position, row * @columns + column))
    Console.print(tiles.map(n => if n == 0 { "  ." } else { "{n}".pad_start(3) }).join(""))
  }
}

fn Puzzle.explore(self, max_bytes: Size) {
  // Half of the memory is for all the positions, and a quarter is for each of the last two layers.
  var seen = ExactSet(key_bits: 4 * @cells(), value_bits: 2, max_bytes: max_bytes / 2)
  var layer = ExactSet(key_bits: 4 * @cells(), max_bytes: max_bytes / 4)
  seen.insert(@solved())
  layer.insert(@solved())
  loop {
    next = @expand(layer, edit seen, max_bytes / 4) catch Refusal.full {
      Console.print("Memory is full, so there may be harder positions.")
      break
    }

    if next.size() == 0 { break }
    layer = next
  }

  Console.print("Saw {seen.size().with_commas()} positions, in {seen.bytes().with_commas()} bytes.")
  hardest = layer.keys().first() else panic("the last layer isn't empty")
  moves = @solution(hardest, seen)
  Console.print(
    "{layer.size().with_commas()} of them took {moves.size} moves to reach. Here is one:"
  )
  @print(hardest)
  Console.print("To solve it, move the gap {moves.map(move => move.name).join(" ")}.")
}

fn main() -> u8 {
  args = Env.args()
  numbers: List<Int> = if args.is_empty() {
    [3, 3, 2]
  } else {
    args.filter_map(arg => arg.to_int())
  }

  if args.size <= 3 and numbers is [rows, columns, megabytes] and 1 <= megabytes <= 1 << 30 {
    if is_board(rows, columns) {
      Puzzle { rows, columns }.explore(megabytes * 1_000_000)
      return 0
    }
  }

  Log.line("usage: demo [ROWS COLUMNS MEGABYTES], with 2 or more each way and at most 16 cells")
  2
}
