// Grows a set to its limit, and fails if the process's real memory ever rose by more than that.
// Its arguments are the limit in megabytes, and how to grow. It needs Linux.
import exactset { ExactSet }
import io

const status_file: Path = "/proc/self/status"

// This covers the set's own record, the stack, and rounding to pages.
const slack_bytes = 500_000

type Way = insert | reserve | copied

// Reads a line such as "VmHWM:  1234 kB".
fn status_bytes(field: Str) -> Int {
  status = io.read_text(status_file)
  line = status.lines().first_where(line => line.starts_with(field)) else panic("no such field")
  1024 * (line.words().get(1)?.to_int() else panic("the field isn't a number"))
}

fn fill(edit set: ExactSet, count: Int) {
  for key in set.size()..count { set.insert(u64(key), 3) }
}

// Returns how much memory the tables take in the end.
fn grow(max_bytes: Size, way: Way) -> Int {
  var set = ExactSet(key_bits: 64, value_bits: 2, max_bytes)
  match way {
    :insert => fill(edit set, set.max_keys())
    :reserve => {
      fill(edit set, 10_000)
      while set.bytes() < max_bytes / 2 { set.reserve(min(set.bytes() / 4, set.max_keys())) }
      set.reserve(set.max_keys())
    }
    // A copy doesn't have the room that the original set aside.
    :copied => {
      fill(edit set, set.max_keys() / 2)
      var second = copy set
      fill(edit second, second.max_keys())
      if not set.has(0) { panic("the original changed") }
      return set.bytes() + second.bytes()
    }
  }

  set.bytes()
}

fn allowed_bytes(max_bytes: Size, way: Way) -> Int {
  tables = if way is :copied { 2 } else { 1 }
  tables * max_bytes + slack_bytes
}

fn main() -> u8 {
  args = Env.args()
  megabytes = args.first()?.to_int() else 0
  if not 1 <= megabytes <= 1_000_000 or args.size != 2 { return usage() }
  way = Way.all.first_where(way => args[1] == way.name) else return usage()

  // The first reading loads the code that reads.
  _ = status_bytes("VmRSS:")
  base_bytes = status_bytes("VmRSS:")
  max_bytes = megabytes * 1_000_000
  table_bytes = grow(max_bytes, way)
  peak = status_bytes("VmHWM:") - base_bytes
  Console.print("{way.name}: tables of {table_bytes.with_commas()} peaked at {peak.with_commas()}")
  if peak < table_bytes - slack_bytes { panic("the measurement missed some of the table") }
  if peak > allowed_bytes(max_bytes, way) { panic("the set took more memory than its limit") }
  0
}

fn usage() -> u8 {
  Log.line("usage: memory MEGABYTES insert|reserve|copied")
  2
}
