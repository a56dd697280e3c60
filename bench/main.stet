// Fills a set with 48-bit keys and 2-bit values until it's full, and times each kind of call.
// Its argument is the memory limit in megabytes.
import exactset { ExactSet }

// Different numbers give different keys.
fn nth_key(n: Int) -> u64 { (u64(n) *% 0x9e37_79b9_7f4b) & ((1 << 48) - 1) }

// Runs `work`, which makes `calls` calls and returns how many gave the right answer.
fn time(name: Str, calls: Int, work: fn() -> Int) {
  start = Clock.monotonic()
  correct = work()
  nanoseconds = (Clock.monotonic() - start).float_seconds() * 1e9 / F64(calls)
  if correct != calls { panic("a call gave the wrong answer") }
  Console.print("{name.pad_end(28)}{nanoseconds.to_fixed(0).pad_start(5)} ns a key")
}

fn count(keys: Int, is_right: fn(Int) -> Bool) -> Int {
  var correct = 0
  for n in 0..keys { correct += Int(is_right(n)) }
  correct
}

fn main() -> u8 {
  megabytes = Env.args().first()?.to_int() else 0
  if not 1 <= megabytes <= 1_000_000 {
    Log.line("usage: bench MEGABYTES")
    return 2
  }

  var set = ExactSet(key_bits: 48, value_bits: 2, max_bytes: megabytes * 1_000_000)
  keys = set.max_keys()
  time("insert, growing until full", keys, () => count(keys, n => {
    set.insert(nth_key(n), u64(n & 3)) catch _ { false }
  }))

  bits = F64(8 * set.bytes()) / F64(keys)
  time("get, present", keys, () => count(keys, n => set.get(nth_key(n)) == u64(n & 3)))
  time("get, prefetching 8 ahead", keys, () => count(keys, n => {
    set.prefetch(nth_key(n + 8))
    set.get(nth_key(n)) == u64(n & 3)
  }))

  time("has, absent", keys, () => count(keys, n => not set.has(nth_key(keys + n))))
  time("list", keys, () => {
    var correct = 0
    for entry in set.entries() { correct += Int((entry.value *% 0x4b) & 3 == entry.key & 3) }
    correct
  })

  time("remove, until empty", keys, () => count(keys, n => set.remove(nth_key(n)) is not none))
  time("insert, already grown", keys, () => count(keys, n => {
    set.insert(nth_key(n), u64(n & 3)) catch _ { false }
  }))

  Console.print(
    "{keys.with_commas()} keys in {set.bytes().with_commas()} bytes: {bits.to_fixed(1)} bits each"
  )
  0
}
