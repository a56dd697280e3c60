# exactset

An exact set of integer keys, for when memory is short. It uses Cleary's compact hashing: each key is
scrambled reversibly, part of it chooses a slot, and only the rest is stored, with two bookkeeping
bits. So there are no false matches, and every key can be listed again. A key may carry a small value,
such as a move number.

In 100 MB it holds 25.7 million 48-bit keys with 2-bit values, which is 31 bits for each. A `Map` of
the same keys peaks at 700 MB, and is about three times as fast.

## Using it

Add the package to your program with `stet add PATH/TO/THIS/FOLDER puzzles/exactset`.

```stet
import puzzles/exactset { ExactSet, Refusal }

fn main() {
  var seen = ExactSet(key_bits: 36, value_bits: 5, max_bytes: 1_000_000)
  seen.insert(0x8_7654_3210, 7)
  if seen.get(0x8_7654_3210) is some(move) { Console.print("reached by move {move}") }
  for entry in seen.entries() { Console.print("{entry.key.hex(9)} has {entry.value}") }

  var branch = seen.clone()
  branch.put(0x8_7654_3210, 9)
  for entry in branch.entries() { Console.print("in the copy, it has {entry.value}") }
  branch.insert(0x8_7654_3201, 10)
  Console.print("new keys from the copy: {seen.insert_all(branch)}")

  var key: u64 = 0
  loop {
    seen.insert(key) catch Refusal.full { break }
    key += 1
  }

  Console.print("full at {seen.size()} keys, in {seen.bytes()} bytes")
}
```

| Call | What it does |
|-|-|
| `ExactSet(key_bits, value_bits, max_bytes)` | Makes an empty set. Keys have 1 to 64 bits, and values 0 to 64. By default there are no values and no limit. It fails with `TooLittleMemory` if the smallest table doesn't fit, and 1,000 bytes is always enough. |
| `insert(key, value)` | Adds a key, and returns whether it's new. A key that's already there keeps its value. The value defaults to 0. |
| `put(key, value)` | Adds a key, or replaces its value. |
| `insert_all(other)` | Inserts every key of another set with its value, and returns how many were new. A key that's already there keeps its value. |
| `has(key)`, `get(key)` | Says whether the key is there, or returns its value or none. |
| `remove(key)` | Removes a key, and returns its value or none. |
| `remove_by_value(value)` | Removes every key that has the value, and returns how many went. |
| `keys()`, `entries()` | Goes through the keys, or the keys and values, in no particular order. |
| `walk()`, `walk(value)` | Starts a `Walk` through all the keys, or those that have the value. The set may change during it. |
| `walk.step(set)` | Returns the walk's next key and value, or none once it has ended. |
| `size()`, `max_keys()`, `bytes()` | The keys that it has, the most that its limit allows, and the memory that its table takes now. |
| `reserve(count)` | Grows the table now, to hold `count` keys. |
| `clone()` | Makes a copy, with the same widths, limit, keys, values, `bytes()` and order of listings and walks. |
| `prefetch(key)` | Starts to load the memory for a key that you'll use soon. |

Keys and values are `u64`s. `insert`, `put` and `insert_all` fail with a `Refusal`, which is `:full`,
`:key_too_wide` or `:value_too_wide`, and `reserve` can fail with `:full`. A refusal changes nothing.

So `insert_all` is all or nothing: if one of its inserts would be refused, it makes none of them, even
where the rest would fit. The two sets may have different widths and limits, since only the actual keys
and values have to fit. The table grows just as far as those inserts would take it, and the call takes
no other memory. Its time is in proportion to the other set's table, plus any growth.

The table starts small, and doubles in place whenever nine slots in ten are taken. Its last step takes
it to the largest layout within `max_bytes`. It never shrinks. Choose a limit that the machine really
has, since running out of real memory ends the program.

A set asks for all of its room while its table is still small, so **a task may be charged the whole
limit early.** Let the task use the limit plus 1%, or plus 1 MB if that's more. That room takes real
memory a page at a time, and a page can be 2 MB. So many small sets with high limits can take several
times the `bytes()` that they report. A set with no limit asks only for its table.

`clone()` is how to copy a set. You can move a set, lend it, return it, and keep it in a
record or a list and change it there. But a program that would need a second table doesn't build, as
when it pushes a set onto a list and then uses the set's old name. The same goes for a record or a
list that holds a set, and none of them has `copy` or `==`.

A copy is a second table, with a limit of its own, which it keeps as a new set does. A copy of a
small set, up to 256 KB and a sixteenth of its limit, takes only its `bytes()`, however high that
limit is. A larger one may take up to 2 MB more straight away, within its limit.

**One kind of copy can't be refused.** When a server's request, a pool task or a `tasks.isolated`
call hands a set to a `shared` value, takes one from it, or calls `Frozen.of` on one, Stet's runtime
copies the table and then frees the first. That takes twice the memory for a moment, and the set may
then pass its limit by 2 MB as it grows. So make such a set in a method of the shared value, and
leave it there.

The scramble isn't secret. Someone who chooses keys to collide can make a set slow, and its walks,
`remove_by_value` and `insert_all` too, though its answers stay right and it holds just as many.

A program that forbids panics has to say `must only panic explicitly` in order to be released. A
release rejects this package's guards under `must not panic`.

## Changing a set as you go through it

A set can't be changed while it's listed, so use a walk instead. Between its steps you may make any
call on the set, so one set is all that a search needs:

```stet
import puzzles/exactset { ExactSet }

const goal: u64 = 100_000

// Finds the fewest moves from 1 to the goal, where a move adds one or doubles. A key's value is the
// number of moves that it takes.
fn main() {
  var seen = ExactSet(key_bits: 17, value_bits: 5, max_bytes: 1_000_000)
  var moves: u64 = 0
  seen.insert(1, moves)
  while not seen.has(goal) {
    var walk = seen.walk(moves)
    moves += 1
    while walk.step(seen) is some(entry) {
      for next in [entry.key + 1, 2 * entry.key] {
        if next <= goal { seen.insert(next, moves) }
      }
    }
  }

  Console.print("{goal} takes {moves} moves")
}
```

- A step gives a key that the set has at that moment, with its value at that moment.
- A key that stays in the set is given exactly once. One that's added or removed meanwhile may be
  given or not, but never twice. A walk that has ended stays ended.
- A walk for a value gives only keys that have it when they're given, and misses none that has it
  throughout. A value that's too wide matches nothing, here and in `remove_by_value`.
- The same calls always give the same order, which needn't be the listing's.
- A walk is a plain value of a few words, and you can have several at once. A copy of one goes on from
  the same place, in the set or in its `clone()`. On an unrelated set, a walk may miss keys.

A whole walk takes time in proportion to the table's size, however few keys match, and so does
`remove_by_value`. Neither takes any more memory. A walk's order is spread over the table that it
started on, which keeps your own calls fast. If that table then grows many times over, they can take
minutes, so `reserve` first if you expect it to.

A listing or a walk starts at a key that depends on all the keys in the set, and any key is about as
likely as another to come early. So you can keep or drop the first keys again and again, at a steady
rate. To make room in a full set, drop a large share at once. Dropping the first half takes under twice
as long as dropping every other key, a tenth about six times, and a few hundred keys about 25 times.

## The demo

demo/main.stet explores a sliding puzzle until it has seen every position or its memory is full. It
keeps them all in one set, where a 2-bit value marks those that are still to be expanded, and shows
the way back.

    stet build demo/main.stet -o tmp/demo
    tmp/demo            # all 181,440 positions of the 8-puzzle, and one that takes 31 moves
    tmp/demo 4 4 50     # as much of the 15-puzzle as fits in 50 MB

## Speed

    stet build bench/main.stet -o tmp/bench
    tmp/bench 100

These are nanoseconds for each key, on a shared server. The lookups are in a full table, where
they're slowest.

| Limit | Insert, with growth | Get | Get, with `prefetch` | Absent key | Remove | List |
|-|-:|-:|-:|-:|-:|-:|
| 3 MB | 210 | 100 | 90 | 70 | 100 | 25 |
| 100 MB | 290 | 300 | 150 | 200 | 250 | 35 |
| 700 MB | 280 | 330 | 160 | 220 | 300 | 35 |

A step of a walk looks its place up again, so it's slower than a listing's: about 170 ns in a full
table of 4 to 30 MB. A key that has some other value costs it about 35.

## What's proved, and what's tested

These are proved of the real code, down to its bits, for every width, limit and series of calls:
- **Making a set fails only if the smallest table doesn't fit,** and then says what that table needs.
- **Answers are exact.** A new set is empty. `insert`, `put` and `remove` change their own key as the
  table above says, and no other key or value. `has` and `get` report just what they left.
- **Growth keeps every key and value.** A table starts at the smallest size, and grows only when its
  keys, or those that you reserve, wouldn't fit. It then has less than twice the slots that they need,
  given that nine slots in ten can be filled.
- **A copy starts as its original is,** bit for bit, with the same widths and limit. All the rules
  here then hold of it too. A copy of a small set plans no spare room.
- **A listing has each key once,** with its value, and nothing else. `size()` is the number of keys.
- **A walk gives each key that stays exactly once, and no key twice,** whatever changes between its
  steps. A walk for a value gives only keys that have it, and misses none that has it throughout. A
  walk that has ended stays ended.
- **A step gives only a key and a value that the set has then,** even if it's an unrelated set.
- **`remove_by_value` takes exactly the keys that have the value,** and returns how many. Every other
  key keeps its value, and the table keeps its size.
- **`insert` and `put` refuse only what they must:** a key or a value that's too wide, or a new key
  when the set has `max_keys()`. The refusal says which, and changes nothing.
- **`insert_all` leaves exactly the keys that were in either set.** Old keys keep their values, new
  ones have the other set's, and it returns how many the set gained. It's refused just when a key or a
  value is too wide, or the new keys would pass `max_keys()`. The refusal gives a reason that applies,
  and changes nothing.
- **`reserve` makes the room.** It fails only for more than `max_keys()`, and then changes nothing.
  Otherwise the set holds that many in all without a refusal, and without growing.
- **The table fits in `max_bytes`** after every call, and so does the room that growth or `clone`
  plans to set aside. That room is either the largest table's, or at most 1% of the limit or 1 MB,
  whichever is more. What the program really takes, or a task is charged, is only tested (see below).
- **The limit isn't wasted.** No other size of this table that fits the limit would hold more keys. A
  slot has only the part of a key that its position doesn't imply, the value and two bits.
- **No call panics or runs forever.** That's claimed of making a set, `clone`, `insert`, `put`,
  `insert_all`, `has`, `get`, `remove`, `remove_by_value`, `reserve`, `walk` and each step of a listing
  or a walk. `prefetch` doesn't panic either.
- `has`, `get`, `remove`, `remove_by_value`, a listing and a walk never allocate, and nor does the
  rearranging of a table that's growing.

The compiler itself keeps a change to one set out of another. So `insert_all` can't change the set
that it reads, and a set can't be added to itself. It also refuses a copy that you didn't ask for, as
test/copies.sh checks, except the runtime's copy for a shared value that's described above.

The proofs stop at the machine. Running out of real memory still ends the program, and they say
nothing about speed.

Only tested:
- **That real memory stays within the limit while the table grows.** That depends on the allocator.
  On Linux, test/memory.sh grows sets to limits of 1 MB to 1.1 GB, and fails if the process's peak
  rises by 0.5 MB more than the limit. It does the same beside 100 MB of other data, and
  test/copy_memory.sh does for copies of every size of table. The margin is for rounding, and for small
  outgrown tables that the allocator keeps for reuse. Other systems haven't been measured.

  A program that uses `tasks` has another allocator, and so does a development build.
  test/memory_with_tasks.sh holds those to the same margin. Keeping it there relies on how that
  allocator reuses memory, which Stet doesn't promise.

  In a program with 100 MB of other data, a table with a limit under 4.2 MB shares the allocator's
  huge pages with that data, so the process can rise by about 4 MB more than that limit.
  Without `tasks`, so can the later sets of a program that already holds over 32 MB, if their limits are
  from 10 to 34 MB. That's about 4 MB in all, and not for each set.
- That a set reaches its limit in a task that may use 1% or 1 MB more. test_programs/optimized/in_task.stet tries limits of
  1,000 bytes to 1 GB.
- That `bytes()` reports the table's size, and that `max_keys()` is nine slots in ten.
- That the scramble spreads keys evenly, and that the orders of a listing and a walk are spread over
  the table, favor no key, and are the same after the same calls. test_programs/optimized/first_keys.stet times programs that
  keep or drop the first keys.
- That walks and `remove_by_value` are fast. test_programs/optimized/walks.stet times them on large sets.
- That `insert_all` ends with the very size of table that its inserts would, takes no other memory and
  is fast. test/memory.sh measures it, and test_programs/optimized/insert_all.stet times it.
- The demo. Its counts and solutions are compared with a plain search's, and test/demo.sh checks its
  answers and its memory at 25 MB.

Tests also compare the set with a `Map` on random and deliberately crowded keys, with several walks
under way, and with a plain list on two million keys. test/importer.sh runs and proves the examples
above in a new program. No proved rule relies on a check at run time.

To read the claims, start with exactset.stet, and then proved.stet, which has those about several
calls. Their proof ties each table to a sorted list of its keys (model.stet), which no build
contains. The lemmas are in proofs/. A program that imports the package proves some of them again,
which adds about half a minute to its first `stet prove` or release.
