# exactset

This package is a set of integer keys for searches that are short of memory. A program that explores a
puzzle can use it to remember every position that it has seen. Each key may carry a small value, such as
a move number. You give the set a memory limit, and once it's full it refuses new keys and keeps the
ones that it has.

In 100 MB it holds 25.7 million 48-bit keys with 2-bit values, which is 31 bits for each. A `Map` of
the same keys peaks at 700 MB, and is about three times as fast.

It saves that memory by Cleary's compact hashing. Each key is scrambled reversibly, part of it chooses a
slot, and only the rest is stored, with two bookkeeping bits. So there are no false matches, and every
key can be listed again.

## Running a search

Make a program, and add this package to it:

    stet new search tool empty
    cd search
    stet add PATH/TO/THIS/FOLDER puzzles/exactset

Then put this in src/main.stet:

```stet
import puzzles/exactset { ExactSet }

const goal: u64 = 100_000

// Finds the fewest moves from 1 to the goal, where a move adds one or doubles. A key's value is the
// number of moves that it takes.
fn main() {
  var seen = ExactSet(key_bits: 17, value_bits: 5, max_bytes: 1_000_000)
  var moves: u64 = 0
  seen.insert(1, moves)
  while not seen.has(goal) {
    var walk = seen.walk(moves)
    moves += 1
    while walk.step(seen) is some(entry) {
      for next in [entry.key + 1, 2 * entry.key] {
        if next <= goal { seen.insert(next, moves) }
      }
    }
  }

  Console.print("{goal} takes {moves} moves")
}
```

Run it with `stet run src/main.stet`, and it prints:

```text
100000 takes 21 moves
```

One set is all that the search needs. Each position is a key, and its value is the number of moves that
reach it. Each round starts a *walk* through the keys that the last round found, and inserts their
neighbors as it goes. A key that's already there keeps its value, so no position is expanded twice.

For your own puzzle, pack a position into at most 64 bits, and choose the narrowest `key_bits` and
`value_bits` that will do. If the set fills up, `insert` fails with `Refusal.full`, which you can catch
as the next example does. Read the [warnings](#warnings) before you choose a limit for a large search.

### The demo

demo/main.stet explores a sliding puzzle until it has seen every position or its memory is full. It
keeps them all in one set, where a 2-bit value marks those that are still to be expanded, and shows
the way back. Build and run it from this folder:

    stet build demo/main.stet -o tmp/demo
    tmp/demo            # all 181,440 positions of the 8-puzzle, and one that takes 31 moves
    tmp/demo 4 4 50     # as much of the 15-puzzle as fits in 50 MB

## The calls

This program looks a key up, lists a set, copies it, adds one set to another, and fills a set.

```stet
import puzzles/exactset { ExactSet, Refusal }

fn main() {
  var seen = ExactSet(key_bits: 36, value_bits: 5, max_bytes: 1_000_000)
  seen.insert(0x8_7654_3210, 7)
  if seen.get(0x8_7654_3210) is some(move) { Console.print("reached by move {move}") }
  for entry in seen.entries() { Console.print("{entry.key.hex(9)} has {entry.value}") }

  var branch = seen.clone()
  branch.put(0x8_7654_3210, 9)
  for entry in branch.entries() { Console.print("in the copy, it has {entry.value}") }
  branch.insert(0x8_7654_3201, 10)
  Console.print("new keys from the copy: {seen.insert_all(branch)}")

  var key: u64 = 0
  loop {
    seen.insert(key) catch Refusal.full { break }
    key += 1
  }

  Console.print("full at {seen.size()} keys, in {seen.bytes()} bytes")
}
```

It prints:

```text
reached by move 7
876543210 has 7
in the copy, it has 9
new keys from the copy: 1
full at 288000 keys, in 1000000 bytes
```

| Call | What it does |
|-|-|
| `ExactSet(key_bits, value_bits, max_bytes)` | Makes an empty set. Keys have 1 to 64 bits, and values 0 to 64. By default there are no values and no limit. It fails with `TooLittleMemory` if the smallest table doesn't fit, and 1,000 bytes is always enough. |
| `insert(key, value)` | Adds a key, and returns whether it's new. A key that's already there keeps its value. The value defaults to 0. |
| `put(key, value)` | Adds a key, or replaces its value. |
| `insert_all(other)` | Inserts every key of another set with its value, and returns how many were new. A key that's already there keeps its value. |
| `has(key)`, `get(key)` | Says whether the key is there, or returns its value or none. |
| `remove(key)` | Removes a key, and returns its value or none. |
| `remove_by_value(value)` | Removes every key that has the value, and returns how many went. |
| `keys()`, `entries()` | Goes through the keys, or the keys and values, in no particular order. |
| `walk()`, `walk(value)` | Starts a `Walk` through all the keys, or those that have the value. The set may change during it. |
| `walk.step(set)` | Returns the walk's next key and value, or none once it has ended. |
| `size()`, `max_keys()`, `bytes()` | The keys that it has, the most that its limit allows, and the memory that its table takes now. |
| `reserve(count)` | Grows the table now, to hold `count` keys. |
| `clone()` | Makes a copy, with the same widths, limit, keys, values, `bytes()` and order of listings and walks. |
| `prefetch(key)` | Starts to load the memory for a key that you'll use soon. |

Keys and values are `u64`s. `insert`, `put` and `insert_all` fail with a `Refusal`, which is `:full`,
`:key_too_wide` or `:value_too_wide`, and `reserve` can fail with `:full`. A refusal changes nothing.

The table starts small, and doubles in place whenever nine slots in ten are taken. Its last step takes
it to the largest layout within `max_bytes`. It never shrinks.

### Walks

A set can't be changed while `keys()` or `entries()` lists it. Between the steps of a walk, you may make
any call on the set.

- A step gives a key that the set has at that moment, with its value at that moment.
- A key that stays in the set is given exactly once. One that's added or removed meanwhile may be
  given or not, but never twice. A walk that has ended stays ended.
- A walk for a value gives only keys that have it when they're given, and misses none that has it
  throughout. A value that's too wide matches nothing, here and in `remove_by_value`.
- The same calls always give the same order, which needn't be the listing's.
- A walk is a plain value of a few words, and you can have several at once. A copy of one goes on from
  the same place, in the set or in its `clone()`. On an unrelated set, a walk may miss keys, but it
  doesn't crash.

A whole walk takes time in proportion to the table's size, however few keys match, and so does
`remove_by_value`. Neither takes any more memory.

### Copying a set

`clone()` is the only way to copy a set. The copy is a second table with a limit of its own, which it
keeps as a new set does.

You can move a set, lend it, return it, and keep it in a record or a list and change it there. But a
program that would need a second table doesn't build, as when it pushes a set onto a list and then uses
the set's old name. The same goes for a record or a list that holds a set, and none of them has `copy`
or `==`.

### Adding one set to another

`insert_all` is all or nothing. If one of its inserts would be refused, it makes none of them, even
where the rest would fit. If several reasons apply, it may give any of them.

The two sets may have different widths and limits, since only the actual keys and values have to fit.
The table grows just as far as those inserts would take it, and the call takes no other memory. Its time
is in proportion to the other set's table, plus any growth.

## Warnings

### Choosing a limit

- **Choose a limit that the machine really has.** Running out of real memory ends the program. A limit
  above what the machine or the task has may not work, even while the set is small.
- **A task may be charged the whole limit early,** because a set asks for all of its memory while its
  table is still small. Let the task use the limit plus 1%, or plus 1 MB if that's more. A set with no
  limit asks only for its table.
- **Many small sets with high limits can take several times the `bytes()` that they report.** The memory
  that a set has asked for becomes real a page at a time, and a page can be 2 MB.
- **A copy may take up to 2 MB more than its `bytes()` straight away,** within its limit. A copy of a
  small set, up to 256 KB and a sixteenth of its limit, takes only its `bytes()`, however high that
  limit is.

### Where memory can pass the limit

A set keeps its limit even while it grows, with or without `tasks`, and in a development build too.
These are all the exceptions.

- **Any set may take up to 0.5 MB more.** That covers its own record of about 100 bytes, rounding to
  ordinary pages, and small outgrown tables that the allocator keeps for reuse, all together.
- **A set with a low limit may take about 4 MB more in a large program.** Beside 100 MB of other data, a
  table with a limit under 4.2 MB shares the allocator's huge pages with that data.
- **A large program's later sets may take about 4 MB more in all,** and not for each set. They share huge
  pages in the same way if their limits are from 10 to 34 MB, and the program already holds over 32 MB
  and doesn't use `tasks`.
- **A set that passes to or from a shared value takes twice the memory for a moment.** When a server's
  request, a pool task or a `tasks.isolated` call hands a set to a `shared` value, takes one from it, or
  calls `Frozen.of` on one, Stet's runtime copies the table and then frees the first. The compiler can't
  refuse that copy, and the set may then pass its limit by 2 MB as it grows. So make such a set in a
  method of the shared value, and leave it there.

### What can be slow

- **If a table grows many times over during a walk, your own calls can take minutes.** A walk's order is
  spread over the table that it started on, which is what keeps them fast. So `reserve` first if you
  expect such growth.
- **To make room in a full set, drop a large share at once.** A listing or a walk begins at a key that
  depends on all the keys in the set, and any key is about as likely as another to come early. So you can
  keep or drop the first keys again and again, at a steady rate. Dropping the first half takes under
  twice as long as dropping every other key, but a tenth takes about six times as long, and a few
  hundred keys about 25 times.
- **The scramble isn't secret.** Someone who chooses keys to collide can make a set slow, and its walks,
  `remove_by_value` and `insert_all` too, though its answers stay right and it holds just as many.

### Releasing your program

- **A release rejects this package's guards under `must not panic`.** A program that forbids panics has
  to say `must only panic explicitly` instead.
- **Your first `stet prove` or release takes about half a minute longer,** because a program that imports
  the package proves some of its lemmas again.

## Speed

The benchmark fills a set of the given number of megabytes, and times each kind of call:

    stet build bench/main.stet -o tmp/bench
    tmp/bench 100

These are nanoseconds for each key, on a shared server. The lookups are in a full table, where
they're slowest.

| Limit | Insert, with growth | Get | Get, with `prefetch` | Absent key | Remove | List |
|-|-:|-:|-:|-:|-:|-:|
| 3 MB | 210 | 100 | 90 | 70 | 100 | 25 |
| 100 MB | 290 | 300 | 150 | 200 | 250 | 35 |
| 700 MB | 280 | 330 | 160 | 220 | 300 | 35 |

A step of a walk looks its place up again, so it's slower than a listing's: about 170 ns in a full
table of 4 to 30 MB. A key that has some other value costs it about 35.

## What's proved, and what's tested

These are proved of the real code, down to its bits, for every width, limit and series of calls:
- **Making a set fails only if the smallest table doesn't fit,** and then says what that table needs.
- **Answers are exact.** A new set is empty. `insert`, `put` and `remove` change their own key as the
  table above says, and no other key or value. `has` and `get` report just what they left.
- **Growth keeps every key and value.** A table starts at the smallest size, and grows only when its
  keys, or those that you reserve, wouldn't fit. It then has less than twice the slots that they need,
  given that nine slots in ten can be filled.
- **A copy starts as its original is,** bit for bit, with the same widths and limit. All the rules
  here then hold of it too. A copy of a small set plans no spare memory.
- **A listing has each key once,** with its value, and nothing else. `size()` is the number of keys.
- **A walk gives each key that stays exactly once, and no key twice,** whatever changes between its
  steps. A walk for a value gives only keys that have it, and misses none that has it throughout. A
  walk that has ended stays ended.
- **A step gives only a key and a value that the set has then,** even if it's an unrelated set.
- **`remove_by_value` takes exactly the keys that have the value,** and returns how many. Every other
  key keeps its value, and the table keeps its size.
- **`insert` and `put` refuse only what they must:** a key or a value that's too wide, or a new key
  when the set has `max_keys()`. The refusal says which, and changes nothing.
- **`insert_all` leaves exactly the keys that were in either set.** Old keys keep their values, new
  ones have the other set's, and it returns how many the set gained. It's refused just when a key or a
  value is too wide, or the new keys would pass `max_keys()`. The refusal gives a reason that applies,
  and changes nothing.
- **`reserve` makes the room.** It fails only for more than `max_keys()`, and then changes nothing.
  Otherwise the set holds that many in all without a refusal, and without growing.
- **The table fits in `max_bytes`** after every call, and so does the memory that growth or `clone`
  plans to set aside. That's either the largest table's size, or at most 1% of the limit or 1 MB,
  whichever is more. What the program really takes, or a task is charged, is only tested (see below).
- **The limit isn't wasted.** No other size of this table that fits the limit would hold more keys. A
  slot has only the part of a key that its position doesn't imply, the value and two bits.
- **No call panics or runs forever.** That's claimed of making a set, `clone`, `insert`, `put`,
  `insert_all`, `has`, `get`, `remove`, `remove_by_value`, `reserve`, `walk` and each step of a listing
  or a walk. `prefetch` doesn't panic either.
- `has`, `get`, `remove`, `remove_by_value`, a listing and a walk never allocate, and nor does the
  rearranging of a table that's growing.

The compiler itself keeps a change to one set out of another. So `insert_all` can't change the set
that it reads, and a set can't be added to itself. It also refuses a copy that you didn't ask for, as
test/copies.sh checks, except the runtime's copy for a shared value that's described above.

The proofs stop at the machine. Running out of real memory still ends the program, and they say
nothing about speed.

These are only tested:
- **Real memory stays within the limit while the table grows,** with the exceptions above. That depends
  on the allocator, and has only been measured on Linux. test/memory.sh grows sets to limits of 1 MB to
  1.1 GB, and fails if the process's peak rises by 0.5 MB more than the limit. It does the same beside
  100 MB of other data, where it allows later sets their 4 MB. test/copy_memory.sh measures copies of
  every size of table.
- **That holds with `tasks` and in a development build,** which have another allocator.
  test/memory_with_tasks.sh holds them to the same margin. Keeping it relies on how that allocator reuses
  memory, which Stet doesn't promise.
- **A set reaches its limit in a task that may use 1% or 1 MB more.** test/optimized.sh tries limits of
  1,000 bytes to 1 GB.
- **`bytes()` reports the table's size, and `max_keys()` is nine slots in ten.**
- **The scramble spreads keys evenly.** The orders of a listing and a walk are spread over the table,
  favor no key, and are the same after the same calls.
- **Walks, `remove_by_value` and `insert_all` are fast,** and so is keeping or dropping a set's first keys.
  test/optimized.sh times them on large sets.
- **`insert_all` ends with the very size of table that its inserts would, and takes no other memory.**
  test/memory.sh measures it.
- **The demo is right.** Its counts and solutions are compared with a plain search's, and test/demo.sh
  checks its answers and its memory at 25 MB.

Tests also compare the set with a `Map` on random and deliberately crowded keys, with several walks
under way, and with a plain list on two million keys. test/importer.sh runs and proves the examples
above in a new program. No proved rule relies on a check at run time.

## Working on the package

To check a change, run `stet prove --thorough` and then `stet test --thorough --scripts`.

To read the claims, start with exactset.stet, and then proved.stet, which has those about several
calls. Their proof ties each table to a sorted list of its keys (model.stet), which no build
contains. The lemmas are in proofs/.

| File | What it has |
|-|-|
| exactset.stet | The public calls. |
| slots.stet, growth.stet | The table, and how it's rearranged as it grows. |
| laps.stet, listing.stet, walking.stet | The order that listings and walks share, and then each of them. |
| allocation.stet | How much memory a table asks for, and when it moves. |
| layout.stet, scramble.stet, bit_array.stet | The arithmetic of sizes, hashes and packed bits. |
| test/, test_programs/ | The scripts, and the programs that they build to measure time and memory. |
| slow/highest_limits.sh | A test that needs 10 GB of memory, so you have to run it yourself. |
