# Reviews

## 2027-01-07, at 4a103a3
Two bugs were found, one in time and one in memory. No answer was wrong, and no key was lost. Widths
are key bits + value bits. Memory is the rise in the process's peak, as in bench/memory.stet.

### Bug 1: keeping the first keys of many sets takes minutes
**Input.** Explore 5,000 side lines, each in a small set, and keep just the first 100 positions of each
in a main set. The keys are plain counting numbers.

```stet
var all = ExactSet(64, 2), next: u64 = 0
for _ in 0..5000 {
  var side = ExactSet(64, 2), kept = 0
  for _ in 0..1000 {
    side.insert(next)
    next += 1
  }

  for key in side.keys() {
    if kept == 100 { break }
    all.insert(key)
    kept += 1
  }
}
```

**Right answer.** About a second. Keeping each side line's 100 lowest keys instead takes 0.8 s in all.
README.md and NOTES.md excuse only keys that were chosen to collide, and this caller just takes what a
listing gives first, "in no particular order".

**What it did.** It took 139 s for those 500,000 keys, and the time is quadratic: 2,000 side lines take
22 s, and 10,000 were stopped at 100 s. The main set then stays slow, at about 12 µs for a `has` in
place of 50 ns.
- A walk's first 100 keys do the same: 20 s for 2,000 side lines.
- So does putting the 100 keys in a set of their own, and adding that by `insert_all`: 232 s for 5,000.
  That call should take time in proportion to the small set's table, plus any growth.

### Bug 2: in a program that uses tasks, a set passes its limit by up to 1 MB
**Input.** A program imports `tasks` and calls `tasks.map([1, 2], x => x + 1)`. Then `main` fills one
`ExactSet(64, 2, 20_000_000)` with the keys from 0, until it's full. The set never meets a task or a
shared value, and the program has no other data. bench/memory.stet shows it too, given such a call and
the arguments `20000000 64 2 insert`.

**Right answer.** At most 20,000,000 bytes, plus ordinary rounding (NOTES.md, rule 4), for which the
tests allow 0.5 MB. Without the call to `tasks`, the same program takes 20,004,864. None of the
exceptions in NOTES.md applies.

**What it did.** It took 21,061,632 bytes on every run, while `bytes()` said 19,999,816.
- A limit of 7,500,000 took 8,511,488. Of 100 limits from 4.2 to 24 MB, 26 were passed by over 0.5 MB.
- It's the same by `reserve` or `insert_all`, with `tasks.isolated`, or if the call is never reached.
- Each set adds its own excess: ten sets of 20 MB passed their limits by 10.7 MB.

### Known gaps, for the owner to decide
README.md or NOTES.md names each of these, so they aren't counted as bugs.
- **A walk whose table grows "may slow down", and that can mean minutes.** Start a walk on a 40 + 4 set
  of 50 keys, add 1,000,000 by `insert_all`, and then insert what the walk gives into a new set. That
  takes 84 s, against 0.3 s for a walk that starts after the adding. It's quadratic.
- **A low limit doesn't hold in a large program.** Beside 100 MB of other data, a set with a limit of
  2.2 MB took 6.0 MB, and one of 4.1 MB took 8.1 MB.
- **A set with no limit can't refuse.** `reserve(1_000_000_000_000)` on one ends the program.
- **`insert_all` can leave room unused.** Adding side sets of 1 MB to a set of 25 MB was refused as full
  with room for 102,758 more keys. This is the open question in NOTES.md.
- Emptying a set of 1,000,000 keys by removing `keys().first()` takes 53 s.
- Two that the owner has settled: `Frozen.of` on a set of 50 MB, inside `tasks.isolated`, took 100 MB,
  and inserting 200,000 keys that were chosen to collide took 85 s.

### What else was tried
All of this was right, from a program that imports the package.
- 104,000 calls of `insert_all`, over every pair of key and value widths, with random limits and sources
  of other widths. Each was compared with single inserts into a copy and with a `Map`, among walks and
  `remove_by_value`. About 40,000 were refused, and changed nothing.
- The time of `insert_all` and `remove_by_value` on full sets of 2 to 4 million keys, with equal and
  unequal widths and limits, and on a table with a slot for every key.
- The time to insert keys in five regular patterns, at every shift, for 11 widths from 22 to 64.
- Evicting a walk's first keys from a full set and refilling it, up to 3,000 times over.
- Real memory without tasks: limits of 1,000 bytes to 4.4 GB, ten sets growing together, and a thousand
  small sets. Ten with limits of 100 or 300 MB were about 0.1 MB over each.
- The demo on ten shapes of board, with too little memory, with the highest limit and with bad
  arguments. Its counts for whole puzzles are the known ones. Its solutions weren't replayed.
