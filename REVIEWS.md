# Reviews

## 2027-01-07, at 4a103a3
Two bugs were found, one in time and one in memory. No answer was wrong, and no key was lost. Widths
are key bits + value bits. Memory is the rise in the process's peak, as in bench/memory.stet.

### Bug 1: keeping the first keys of many sets takes minutes
**Input.** Explore 5,000 side lines, each in a small set, and keep just the first 100 positions of each
in a main set. The keys are plain counting numbers.

```stet
var all = ExactSet(64, 2), next: u64 = 0
for _ in 0..5000 {
  var side = ExactSet(64, 2), kept = 0
  for _ in 0..1000 {
    side.insert(next)
    next += 1
  }

  for key in side.keys() {
    if kept == 100 { break }
    all.insert(key)
    kept += 1
  }
}
```

**Right answer.** About a second. Keeping each side line's 100 lowest keys instead takes 0.8 s in all.
README.md and NOTES.md excuse only keys that were chosen to collide, and this caller just takes what a
listing gives first, "in no particular order".

**What it did.** It took 139 s for those 500,000 keys, and the time is quadratic: 2,000 side lines take
22 s, and 10,000 were stopped at 100 s. The main set then stays slow, at about 12 µs for a `has` in
place of 50 ns.
- A walk's first 100 keys do the same: 20 s for 2,000 side lines.
- So does putting the 100 keys in a set of their own, and adding that by `insert_all`: 232 s for 5,000.
  That call should take time in proportion to the small set's table, plus any growth.

### Bug 2: in a program that uses tasks, a set passes its limit by up to 1 MB
**Input.** A program imports `tasks` and calls `tasks.map([1, 2], x => x + 1)`. Then `main` fills one
`ExactSet(64, 2, 20_000_000)` with the keys from 0, until it's full. The set never meets a task or a
shared value, and the program has no other data. bench/memory.stet shows it too, given such a call and
the arguments `20000000 64 2 insert`.

**Right answer.** At most 20,000,000 bytes, plus ordinary rounding (NOTES.md, rule 4), for which the
tests allow 0.5 MB. Without the call to `tasks`, the same program takes 20,004,864. None of the
exceptions in NOTES.md applies.

**What it did.** It took 21,061,632 bytes on every run, while `bytes()` said 19,999,816.
- A limit of 7,500,000 took 8,511,488. Of 100 limits from 4.2 to 24 MB, 26 were passed by over 0.5 MB.
- It's the same by `reserve` or `insert_all`, with `tasks.isolated`, or if the call is never reached.
- Each set adds its own excess: ten sets of 20 MB passed their limits by 10.7 MB.

### Known gaps, for the owner to decide
README.md or NOTES.md names each of these, so they aren't counted as bugs.
- **A walk whose table grows "may slow down", and that can mean minutes.** Start a walk on a 40 + 4 set
  of 50 keys, add 1,000,000 by `insert_all`, and then insert what the walk gives into a new set. That
  takes 84 s, against 0.3 s for a walk that starts after the adding. It's quadratic.
- **A low limit doesn't hold in a large program.** Beside 100 MB of other data, a set with a limit of
  2.2 MB took 6.0 MB, and one of 4.1 MB took 8.1 MB.
- **A set with no limit can't refuse.** `reserve(1_000_000_000_000)` on one ends the program.
- **`insert_all` can leave room unused.** Adding side sets of 1 MB to a set of 25 MB was refused as full
  with room for 102,758 more keys. This is the open question in NOTES.md.
- Emptying a set of 1,000,000 keys by removing `keys().first()` takes 53 s.
- Two that the owner has settled: `Frozen.of` on a set of 50 MB, inside `tasks.isolated`, took 100 MB,
  and inserting 200,000 keys that were chosen to collide took 85 s.

### What else was tried
All of this was right, from a program that imports the package.
- 104,000 calls of `insert_all`, over every pair of key and value widths, with random limits and sources
  of other widths. Each was compared with single inserts into a copy and with a `Map`, among walks and
  `remove_by_value`. About 40,000 were refused, and changed nothing.
- The time of `insert_all` and `remove_by_value` on full sets of 2 to 4 million keys, with equal and
  unequal widths and limits, and on a table with a slot for every key.
- The time to insert keys in five regular patterns, at every shift, for 11 widths from 22 to 64.
- Evicting a walk's first keys from a full set and refilling it, up to 3,000 times over.
- Real memory without tasks: limits of 1,000 bytes to 4.4 GB, ten sets growing together, and a thousand
  small sets. Ten with limits of 100 or 300 MB were about 0.1 MB over each.
- The demo on ten shapes of board, with too little memory, with the highest limit and with bad
  arguments. Its counts for whole puzzles are the known ones. Its solutions weren't replayed.

## 2027-01-07, at 26d1219
This looked where the review above didn't, at the same code, so that review's two bugs are still there.
It found two more, and a second way to meet bug 2. No answer was wrong.

### Bug 3: a set with a limit above 268 MB asks for more than that, and its task is stopped
**Input.** Fill a set of 300 MB, in a task that may use 340 MB and has no other data.

```stet
count = tasks.isolated(limits: tasks.Limits { memory: 340_000_000 }, () => {
  var seen = ExactSet(64, 2, 300_000_000), key: u64 = 0
  loop {
    seen.insert(key) catch Refusal.full { break }
    key += 1
  }

  seen.size()
})
```

**Right answer.** 50,232,556, which is `max_keys()`, after a clean refusal. The limit "covers the moment
of growing" (NOTES.md, and rule 4), and the task has 40 MB to spare. A set of 268 MB fills properly in a
task that may use 269 MB.

**What it did.** At about 7.5 million keys, an `insert` stopped the task, and the whole set was lost:
"its limit is 332031 KB, and it's using 46080 KB and asked for 292969 KB more". That's 347 MB.
- A set of 400 MB is stopped in a task of 480 MB, one of 750 MB in 900 MB, and one of 1 GB in 1.15 GB.
  Each was under a quarter full. Growing by `reserve` in steps is stopped too.
- A task with no limit of its own is stopped by the process's, as with `STET_MEMORY=330M` for 300 MB.
- The same set fills properly in `main`. The process's peak, which the tests measure, doesn't show it.

### Bug 4: a full set that makes room by dropping its first keys gets slower and slower
**Input.** Keep searching in 1 MB, by forgetting half of the positions whenever the set is full. The keys
are plain counting numbers.

```stet
var seen = ExactSet(64, 2, 1_000_000)
for key in 0..20_000_000 {
  if seen.size() == seen.max_keys() {
    var walk = seen.walk()
    for _ in 0..seen.max_keys() / 2 {
      if walk.step(seen) is some(entry) { seen.remove(entry.key) }
    }
  }

  seen.insert(u64(key))
}
```

**Right answer.** Under 10 s, at a steady rate. Dropping every other key of the walk instead takes 8.3 s,
and dropping the oldest half takes 5.5 s. No key was chosen to collide, and the table never grows during
a walk, so neither excuse in NOTES.md applies.

**What it did.** It took 187 s. The other times here were taken with several runs at once, where it took
234 s. The time is quadratic: 13 s for the first 5 million keys, and 53 s for the first 10 million. At the
end a `has` takes 5 µs, in place of 35 ns.
- Dropping the first half of `keys()` takes 258 s. Dropping a walk's first tenth takes 131 s for 10
  million keys, and dropping its first 1,000 takes 89 s for 5 million.
- With a limit of 4.2 MB, 40 million keys take 211 s, against 19 s for every other key.
- It resembles bug 1, but has just one set, of 141,120 keys, so README.md's warning about small sets
  doesn't cover it. The review above lists such evicting as right, so check a cure against both inputs.

### Bug 2 also happens under `stet run`, without tasks
`stet run bench/memory.stet -- 20000000 64 2 insert` fails that program's own check, at 21,061,632 bytes.
So does a build with `--dev`, at 26 of 100 limits from 4.2 to 24 MB. A plain build and a release keep all
100. README.md names only programs that use `tasks`.

### For the owner to decide
None of these breaks a stated rule.
- **Giving small sets a limit can make them take five times their `bytes()`.** A million sets of 60 keys,
  with limits of 1 MB, report 976 MB and take 5.35 GB. With no limit they take 1.16 GB. Likewise 200 sets
  of 30,000 keys, with limits of 300 MB, report 85 MB and take 282 MB, against 86 MB with no limit.
- **A task is charged a set's whole limit almost at once.** In a task that may use 50 MB, a set with a
  limit of 100 MB is stopped before it has 10,000 keys, which take 0.1 MB. With no limit it's fine.
  README.md says to choose a limit that the machine has, and doesn't mention a task's.
- **A program that says `must not panic` can't be released with this package,** though the calls are
  proved not to panic. `stet release` rejects the package's guards. `must only panic explicitly` works.

### What else was tried
All of this was right.
- The demo on all 19 boards, at 1 and 2 MB. Each solution was replayed, and a separate search confirmed
  that it's a shortest one, and the count of positions at that depth.
- 21 million random removals and inserts in each of three full tables, with no slowing and the right keys
  afterward. Also 10 million evictions by walks that each ran to their end.
- Splitting a listing into 2 to 1,000 sets, in stretches or in turn, and joining them by `insert_all`.
- Keys of 12 to 22 bits, with limits one byte either side of a table that has a slot for every key.
- Memory when sets of 1 to 300 MB are made and dropped one after another. A set that stays in a shared
  value, as README.md advises, or that's filled by `tasks.each`, shows only bug 2's excess.
- 24 more ways to copy a set unasked or to change it under a listing, through a `Map`, a list's methods,
  an array, an optional, `Frozen` and a task's result. None builds.
- `stet release` of the package, and of a program that imports it and makes every kind of call.
