# Notes

## Open questions about the spec
- Is keeping the limit with tasks worth its cost to other programs? For about half of the limits from
  10 to 34 MB, the only cure found makes a large program without tasks put its later sets among its
  other data, where they share huge pages. Ten sets of 20 MB, filled one after another, are then 3.6 MB
  over in all. Without the cure they aren't over at all, but with tasks they're 10 MB over. It's taken
  to be worth it, since the limit doesn't count shared pages. If not, remove `shorter` from `empty_list`
  in growth.stet, and allow each such set 1.1 MB more with tasks.

## Rules that must always hold
1. The set says that it has a key exactly when I put that key in and haven't taken it out.
2. A listing gives me back each of my keys once, and nothing else, however often the table grew.
3. A key keeps the value that I gave it, whatever happens to other keys.
4. No set, copy or not, takes more memory than I allowed, even while it grows.
5. A key that fits the widths is refused only when the set holds as many as it said it could, and a
   refusal changes nothing.
6. A slot costs the part of the key that its position doesn't imply, the value and two bits. There's
   no padding.
7. A set is never copied unless my program asks for a copy.
8. A copy starts with exactly the original's keys and values, and after that no change to one shows
   in the other.
9. A walk gives each key that stays in the set exactly once, and no key twice, whatever I change
   between steps and however often the table grows.
10. A step never gives a key or a value that the set doesn't have at that moment.
11. Removing by value takes exactly the keys that have that value.
12. After another set is added, the set has exactly the keys that were in either. Its old keys have
    their old values, and its new keys have the other set's.
13. Adding a set returns how many keys the set gained.
14. A set that's added to another is left as it was.
15. A set fills to the count that it promised, and then refuses cleanly, wherever there's memory for
    its limit.
16. Keeping or dropping the first keys of a listing or a walk doesn't make inserts and lookups slower
    and slower, if the walked table doesn't grow meanwhile.

## Other rules
- A table is full when nine slots in ten are taken, except that one with a slot for every possible
  key fills completely.
- The limit covers the moment of growing. It doesn't count the set's own record of about 100 bytes,
  rounding to ordinary pages, small outgrown tables that the allocator keeps for reuse, or huge pages
  that the set shares with the program's other data. It's the same with tasks and in a development
  build.
- For rule 15, it's enough that a task may use the limit plus 1%, or plus 1 MB if that's more. A limit
  above what the task or the machine has needn't work, even while the set is small.
- Rules 4 and 7 don't cover the copy that Stet's runtime makes of a set that passes to or from a
  shared value. README.md's warning is enough for that.
- Inserting a key again keeps its first value. `put` replaces it.
- A key that's too wide for the set is simply absent to `has`, `get` and `remove`.
- A full set still accepts `insert` and `put` for a key that it has.
- The same calls always give the same listing order. That order is spread over the table, so copying
  one set into another takes linear time.
- Adding or removing a key may change where later listings and walks start, but changing a value
  doesn't. A copy starts with its original's orders.
- A step never changes the set. A key that's added or removed during a walk may be given or not, and a
  walk that has ended stays ended.
- A walk for one value gives only keys that have it when they're given, and misses none that has it
  throughout. A value that's too wide matches nothing, in a walk or when removing by value.
- The same calls always give the same order of a walk, which needn't be the listing's.
- A walk has a small fixed size, and takes no other memory. A copy of it goes on from the same place,
  in the set or in a copy of the set. On an unrelated set it may miss keys, but doesn't crash.
- A whole walk takes time in proportion to the table's size. Calls that are made in its order are about
  as fast as in a listing's, unless the walked table grows many times over.
- Removing by value takes no extra memory, and time in proportion to the table's size. The table keeps
  its size, and the room is free for any keys. To a walk, it's like removing those keys one by one.
- Adding a set is all or nothing. It's refused if any of its keys or values is too wide, even the value
  of a key that's already there, or if the new keys would take the set past `max_keys()`. If several
  reasons apply, it may give any. The other set's widths and limit don't matter.
- Adding a set grows the table just as far as inserting its keys would, and takes no other memory. To
  a walk, it's like inserting those keys.
- Adding a set takes time in proportion to that set's table, plus any growth.
- Keys that were chosen to collide may slow a walk, removing by value and adding a set.
- The demo gives its whole limit to one set, keeps no queue or layer beside it, and prints a shortest
  solution.
