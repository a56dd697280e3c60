# Notes

## Rules that must always hold
1. The set says that it has a key exactly when I put that key in and haven't taken it out. The key keeps
   the value that I gave it, whatever happens to other keys.
2. A listing gives me back each of my keys once, and nothing else, however often the table grew.
3. No set, copy or not, takes more memory than I allowed, even while it grows, in any kind of build. The
   set's own record, rounding to ordinary pages and small outgrown tables may add 0.5 MB together. The
   limit doesn't count huge pages that the set shares with the program's other data, or the runtime's
   copy in rule 6.
4. A set fills to the count that it promised, wherever there's memory for its limit. Only then does it
   refuse a key that fits the widths, and a refusal changes nothing.
5. A slot costs the part of the key that its position doesn't imply, the value and two bits. There's
   no padding.
6. A set is never copied unless my program asks for a copy, except by Stet's runtime when it passes to
   or from a shared value.
7. A copy starts with exactly the original's keys and values, and after that no change to one shows
   in the other.
8. A walk gives each key that stays in the set exactly once, and no key twice, whatever I change
   between steps and however often the table grows. A step never gives a key or a value that the set
   doesn't have at that moment.
9. Removing by value takes exactly the keys that have that value.
10. After another set is added, the set has exactly the keys that were in either, and the call returns
    how many it gained. Its old keys have their old values, and its new keys have the other set's. The
    other set doesn't change.
11. Keeping or dropping the first keys of a listing or a walk doesn't make inserts and lookups slower
    and slower, if the walked table doesn't grow meanwhile.

## Other rules
- A table that has a slot for every possible key fills completely, and not just to nine slots in ten.
- A key that's too wide for the set is simply absent to `has`, `get` and `remove`.
- Adding a set is refused for a value that's too wide, even if that value's key is already there.
- The same calls always give the same order, in a listing as in a walk. Adding or removing a key may
  change where later ones begin, but changing a value doesn't. Both orders are spread over the table, so
  copying one set into another takes linear time. Calls are about as fast in either order, unless the
  walked table grows many times over.
- A step never changes the set. To a walk, removing by value and adding a set are like removing or
  inserting those keys one by one.
- The room that a removal frees can be used by any keys.
- The demo gives its whole limit to one set, keeps no queue or layer beside it, and prints a shortest
  solution.
