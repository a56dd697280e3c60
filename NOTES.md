# Notes

## Open questions about the spec
- Is it enough to warn of the one copy that the package can't refuse? Stet's runtime copies any value,
  even a unique one, that passes between a shared value and a request, a pool task or an isolated
  call. A 50 MB set then peaks at 100 MB, against rules 4 and 7. README.md gives a way around it.
- Does the limit count huge pages that a set shares with the rest of the program? It's taken not to.
  Beside 100 MB of other data, a set with a limit of 3 MB, new or copied, can raise the process's
  memory by 6 or 7 MB. Limits of 4.2 MB and up aren't affected.

## Rules that must always hold
1. The set says that it has a key exactly when I put that key in and haven't taken it out.
2. A listing gives me back each of my keys once, and nothing else, however often the table grew.
3. A key keeps the value that I gave it, whatever happens to other keys.
4. No set, copy or not, takes more memory than I allowed, even while it grows.
5. A key that fits the widths is refused only when the set holds as many as it said it could, and a
   refusal changes nothing.
6. A slot costs the part of the key that its position doesn't imply, the value and two bits. There's
   no padding.
7. A set is never copied unless my program asks for a copy.
8. A copy starts with exactly the original's keys and values, and after that no change to one shows
   in the other.

## Other rules
- A table is full when nine slots in ten are taken, except that one with a slot for every possible
  key fills completely.
- The limit covers the moment of growing. It doesn't count the set's own record of about 100 bytes,
  or rounding to ordinary pages.
- Inserting a key again keeps its first value. `put` replaces it.
- A key that's too wide for the set is simply absent to `has`, `get` and `remove`.
- A full set still accepts `insert` and `put` for a key that it has.
- The same calls always give the same listing order. That order is spread over the table, so copying
  one set into another takes linear time.
