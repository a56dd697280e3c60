# Notes

## Open questions about the spec
- May a copy of a set pass its limit? Today one that grows can, by about 2 MB: a copy with a limit of
  4.2 MB takes 6.3 MB. Stet also copies a set unasked, if it's stored and then used again. Making the
  type `unique`, with a method that copies it, would stop both, but break programs that copy a set.
- How full is "full"? The spec doesn't say. A table is full when nine slots in ten are taken, since
  each step beyond that slows it sharply for little gain. A table with a slot for every possible key
  fills completely.
- Does the memory limit cover the moment of growing? It's taken to, since that's when a small laptop
  would run out. It counts the table, and not the set's own record of about 100 bytes, or the
  system's rounding to whole pages.
- Does inserting a key again replace its value? It doesn't, since a search wants the first move that
  reached a position. `put` replaces it.

## Rules that must always hold
1. The set says that it has a key exactly when I put that key in and haven't taken it out.
2. A listing gives me back each of my keys once, and nothing else, however often the table grew.
3. A key keeps the value that I gave it, whatever happens to other keys.
4. The table never takes more memory than I allowed, even while it grows. For a copy, see above.
5. A key that fits the widths is refused only when the set holds as many as it said it could, and a
   refusal changes nothing.
6. A slot costs the part of the key that its position doesn't imply, the value and two bits. There's
   no padding.

## Other rules
- A key that's too wide for the set is simply absent to `has`, `get` and `remove`.
- A full set still accepts `insert` and `put` for a key that it has.
- The same calls always give the same listing order. That order is spread over the table, so copying
  one set into another takes linear time.
