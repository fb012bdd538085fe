# Notes

## Open questions about the spec
- **What is a pressure that's NaN?** It's beyond neither end. It's answered with `:not_a_number`, and the rest of its batch is answered as usual.
- **Is an empty table refused?** The spec asks for any table length, so it's accepted. It has no key at or under any pressure, so every number is reported as `:below` it.
- **May a lookup use other cores?** The spec doesn't mention threads. A large `locate_all` uses them for speed, so a malformed `STET_CORES` ends the program there, however late in its run. The alternative is to stay on the caller's thread, as `locate_into` does.

## Rules that must always hold
1. I get the entries on either side of my pressure, as positions in the table that I gave, just as an ordinary binary search would find them. That holds for any table length and any number of pressures.
2. A pressure that equals a key is reported as a hit on that key, even the first or the last.
3. A pressure beyond either end is reported as out of range, and never given an entry.
4. My answers come back in the order that I asked, one for each pressure.
5. A table whose keys aren't strictly increasing is refused, and every other table is accepted.
6. Nothing is allocated for each lookup, and `locate` and `locate_into` allocate nothing at all. Ten million lookups in ten million keys take seconds at most.
7. No call panics if it keeps its documented requirements.

## Other rules
- Keys and pressures are compared as floats, with no tolerance. So -0.0 hits a key of 0.0, and a table with both has a repeated key.
- A key may be negative or infinite. A NaN key is refused, even if it's the only one.
- A refusal names the first key at fault, and says whether it's NaN or isn't greater than the one before it.
