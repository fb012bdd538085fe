# Notes

## Open questions about the spec
- What should a conversion do when the new keys can't make a table? Rounding can make two keys equal, as an offset of 101325 does to 1e-20 and 2e-20, and a huge key can overflow. The ticket only refuses a bad factor or offset, but rule 5 forbids equal keys, and an infinite one in a property table. Dropping an entry would break rule 12, and nudging a key would break the ticket's arithmetic. So for now such a conversion is refused.

## Rules that must always hold
1. I get the entries on either side of my pressure, as positions in the table that I gave, just as an ordinary binary search would find them. That holds for any table length and any number of pressures.
2. A pressure that equals a key is reported as a hit on that key, even the first or the last.
3. A pressure beyond either end is reported as out of range, and never given an entry.
4. My answers come back in the order that I asked, one for each pressure.
5. A table whose keys aren't strictly increasing is refused. A property table is also refused for an infinite key, a column of the wrong length, or a value that's NaN or infinite. Every other table is accepted. That goes for a conversion's new keys too.
6. Nothing is allocated for each lookup, and `locate`, `locate_into`, `look_up` and `look_up_into` allocate nothing at all. Ten million lookups in ten million keys take seconds at most, even for four columns.
7. No call panics if it keeps its documented requirements.
8. A value between two keys is never outside their two entries' values, and a hit gives exactly the stored value, bit for bit.
9. A pressure that's out of range or NaN never gets a number for a value, even in a reused buffer.
10. A property table locates every pressure just as a plain table of the same keys does.
11. Converting a table never changes the original.
12. In a converted table, each entry has the position and the stored values that it had before, bit for bit.

## Other rules
- Keys and pressures are compared as floats, with no tolerance. So -0.0 hits a key of 0.0, and a table with both has a repeated key.
- A key may be negative, and a plain table's may be infinite. A NaN key is refused, even if it's the only one.
- A plain table's refusal names the first key at fault, and says whether it's NaN or isn't greater than the one before it.
- A NaN pressure is answered with `:not_a_number`, and the rest of its batch is answered as usual.
- An empty table is accepted, and every number is `:below` it.
- A large call that returns new lists uses other cores. The other calls stay on the caller's thread.
- A property table has any number of columns, even none. Their values may rise, fall or repeat.
- A property table's refusal names the first fault. Keys come first, by position: one that's NaN, or isn't greater than the one before, or else is infinite. Then each column in turn: its wrong length, or else its first NaN or infinite value.
- A call may list columns in any order, with repeats, or none, and gets its values in that order. Listing one that doesn't exist panics, even with no pressure in range, or none at all.
- Between two keys, a value is on the straight line between their entries, for any finite keys and values. It may be off by 1e-14 times the larger of the two values' magnitudes, or by 1e-300 if that's more.
- Where a column rises from one entry to the next, a higher pressure there never gets a lower value. Where it falls, never a higher one.
- All three ways of asking a property table give the same bits, whatever the batch size or number of cores.
- A property table takes at most 16 bytes for each key and 8 for each value, plus a small fixed amount.
- Either kind of table can be converted by a factor and an offset, into a new table of that kind. Each new key is the old one times the factor, rounded, plus the offset, rounded again. So a pressure that hit a key still hits it, once it's converted in the same way.
- A conversion is refused unless its factor is finite and over zero, and its offset finite, even for an empty table. The refusal names the factor first, then the offset, and then the first new key at fault, just as building a table of those keys would.
- A plain table's first or last key may overflow to an infinity when it's converted, so long as the keys still increase.
- A converted table is as fast as any of its size, and takes no more memory than the original. Converting ten million keys with four columns takes seconds at most.
