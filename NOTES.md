# Notes

## Rules that must always hold
1. Either kind of table gives me the entries on either side of my pressure, as positions in the table that I gave, just as an ordinary binary search would find them. A pressure that equals a key is a hit on that key, even the first or the last. That holds for any table length and any number of pressures.
2. A pressure beyond either end is reported as out of range, and never given an entry. Neither it nor a NaN pressure ever gets a number for a value, even in a reused buffer.
3. My answers come back in the order that I asked, one for each pressure.
4. A value between two keys is never outside their two entries' values, and a hit gives exactly the stored value, bit for bit.
5. A table whose keys aren't strictly increasing is refused. A property table is also refused for an infinite key, a column of the wrong length, or a value that's NaN or infinite. Every other table is accepted. That goes for a conversion's new keys too.
6. Converting a table never changes the original, and in the new table each entry has the same position and the same stored values, bit for bit.
7. Nothing is allocated for each lookup, and `locate`, `locate_into`, `look_up` and `look_up_into` allocate nothing at all. In a native build, ten million lookups in ten million keys take seconds at most, even for four columns.
8. No call panics if it keeps its documented requirements.

## Other rules
- Keys and pressures are compared as floats, with no tolerance. So -0.0 hits a key of 0.0, and a table with both has a repeated key.
- A key may be negative, and a plain table's may be infinite. A NaN key is refused, even if it's the only one.
- A NaN pressure doesn't disturb the rest of its batch, which is answered as usual.
- An empty table is accepted, and every number is `:below` it.
- A property table may have no columns at all. A column's values may rise, fall or repeat.
- A property table's keys are checked by position, and one that's both infinite and no greater than the one before it is refused for its order.
- Listing a column that doesn't exist panics even with no pressure in range, or none at all.
- All three ways of asking a property table give the same bits, even in a NaN, whatever the batch size or number of cores.
- In a native build, converting ten million keys with four columns takes seconds at most.
