# steamsearch

This Stet package is for programs that look up a great many pressures in a steam table, as a turbine simulator does. It finds the two entries on either side of each pressure, and it can give the temperature, the volume or any other column's value there. The table's pressures, which are called its keys, needn't be evenly spaced, and lookups stay quick even if the table is too large for the processor's cache.

There are two kinds of table. A plain `Table` has only keys, and tells you where a pressure falls among them. A `PropertyTable` also has columns, and gives you their values.

## Finding where pressures fall
Add the package to your project with `stet add PATH/TO/THIS/FOLDER local/steamsearch`. Then put this program in src/main.stet, and start it with `stet run src/main.stet`:

```stet
import local/steamsearch { Table }

fn main() {
  steam = Table([1.0, 10.0, 100.0, 1000.0])  // This fails unless the keys strictly increase.
  for location in steam.locate_all([250.0, 10.0, 0.5]) {
    Console.print(match location {
      :between(i) => "between entries {i} and {i + 1}"
      :at(i) => "exactly entry {i}"
      :below | :above => "out of range"
      :not_a_number => "not a pressure"
    })
  }
}
```

That prints `between entries 2 and 3`, `exactly entry 1` and `out of range`. Positions count from 0 in the keys that you gave, so they index your other columns too.

| Call | What it does |
|-|-|
| `Table(keys)` | Copies F64 keys into a table, at 8 bytes each. It fails with a `BadKey` that names the first key at fault, and says whether it's NaN or isn't greater than the one before it. |
| `locate_all(pressures)` | Returns a `Location` for each pressure, in the order asked. It allocates that list, and nothing for each pressure. From 4,096 pressures up it uses every idle core, starting threads the first time. `STET_CORES` limits how many, from 1 to 256. |
| `locate_into(pressures, edit locations)` | Puts those answers in your own buffer, with no allocation and on your own thread. It panics unless the two sizes are equal. |
| `locate(pressure)` | Locates one pressure, with no allocation and on your own thread. |
| `size()`, `key(position)` | Read the keys back, so that you needn't keep the originals. `key` panics past the end. |

## Getting the values at each pressure
A `PropertyTable` has keys and any number of columns, numbered from 0. Each call lists the columns that it wants, in any order, with repeats, or none.

```stet
import local/steamsearch { PropertyTable }

fn main() {
  celsius = [100.0, 120.0, 160.0, 180.0]
  volumes = [1.75, 0.875, 0.375, 0.125]
  steam = PropertyTable([100.0, 200.0, 600.0, 1000.0], [celsius, volumes])
  readings = steam.look_up_all([300.0, 100.0, 99.0], [0, 1])
  for i, location in readings.locations {
    Console.print("{location}: {readings.values.chunk(i, 2)}")
  }
}
```

That prints `between(1): [130, 0.75]`, `at(0): [100, 1.75]` and `below: [NaN, NaN]`.
- A hit gives the stored value, bit for bit.
- Between two keys, the value is on the straight line between their entries, and never outside them, for any finite keys and values. It may be off by 1e-14 times the larger of their magnitudes, or by 1e-300 if that's more.
- Where a column rises from one entry to the next, a higher pressure there never gets a lower value. Where it falls, a higher pressure never gets a higher one.
- Out of range, or for a NaN pressure, every value is NaN.

| Call | What it does |
|-|-|
| `PropertyTable(keys, columns)` | Copies them into a table, at 16 bytes for each key and 8 for each value, plus a small fixed amount. It fails with a `BadTable` that names the first fault: a key that's NaN, out of order, repeated or infinite, and then for each column a wrong length, or a value that's NaN or infinite. |
| `look_up_all(pressures, columns)` | Returns `Readings`, where `locations[i]` is where `pressures[i]` falls, and `values[i * columns.size + j]` is the value of `columns[j]` there. It allocates those two lists, and uses the cores as `locate_all` does. |
| `look_up_into(pressures, columns, edit locations, edit values)` | Puts those answers in your own buffers, with no allocation and on your own thread. Their sizes have to be `pressures.size` and `pressures.size * columns.size`. |
| `look_up(pressure, columns, edit values)` | Returns one pressure's `Location`, and puts its `columns.size` values in your buffer, with no allocation and on your own thread. |
| `size()`, `column_count()`, `key(position)`, `value(column, position)` | Read the table back. `key` and `value` panic outside it. |

A lookup panics if you list a column that doesn't exist, or give it a buffer of the wrong size.

## Using your own unit of pressure
`converted(factor, offset)` returns a new table of the same kind, plain or property, and leaves the original as it was. This one goes from kilopascals absolute to pascals gauge:

```stet
import local/steamsearch { PropertyTable }

fn main() {
  celsius = [100.0, 120.0, 160.0, 180.0]
  volumes = [1.75, 0.875, 0.375, 0.125]
  steam = PropertyTable([100.0, 200.0, 600.0, 1000.0], [celsius, volumes])
  gauge = steam.converted(1000.0, -101_325.0)
  readings = gauge.look_up_all([198_675.0], [0, 1])
  Console.print("{readings.locations[0]}: {readings.values}")
}
```

That prints `between(1): [130, 0.75]`, which is what `steam` gives for 300 kPa.

Each new key is `key * factor + offset`, rounded after the product and again after the sum. Convert your pressures in the same way, and not by `mul_add`, and one that hit a key still hits it. Every entry keeps its position and its stored values. The new table is as fast as any other, takes the same memory as the original, and can be converted again. The call needs another 8 bytes for each key while it runs.

A conversion fails with the first of these that applies, even for an empty table:

| Failure | When |
|-|-|
| `BadUnit.bad_factor` | The factor isn't finite and greater than zero. |
| `BadUnit.bad_offset` | The offset isn't finite. |
| A plain table's `BadKey`, or a property table's `BadTable` | The new keys would be refused if you built the table by hand. Two may become equal, or a property table's key may overflow to an infinity. The failure names the first key at fault. |

## Limits
- A conversion whose new keys can't make a table is refused as building that table would be, so the refusal speaks of the new keys. With factor 1000 and offset -101325, the keys 0.7 and 0.7000000000000001 both become -100625, and the message is "key 1 isn't greater than the one before it".
- A plain table's first or last key may overflow to an infinity in a conversion, so long as the keys still increase. With factor 2 and offset 0, the keys 1 and 1e308 become 2 and infinity.
- A conversion may turn a near miss into a hit, since a pressure very near a key, even just out of range, can round onto it. Only hits are sure to keep their answers.
- If `STET_CORES` is negative or isn't a whole number, Stet's runtime ends the program at its first `locate_all` or `look_up_all` of 4,096 pressures or more.
- The promised speed is a native build's. As JavaScript, ten million calls of `look_up` took 22 s, against under 4 s natively, and one `look_up_all` of as many pressures took 9 s.

## What's proved, and what's tested
These rules are proved of both kinds of table, for any keys, columns and pressures:
- Every lookup gives just the answer that an ordinary binary search of your keys gives, with one for each pressure and in the order asked. So a pressure that equals a key is a hit on that key, and one beyond either end is out of range.
- A table or a conversion is refused exactly when it has one of the faults listed above. The refusal names the first, and gives the right reason.
- An accepted table gives back the sizes, keys and values that it was given.
- A converted table has as many keys as the original, and the one at each position is the old one times the factor, plus the offset. The original can't change, since Stet only lets the call read it.
- A pressure that hit a key hits the same entry once both are converted. That's proved for `locate` and `look_up`, and tested for the calls that take many pressures.
- Building, converting and looking up always finish. No call panics, unless you give it a position or a column that doesn't exist, or a buffer of the wrong size.
- `locate`, `locate_into`, `look_up` and `look_up_into` never allocate.

These are proved of a property table's values:
- Each listed column gets a value, in the order listed. A hit gives exactly the stored value, and a pressure that's out of range or NaN gets NaN.
- A value between two keys is never outside their entries' values, and as the pressure rises there, it never moves against its column.
- All three lookups give the same value for a pressure and a column, whatever else is asked with them. A number has the same bits, but the proof doesn't tell one NaN from another.
- A conversion keeps the columns, and each stored value at its position, bit for bit.

The proofs take it that Stet's parallel loop gives a plain loop's result. They don't cover running out of memory, or starting the threads, which is where a malformed `STET_CORES` ends the program. "Never allocate" is checked for this package's native build, and not for JavaScript.

The rest is only tested:
- A value between two keys is on the straight line between their entries. interpolation.tests holds it to the allowed error by exact arithmetic, on generated floats and on the closest and hugest keys and values.
- `locate_all` and `look_up_all` allocate their lists and nothing for each pressure. The tests count every byte that a call asks for, on both sides of 4,096 pressures. They don't start real threads, so they leave out the threads' memory.
- Each kind of table and each conversion takes the memory that's given above.
- The calls do panic when they're misused, and a refusal's message has the right words.
- The calls are fast. test/plain.sh and test/properties.sh allow ten seconds for ten million lookups in ten million keys by `locate_all`, `look_up_all` or `look_up_into`, and for converting such a table. test/simulator.sh fails unless large calls are 1.5 times as fast as `locate` on one core. Nothing fails on a smaller slowdown, such as a lost prefetch.
- The optimized code gives the right answers, on one thread or several. Those three scripts check every answer at full size, and test/optimized.sh runs the tests of the calls and of interpolation on optimized code.
- Several callers can search and convert one table at once, as they do in test/callers.stet.

The tests also compare all three ways of asking with binary search. They do so at and beside every key of tables of 0 to 130 keys and a few deeper ones, for 0 to 193 pressures at a time and for several thousand, and on generated floats.

proved.stet and proved_properties.stet state the main rules as claims, and AGENTS.md says where everything else is.

## Proving that your own program doesn't panic
If you use an answer's position to index a column of your own, `claim never panics` on your function can prove that it's in range. Under `must not panic`, that only works for `locate` and `look_up`, so test the other calls' positions before you use them. test/importer.sh shows both ways.

Stet doesn't accept a call of `look_up_all` or `look_up_into` under your program's `must not panic`, though it proves them here. Put `claim never panics` on their caller instead.

## The demonstration
demo/main.stet interpolates boiling points in a short steam table, and then gets volumes and enthalpies from a property table:

    stet build demo/main.stet -o tmp/demo && tmp/demo

## Speed
A table stores its keys in Eytzinger order, which is the breadth-first layout of a binary search tree, and a search goes down that tree without branching on them. The calls that take many pressures take 64 searches down a level at a time, so that their waits for memory overlap. That makes them several times faster than lone lookups in a large table.

These times are for native builds, on a virtual Xeon server with four cores. They vary by a third or more with its neighbors' load, since a large table's lookups mostly wait for memory.

One benchmark plays a simulator's run. It builds a table of ten million keys, and asks for 100,000 pressures in each of 1,000 time steps:

    stet build bench/simulator.stet -o tmp/simulator && tmp/simulator

| Part of the run | By `locate_all` | By `locate_into` |
|-|-:|-:|
| `Table(keys)` | 0.03 s | 0.03 s |
| 90 million pressures, in calls of 90,000 | 0.8 s | 3.0 s |
| 9 million, in calls of 2 to 40 | 0.4 s | 0.4 s |
| 1 million, singly by `locate` | 0.12 s | 0.12 s |

Another times ten million random lookups in a made-up plain table of each size that you give it:

    stet build bench/plain.stet -o tmp/plain && tmp/plain 1000 10000000

| Keys | `Table(keys)` | `locate_all` | `locate` | Binary search |
|-:|-:|-:|-:|-:|
| 1,000 | under 1 ms | 0.03 s | 0.2 s | 0.2 s |
| 10,000,000 | 0.03 s | 0.1 s | 1.3 s | 2.7 s |
| 100,000,000 | 0.3 s | 0.13 s | 2.0 s | 4.5 s |

bench/properties.stet asks for four columns at ten million scattered pressures, in ten million keys:

    stet build bench/properties.stet -o tmp/properties && tmp/properties

| `PropertyTable(keys, columns)` | `look_up_all` | `look_up_into` | `look_up` | The search alone, by `locate_into` |
|-:|-:|-:|-:|-:|
| 0.2 s | 0.2 s | 0.65 s | 3 s | 0.45 s |

It then converts that table in 0.25 s, and a plain table of the same keys in 0.06 s. The same lookups in the new unit take as long as before.

A program that calls `locate_all` or `look_up_all` links the runtime for threads, which adds about 1 MB to it.
