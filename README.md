# steamsearch

A Stet package that finds the table entries on either side of each pressure, and stays quick on tables that are too large for the cache. It stores the keys in Eytzinger order, descends without branching on them, and takes 64 searches down a level at a time so that their waits for memory overlap. A large `locate_all` is shared among the cores.

Add it to your program with `stet add PATH/TO/THIS/FOLDER local/steamsearch`, and then:

```stet
import local/steamsearch { Table }

fn main() {
  steam = Table([1.0, 10.0, 100.0, 1000.0])  // This fails unless the keys strictly increase.
  for location in steam.locate_all([250.0, 10.0, 0.5]) {
    Console.print(match location {
      :between(i) => "between entries {i} and {i + 1}"
      :at(i) => "exactly entry {i}"
      :below | :above => "out of range"
      :not_a_number => "not a pressure"
    })
  }
}
```

That prints `between entries 2 and 3`, `exactly entry 1` and `out of range`. Positions count from 0 in the keys that you gave, so they index your other columns too.

| Call | What it does |
|-|-|
| `Table(keys)` | Copies F64 keys into a table, at 8 bytes each. It fails with a `BadKey` that names the first key that's out of order, repeated or NaN. |
| `locate_all(pressures)` | Returns a `Location` for each pressure, in the order asked. It allocates that list, and nothing for each pressure. From 4,096 pressures up it uses every idle core, starting threads the first time. `STET_CORES` limits how many, from 1 to 256. |
| `locate_into(pressures, edit locations)` | The same, into your own buffer, with no allocation and on your own thread. It panics unless the two sizes are equal. |
| `locate(pressure)` | Locates one pressure, with no allocation. |
| `size()`, `key(position)` | Read the keys back, so that you needn't keep the originals. `key` panics past the end. |

demo/main.stet interpolates boiling points in a short steam table:

    stet build demo/main.stet -o tmp/demo && tmp/demo

## Speed
These times are from a virtual Xeon server with four cores. They vary by a third or more with its neighbors' load, since a large table's lookups mostly wait for memory.

One benchmark plays a simulator's run. It builds a table of ten million keys, and asks for 100,000 pressures in each of 1,000 time steps:

    stet build bench/simulator.stet -o tmp/simulator && tmp/simulator

| Part of the run | By `locate_all` | By `locate_into` |
|-|-:|-:|
| `Table(keys)` | 0.03 s | 0.03 s |
| 90 million pressures, in calls of 90,000 | 0.8 s | 3.0 s |
| 9 million, in calls of 2 to 40 | 0.4 s | 0.4 s |
| 1 million, singly by `locate` | 0.12 s | 0.12 s |

The other times ten million random lookups in a made-up table of each size that you give it:

    stet build bench/main.stet -o tmp/bench && tmp/bench 1000 10000000

| Keys | `Table(keys)` | `locate_all` | `locate` | Binary search |
|-:|-:|-:|-:|-:|
| 1,000 | under 1 ms | 0.03 s | 0.2 s | 0.2 s |
| 10,000,000 | 0.03 s | 0.1 s | 1.3 s | 2.7 s |
| 100,000,000 | 0.3 s | 0.13 s | 2.0 s | 4.5 s |

A program that calls `locate_all` links the runtime for threads, which adds about 1 MB to it.

## What's proved, and what's tested
Proved, for any keys and any pressures:
- `locate`, `locate_all` and `locate_into` give just the answers that an ordinary binary search of your keys gives, one for each pressure and in the order asked. So a pressure that equals a key is a hit on that key, and one beyond either end is out of range. proved.stet says this from your keys to the answers, without the package's helpers.
- A table is refused exactly when its keys aren't strictly increasing or one is NaN. A refusal names the first key at fault, and gives the right reason.
- An accepted table has as many keys as it was given, and `key` gives each one back.
- No call panics, unless you give `key` a position outside the table, or `locate_into` a buffer of the wrong size.
- Building a table ends, and so does every lookup.
- `locate` and `locate_into` never allocate. The compiler checks that for this package's native build, and not for JavaScript.

Where the proofs stop:
- They take it that Stet's parallel loop gives a plain loop's result, and they don't cover running out of memory.
- They don't cover starting the threads. If `STET_CORES` is set to something that isn't a whole number, Stet's runtime ends the program at its first `locate_all` of 4,096 pressures or more.
- Your own program can prove that an answer indexes another column, by `claim never panics` on the function that does so. Under `must not panic`, that's only proved for `locate`, and you have to test the positions from `locate_all` and `locate_into` yourself. test/importer.sh shows both.

Only tested:
- That `locate_all` allocates its list and nothing for each pressure. The test counts every byte that a call asks for, on both sides of 4,096 pressures. It doesn't start real threads, so it leaves out their memory.
- That a table takes 8 bytes for each key, and that `key` and `locate_into` do panic when they're misused.
- The speed. test/full_size.sh fails if `locate_all` takes ten seconds over ten million lookups in ten million keys, and test/simulator.sh fails unless its large calls are 1.5 times as fast as `locate` on one core. Nothing fails on a smaller slowdown, such as a lost prefetch.
- The optimized code, on several threads. test/full_size.sh compares its answers with binary search, test/simulator.sh checks each of the simulator's hundred million, and test/optimized.sh gives it the tests' odd floats and small tables.
- Several callers searching one table at once, in test/callers.stet.
- The wording of a refusal's message.

The tests also compare batches with binary search at and beside every key of tables of 0 to 130 keys and a few deeper ones, for 0 to 193 pressures at a time and for several thousand, and on generated floats.
