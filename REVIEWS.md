# Reviews

## 2027-01-06, at 8ddc60f
No bug found.

### What I tried
All of it went through programs that add the package as a user would.
- About 20,000 generated cases against a Python model, with `bisect` for positions and exact fractions for values. Each tried both kinds of table and two conversions in a row, read the tables back, and asked in all three ways. Every position and refusal agreed, and the worst value used 5% of the allowed error.
  - Tables had 0 to about 140 keys, or one under, at or over each power of two from 256 to 131,072. Batches were on both sides of 64 and 4,096 pressures.
  - The numbers included neighboring floats, subnormals, the largest floats, both zeros, infinities and NaNs, with several faults in one table.
  - The cases were shared among plain, development, release, no-AVX-512 and JavaScript builds, and `STET_CORES` of 1, 2, 4 and 7.
- Ten million pressures in converted tables of 10,000,000, 2^24 - 1 and 2^24 keys with four columns: scattered, sorted, all the same, all hits, all NaN and all above. Every answer was right, each `look_up_all` took under 0.25 s, and each conversion under 0.4 s.
- Eight callers at once, converting and reading one table of 10,000 columns.
- README.md's three examples, the demonstration, and what README.md says of `look_up_all` under `must not panic`.

### For the owner to decide
The first three are gaps that README.md or NOTES.md already names. None breaks a stated rule.
1. **Should a bad `STET_CORES` end a simulator partway through its run?** With `-1`, `auto` or `4.0`, a `locate_all` of 4,095 pressures is answered, and one of 4,096 exits with code 2 and a message.
2. **Should a plain table's conversion be refused if a finite key overflows,** as a property table's is? Keys 1 and 1e308, with factor 2 and offset 0, become 2 and infinity with no warning. Pressure 1.5e308 was above the table, and once converted it's a hit on 1. No real pressure is that large.
3. **Is it right to refuse a conversion that merges two keys?** This is NOTES.md's open question, and it doesn't take tiny keys. Keys 0.7 and 0.7000000000000001, as someone might use to mark a step in a column, are refused with factor 1000 and offset -101325. The message is "key 1 isn't greater than the one before it", and doesn't say that it means the new keys.
4. **May a conversion turn a near miss into a hit?** Take keys 0.7000000000000001 and 100, with the column 1.9, 99.6. Pressure 0.7 is below, and gets NaN. Convert the table and the pressure by factor 1000 and offset -101325, and it's a hit on 0, with 1.9. That follows from the ticket's arithmetic.

### What's called proved
Each rule that README.md calls proved has claims behind it. The weakest are those on a value between two keys: a copy changed to give the first entry's value, with no interpolation, still passes `stet prove`. Three tests catch it, and README.md does list closeness to the line as only tested.

## 2027-01-07, at 707a715
No bug found. This looked where the review above didn't, and didn't check again what README.md calls proved.

### What I tried
- **Other shapes of table,** with known answers, converted and asked in all three ways: from one key to 140 million with four columns (5.6 GB of rows), up to five million columns, and ten million subnormal keys. Every answer was right, and no call that takes many pressures took over 2.3 s in a native build.
- **A long run:** 60,000 steps, each with two conversions, three refusals and two large lookups. Memory stayed at 5 MB.
- **Work that's stopped partway:** conversions and lookups ended 120 times by a CPU limit, a memory limit or a bad column. The original table gave the right answers after each.
- **A crowded machine:** eight programs at once, `STET_CORES=256` on one core, and no thread able to start. None hung, and the answers were right.
- **A Python host,** through a small wrapper: after a fork, from 16 threads with 64 KB stacks, and with the host's floats set to flush to zero or to round another way. All gave the same bits.
- **Runs of neighboring floats:** 290,000 pressures beside keys, zero and midpoints, with gaps and rises on both sides of overflow. No value moved against its column or left a flat one, and the worst used 5% of the allowed error.
- **A user's odd calls:** a table built and converted in a `const`, one list as both the pressures and the values, and bad columns, positions and buffers in a built program, each of which panicked.
- **Other ways to get it:** a published release, with test/importer.sh's five programs, and Wasm and JavaScript builds at full size. Node 22's own WASI crashed on two of the Wasm benchmarks, which passed with a small WASI written by hand. I couldn't try ARM, since this toolchain has no runtime for it.

### For the owner to decide
The four questions above are still open.
1. **Does "seconds at most" (NOTES.md's rule 6) cover lone lookups in Wasm or JavaScript?** In bench/properties.stet under Node, ten million calls of `look_up` take 12 to 17 s as Wasm and 18 to 19 s as JavaScript, against about 3 s natively. There, `locate` is also slower than a plain binary search, at 12.5 s against 8.2 s in JavaScript. The calls that take many pressures stay under 7 s, and every answer is right.
2. **Will the package be published?** `stet publish` passes, but says that programs that trust the package will have to prove again the claims that they rely on. It names steamsearch.stet's lines 285, 340 and 350, and notes that there's no LICENSE. The five importing programs still prove.
