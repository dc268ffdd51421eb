# Reviews

## 2027-01-07, second review, of b5ddf20
**No bug found.** This one looked where the review below didn't, again from callers that weren't committed.

- **Patterned keys.** 389 families, 746 million hashes in all: sequences of two kinds of block, sign bits flipped along and across the lanes, short cycles, two or three set bits, and grids of seeds and keys. All but the grids ran with seed 0 and with the three seeds that cancel a salt. Each collided as chance would at 32 bits, and never at 64. Pairs of output bits flipped independently, at seven sizes from 4 to 264 bytes.
- **Other types of key.** The collision check gave the known counts for a million keys each of numbers, tuples, arrays, records, slices, documents, `Frozen` and `Box`, in under 0.2 s. So it did with a key 30,000 levels deep. It took 27 to 39 bytes for each key.
- **Callers at once.** The collision check gave the same count from eight C threads, in a parallel loop and inside another check's hash. So did both checks in four tasks whose hash sleeps.
- **Other builds.** Both checks, hashes made at build time, and 300 hashers that were copied and moved in a Map agreed in native code, `--dev`, JavaScript and Wasm, and under valgrind. This toolchain can't build for arm64, so that's still untried.
- **From C.** Every size up to 20 KB, against an unreadable page at either end, whole and in pieces. NaNs with payloads, and the smallest floats in a host that flushes them to zero.
- **Large groups.** A set with a member of 4.3 GB hashed as its bytes in README.md do, and so did one of 1.1 GB in Wasm. Sets of 100,000 members that share 1 KB, or that lie inside 127 maps, took under 1 s, or up to 10 s in JavaScript.
- **Callers from before numbers.** The old demo, test/known.stet and test/large_groups.stet work unchanged. bench/load.stet gives the same answers, in the same time within this machine's noise. A caller's `stet release` and `stet prove deps` pass.
- **`chance_bias`.** By the exact odds, a false alarm came at worst 0.71 times in 10,000, for keys of 32, 33 and 1,024 bytes, at every count of samples from 30 to 6,000 and a spread up to 100,000. For 1 byte, allowing for repeated keys, it was far rarer.

### Known gaps, for the owner to decide
The code hasn't changed, so the five below still stand. These two are new, and README.md mentions neither.

1. **`==` on a `Field` or a `Value` tells apart numbers that are one key.** `:number(:int(20))` and `:number(:float(20.0))` have one hash, but `==` says false. A cache that confirms a hit that way, as the first gap below might suggest, still misses on the ticket's own example. Their documents are equal, so it should compare those. Only a comment in numbers.stet says so.
2. **The avalanche check passes a hash whose output bits all flip together.** Copy the lowest bit of `hash64` into all 128, and keys of 16 bytes get "0 of 128 output bits have a bias above 0.06", though that hash has only two values. The check judges each bit alone, as SPEC.md asks. The collision check does catch it, with 249,824 pairs among 1,000 names, so someone who's judging another hash has to run both.

## 2027-01-07, of e7d6180
**No bug found.** Everything was tried from a separate program that adds the package, as a user would.

- **Known answers.** 20,000 random keys of fields, numbers and groups, against a Python port of README.md's tables and tests/plain.tests. They had shuffled and repeated members, text that looks like tags, and numbers around 2^53, 2^63 and 2^64. All agreed, as documents and item by item, in native code, JavaScript and Wasm. README.md's examples print what they say.
- **Edges.** A set with just enough room, and with a byte less, after which the hasher carried on unharmed. Maps 127, 128 and 129 deep. -0.0, and NaNs computed in seven ways.
- **Quality.** 36 runs of 4 million similar keys (numbers, prices, large ids, and top bits at strides of 1 to 256 bytes) collided as chance would at 32 bits, and never at 64. No output bit was flagged with 3 million samples at nine sizes from 4 to 33 bytes. `chance_bias` gave no false alarm in 20,000 seeds, for keys of 1 byte or of 2.
- **Ties and times.** The collision check on 2 million keys, with five poor hashes at 1 to 128 bits, took under 0.3 s each. A set of 2 million numbers, rising, falling or nearly all repeats, took under 1 s.
- **A caller's proofs.** Those that README.md says will pass do, in up to 30 s.

### Known gaps, for the owner to decide
Each was tried, and could hurt a user. All but the fourth were already in README.md or NOTES.md.

1. **Anyone who knows the seed can make two keys with one 128-bit hash,** with no search. With seed 0, the 16 bytes `7ef8542f1683c7f63d64ec8c0293608e` and `8507abd0e97c3809c79b1373fd6c9f71` both give `43d44fa1cecf34af5ab38656afcaf037`. The 513-byte pair in keyhash.tests collides too, and a key under one seed can be matched by a chosen key under another. README.md warns against opponents, but also recommends numbers for parsed requests. A cache that holds strangers' requests has to compare the keys, and not just their hashes.
2. **A very deep document is slow to build.** `{"next": {"next": …}}` takes 0.1 s at 10,000 levels, and 19 s at 100,000, which is under 1 MB as JSON. Only the caller's parser limits the depth.
3. **With few samples, the recommended limit passes any hash.** `chance_bias(16, 30)` is 1, so a hash that always answers 0 gets "0 of 128 output bits have a bias above 1".
4. **Built as JavaScript, hashing does allocate.** Under node, 200,000 hashes of 300 bytes caused 634 garbage collections. Stet doesn't check `never allocates` for that target, and README.md called it proved with no exception.
5. **Two things change for callers from before numbers,** both open questions in NOTES.md. A `match` on a `Field` with no `else` no longer compiles. And the number 2^53 + 1 hashes to `46dc2ac58bbf8654`, where a caller who converted it by hand stored `900c54369928b5e2`.
