# keyhash
keyhash is a Stet package that gives a fast 64-bit or 128-bit hash, for table keys, fingerprints and checksums. It hashes bytes, a stream of pieces, or a key of typed fields, lists, sets and maps. It can also measure how well a hash does on your own keys.

It's proved that dividing the input never changes its hash, that different keys are never hashed as the same bytes, and that hashing never panics or allocates. How rarely hashes collide is only tested ([more below](#whats-proved-and-whats-only-tested)).

- **It isn't cryptographic.** Someone who knows the seed can make collisions, so don't use it for signatures, passwords or anything else that has an opponent.
- **Built as JavaScript, it does allocate,** whatever the rest of this page says. There, 200,000 hashes of 300 bytes caused 635 garbage collections.

## Getting started
In your project, run `stet add PATH/TO/keyhash you/keyhash`. The first time, that can take most of a minute. Then save this as src/main.stet, and run it with `stet run src/main.stet`.

```stet
import you/keyhash
import you/keyhash/fields

fn main() {
  // Bytes or text, with an optional seed.
  Console.print(keyhash.hash64("hello, world").hex(16))  // 29d67326a3049814
  Console.print("{keyhash.hash128("hello, world", seed: 7)}")

  // Pieces give the hash of the whole.
  var hasher = keyhash.Hasher()
  hasher.add("hello, ")
  hasher.add("world")
  Console.print(hasher.hash64().hex(16))  // 29d67326a3049814

  // Fields keep their types and boundaries, whether they come singly or in a list.
  var key = fields.Hasher()
  key.add(:text("orders"))
  key.add(:int(42))
  Console.print("{key.hash64() == fields.hash64([:text("orders"), :int(42)])}")  // true
}
```

`hash64` is the low half of `hash128`. A hasher gives either at any time, and can carry on afterward. For a longer tour, run `stet run demo/main.stet` in this folder.

## Fields and numbers
A field is `:text`, `:bytes`, `:int`, `:unsigned`, `:float`, `:number`, `:bool` or `:absent`, and a `match` with no `else` needs an arm for all eight. A field's type counts, so `:int(20)`, `:unsigned(20)` and `:float(20.0)` all differ, and so do `:text("a")` and `:bytes("a")`. As floats, 0.0 and -0.0 are the same, and so are all NaNs.

A `:number` counts by its value alone, so use it where one client's 20 is another's 20.0. It's the same field as the plain float of that value, and never the same as a plain int or unsigned. It goes wherever a field can, and making one is never refused and doesn't allocate.

```stet
import you/keyhash/fields

fn main() {
  Console.print(fields.hash64([:number(:int(20))]).hex(16))  // bb02bed5a5d3bafc
  Console.print(fields.hash64([:number(:unsigned(20))]).hex(16))  // bb02bed5a5d3bafc
  Console.print(fields.hash64([:number(:float(20.0))]).hex(16))  // bb02bed5a5d3bafc
  Console.print(fields.hash64([:float(20.0)]).hex(16))  // bb02bed5a5d3bafc
}
```

**A number is never rounded.** A whole number that no float holds, such as 2^53 + 1, is a key of its own. Give it as an int or an unsigned, since a parser that reads it as a float has already rounded it. If you've stored hashes of numbers that you turned into floats by hand, they still match, except where that conversion rounded.

## Lists, sets and maps
A key can hold three kinds of group, and each can hold fields and other groups. In a list, order and repeats count. In a set, neither does. A map is a set of entries, each a name and a value, so one name with two values is two entries.

```stet
import you/keyhash/documents { Document }
import you/keyhash/nested
import you/keyhash/quality

fn main() {
  // A key of fixed shape allocates nothing. Its sets and maps are sorted in room that you lend.
  var room = [u8(0); 1024]
  id = nested.hash64(
    [:text("requests"), :map([(:text("job"), :text("api")), (:text("code"), :int(200))])],
    edit room,
  )

  // A key can come one part at a time, and a list item by item.
  var key = nested.Hasher()
  key.add(:text("orders"))
  key.begin_list()
  for order in 0..100_000 { key.add(:int(order)) }
  key.end_list()
  key.add_value(:set([:text("b"), :text("a")]), edit room)
  Console.print(key.hash64().hex(16))

  // A document owns what it holds, so it can have any shape. Hashing one needs no room.
  var labels = List<(Document, Document)>()
  labels.push((Document.of(:text("code")), Document.of(:int(200))))
  labels.push((Document.of(:text("job")), Document.of(:text("api"))))
  metric: List<Document> = [Document.of(:text("requests")), Document.map(labels)]
  Console.print("{documents.hash64(metric) == id}")  // true

  // Documents are equal when they're the same as keys, so the collision check can take them.
  keys: List<List<Document>> = [metric, [Document.of(:float(0.0))], [Document.of(:float(-0.0))]]
  report = quality.collisions(keys, bits: 128, parts => documents.hash128(parts))
  Console.print("{report.repeated_keys}")  // 1
}
```

All three ways give a key the same hash, and a flat key has the one that `fields` gives it. They mix, too: `Value.of` converts a `Field`, `:document(d)` is a value, and `nested.Hasher.after` carries on from a `fields.Hasher`.

- **Room.** `nested.room_for(key)` says how many bytes a key needs. That's twice the size of its largest set or map, counting repeats, plus 16 bytes for each member or entry in it at any depth. So repeats can get a key refused, though they never change its hash. Whatever is in no set or map needs no room. A set, a map or a document that would need more than 2^48 bytes is refused.
- **Depth.** One `Value` may have up to 128 groups inside one another. Documents and lists that come item by item don't count toward that. A document may be of any depth, and 2^56 lists may be open.
- **Refusals.** A call fails with a `nested.Refusal` if a value is too deep or has too little room, if you ask for a hash while a list is open, or if you end a list when none is. The hasher is left as it was.
- **Your own proofs.** Stet rejects your `must not panic` where you hash a `Value` or build a document. Use `must only panic explicitly`, or `claim never panics except ["deep recursion"]`.

## Comparing keys
**Plain `==` doesn't tell you whether two keys are the same.** On a `Field`, a `Number` or a `Value`, it compares what was written. So it tells number(20) from number(20.0), a NaN from itself, and a set or a map from the same one in another order.

For flat keys, use `fields.is_same_key`, which is never refused and doesn't allocate. For keys with groups, make a document of each part, which allocates, and compare those with `==`.

```stet
import you/keyhash/documents { Document }
import you/keyhash/fields { Field }
import you/keyhash/nested { Value }

fn main() {
  stored: List<Field> = [:text("price"), :number(:int(20))]
  asked: List<Field> = [:text("price"), :number(:float(20.0))]
  Console.print("{stored == asked}")  // false
  Console.print("{fields.is_same_key(stored, asked)}")  // true

  rising: List<Value> = [:int(1), :int(2)]
  falling: List<Value> = [:int(2), :int(1)]
  Console.print("{Value.set(rising) == Value.set(falling)}")  // false
  Console.print("{Document.of(:set(rising)) == Document.of(:set(falling))}")  // true
}
```

## Requests from strangers
To hash a parsed request, turn it into a document from the inside out, and give each number as a `:number`.

**Limit the depth as you parse.** Each level copies all that's inside it, and `Document.list`, `set` and `map` set no limit of their own. A request of 100,000 maps, each inside the next, is under 1 MB but took 18 s to build. If your parser has no limit, begin your recursive function with a line such as `max_depth 128`.

```stet
import json
import you/keyhash/documents { Document }
import you/keyhash/nested { Refusal }

fn to_document(node: json.Node) -> Document fails Refusal | json.Error {
  match node.value() {
    :null => Document.of(:absent)
    :bool(value) => Document.of(:bool(value))
    :text(text) => Document.of(:text(text))
    // A float would round a large id, so the whole types are tried first.
    :number(digits) if digits.to_int() is some(n) => Document.of(:number(:int(n)))
    :number(digits) if digits.to_u64() is some(n) => Document.of(:number(:unsigned(n)))
    :number(_) => Document.of(:number(:float(node.float())))
    :list(items) => Document.list(items.map(item => to_document(item)))
    :object(members) =>
      Document.map(members.map(it => (Document.of(:text(it.name)), to_document(it.value))))
    :missing | :raw => panic("the whole request was parsed")
  }
}

fn request_hash(body: Str) -> u64 {
  parsed = json.parse_with(body, json.Options { max_depth: 32 })
  documents.hash64([to_document(parsed.root())])
}

fn main() {
  first = request_hash(`{"q": "shoes", "price": 20, "tags": ["a", "b"]}`)
  second = request_hash(`{"price": 20.0, "tags": ["a", "b"], "q": "shoes"}`)
  Console.print(first.hex(16))  // c711e67712a2bc64
  Console.print(second.hex(16))  // c711e67712a2bc64
}
```

**Confirm each hit.** Someone who knows the seed can write down two keys with one 128-bit hash, so a cache that trusts the hash serves one client another's answer. Keep each key beside its answer, and [compare it](#comparing-keys) with the one that's asked for.

```stet
import codec
import you/keyhash { Hash128 }
import you/keyhash/documents { Document }

type Entry { request: Document, answer: Text }
type Cache { entries: Map<Hash128, Entry> = Map() }

fn Cache.put(edit self, request: Document, answer: Str) {
  @entries[documents.hash128([request])] = Entry { request, answer }
}

// The hash only finds a candidate. It's a hit if the request is the same too.
fn Cache.get(self, request: Document) -> Text? {
  entry = try @entries.get(documents.hash128([request]))
  if entry.request == request { entry.answer } else { none }
}

fn main() {
  var cache = Cache {}

  // This hit is confirmed, though the price was written another way.
  price = Document.of(:text("price"))
  cache.put(Document.map([(price, Document.of(:number(:int(20))))]), "3 results")
  again = Document.map([(price, Document.of(:number(:float(20.0))))])
  Console.print(cache.get(again) else "miss")  // 3 results

  // These two requests have one hash, but the stranger doesn't get Ann's answer.
  anns = Document.of(:bytes([u8(0); 23]))
  chosen = codec.from_hex("010000000000000900000000000000005d71eb501685c8") else panic("it's hex")
  forged = Document.of(:bytes(chosen))
  cache.put(anns, "Ann's orders")
  Console.print("{documents.hash128([anns]) == documents.hash128([forged])}")  // true
  Console.print(cache.get(anns) else "miss")  // Ann's orders
  Console.print(cache.get(forged) else "miss")  // miss
}
```

Even without the seed, a chosen pair does far worse than 128 bits suggest. The worst that's known is two inputs of 513 bytes, which differ in four bits and collide for about one seed in 2^57, and nothing rules out a worse one. Nor does a seed keep chosen keys apart from those of another seed: for keys of 16 bytes, changing the seed is the same as flipping a fixed set of their bits.

## Checking a hash's quality
The avalanche check flips each bit of random keys, and flags the output bits that follow unevenly. The collision check counts the pairs of your own keys that share a hash. Both take any hash as a function.

```stet
import you/keyhash
import you/keyhash/quality

fn main() {
  // Which output bits are biased, for random keys of 16 bytes?
  spread = quality.avalanche(key_size: 16, bias_limit: 0.06, bytes => keyhash.hash128(bytes))
  Console.print("{spread}")  // 0 of 128 output bits have a bias above 0.06

  // How often would my keys collide in a table of 2^16 slots?
  names = List.filled_by(1000, i => "user-{i}")
  Console.print("{quality.collisions(names, bits: 16, name => keyhash.hash128(name))}")
}
```

- A bias is 0 if an output bit flips in half of the trials, and 1 if it always or never does. Each output bit is given its worst bias over the input bits, and one that only equals your limit isn't flagged.
- A finite sample always shows some bias, so pick a limit of at least `quality.chance_bias(key_size, samples)`. A perfect hash goes above that in fewer than 1 run in 10,000. For the default 10,000 samples, it's 0.06 with keys of 4 to 32 bytes, and 0.066 with keys of 1 KB.
- **A limit of 1 flags nothing,** and `chance_bias` may give it for fewer than 100 samples. The report's text then ends ", a limit that no hash can fail". Code that only reads `flagged` has to check `bias_limit` too.
- The collision check takes any key that a Set can hold. For keys of fields, floats or groups, give it documents.
- **To judge another hash, run both checks.** The avalanche check judges each output bit alone, so it passes a hash that copies one good bit into all 128. The collision check catches that.
- **Passing both doesn't show that a hash's bits are independent.** One whose high half copies its low half has only 64 bits' worth, and passes both, on 1,000 names at 128 bits.

## What's proved, and what's only tested
A key is first turned into bytes, and then those bytes are hashed. The proofs show that the right bytes are hashed, and that the two checks count correctly. Only tests show that the hash itself is a good one.

These are proved:
- **Pieces.** The same bytes and seed give the same hash, however you divide them, and `hash64` is the low half of `hash128`.
- **Keys.** Two keys become the same bytes exactly when they're the same key, as this page describes it. That holds at any depth and for numbers of any size, whether a key comes whole, item by item or as documents. `fields.is_same_key`, and `==` on documents, are true in just those cases.
- **Safety.** Hashing and `fields.is_same_key` never panic and never allocate.
- **Refusals.** A hasher refuses just the calls that this page says, and a refused call adds nothing to the key. `room_for` gives the least room that will do.
- **The avalanche check.** For any hash, the report counts the flips that really happened, gives each output bit's worst bias, and lists, in order, exactly the bits that are above your limit. It says that no hash can fail your limit exactly when that's true. It never panics unless your hash does, for keys of up to 4 GB.
- **The collision check.** However poor the hash, its counts of distinct keys, repeated keys and colliding pairs are exact, and its example is the first pair of different keys to collide. With Text keys, it never panics unless your hash does or there are 2^63 pairs or more.

These are only tested:
- **The hash's quality,** by both checks, on random and patterned keys. It hasn't been through SMHasher.
- **The hash's values,** against a plain version and against known answers from a version in C, up to a stream of 4.3 GB. The bytes in the tables below are tested against a plain model too.
- **That every machine gives the same hash.** It's run with SSE, AVX2 and AVX-512, and as JavaScript and Wasm. Nothing has been run on arm64.
- **The rest of the checks:** `chance_bias`, `expected_pairs`, the reports' other text, that each sample is a new random key, and that your hash is called in order, once for each distinct key in the collision check. For keys of a few bytes, `chance_bias` is an estimate.
- **The rest of the groups:** which reason a refusal gives, that `Document.list`, `set` and `map` refuse nothing that fits, and how long large groups take.

The proofs have limits:
- The collision check is proved for keys that are Text or lists of documents. For another type, write a claim that relies on the check, and `stet prove` proves it again for your keys, which can take a minute.
- If your hash keeps state or uses ports, the counts of flips and of pairs, and which pair is the example, are only tested. Unless the keys are Text, so is the rest of the collision report.
- Both checks allocate, and so does building a document, so they can run out of memory.
- In JavaScript, Wasm or a library, "never panics" assumes that the host has left enough stack for groups that are 128 deep.
- The proofs are about the source, and not the machine code. They assume that floats follow IEEE 754, that std and `random` keep their claims, and that a parallel loop gives a plain loop's result, which a test checks for the collision check.
- Some things are checked as the program runs: that a limit, a width or a count is in its range, that the number of pairs fits in an Int, and a few indexes and sums.

To check it all, with the examples on this page, run `stet prove --thorough` and then `stet test --thorough --scripts`. The tests for other machines need gdb, node and AVX-512, and say if they had to skip.

## Speed and memory
A key of up to 32 bytes takes at most four multiplications, or five for 128 bits. Input of more than 256 bytes runs through 16 independent accumulators in vector registers. To time it yourself, build bench/main.stet or bench/load.stet, as in `stet build bench/load.stet -o tmp/load`.

| Input, in cache | `hash64` | The standard library's XXH64 |
|-|-:|-:|
| 16 bytes | 5 ns | 6 ns |
| 64 bytes | 7 ns | 12 ns |
| 256 bytes | 17 ns | 27 ns |
| 1 KB | 42 ns | 82 ns |
| 1 MB | 42 GB/s | 18 GB/s |

| From bench/load.stet | Time |
|-|-:|
| A table key of 3 to 120 bytes, in no set order | 8 ns |
| A row of two to six fields, with their types in no set order | 53 ns |
| A record of 200 bytes to 4 KB, out of 100 MB | 105 ns |
| A line of 20 to 200 bytes, added to a stream | 8 ns |
| The avalanche check, for keys of 16 bytes | 7 ms |
| The avalanche check, for keys of 1 KB | 3.5 s |
| The collision check, for 10 million email addresses | 0.55 s |

Those are from a 2.1 GHz Xeon with AVX-512, and with AVX2 alone they're up to 15% longer. Only the collision check uses several cores, and on one it takes 1.5 s. A set of 100,000 short texts takes about 30 ms, and no order is much slower than another.

A hasher takes 1.9 KB. The collision check takes about 40 bytes for each key, however long the keys are, and its threads add about 1 MB to a program that calls it.

## Porting it
Start from tests/plain.tests, which defines the hash of some bytes in plain code. The tables here, like layout.stet, give the bytes of a key.

A key's hash is the hash of its parts' bytes, one after another. A field is a byte for its type, a little-endian word of 8 bytes, and then any contents. Bytes are in hex here.

| Field | Byte | Word | Contents |
|-|-|-|-|
| absent | `00` | 0 | |
| bool | `01` | 0 or 1 | |
| int | `02` | its two's complement | |
| unsigned | `03` | itself | |
| float | `04` | its IEEE 754 bits, but 0 for -0.0, and 0x7ff8000000000000 for any NaN | |
| text | `05` | its size in bytes | its UTF-8 |
| bytes | `06` | their size | themselves |
| number, if a float has exactly its value | `04` | that float's word, as above | |
| any other number, if it's positive | `0b` | itself | |
| any other number, if it's negative | `0c` | its magnitude, and not its two's complement | |

A number that's made from a float always takes the first of those rows. One that's made from an int or an unsigned takes it if it's 0, or if its magnitude is below 2^53 once its trailing zero bits are dropped.

| Group | Bytes |
|-|-|
| list | `07`, each item's bytes in the order given, `0a` |
| set | `08`, each member's bytes, sorted and with no repeats, `0a` |
| map | `09`, each entry's bytes, sorted and with no repeats, `0a` |

An entry's bytes are its name's and then its value's. Members and entries are sorted by those bytes and not by their values, in rising order of the first byte that differs, taken as unsigned. Inner groups are sorted first, and a repeat is one that has the same bytes as another.

| Key | Bytes |
|-|-|
| number(20) | `04 0000000000003440` |
| number(-3) | `04 00000000000008c0` |
| number(2^53) | `04 0000000000004043` |
| number(2^53 + 1) | `0b 0100000000002000` |
| number(-2^53 - 1) | `0c 0100000000002000` |
| number(2^53 + 2) | `04 0100000000004043` |
| [2, 1] | `07 020200000000000000 020100000000000000 0a` |
| set(1, 256, 1) | `08 020001000000000000 020100000000000000 0a` |
| map("aa": [], "b": set()) | `09 05010000000000000062 080a 0502000000000000006161 070a 0a` |
