# keyhash
A fast 64-bit and 128-bit hash for table keys, fingerprints and checksums, as a Stet package. It hashes a slice, a stream of pieces, or a key of typed fields, lists, sets and maps, and it can compare flat keys and measure its own quality on your keys.

Hashing and comparing flat keys never allocate, **except in JavaScript,** where 200,000 hashes of 300 bytes caused 635 garbage collections. That exception holds wherever this page says that something doesn't allocate.

It isn't cryptographic. Someone who knows the seed can make collisions, so don't use it for signatures, passwords or anything else that has an opponent.

## Using it
Add it with `stet add PATH/TO/keyhash you/keyhash`, and then:

```stet
import you/keyhash
import you/keyhash/fields
import you/keyhash/quality

fn main() {
  // Bytes or text, with an optional seed.
  Console.print(keyhash.hash64("hello, world").hex(16))  // 29d67326a3049814
  Console.print("{keyhash.hash128("hello, world", seed: 7)}")

  // Pieces give the hash of the whole.
  var hasher = keyhash.Hasher()
  hasher.add("hello, ")
  hasher.add("world")
  Console.print(hasher.hash64().hex(16))  // 29d67326a3049814

  // Fields keep their types and boundaries, whether they come singly or in a list.
  var key = fields.Hasher()
  key.add(:text("orders"))
  key.add(:int(42))
  Console.print("{key.hash64() == fields.hash64([:text("orders"), :int(42)])}")  // true

  // Which output bits are biased, for random keys of 16 bytes?
  spread = quality.avalanche(key_size: 16, bias_limit: 0.06, bytes => keyhash.hash128(bytes))
  Console.print("{spread}")  // 0 of 128 output bits have a bias above 0.06

  // How often would my keys collide in a table of 2^16 slots?
  names = List.filled_by(1000, i => "user-{i}")
  Console.print("{quality.collisions(names, bits: 16, name => keyhash.hash128(name))}")
}
```

- `hash64` is the low half of `hash128`. A hasher gives either at any time, and can carry on afterward.
- A field is `:text`, `:bytes`, `:int`, `:unsigned`, `:float`, `:number`, `:bool` or `:absent`.
- The collision check takes any key that a Set can hold. For keys of fields, floats or groups, give it documents, as below.
- A bias is 0 if an output bit flips in half of the trials, and 1 if it always or never does. A finite sample always shows some, so pick a limit of at least `quality.chance_bias(key_size, samples)`. A perfect hash goes above that in fewer than 1 run in 10,000. For the default 10,000 samples it's 0.06 with keys of 4 to 32 bytes, and 0.066 with keys of 1 KB. With fewer than 100 samples it may be 1, which flags nothing. Whenever the limit is 1, the report's text ends ", a limit that no hash can fail". `flagged` is still empty then, so code that only reads that has to check `bias_limit` too.
- The avalanche check judges each output bit alone, so **to judge another hash, run both checks.** Copy one good bit into all 128 and no bit is flagged, though that hash has only two values. The collision check catches it.
- **Passing both checks doesn't show that a hash's bits are independent.** One whose high half copies its low half has only 64 bits' worth, and passes both, on 1,000 names at 128 bits.

demo/main.stet is a longer tour, bench/main.stet times the hash at each size, and bench/load.stet times a data service's work. Build any of them as in `stet build demo/main.stet -o tmp/demo`.

## Numbers
The plain fields `:int(20)`, `:unsigned(20)` and `:float(20.0)` all differ. A `:number` counts by its value alone. **Use it for parsed requests,** where one client's 20 is another's 20.0, and wherever services hold one value in different types. With requests, **confirm each hit,** since a stranger can make two keys with one hash, and **limit the depth as you parse,** since a deep one is slow to build ([Requests from strangers](#requests-from-strangers)).

```stet
import you/keyhash/fields

fn main() {
  Console.print(fields.hash64([:number(:int(20))]).hex(16))  // bb02bed5a5d3bafc
  Console.print(fields.hash64([:number(:unsigned(20))]).hex(16))  // bb02bed5a5d3bafc
  Console.print(fields.hash64([:number(:float(20.0))]).hex(16))  // bb02bed5a5d3bafc
  Console.print(fields.hash64([:float(20.0)]).hex(16))  // bb02bed5a5d3bafc
}
```

- A number goes wherever a field can, as in `key.add(:number(:int(n)))` or `Document.of(:number(:float(x)))`. What it holds is a `numbers.Number`. Making one is never refused, and doesn't allocate.
- It's the same field as the plain float of that value, so 0.0 is -0.0, and all NaNs are one. It's never the same as a plain int or unsigned.
- **A number is never rounded.** A float holds every whole number from -2^53 to 2^53, but only some beyond those. One that no float holds, such as 2^53 + 1, is a key of its own, whether it's made from an int or an unsigned. Give it as one of those, since a parser that reads it as a float has already rounded it.
- If you turn numbers into floats by hand, you can switch and keep your stored hashes, except for the values that your conversion rounded. Those shared a hash with their neighbors, and now get their own.
- If you `match` on a `Field` or a `Value` with no `else`, it needs an arm for `:number`.

## Lists, sets and maps
A key can hold three kinds of group, and each can hold any fields and other groups. In a list, order and repeats count. In a set, neither does. A map is a set of entries, each a name and a value, so one name with two values is two entries.

```stet
import you/keyhash/documents { Document }
import you/keyhash/nested
import you/keyhash/quality

fn main() {
  // A key of fixed shape allocates nothing. Its sets and maps are sorted in room that you lend.
  var room = [u8(0); 1024]
  id = nested.hash64(
    [:text("requests"), :map([(:text("job"), :text("api")), (:text("code"), :int(200))])],
    edit room,
  )

  // A key can come one part at a time, and a list item by item.
  var key = nested.Hasher()
  key.add(:text("orders"))
  key.begin_list()
  for order in 0..100_000 { key.add(:int(order)) }
  key.end_list()
  key.add_value(:set([:text("b"), :text("a")]), edit room)
  Console.print(key.hash64().hex(16))

  // A document owns what it holds, so it can have any shape. Hashing one needs no room.
  var labels = List<(Document, Document)>()
  labels.push((Document.of(:text("code")), Document.of(:int(200))))
  labels.push((Document.of(:text("job")), Document.of(:text("api"))))
  metric: List<Document> = [Document.of(:text("requests")), Document.map(labels)]
  Console.print("{documents.hash64(metric) == id}")  // true

  // Documents are equal when they're the same as keys, so the collision check can take them.
  keys: List<List<Document>> = [metric, [Document.of(:float(0.0))], [Document.of(:float(-0.0))]]
  report = quality.collisions(keys, bits: 128, parts => documents.hash128(parts))
  Console.print("{report.repeated_keys}")  // 1
}
```

- All three ways give a key the same hash, and a flat key has the one that `fields` gives it. They mix, too: `Value.of` converts a `Field`, `:document(d)` is a value, and `nested.Hasher.after` carries on from a `fields.Hasher`.
- For a parsed request, write a function that gives each number as a `:number`, calls itself on each child, and passes the results to `Document.list`, `Document.set` or `Document.map`. Each of those copies what it's given, so building a document takes time in proportion to its size times its depth. So **limit the depth as you parse.** And **confirm each hit,** since a stranger can make two requests with one hash ([Requests from strangers](#requests-from-strangers)).
- **Room.** `nested.room_for(key)` says how many bytes a key needs. That's twice the size of its largest set or map, counting repeats, plus 16 bytes for each member or entry in it at any depth. Whatever is in no set or map needs none. A set or a map that would need more than 2^48 bytes is refused, and so is a document that would take as much to build.
- **Depth.** One `Value` may have up to 128 groups inside one another. Documents and lists that come item by item don't count toward that. A document may be of any depth, and 2^56 lists may be open.
- **Refusals.** A call fails with a `nested.Refusal` if a value is too deep or has too little room, if you ask for a hash while a list is open, or if you end a list when none is. The hasher is left as it was.
- A caller's own `must not panic` is rejected where it hashes a `Value` or builds a document, since Stet doesn't carry this package's proofs over to that line. `must only panic explicitly` passes, and so does `claim never panics except ["deep recursion"]`.

### The bytes of a key
A key's hash is the hash of its parts' bytes, one after another. A field is a byte for its type, a little-endian word of 8 bytes, and then any contents. Bytes are in hex here.

| Field | Byte | Word | Contents |
|-|-|-|-|
| absent | `00` | 0 | |
| bool | `01` | 0 or 1 | |
| int | `02` | its two's complement | |
| unsigned | `03` | itself | |
| float | `04` | its IEEE 754 bits, but 0 for -0.0, and 0x7ff8000000000000 for any NaN | |
| text | `05` | its size in bytes | its UTF-8 |
| bytes | `06` | their size | themselves |
| number, if a float has exactly its value | `04` | that float's word, as above | |
| any other number, if it's positive | `0b` | itself | |
| any other number, if it's negative | `0c` | its magnitude, and not its two's complement | |

A number that's made from a float always takes the first of those rows. One that's made from an int or an unsigned takes it if it's 0, or if its magnitude is below 2^53 once its trailing zero bits are dropped.

| Group | Bytes |
|-|-|
| list | `07`, each item's bytes in the order given, `0a` |
| set | `08`, each member's bytes, sorted and with no repeats, `0a` |
| map | `09`, each entry's bytes, sorted and with no repeats, `0a` |

An entry's bytes are its name's and then its value's. Members and entries are sorted by those bytes and not by their values, in rising order of the first byte that differs, taken as unsigned. Inner groups are sorted first, and a repeat is one that has the same bytes as another.

| Key | Bytes |
|-|-|
| number(20) | `04 0000000000003440` |
| number(-3) | `04 00000000000008c0` |
| number(2^53) | `04 0000000000004043` |
| number(2^53 + 1) | `0b 0100000000002000` |
| number(-2^53 - 1) | `0c 0100000000002000` |
| number(2^53 + 2) | `04 0100000000004043` |
| [2, 1] | `07 020200000000000000 020100000000000000 0a` |
| set(1, 256, 1) | `08 020001000000000000 020100000000000000 0a` |
| map("aa": [], "b": set()) | `09 05010000000000000062 080a 0502000000000000006161 070a 0a` |

## Comparing keys
**Plain `==` isn't sameness, for fields or for groups.** On a `Field`, a `Number` or a `Value`, it compares what was written. So it tells number(20) from number(20.0), a NaN from itself, and a set or a map from the same one in another order.

- For flat keys, use `fields.is_same_key(a, b)`. It's true exactly when they reach the mixer as the same bytes, whatever their hashes are. It's never refused, and doesn't allocate, except in JavaScript.
- For keys with groups, make a document of each part with `Document.of`, and compare those with `==`. Building them allocates.

```stet
import you/keyhash/documents { Document }
import you/keyhash/fields { Field }
import you/keyhash/nested { Value }

fn main() {
  stored: List<Field> = [:text("price"), :number(:int(20))]
  asked: List<Field> = [:text("price"), :number(:float(20.0))]
  Console.print("{stored == asked}")  // false
  Console.print("{fields.is_same_key(stored, asked)}")  // true

  rising: List<Value> = [:int(1), :int(2)]
  falling: List<Value> = [:int(2), :int(1)]
  Console.print("{Value.set(rising) == Value.set(falling)}")  // false
  Console.print("{Document.of(:set(rising)) == Document.of(:set(falling))}")  // true
}
```

## Requests from strangers
- **Confirm each hit.** Someone who knows the seed can write down two keys with one 128-bit hash, so a cache that trusts the hash serves one client another's answer. Keep each key beside its answer, and compare it with the one that's asked for: documents with `==`, and flat keys with `fields.is_same_key`.
- **Limit the depth as you parse,** before you build any document. Each level copies all that's inside it, and `Document.list`, `set` and `map` set no limit of their own. A request of 100,000 maps, each inside the next, is under 1 MB but took 18 s to build. Use your parser's limit, or begin your own recursive function with a line such as `max_depth 128`.

```stet
import codec
import you/keyhash { Hash128 }
import you/keyhash/documents { Document }

type Entry { request: Document, answer: Text }
type Cache { entries: Map<Hash128, Entry> = Map() }

fn Cache.put(edit self, request: Document, answer: Str) {
  @entries[documents.hash128([request])] = Entry { request, answer }
}

// The hash only finds a candidate. It's a hit if the request is the same too.
fn Cache.get(self, request: Document) -> Text? {
  entry = try @entries.get(documents.hash128([request]))
  if entry.request == request { entry.answer } else { none }
}

fn main() {
  var cache = Cache {}

  // This hit is confirmed, though the price was written another way.
  price = Document.of(:text("price"))
  cache.put(Document.map([(price, Document.of(:number(:int(20))))]), "3 results")
  again = Document.map([(price, Document.of(:number(:float(20.0))))])
  Console.print(cache.get(again) else "miss")  // 3 results

  // These two requests have one hash, but the stranger doesn't get Ann's answer.
  anns = Document.of(:bytes([u8(0); 23]))
  chosen = codec.from_hex("010000000000000900000000000000005d71eb501685c8") else panic("it's hex")
  forged = Document.of(:bytes(chosen))
  cache.put(anns, "Ann's orders")
  Console.print("{documents.hash128([anns]) == documents.hash128([forged])}")  // true
  Console.print(cache.get(anns) else "miss")  // Ann's orders
  Console.print(cache.get(forged) else "miss")  // miss
}
```

## How it works
A key of up to 32 bytes takes at most four multiplications, or five for 128 bits, and seed 0 saves one. Up to 256 bytes go through two chains of those (mixer.stet). Longer input runs through 16 independent accumulators in vector registers (lanes.stet). tests/plain.tests defines the same hash in plain code, which is the place to start a port.

| Input, in cache | `hash64` | The standard library's XXH64 |
|-|-:|-:|
| 16 bytes | 5 ns | 6 ns |
| 64 bytes | 7 ns | 12 ns |
| 256 bytes | 17 ns | 27 ns |
| 1 KB | 42 ns | 82 ns |
| 1 MB | 42 GB/s | 18 GB/s |

| From bench/load.stet | Time |
|-|-:|
| A table key of 3 to 120 bytes, in no set order | 8 ns |
| A row of two to six fields, with their types in no set order | 53 ns |
| A record of 200 bytes to 4 KB, out of 100 MB | 105 ns |
| A line of 20 to 200 bytes, added to a stream | 8 ns |
| The avalanche check, for keys of 16 bytes | 7 ms |
| The avalanche check, for keys of 1 KB | 3.5 s |
| The collision check, for 10 million email addresses | 0.55 s |

Those are from a 2.1 GHz Xeon with AVX-512, and with AVX2 alone they're up to 15% longer. Only the collision check uses several cores, and on one it takes 1.5 s.

A set of 100,000 short texts takes about 30 ms, and a set of 10,000 maps of five entries about 10 ms (test/large_groups.stet). They're sorted by merging (frames.stet), so no order is much slower than another.

A hasher takes 1.9 KB. The collision check takes about 40 bytes for each key, however long the keys are, and its threads add about 1 MB to a program that calls it.

The 128-bit hash is for telling apart very many ordinary inputs. A pair that's chosen to suit its structure does far worse than 128 bits suggest. The worst that's known is two inputs of 513 bytes, which differ in four bits and collide for about one seed in 2^57 (keyhash.tests). Nothing rules out a worse one. Nor does a seed keep chosen keys apart from those of another seed: for keys of 16 bytes, changing the seed is the same as flipping a fixed set of their bits.

## What's proved
A key is first turned into bytes, and its hash is the hash of those bytes. Different bytes can still get the same hash. How rarely they do is only tested.

Hashing:
- The same bytes and seed give the same hash, however the input is divided.
- Two keys, flat or nested, become the same bytes exactly when they're the same key. So the order and the repeats of a set's members or a map's entries never change a hash, at any depth. As floats, 0.0 and -0.0 are the same, and so are all NaNs. sameness.stet has the full definition.
- Two numbers, or a number and a plain float, are the same field exactly when they have the same value, however large it is and whatever types they were made from. A number is never the same as any other plain field.
- `fields.is_same_key` is true exactly when two flat keys become the same bytes, and so exactly when they're the same key.
- Hashing bytes, pieces, fields, values or documents never allocates and never panics, and nor does `fields.is_same_key`.
- `hash64` is the low half of `hash128`.
- The fast code for 8 to 32 bytes gives the same result as the plain code that it replaced (mixer.stet).

Lists, sets and maps:
- Hashing a value is refused exactly when it's too deep or has too little room, and `room_for` gives the least room that will do. A call that's refused adds nothing to the key.
- A list that comes item by item has the same bytes as the whole list. A hasher refuses to give a hash exactly when a list is open, and refuses `end_list` exactly when none is.
- A document has the bytes of the value that it was made of, so two are equal exactly when those values are the same.

The avalanche check:
- An output bit is flagged exactly when its bias, for some input bit, is above your limit. That holds for any hash, at any width. `flagged` is in order, with no bit twice.
- The report's text says that no hash can fail its limit exactly when the limit is 1. No hash is flagged at that limit, and at any lower one, a hash that always answers 0 has every bit flagged.
- A bias is the difference between the trials in which a bit flipped and those in which it didn't, divided by all the trials. For each output bit, the report gives its worst bias and an input bit that causes it.
- Each count in `flips` is the number of sample keys for which flipping just that input bit flipped that output bit.
- It never panics unless your hash does, for keys of up to 4 GB.

The collision check:
- `distinct_keys` and `repeated_keys` are exact, and the two keys of `example` really differ, however poor the hash is.
- `colliding_pairs` is the number of pairs of distinct keys whose hashes agree in their low `bits` bits. `example` is the pair whose second key comes earliest, and is none only if there's no pair.
- With Text keys, it never panics unless your hash does or there are 2^63 colliding pairs or more. With other keys, that's only tested.

Where those proofs stop:
- The collision check is proved for keys that are Text or lists of documents. For another type of key, write a claim that relies on the check, and `stet prove` proves it again for your keys and your hash, which can take a minute.
- If your hash keeps state or uses ports, then `flips`, `colliding_pairs` and which pair is the example are only tested. Unless the keys are Text, so is the rest of the collision report.
- Both checks allocate, and so does building a document, so they can run out of memory.
- "Never allocates" doesn't cover JavaScript, for hashing or for comparing keys.
- In JavaScript, Wasm or a library, "never panics" assumes that the host has left enough stack for groups that are 128 deep.
- The proofs assume that a parallel loop gives a plain loop's result, and that std and `random` keep their claims. They read a float's value from its IEEE 754 bits (numbers.stet).
- They're about the source, and not the machine code for each processor.

## What's only tested
- The hash's values: against the plain version at every size up to 800 bytes, and against fixed hashes from a separate version in C, up to a stream of 4.3 GB.
- That the bytes of a field or a group are those in the tables above, and so that a key with no number has the hash that it had before there were numbers. numbers.tests compares whole numbers with the floats that Stet's own conversion gives. tests/groups.tests also compares random nested keys with a plain model.
- Which reason a refusal gives, that `Document.list`, `set` and `map` refuse nothing that fits, and how long large groups take.
- That hashes are the same on any machine. test/known.stet has hashes from the plain version. test/versions.py runs it with the code for SSE, AVX2 and AVX-512 in turn, and checks which ran. test/targets.sh runs it as JavaScript and as Wasm. The first needs gdb and a processor with AVX-512, the second needs node, and each says if it had to skip. Nothing has been run on arm64.
- Its quality: the spread of key bits and seed bits on each path, and collisions among counters, names, runs of zeros and keys with two bits set (test/statistics.stet). It hasn't been through SMHasher.
- That the avalanche check draws a new random key for each sample. The proof of `flips` holds for whichever keys it draws.
- That each check calls your hash in order, and the collision check once for each distinct key.
- The collision check on several cores, against a plain single pass, at the sizes where it starts to divide its work (test/cores.stet).
- `chance_bias`, against the exact odds for independent trials. Its allowance for keys of a few bytes, which the samples repeat, is an estimate.
- `expected_pairs`, and the rest of the reports' text.
- That the examples on this page run, and print what their comments say (test/readme.py).

## What's checked at run time
- That a limit, a width or a count that you pass is in its type's range, and that `chance_bias` returns such a limit.
- That the number of colliding pairs fits in an Int.
- A few of the checks' indexes and sums, and those that write and sort groups, which the compiled code still tests though they're proved not to fail.
