import sim
import ./fields { Field }
import ./quality

fn text(contents: Str) -> Document { Document.of(:text(contents)) }

test "a document hashes as the value that it stands for" (seed: u64) {
  request = Document.map([
    (text("path"), Document.list([text("b"), text("a")])),
    (text("accept"), Document.set([text("xml"), text("json"), text("xml")])),
  ])

  var room = [u8(0); 512]
  written: List<Value> = [
    :text("GET"),
    :map([
      (:text("accept"), :set([:text("json"), :text("xml")])),
      (:text("path"), :list([:text("b"), :text("a")])),
    ]),
  ]

  expected = nested.hash128(written, edit room, seed)
  expect hash128([text("GET"), request], seed) == expected
  expect hash64([text("GET"), request], seed) == nested.hash64(written, edit room, seed)
  expect nested.hash128([:text("GET"), :document(request)], edit room[..0], seed) == expected
}

test "in a set, a document repeats the value that it was made of" {
  one = Document.of(:int(1))
  expect Document.of(:set([:document(one), :int(1)])) == Document.of(:set([:int(1)]))
}

test "a document may be 10,000 deep, and so may lists that come item by item" {
  var document = Document.of(:int(1)), key = nested.Hasher()
  for _ in 0..10_000 {
    document = Document.list([document])
    key.begin_list()
  }

  key.add(:int(1))
  for _ in 0..10_000 { key.end_list() }
  expect document.bytes == concat([[7; 10_000], [2], u64(1).le_bytes(), [10; 10_000]])
  expect hash128([document]) == key.hash128()
}

// Makes a document of one value that's inside `depth` lists.
fn inside_lists(value: Value, depth: Int) -> Document fails Refusal {
  if depth == 0 { return Document.of(value) }
  items = [value]
  inside_lists(:list(items), depth - 1)
}

test "but the value that one is made of may only be 128 deep" {
  expect inside_lists(:int(1), 128).bytes.size == 265
  expect inside_lists(:int(1), 129) fails :too_deep
  expect "{Refusal.too_deep}" == "the key's groups are nested more than 128 deep"
}

test "hashing a document doesn't allocate" {
  key = [Document.set(List.filled_by(1000, i => text("user-{i}")))]
  expect sim.bytes_allocated(() => { _ = hash128(key) }) == 0
}

test "to the collision check, keys that are the same are repeats" {
  values: List<Value> = [
    :set([:int(1), :int(2)]),
    :set([:int(2), :int(1)]),
    :set([:int(1), :int(2), :int(2)]),
    :list([:int(1), :int(2)]),
    :float(0.0),
    :float(-0.0),
    :float(0.0 / 0.0),
    :float(F64.from_bits(0xfff8_0000_0000_0001)),
  ]

  keys = values.map(value => Document.of(value))
  report = quality.collisions(keys, bits: 128, key => hash128([key]))
  expect report.distinct_keys == 4 and report.repeated_keys == 4
  expect report.colliding_pairs == 0 and report.example is none

  worst = quality.collisions(keys, bits: 128, _ => Hash128 { high: 0, low: 0 })
  expect worst.distinct_keys == 4 and worst.repeated_keys == 4
  expect worst.colliding_pairs == 6 and worst.example == (0, 3)
}

test "it takes keys of several fields too" {
  rows: List<List<Field>> = [
    [:text("a"), :float(0.0)],
    [:float(0.0), :text("a")],
    [:text("a"), :float(-0.0)],
    [],
  ]

  keys = rows.map(row => row.map(field => Document.of(Value.of(field))))
  expect keys.map(key => hash128(key)) == rows.map(row => fields.hash128(row))
  report = quality.collisions(keys, bits: 128, key => hash128(key))
  expect report.distinct_keys == 3 and report.repeated_keys == 1 and report.colliding_pairs == 0
}

fn expect_request_hash(price: Value, expected: u64) {
  var room = [u8(0); 512]
  whole: List<Value> = [
    :map([
      (:text("q"), :text("shoes")),
      (:text("price"), price),
      (:text("tags"), :list([:text("a"), :text("b")])),
    ]),
  ]

  built = Document.map([
    (text("q"), text("shoes")),
    (text("price"), Document.of(price)),
    (text("tags"), Document.list([text("a"), text("b")])),
  ])

  expect nested.hash64(whole, edit room) == expected and hash64([built]) == expected
}

test "a request has one hash, however its price was written" {
  expect_request_hash(:number(:int(20)), 0xc711_e677_12a2_bc64)
  expect_request_hash(:number(:float(20.0)), 0xc711_e677_12a2_bc64)
  expect_request_hash(:number(:float(20.5)), 0x99d5_be05_8a4d_5d25)
  expect_request_hash(:int(20), 0xde8b_bdf7_7dfa_67dd)
}

test "to the collision check, numbers and floats of one value are repeats" {
  values: List<Value> = [
    :number(:int(7)),
    :number(:unsigned(7)),
    :number(:float(7.0)),
    :float(7.0),
    :int(7),
    :unsigned(7),
    :number(:float(7.5)),
    :text("7"),
  ]

  keys = values.map(value => Document.of(value))
  report = quality.collisions(keys, bits: 128, key => hash128([key]))
  expect report.distinct_keys == 5 and report.repeated_keys == 3
  expect report.colliding_pairs == 0 and report.example is none

  worst = quality.collisions(keys, bits: 128, _ => Hash128 { high: 0, low: 0 })
  expect worst.distinct_keys == 5 and worst.repeated_keys == 3
  expect worst.colliding_pairs == 10 and worst.example == (0, 4)
}

test "but large ids that are side by side aren't" {
  keys = List.filled_by(1000, i => Document.of(:number(:int((1 << 62) + i))))
  report = quality.collisions(keys, bits: 128, key => hash128([key]))
  expect report.distinct_keys == 1000 and report.colliding_pairs == 0
}
