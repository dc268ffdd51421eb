import codec
import ./test/helpers { agree, differ, from_hex, hashes }

test "a flat key keeps its hash" {
  var key = Hasher()
  key.add(:text("orders"))
  key.add(:int(42))
  expect key.hash64() == 0x1840_ca11_fcfb_55be
  expect key.hash128() == fields.hash128([:text("orders"), :int(42)])
}

test "a key that was begun with flat fields can go on with a list" (seed: u64) {
  var flat = fields.Hasher(seed)
  flat.add(:int(1))
  var key = Hasher.after(flat)
  key.begin_list()
  key.add(:int(3))
  key.end_list()
  bytes = concat([[2], u64(1).le_bytes(), [7, 2], u64(3).le_bytes(), [10]])
  expect key.hash128() == keyhash.hash128(bytes, seed)
}

test "an unfinished list is refused until it's ended" {
  var key = Hasher()
  for _ in 0..2 { key.begin_list() }
  for _ in 0..2 {
    expect key.hash64() fails :unfinished_list
    expect key.hash128() fails :unfinished_list
    key.end_list()
  }

  expect key.hash64() == keyhash.hash64([7, 7, 10, 10])
}

test "an end with no beginning is refused, and changes nothing" {
  var key = Hasher()
  expect key.end_list() fails :no_list_to_end
  key.begin_list()
  key.end_list()
  expect key.end_list() fails :no_list_to_end
  expect key.hash64() == keyhash.hash64([7, 10])
}

fn expect_bytes(value: Value, hex: Str) {
  bytes = from_hex(hex)
  var room = [u8(0); 256]
  expect hash128([value], edit room, seed: 9) == keyhash.hash128(bytes, seed: 9)
  expect hash64([value], edit room, seed: 9) == keyhash.hash64(bytes, seed: 9)
}

test "each kind of group is fed as the documented bytes" {
  expect_bytes(:list([:int(2), :int(1)]), "07 020200000000000000 020100000000000000 0a")

  // It's the bytes that are sorted, so 256 comes before 1, and "b" before "aa".
  expect_bytes(:set([:int(1), :int(256), :int(1)]), "08 020001000000000000 020100000000000000 0a")
  expect_bytes(
    :map([(:text("aa"), :list([])), (:text("b"), :set([]))]),
    "09 05010000000000000062 080a 0502000000000000006161 070a 0a",
  )
}

test "each type of field has the same bytes as a value, in a set or not" {
  all: List<Field> = [
    :absent,
    :bool(true),
    :int(-2),
    :unsigned(3),
    :float(1.5),
    :text("hi"),
    :bytes([0xff]),
    :number(:int(20)),
    :number(:unsigned(u64.max_value())),
  ]

  for field in all {
    hex = codec.hex(concat([[field.tag()], field.word().le_bytes(), field.contents()]))
    expect_bytes(Value.of(field), hex)
    expect_bytes(:set([Value.of(field)]), "08 {hex} 0a")
  }
}

test "a metric's labels may come in any order, or twice" {
  labels: List<(Value, Value)> = [
    (:text("job"), :text("api")),
    (:text("env"), :text("prod")),
    (:text("zone"), :text("a")),
    (:text("code"), :int(200)),
  ]

  name = Value.text("requests")
  for order in 0..24 {
    var left = copy labels
    shuffled = [left.remove(order / 6), left.remove(order / 2 % 3), left.remove(order % 2), left[0]]
    expect agree([[name, :map(labels)], [name, :map(shuffled)]])
  }

  swapped: List<(Value, Value)> = [(:text("job"), :text("prod")), (:text("env"), :text("api"))]
  expect agree([[name, :map(labels)], [name, :map(labels + [labels[1]])]])
  expect differ([[name, :map(labels)], [name, :map(swapped + labels[2..])]])
  expect differ([[name, :map(labels)], [name, :map(labels + [(:text("env"), :text("test"))])]])
}

test "twelve keys that look alike all differ" {
  keys: List<List<Value>> = [
    [],
    [:absent],
    [:int(0)],
    [:list([])],
    [:set([])],
    [:map([])],
    [:list([:list([])])],
    [:int(1), :int(2)],
    [:list([:int(1), :int(2)])],
    [:set([:int(1), :int(2)])],
    [:map([(:int(1), :int(2))])],
    [:set([:list([:int(1), :int(2)])])],
  ]

  expect differ(keys)
}

test "so do the 625 keys of two small ints or short lists" {
  ints = List.filled_by(4, i => Value.int(i))
  var lists: List<List<Value>> = [[]]
  for first in ints {
    lists.push([first])
    for second in ints { lists.push([first, second]) }
  }

  var values = copy ints, seen = Set<u64>()
  for items in lists { values.push(:list(items)) }
  for first in values {
    for second in values { seen.extend(hashes([first, second])) }
  }

  // Each seed gives a key two words.
  expect seen.size == 625 * 4
}

test "sameness goes all the way down" {
  one = Value.int(1)
  two = Value.int(2)
  expect agree([
    [:set([:set([one, two]), :set([two, one, one]), :list([:float(0.0)]), :list([:float(-0.0)])])],
    [:set([:list([:float(0.0)]), :set([one, two])])],
  ])
  expect differ([[:set([:list([one, two]), :list([two, one])])], [:set([:list([one, two])])]])
  expect agree([[:set([one, one])], [:set([one])]])
  expect differ([[:set([one, one])], [:set([])]])
  expect differ([[:set([one, one])], [:set([one, :unsigned(1)])]])

  nan = Value.float(0.0 / 0.0)
  other_nan = Value.float(F64.from_bits(0xfff8_0000_0000_0001))
  expect agree([[:map([(nan, other_nan), (other_nan, nan)])], [:map([(nan, nan)])]])
}

test "a long list hashes item by item as it does whole" {
  items = List.filled_by(100_000, i => Value.int(i))
  seed = each(u64(0), 7)
  var key = Hasher(seed), room = [u8(0); 100]
  key.add(:text("orders"))
  key.begin_list()
  for i in 0..100_000 { key.add(:int(i)) }
  key.end_list()
  key.add_value(:set([:text("b"), :text("a")]), edit room)

  whole: List<Value> = [:text("orders"), :list(items), :set([:text("a"), :text("b")])]
  expect key.hash64() == hash64(whole, edit room, seed)
  expect key.hash128() == hash128(whole, edit room, seed)
}

test "in a set, numbers of one value are repeats" {
  ones: List<Value> = [:number(:int(1)), :number(:unsigned(1)), :number(:float(1.0))]
  expect agree([
    [:set(ones + [Value.number(:int(2))])],
    [:set([:number(:float(2.0)), :number(:int(1))])],
  ])
  expect agree([[:set([:number(:int(1)), :float(1.0)])], [:set([:float(1.0)])]])
  expect differ([[:set([:int(1), :unsigned(1), :float(1.0)])], [:set([:number(:int(1))])]])
}

test "a long list of numbers hashes item by item as the whole list of floats does" {
  seed = each(u64(0), 7)
  var key = Hasher(seed), no_room = List<u8>()
  key.add(:text("orders"))
  key.begin_list()
  for i in 0..100_000 { key.add(:number(:int(i))) }
  key.end_list()

  floats = List.filled_by(100_000, i => Value.float(F64(i)))
  whole: List<Value> = [:text("orders"), :list(floats)]
  expect key.hash64() == hash64(whole, edit no_room, seed)
  expect key.hash128() == hash128(whole, edit no_room, seed)
  if seed == 0 { expect key.hash64() == 0x1305_ad5a_0e62_d440 }
}

type Wrapper = list | set | map_name | map_value

// The hashes of a value that's inside `depth` groups, each the only thing in the next.
fn wrapped(value: Value, wrapper: Wrapper, depth: Int) -> List<u64> fails Refusal {
  if depth == 0 { return hashes([value]) }
  items = [value]
  entries = [if wrapper is :map_name { (value, Value.absent) } else { (Value.absent, value) }]
  outer: Value = match wrapper {
    :list => :list(items)
    :set => :set(items)
    :map_name | :map_value => :map(entries)
  }

  wrapped(outer, wrapper, depth - 1)
}

test "every level counts, as deep as the limit" {
  wrapper = each(Wrapper.all)
  depth = each(64, 128)
  found = Set.of(wrapped(:int(1), wrapper, depth))
  expect not found.has_any(Set.of(wrapped(:int(2), wrapper, depth)))
  expect not found.has_any(Set.of(wrapped(:int(1), wrapper, depth - 1)))
}

test "a deeper value is refused" {
  expect wrapped(:int(1), each(Wrapper.all), each(129, 10_000)) fails :too_deep
}

test "an empty group is a level too" {
  empty = each(Value.list([]), Value.set([]), Value.map([]))
  expect wrapped(empty, each(Wrapper.all), 128) fails :too_deep
}

test "too little room is refused before anything is fed" {
  values: List<Value> = [:int(1), :list([:int(2), :set([:text("abc")])])]
  var key = Hasher(), room = [u8(0); 44]
  expect key.add_values(values, edit room[1..]) fails :too_little_room(44)
  expect key.hash128() == fields.hash128([])
  key.add_values(values, edit room)
  expect key.hash64() == hashes(values)[0]
}

test "only sets and maps need room" {
  expect room_for([:text("a"), :list([:list([:int(1)])])]) == 0
}

test "a key's room is that of its largest set or map, with the repeats" {
  var room = [u8(0); 172]
  key: List<Value> = [
    :map([(:set([:text("b"), :text("a"), :text("b")]), :list([:absent, :number(:int(-3))]))]),
    :set([:int(1)]),
  ]

  expect room_for(key) == 172
  expect "{hash128(key, edit room)}" == "0c1c003d01344fc35d604abad004ee6e"
  expect hash128(key, edit room[..171]) fails :too_little_room(172)
  expect "{Refusal.too_little_room(172)}" == "the key's sets and maps need 172 bytes of room"
}

test "a copy of a hasher has its own open lists" {
  var key = Hasher(seed: 7)
  key.add(:text("orders"))
  key.begin_list()
  key.add(:int(1))

  var longer = copy key
  longer.add(:int(2))
  longer.end_list()
  expect longer.hash64() == 0x0fb2_4a15_688b_5aaa

  expect key.hash64() fails :unfinished_list
  expect "{Refusal.unfinished_list}" == "a list was begun and not ended"
  key.end_list()
  expect key.hash64() == 0x674b_d708_df1d_610e
  expect key.end_list() fails :no_list_to_end
  expect "{Refusal.no_list_to_end}" == "a list was ended that wasn't begun"
}
