import random
import sim
import ./documents { Document }
import ./test/helpers { from_hex }
import ./tests/plain

test "each type of field is fed as the documented bytes" {
  key: List<Field> = [
    :absent,
    :bool(true),
    :int(-2),
    :unsigned(0x0102),
    :float(1.0),
    :text("hi"),
    :bytes([0xff]),
  ]

  hex = "00 0000000000000000 01 0100000000000000 02 feffffffffffffff 03 0201000000000000 "
    + "04 000000000000f03f 05 0200000000000000 6869 06 0100000000000000 ff"

  bytes = from_hex(hex)
  expect hash128(key, seed: 9) == keyhash.hash128(bytes, seed: 9)
  expect hash64(key, seed: 9) == keyhash.hash64(bytes, seed: 9)
}

test "no two lists of up to three look-alike fields have the same hash" {
  nine_zeros = [u8(0); 9]
  choices: List<Field> = [
    :absent,
    :bool(false),
    :bool(true),
    :int(0),
    :int(1),
    :int(-1),
    :unsigned(0),
    :unsigned(1),
    :unsigned(u64.max_value()),
    :float(0.0),
    :float(F64.from_bits(1)),
    :text(""),
    :text("a"),
    :text("aa"),
    :bytes([]),
    :bytes("a"),
    :bytes(nine_zeros),
  ]

  var seen = Set.of([hash128([])])
  for first in choices {
    expect seen.add(hash128([first]))
    for second in choices {
      expect seen.add(hash128([first, second]))
      for third in choices { expect seen.add(hash128([first, second, third])) }
    }
  }
}

test "moving the boundary between two fields changes the hash" {
  text = "a".repeat(600)
  var seen = Set<Hash128>()
  for cut in 0..=text.size {
    expect seen.add(hash128([:text(text[..cut]), :text(text[cut..])]))
  }
}

test "floats that are equal, or both NaN, are the same field" {
  expect hash128([:float(-0.0)]) == hash128([:float(0.0)])
  expect hash128([:float(F64.from_bits(0xfff8_0000_0000_0001))]) == hash128([:float(0.0 / 0.0)])
  expect hash128([:float(-1.0)]) != hash128([:float(1.0)])
}

test "so they are anywhere in a key, short or long" {
  padding = "a".repeat(each(0, 300))
  other_nan = F64.from_bits(each(0x7ff0_0000_0000_0001, 0xffff_ffff_ffff_ffff))
  expect hash128([:text(padding), :float(-0.0), :float(other_nan), :int(1)])
    == hash128([:text(padding), :float(0.0), :float(0.0 / 0.0), :int(1)])
}

test "adding fields one at a time gives the list's hash" (rows: List<(Int, Text)>, seed: u64) {
  var hasher = Hasher(seed), all = List<Field>()
  for (number, name) in rows {
    hasher.add(:int(number))
    hasher.add(:text(name))
    all.push(:int(number))
    all.push(:text(name))
  }

  expect hasher.hash128() == hash128(all, seed)
  expect hasher.hash64() == hash64(all, seed)
}

// Draws a field, and writes out the bytes that it should be fed as.
fn any_field(edit rng: random.Rng, edit bytes: List<u8>, text: Str) -> Field {
  number = rng.next()
  size = rng.below(if rng.chance(0.8) { 40 } else { text.size })
  tag = rng.below(7)
  bytes.push(u8(tag))
  bytes.put_le64([0, number % 2, number, number, 0x4004 << 48, u64(size), u64(size)][tag])
  if tag >= 5 { bytes.extend(text.last_bytes(size)) }
  match tag {
    0 => :absent
    1 => :bool(number % 2 == 1)
    2 => :int(Int.wrap(number))
    3 => :unsigned(number)
    4 => :float(2.5)
    5 => :text(text.last_bytes(size))
    else => :bytes(text.last_bytes(size))
  }
}

test "any fields give the plain hash of their bytes" (count: u8, seed: u64) {
  text = List.filled_by(200, i => "{i},").join("")
  var rng = random.new(seed), hasher = Hasher(seed), all = List<Field>(), bytes = List<u8>()
  for _ in 0..count % 64 {
    field = any_field(edit rng, edit bytes, text)
    hasher.add(field)
    all.push(field)
    expect hasher.hash64() == keyhash.hash64(bytes, seed)
  }

  (high, low) = plain.hash(bytes, seed)
  expect hasher.hash128() == Hash128 { high, low } and hash128(all, seed) == Hash128 { high, low }
}

test "a field that ends at or beside the end of the first block" {
  for size in 215..=260 {
    first = List.filled_by(size, i => u8(i % 251))
    for second in ["", "abcde"] {
      bytes = concat([[6], u64(size).le_bytes(), first, [5], u64(second.size).le_bytes(), second])
      expect hash128([:bytes(first), :text(second)]) == keyhash.hash128(bytes)
    }
  }
}

// Compares two keys, and expects the same answer in either order, with no allocation.
fn compare(a: [Field], b: [Field]) -> Bool {
  var answers = (false, false)
  expect sim.bytes_allocated(() => { answers = (is_same_key(a, b), is_same_key(b, a)) }) == 0
  expect answers.0 == answers.1
  answers.0
}

test "a price is the same key, however its number was made" {
  price: List<Field> = [:text("price"), :number(:int(20))]
  expect hash64(price) == 0xd6bb_664f_3fba_a6ab
  expect compare(price, [:text("price"), :number(:float(20.0))])
  expect compare(price, [:text("price"), :number(:unsigned(20))])
  expect compare(price, [:text("price"), :float(20.0)])
  expect not compare(price, [:text("price"), :int(20)])
  expect not compare(price, [:number(:int(20)), :text("price")])
}

test "zeros are the same key, and so are NaNs" {
  nan = F64.from_bits(0x7ff8_0000_0000_0000)
  expect compare([:float(0.0)], [:float(-0.0)])
  expect compare([:float(nan)], [:float(F64.from_bits(0xfff8_0000_0000_0001))])
  expect compare([:float(nan)], [:float(nan)])
}

test "a number that no float holds is compared by its exact value" {
  id = (1 << 53) + 1
  expect compare([:number(:int(id))], [:number(:unsigned(u64(id)))])
  expect not compare([:number(:int(id))], [:number(:float(F64(1 << 53)))])
  expect not compare([:number(:int(id))], [:number(:int(-id))])
}

test "keys differ if their fields' count, boundaries or types do" {
  expect compare([], [])
  expect not compare([], [:absent])
  expect not compare([:text("ab"), :text("c")], [:text("a"), :text("bc")])
  expect not compare([:text("a")], [:bytes([0x61])])
  expect not compare([:int(1), :int(2)], [:int(1), :int(2), :int(3)])
}

test "a long field is compared and hashed to its last byte" {
  contents = List.filled(2000, u8(0x61))
  key: List<Field> = [:bytes(contents), :bool(true)]
  var other = copy contents
  expect compare(key, [:bytes(other), :bool(true)])

  other[1999] = 0x62
  expect not compare(key, [:bytes(other), :bool(true)])
  expect hash64(key, seed: u64.max_value()) == 0x9be7_0946_cbaa_8f6c
  expect hash64([:bytes(other), :bool(true)], seed: u64.max_value()) == 0x104a_1915_d411_1ab2
}

test "two keys with one 128-bit hash aren't the same key" {
  zeros = [u8(0); 23]
  forged = from_hex("010000000000000900000000000000005d71eb501685c8")
  expect "{hash128([:bytes(zeros)])}" == "3ca42b3cce795f6ac52fb7a5d2375111"
  expect "{hash128([:bytes(forged)])}" == "3ca42b3cce795f6ac52fb7a5d2375111"
  expect not compare([:bytes(zeros)], [:bytes(forged)])
  expect Document.of(:bytes(zeros)) != Document.of(:bytes(forged))
}

// Each row has the ways to write one field, and no two rows are the same field.
fn spellings() -> List<List<Field>> {
  id = (1 << 53) + 1
  [
    [:absent],
    [:bool(false)],
    [:bool(true)],
    [:int(0)],
    [:int(-1)],
    [:unsigned(0)],
    [:unsigned(u64.max_value())],
    [:float(0.0), :float(-0.0), :number(:float(-0.0)), :number(:int(0)), :number(:unsigned(0))],
    [:float(-1.0), :number(:float(-1.0)), :number(:int(-1))],
    [:float(F64.nan()), :float(F64.from_bits(u64.max_value())), :number(:float(F64.nan()))],
    [:float(F64(1 << 53)), :number(:int(1 << 53))],
    [:number(:int(id)), :number(:unsigned(u64(id)))],
    [:number(:int(-id))],
    [:text("")],
    [:text("ab")],
    [:text("ac")],
    [:bytes([])],
    [:bytes("ab")],
    [:bytes("ac")],
  ]
}

test "a key is the same just when a field is respelled, wherever that is" (seed: u64) {
  var rng = random.new(seed), a = List<Field>(), b = List<Field>()
  rows = spellings()
  for _ in 0..1 + rng.below(4) {
    row = rows[rng.below(rows.size)]
    a.push(row[rng.below(row.size)])
    b.push(row[rng.below(row.size)])
  }

  at = rng.below(a.size)
  expect compare(a, b) and not compare(a, b[..at])
  for mine, row in rows {
    a[at] = row[rng.below(row.size)]
    for theirs, others in rows {
      b[at] = others[rng.below(others.size)]
      expect compare(a, b) == (mine == theirs)
    }
  }
}
