test "repeated keys aren't collisions" {
  words: List<Text> = ["ant", "ant", "bee", "cat", "bee", "newt"]
  report = collisions(words, bits: 4, word => Hash128 { high: 0, low: u64(word.size) })
  expect report == Collisions {
    bits: 4,
    distinct_keys: 4,
    repeated_keys: 2,
    colliding_pairs: 3,
    expected_pairs: 6.0 / 16.0,
    example: (0, 2),
  }

  expect "{report}" == "3 colliding pairs among 4 distinct keys at 4 bits, where chance gives 0.4"
}

test "no keys have no collisions" {
  report = collisions(List<Text>(), key => good(key))
  expect "{report}" == "0 colliding pairs among 0 distinct keys at 64 bits, where chance gives 0.0"
  expect report.example is none
}

test "a report counts one key or one pair in the singular" {
  same: List<Text> = ["a", "a", "a"]
  expect "{collisions(same, bits: 3, key => always_zero(key))}"
    == "0 colliding pairs among 1 distinct key at 3 bits, where chance gives 0.0"

  two: List<Text> = ["a", "a", "b"]
  report = collisions(two, bits: 3, key => always_zero(key))
  expect "{report}" == "1 colliding pair among 2 distinct keys at 3 bits, where chance gives 0.1"
  expect report.example == (0, 2)
}

fn one_bit(key: u8) -> Hash128 { with_bit(Hash128 { high: 0, low: 0 }, key % 128, true) }

test "a width keeps exactly its low bits" {
  bits = each(1..129)
  keys = List.filled_by(128, i => u8(i))
  outside = 128 - bits
  expect collisions(keys, bits, one_bit).colliding_pairs == outside * (outside - 1) / 2
}

test "collisions agree with comparing every pair of keys" (keys: List<u8>, bits: Width) {
  firsts = List.filled_by(keys.size, i => i).filter(i => not keys[..i].has(keys[i]))
  var pairs = List<(Int, Int)>()
  for count, later in firsts {
    for earlier in firsts[..count] {
      a = Int(keys[earlier]) % 128
      b = Int(keys[later]) % 128
      if a == b or (a >= bits and b >= bits) { pairs.push((earlier, later)) }
    }
  }

  report = collisions(keys, bits, one_bit)
  expect report.colliding_pairs == pairs.size and report.example == pairs.first()
  expect report.distinct_keys == firsts.size and report.repeated_keys == keys.size - firsts.size
}

// One pass, with one Set of keys and one Map of hashes.
fn plain_collisions<K: Key + Copy>(keys: [K], bits: Width, hash: fn(K) -> Hash128) -> Collisions {
  var seen = Set<K>(), buckets = Map<List<Bool>, List<Int>>()
  var colliding_pairs = 0, example: (Int, Int)? = none
  for position, key in keys {
    if not seen.add(key) { continue }
    whole = hash(key)
    edit bucket = buckets.get_or_insert(List.filled_by(bits, bit => has_bit(whole, bit)), [])
    if example is none and bucket.first() is some(earlier) { example = (earlier, position) }
    colliding_pairs += bucket.size
    bucket.push(position)
  }

  Collisions {
    bits,
    distinct_keys: seen.size,
    repeated_keys: keys.size - seen.size,
    colliding_pairs,
    expected_pairs: F64(seen.size * (seen.size - 1) / 2) / F64(2.0).powi(bits),
    example,
  }
}

// It keeps a few bits of each word, so that keys collide at any width.
fn poor(key: [u8]) -> Hash128 {
  hash = good(key)
  Hash128 { high: hash.high & 0x8000_0000_0000_0003, low: hash.low & 0x8000_0000_0001_0007 }
}

type GroupSize = Int where 1 <= it <= 20

test "any groups give the plain report" (numbers: List<u8>, bits: Width, group_size: GroupSize) {
  keys = numbers.map(number => "key {number}")
  expect collisions_in_groups(keys, bits, group_size, key => poor(key))
    == plain_collisions(keys, bits, key => poor(key))
}

test "so do thousands of addresses, in more groups than are allowed" {
  var rng = random.new(1)
  keys = List.filled_by(2500, _ => "user-{rng.below(4000)}@example.com")
  bits = each(1, 12, 64, 65, 128)
  expect collisions_in_groups(keys, bits, each(1, 100), key => poor(key))
    == plain_collisions(keys, bits, key => poor(key))
}

test "a hash that keeps state sees each distinct key once, in order" (keys: List<u8>, seed: u64) {
  var hashed = List<u8>(), rng = random.new(seed), plain_rng = random.new(seed)
  report = collisions_in_groups(keys, 4, group_size: 1, key => {
    hashed.push(key)
    Hash128 { high: 0, low: rng.next() }
  })

  expect report == plain_collisions(keys, 4, _ => Hash128 { high: 0, low: plain_rng.next() })
  expect hashed == Set.of(keys).keys()
}
