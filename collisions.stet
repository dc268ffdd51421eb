// The collision check. What a user calls comes first, then its report, and then its helpers.

part of quality

// Counts the pairs of different keys whose hashes agree in their low `bits` bits. A few million
// keys should have none at 64 bits, so to learn more, pass the width of your table's index.
pub fn collisions<K: Key + Copy>(
  keys: [K],
  bits: Width = 64,
  hash: fn(K) -> Hash128,
) -> Collisions {
  claim result.bits == bits and result.distinct_keys == firsts_of(keys).count(flag => flag)
  claim result.repeated_keys == keys.size - result.distinct_keys
  claim if result.example is some((a, b)) { 0 <= a < b < keys.size and keys[a] != keys[b] }
  claim result.is_right(firsts_of(keys), hashes_of(keys, hash))

  collisions_in_groups(keys, bits, group_size: 16_384, hash)
}

// How often some keys collide. Three keys that share a hash make three pairs.
pub data Collisions {
  bits: Width,
  distinct_keys: Int,
  // Keys that equal an earlier one. They are left out of the other figures.
  repeated_keys: Int,
  colliding_pairs: Int,
  // The mean of `colliding_pairs` for a perfect hash.
  expected_pairs: F64,
  // The positions of the first two keys that were found to collide.
  example: (Int, Int)?,
}

Collisions is Shown {
  fn text(self) -> Text {
    pairs = @colliding_pairs.with_noun("colliding pair", "colliding pairs")
    keys = @distinct_keys.with_noun("distinct key", "distinct keys")
    "{pairs} among {keys} at {@bits} bits, where chance gives {@expected_pairs.to_fixed(1)}"
  }
}

// The report is the same for any group size. Tests pass a small one.
fn collisions_in_groups<K: Key + Copy>(
  keys: [K],
  bits: Width,
  group_size: Count,
  hash: fn(K) -> Hash128,
) -> Collisions {
  claim result.bits == bits and result.distinct_keys == firsts_of(keys).count(flag => flag)
  claim result.repeated_keys == keys.size - result.distinct_keys
  claim if result.example is some((a, b)) { 0 <= a < b < keys.size and keys[a] != keys[b] }
  claim result.is_right(firsts_of(keys), hashes_of(keys, hash))

  // Repeats are found by the keys themselves, since the hash that's on trial can't be relied on.
  is_first = repeats.find_firsts(keys, part_count: if keys.size / 4 > group_size { 3 } else { 1 })
  distinct_keys = is_first.count(flag => flag)

  prove is_first == firsts_of(keys)
  hashes = hash_firsts(keys, is_first, distinct_keys, bits, hash)
  found = hashes.pairs(group_size)
  proof hashes.first_pair_is_first(distinct_keys)
  all_pairs = if distinct_keys < 2 {
    0.0
  } else {
    F64(distinct_keys) * F64(distinct_keys - 1) / 2.0
  }

  report = Collisions {
    bits,
    distinct_keys,
    repeated_keys: keys.size - distinct_keys,
    colliding_pairs: Int.of(found.count) else too_many_pairs(),
    expected_pairs: all_pairs / F64(2.0).powi(bits),
    example: found.first.map(((a, b)) => (position_of(is_first, a), position_of(is_first, b))),
  }

  proof if report.example is some((a, b)) and b <= a { ranks_rise(is_first, b, a) }
  proof pairs_are_collisions(report, is_first, hashes_of(keys, hash), hashes)
  report
}

// That takes more than 2^32 distinct keys.
fn too_many_pairs() -> never { panic("the number of colliding pairs doesn't fit in an Int") }

// `hash` may have effects, so it's called once for each distinct key, in order, on this core.
fn hash_firsts<K: Key>(
  keys: [K],
  is_first: [Bool],
  distinct_keys: Size,
  bits: Width,
  hash: fn(K) -> Hash128,
) -> Hashes {
  require is_first.size == keys.size
  claim result.lows.size == rank(is_first, keys.size)
  claim holds_hashes(result.lows, result.highs, is_first, hashes_of(keys, hash), bits, keys.size)

  var lows = List<u64>(), highs = List<u64>()
  lows.reserve_exact(distinct_keys)
  if bits > 64 { highs.reserve_exact(distinct_keys) }
  for position, key in keys {
    invariant lows.size == rank(is_first, position)
    invariant highs.size == if bits > 64 { lows.size } else { 0 }
    invariant holds_hashes(lows, highs, is_first, hashes_of(keys, hash), bits, position)

    if not is_first[position] { continue }
    (high, low) = low_bits(answer(key, hash) else never, bits)
    lows.push(low)
    if bits > 64 { highs.push(high) }
  }

  Hashes { lows, highs }
}

// Where the distinct key with this index is among all the keys.
fn position_of(is_first: [Bool], index: Int) -> Int {
  proved require 0 <= index < rank(is_first, is_first.size)
  claim 0 <= result < is_first.size and is_first[result] and rank(is_first, result) == index

  var passed = 0
  for position, flag in is_first {
    invariant passed == rank(is_first, position) and passed <= index

    passed += Int(flag)
    if passed > index { return position }
  }

  panic("every hash came from a distinct key")
}

// Returns the high and low words, with all but the lowest `bits` bits cleared.
fn low_bits(hash: Hash128, bits: Width) -> (u64, u64) {
  if bits <= 64 { return (0, hash.low & (u64.max_value() >> (64 - bits))) }
  (hash.high & (u64.max_value() >> (128 - bits)), hash.low)
}
