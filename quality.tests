// What avalanche.tests and collisions.tests share, and the tests that need both checks.

fn good(key: [u8]) -> Hash128 { keyhash.hash128(key) }

fn always_zero(_key: [u8]) -> Hash128 { Hash128 { high: 0, low: 0 } }

fn with_bit(hash: Hash128, bit: Int, is_set: Bool) -> Hash128 {
  var words = [hash.low, hash.high]
  mask = u64(1) << (bit % 64)
  words[bit / 64] = if is_set { words[bit / 64] | mask } else { words[bit / 64] & ~mask }
  Hash128 { high: words[1], low: words[0] }
}

fn has_bit(hash: Hash128, bit: Int) -> Bool {
  ((if bit < 64 { hash.low } else { hash.high }) >> (bit % 64)) % 2 == 1
}

// README.md warns of these two hashes.
fn one_bit_copied(key: [u8]) -> Hash128 {
  word = if has_bit(good(key), 0) { u64.max_value() } else { 0 }
  Hash128 { high: word, low: word }
}

fn low_half_copied(key: [u8]) -> Hash128 { Hash128 { ..good(key), high: good(key).low } }

test "only the collision check catches a hash with two values" {
  names = List.filled_by(1000, i => "user-{i}")
  expect avalanche(16, chance_bias(16, 500), samples: 500, one_bit_copied).flagged == []
  expect collisions(names, bits: 128, name => one_bit_copied(name)).colliding_pairs == 249_824
}

test "neither check catches a hash whose high half copies its low half" {
  names = List.filled_by(1000, i => "user-{i}")
  expect avalanche(16, chance_bias(16, 500), samples: 500, low_half_copied).flagged == []
  expect collisions(names, bits: 128, name => low_half_copied(name)).colliding_pairs == 0
}
