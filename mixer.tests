fn short_hash(key: [u8], seed: u64 = 0) -> u64 {
  mix_tail(key, u64(key.size), seed).low(u64(key.size))
}

test "every bit of a short key counts, at every size" {
  var seen = Set<u64>()
  for size in 0..=100 {
    var key = List.filled(size, u8(0))
    expect seen.add(short_hash(key))
    for bit in 0..size * 8 {
      key[bit / 8] = u8(1) << (bit % 8)
      expect seen.add(short_hash(key))
      key[bit / 8] = 0
    }
  }
}

test "a factor of zero doesn't erase the other one" (x: u64, y: u64, word: u64) {
  mixer = Mixer { x, y }
  expect mixer.mix(x, word) != mixer.mix(x, word +% 1)
  expect mixer.mix(word, y) != mixer.mix(word +% 1, y)
}

test "a seed that cancels a salt still tells sparse keys apart" {
  seed = each(left_salt.x, right_salt.x)
  var seen = Set<u64>()
  for size in 1..=72 {
    var key = List.filled(size, u8(0))
    for bit in 0..size * 8 {
      key[bit / 8] = u8(1) << (bit % 8)
      expect seen.add(short_hash(key, seed))
      key[bit / 8] = 0
    }
  }
}
