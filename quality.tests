fn good(key: [u8]) -> Hash128 { keyhash.hash128(key) }

fn with_bit(hash: Hash128, bit: Int, is_set: Bool) -> Hash128 {
  var words = [hash.low, hash.high]
  mask = u64(1) << (bit % 64)
  words[bit / 64] = if is_set { words[bit / 64] | mask } else { words[bit / 64] & ~mask }
  Hash128 { high: words[1], low: words[0] }
}

fn has_bit(hash: Hash128, bit: Int) -> Bool {
  ((if bit < 64 { hash.low } else { hash.high }) >> (bit % 64)) % 2 == 1
}

test "a stuck output bit is flagged, and no other" {
  stuck = each(0, 63, 64, 127)
  report = avalanche(3, 0.4, samples: 200, key => with_bit(good(key), stuck, true))
  expect report.flagged == [stuck]
  expect report.output_bits[stuck].bias == 1.0
}

test "a bit that's even on average, but ignores one input bit, is flagged" {
  // Bit 5 never flips with input bit 23, always flips with input bit 22, and is fair otherwise.
  report = avalanche(3, 0.4, samples: 200, key => {
    fair = has_bit(good([key[0], key[1], key[2] & 0x3f]), 5)
    with_bit(good(key), 5, fair != ((key[2] & 0x40) != 0))
  })

  expect report.flagged == [5]
  expect report.flips[22][5] == 200 and report.flips[23][5] == 0
  expect "{report}"
    == "1 of 128 output bits have a bias above 0.4\n  bit 5: 1.0000, for input bit 22"
}

test "a report has a line for each flagged bit" {
  report = avalanche(2, 0.5, samples: 7, bits: 2, key => Hash128 { high: 0, low: key[0] })
  expect "{report}" == """
    2 of 2 output bits have a bias above 0.5
      bit 0: 1.0000, for input bit 0
      bit 1: 1.0000, for input bit 0
    """
}

test "bits beyond the width aren't judged" {
  report = avalanche(3, 0.4, samples: 200, bits: 64, key => Hash128 { ..good(key), high: 0 })
  expect report.output_bits.size == 64 and report.flagged == []
}

test "flips are counted under the right input and output bits" {
  report = avalanche(16, 0.5, samples: 3, key => {
    Hash128 { high: key.load_le64(8), low: key.load_le64(0) }
  })

  expect report.flips.size == 128 and report.flagged.size == 128
  for input_bit, row in report.flips {
    for output_bit, count in row {
      expect count == if input_bit == output_bit { 3 } else { 0 }
    }
  }
}

// Flips one bit at a time, and adds one to each count that it should.
fn plain_flips(
  key_size: Count,
  samples: Count,
  sample_seed: u64,
  hash: fn([u8]) -> Hash128,
) -> List<[Size; 128]> {
  var rng = random.new(sample_seed), flips = List.filled(key_size * 8, [Size(0); 128])
  for _ in 0..samples {
    var key = rng.bytes(key_size)
    before = hash(key)
    for input_bit in 0..key_size * 8 {
      key[input_bit / 8] ^= u8(1) << (input_bit % 8)
      after = hash(key)
      key[input_bit / 8] ^= u8(1) << (input_bit % 8)
      for bit in 0..128 {
        if has_bit(before, bit) != has_bit(after, bit) { flips[input_bit][bit] += 1 }
      }
    }
  }

  flips
}

fn expect_plain_flips(key_size: Count, samples: Count, sample_seed: u64) {
  var hashed = List<List<u8>>(), plainly_hashed = List<List<u8>>()
  report = avalanche(key_size, 0.5, samples, sample_seed: sample_seed, key => {
    hashed.push(key.list())
    good(key)
  })

  expect report.flips == plain_flips(key_size, samples, sample_seed, key => {
    plainly_hashed.push(key.list())
    good(key)
  })

  expect hashed == plainly_hashed
}

test "the flips and the keys that are hashed agree with the plain version" (
  a: u8,
  b: u8,
  seed: u64,
) {
  expect_plain_flips(1 + Int(a) % 9, 1 + Int(b) % 9, seed)
}

test "so do those of keys that end at or beside the edge of a cache line" {
  expect_plain_flips(each(63, 64, 65, 128, 300), 3, 1)
}

test "so do the flips of a hash that keeps state" (seed: u64) {
  var rng = random.new(seed), plain_rng = random.new(seed)
  report = avalanche(2, 0.5, samples: 5, _ => Hash128 { high: rng.next(), low: rng.next() })
  expect report.flips
    == plain_flips(2, 5, 0, _ => { Hash128 { high: plain_rng.next(), low: plain_rng.next() } })
}

test "a bias is how far a bit is from flipping in half of the trials" {
  expect bias(0, 1) == 1.0 and bias(1, 1) == 1.0 and bias(0, 1 << 56) == 1.0
  expect bias(50, 100) == 0.0 and bias(75, 100) == 0.5 and bias(1, 3) == 1.0 / 3.0
}

test "a bias that equals the limit doesn't pass it, on either side of a half" {
  var row = [Size(50); 128]
  (row[0], row[1], row[2], row[3]) = (55, 45, 56, 44)
  expect judge([row], 100, 128, 0.1).flagged == [2, 3]
  expect judge([row], 100, 128, 0.0).flagged == [0, 1, 2, 3]
  expect judge([[0; 128]], 100, 128, 1.0).flagged == []
}

type Percent = Int where 0 <= it <= 100

test "the flagged bits agree with a count in whole numbers" (percent: Percent, seed: u64) {
  limit = F64(percent) / 100.0
  report = avalanche(1, limit, samples: 20, bits: 70, sample_seed: seed, key => good(key))
  var expected = List<Int>()
  for bit in 0..70 {
    if report.flips.any(row => (row[bit] - (20 - row[bit])).abs() * 100 > percent * 20) {
      expected.push(bit)
    }
  }

  expect report.flagged == expected
}

test "a limit has to be a bias" { expect BiasLimit.of(each(0.0 / 0.0, -0.1, 1.1)) is none }

fn always_zero(_key: [u8]) -> Hash128 { Hash128 { high: 0, low: 0 } }

test "with too few samples, the report says that no hash can fail the recommended limit" {
  few = avalanche(16, chance_bias(16, 30), samples: 30, always_zero)
  expect few.flagged == [] and few.output_bits.all(bit => bit.bias == 1.0)
  expect "{few}" == "0 of 128 output bits have a bias above 1, a limit that no hash can fail"

  enough = avalanche(16, chance_bias(16, 37), samples: 37, always_zero)
  expect enough.flagged.size == 128 and not "{enough}".contains("no hash can fail")
}

test "so it does of a limit of 1 that the caller chose, and not of a lower one" {
  expect "{avalanche(8, 1.0, samples: 10_000, bits: 64, good)}"
    == "0 of 64 output bits have a bias above 1, a limit that no hash can fail"
  expect "{avalanche(16, 0.99, samples: 30, good)}" == "0 of 128 output bits have a bias above 0.99"
}

type KeySize = Int where 1 <= it <= 4
type Samples = Int where 1 <= it <= 60

// No hash does worse than one that ignores its key, so a limit can be failed just if that one
// fails.
test "a report says that no hash can fail exactly when the worst one passes" (
  key_size: KeySize,
  samples: Samples,
  bits: Width,
  drawn: BiasLimit,
) {
  just_under_one = F64.from_bits(F64(1.0).bits() - 1)
  for limit in [drawn, chance_bias(key_size, samples), just_under_one, 1.0] {
    worst = avalanche(key_size, limit, samples, bits, always_zero)
    for text in ["{worst}", "{avalanche(key_size, limit, samples, bits, good)}"] {
      expect text.ends_with(", a limit that no hash can fail") == worst.flagged.is_empty()
      expect text.count("no hash") == Int(worst.flagged.is_empty())
    }
  }
}

test "the bias that chance explains" {
  expect chance_bias(16, 10_000).to_fixed(3) == "0.060"
  expect chance_bias(1, 1_000_000).to_fixed(2) == "0.53"
  expect chance_bias(1 << 40, 1) == 1.0
  expect chance_bias(1024, 10_000).to_fixed(3) == "0.066"
  expect chance_bias(1, 100) < 1.0 and chance_bias(1 << 32, 100) < 1.0
}

test "it's a usable limit for any sizes, and more samples never raise it" (
  key_size: Count,
  a: Count,
  b: Count,
) {
  expect 0.0 < chance_bias(key_size, max(a, b)) <= chance_bias(key_size, min(a, b))
}

// The chance that a fair coin shows a bias above the limit, from the binomial distribution.
fn chance_of_passing(limit: F64, tosses: Count) -> F64 {
  var chance = 0.0, log_chance = F64(tosses) * F64(0.5).ln()
  for heads in 0..=tosses {
    if F64((heads - (tosses - heads)).abs()) > limit * F64(tosses) { chance += log_chance.exp() }
    log_chance += (F64(tosses - heads) / F64(heads + 1)).ln()
  }

  chance
}

// How many of a report's counts a perfect hash takes past the limit, on average.
fn false_alarms(limit: F64, key_size: Count, samples: Count) -> F64 {
  F64(key_size) * 8.0 * 128.0 * chance_of_passing(limit, samples)
}

type FewSamples = Int where 1 <= it <= 3000
type Doublings = Int where 0 <= it <= 32

test "it flags a perfect hash in fewer than 1 run in 10,000, however long the keys" (
  doublings: Doublings,
  more: u8,
  samples: FewSamples,
) {
  key_size = Count((1 << doublings) + Int(more))
  expect false_alarms(chance_bias(key_size, samples), key_size, samples) < 0.0001
}

test "and it isn't much higher than that takes" {
  key_size = Count(each(4, 32, 33, 1024, 1 << 20, 1 << 32))
  samples = Count(each(200, 10_000))
  limit = chance_bias(key_size, samples)
  expect false_alarms(limit, key_size, samples) < 0.0001
  expect false_alarms(0.85 * limit, key_size, samples) > 0.0001
}

test "repeated keys aren't collisions" {
  words: List<Text> = ["ant", "ant", "bee", "cat", "bee", "newt"]
  report = collisions(words, bits: 4, word => Hash128 { high: 0, low: u64(word.size) })
  expect report == Collisions {
    bits: 4,
    distinct_keys: 4,
    repeated_keys: 2,
    colliding_pairs: 3,
    expected_pairs: 6.0 / 16.0,
    example: (0, 2),
  }

  expect "{report}" == "3 colliding pairs among 4 distinct keys at 4 bits, where chance gives 0.4"
}

test "no keys have no collisions" {
  report = collisions(List<Text>(), key => good(key))
  expect "{report}" == "0 colliding pairs among 0 distinct keys at 64 bits, where chance gives 0.0"
  expect report.example is none
}

test "a report counts one key or one pair in the singular" {
  same: List<Text> = ["a", "a", "a"]
  expect "{collisions(same, bits: 3, key => always_zero(key))}"
    == "0 colliding pairs among 1 distinct key at 3 bits, where chance gives 0.0"

  two: List<Text> = ["a", "a", "b"]
  report = collisions(two, bits: 3, key => always_zero(key))
  expect "{report}" == "1 colliding pair among 2 distinct keys at 3 bits, where chance gives 0.1"
  expect report.example == (0, 2)
}

fn one_bit(key: u8) -> Hash128 { with_bit(Hash128 { high: 0, low: 0 }, key % 128, true) }

test "a width keeps exactly its low bits" {
  bits = each(1..129)
  keys = List.filled_by(128, i => u8(i))
  outside = 128 - bits
  expect collisions(keys, bits, one_bit).colliding_pairs == outside * (outside - 1) / 2
}

test "collisions agree with comparing every pair of keys" (keys: List<u8>, bits: Width) {
  firsts = List.filled_by(keys.size, i => i).filter(i => not keys[..i].has(keys[i]))
  var pairs = List<(Int, Int)>()
  for count, later in firsts {
    for earlier in firsts[..count] {
      a = Int(keys[earlier]) % 128
      b = Int(keys[later]) % 128
      if a == b or (a >= bits and b >= bits) { pairs.push((earlier, later)) }
    }
  }

  report = collisions(keys, bits, one_bit)
  expect report.colliding_pairs == pairs.size and report.example == pairs.first()
  expect report.distinct_keys == firsts.size and report.repeated_keys == keys.size - firsts.size
}

// One pass, with one Set of keys and one Map of hashes.
fn plain_collisions<K: Key + Copy>(keys: [K], bits: Width, hash: fn(K) -> Hash128) -> Collisions {
  var seen = Set<K>(), buckets = Map<List<Bool>, List<Int>>()
  var colliding_pairs = 0, example: (Int, Int)? = none
  for position, key in keys {
    if not seen.add(key) { continue }
    whole = hash(key)
    edit bucket = buckets.get_or_insert(List.filled_by(bits, bit => has_bit(whole, bit)), [])
    if example is none and bucket.first() is some(earlier) { example = (earlier, position) }
    colliding_pairs += bucket.size
    bucket.push(position)
  }

  Collisions {
    bits,
    distinct_keys: seen.size,
    repeated_keys: keys.size - seen.size,
    colliding_pairs,
    expected_pairs: F64(seen.size * (seen.size - 1) / 2) / F64(2.0).powi(bits),
    example,
  }
}

// It keeps a few bits of each word, so that keys collide at any width.
fn poor(key: [u8]) -> Hash128 {
  hash = good(key)
  Hash128 { high: hash.high & 0x8000_0000_0000_0003, low: hash.low & 0x8000_0000_0001_0007 }
}

type GroupSize = Int where 1 <= it <= 20

test "any groups give the plain report" (numbers: List<u8>, bits: Width, group_size: GroupSize) {
  keys = numbers.map(number => "key {number}")
  expect collisions_in_groups(keys, bits, group_size, key => poor(key))
    == plain_collisions(keys, bits, key => poor(key))
}

test "so do thousands of addresses, in more groups than are allowed" {
  var rng = random.new(1)
  keys = List.filled_by(2500, _ => "user-{rng.below(4000)}@example.com")
  bits = each(1, 12, 64, 65, 128)
  expect collisions_in_groups(keys, bits, each(1, 100), key => poor(key))
    == plain_collisions(keys, bits, key => poor(key))
}

test "a hash that keeps state sees each distinct key once, in order" (keys: List<u8>, seed: u64) {
  var hashed = List<u8>(), rng = random.new(seed), plain_rng = random.new(seed)
  report = collisions_in_groups(keys, 4, group_size: 1, key => {
    hashed.push(key)
    Hash128 { high: 0, low: rng.next() }
  })

  expect report == plain_collisions(keys, 4, _ => Hash128 { high: 0, low: plain_rng.next() })
  expect hashed == Set.of(keys).keys()
}

// README.md warns of these two hashes.
fn one_bit_copied(key: [u8]) -> Hash128 {
  word = if has_bit(good(key), 0) { u64.max_value() } else { 0 }
  Hash128 { high: word, low: word }
}

fn low_half_copied(key: [u8]) -> Hash128 { Hash128 { ..good(key), high: good(key).low } }

test "only the collision check catches a hash with two values" {
  names = List.filled_by(1000, i => "user-{i}")
  expect avalanche(16, chance_bias(16, 500), samples: 500, one_bit_copied).flagged == []
  expect collisions(names, bits: 128, name => one_bit_copied(name)).colliding_pairs == 249_824
}

test "neither check catches a hash whose high half copies its low half" {
  names = List.filled_by(1000, i => "user-{i}")
  expect avalanche(16, chance_bias(16, 500), samples: 500, low_half_copied).flagged == []
  expect collisions(names, bits: 128, name => low_half_copied(name)).colliding_pairs == 0
}
