test "a stuck output bit is flagged, and no other" {
  stuck = each(0, 63, 64, 127)
  report = avalanche(3, 0.4, samples: 200, key => with_bit(good(key), stuck, true))
  expect report.flagged == [stuck]
  expect report.output_bits[stuck].bias == 1.0
}

test "a bit that's even on average, but ignores one input bit, is flagged" {
  // Bit 5 never flips with input bit 23, always flips with input bit 22, and is fair otherwise.
  report = avalanche(3, 0.4, samples: 200, key => {
    fair = has_bit(good([key[0], key[1], key[2] & 0x3f]), 5)
    with_bit(good(key), 5, fair != ((key[2] & 0x40) != 0))
  })

  expect report.flagged == [5]
  expect report.flips[22][5] == 200 and report.flips[23][5] == 0
  expect "{report}"
    == "1 of 128 output bits have a bias above 0.4\n  bit 5: 1.0000, for input bit 22"
}

test "a report has a line for each flagged bit" {
  report = avalanche(2, 0.5, samples: 7, bits: 2, key => Hash128 { high: 0, low: key[0] })
  expect "{report}" == """
    2 of 2 output bits have a bias above 0.5
      bit 0: 1.0000, for input bit 0
      bit 1: 1.0000, for input bit 0
    """
}

test "bits beyond the width aren't judged" {
  report = avalanche(3, 0.4, samples: 200, bits: 64, key => Hash128 { ..good(key), high: 0 })
  expect report.output_bits.size == 64 and report.flagged == []
}

test "flips are counted under the right input and output bits" {
  report = avalanche(16, 0.5, samples: 3, key => {
    Hash128 { high: key.load_le64(8), low: key.load_le64(0) }
  })

  expect report.flips.size == 128 and report.flagged.size == 128
  for input_bit, row in report.flips {
    for output_bit, count in row {
      expect count == if input_bit == output_bit { 3 } else { 0 }
    }
  }
}

// Flips one bit at a time, and adds one to each count that it should.
fn plain_flips(
  key_size: Count,
  samples: Count,
  sample_seed: u64,
  hash: fn([u8]) -> Hash128,
) -> List<[Size; 128]> {
  var rng = random.new(sample_seed), flips = List.filled(key_size * 8, [Size(0); 128])
  for _ in 0..samples {
    var key = rng.bytes(key_size)
    before = hash(key)
    for input_bit in 0..key_size * 8 {
      key[input_bit / 8] ^= u8(1) << (input_bit % 8)
      after = hash(key)
      key[input_bit / 8] ^= u8(1) << (input_bit % 8)
      for bit in 0..128 {
        if has_bit(before, bit) != has_bit(after, bit) { flips[input_bit][bit] += 1 }
      }
    }
  }

  flips
}

fn expect_plain_flips(key_size: Count, samples: Count, sample_seed: u64) {
  var hashed = List<List<u8>>(), plainly_hashed = List<List<u8>>()
  report = avalanche(key_size, 0.5, samples, sample_seed: sample_seed, key => {
    hashed.push(key.list())
    good(key)
  })

  expect report.flips == plain_flips(key_size, samples, sample_seed, key => {
    plainly_hashed.push(key.list())
    good(key)
  })

  expect hashed == plainly_hashed
}

test "the flips and the keys that are hashed agree with the plain version" (
  a: u8,
  b: u8,
  seed: u64,
) {
  expect_plain_flips(1 + Int(a) % 9, 1 + Int(b) % 9, seed)
}

test "so do those of keys that end at or beside the edge of a cache line" {
  expect_plain_flips(each(63, 64, 65, 128, 300), 3, 1)
}

test "so do the flips of a hash that keeps state" (seed: u64) {
  var rng = random.new(seed), plain_rng = random.new(seed)
  report = avalanche(2, 0.5, samples: 5, _ => Hash128 { high: rng.next(), low: rng.next() })
  expect report.flips
    == plain_flips(2, 5, 0, _ => { Hash128 { high: plain_rng.next(), low: plain_rng.next() } })
}

test "a bias is how far a bit is from flipping in half of the trials" {
  expect bias(0, 1) == 1.0 and bias(1, 1) == 1.0 and bias(0, Size.largest()) == 1.0
  expect bias(50, 100) == 0.0 and bias(75, 100) == 0.5 and bias(1, 3) == 1.0 / 3.0
}

test "a bias that equals the limit doesn't pass it, on either side of a half" {
  var row = [Size(50); 128]
  (row[0], row[1], row[2], row[3]) = (55, 45, 56, 44)
  expect judge([row], 100, 128, 0.1).flagged == [2, 3]
  expect judge([row], 100, 128, 0.0).flagged == [0, 1, 2, 3]
  expect judge([[0; 128]], 100, 128, 1.0).flagged == []
}

type Percent = Int where 0 <= it <= 100

test "the flagged bits agree with a count in whole numbers" (percent: Percent, seed: u64) {
  limit = F64(percent) / 100.0
  report = avalanche(1, limit, samples: 20, bits: 70, sample_seed: seed, key => good(key))
  var expected = List<Int>()
  for bit in 0..70 {
    if report.flips.any(row => (row[bit] - (20 - row[bit])).abs() * 100 > percent * 20) {
      expected.push(bit)
    }
  }

  expect report.flagged == expected
}

test "a limit has to be a bias" { expect BiasLimit.of(each(0.0 / 0.0, -0.1, 1.1)) is none }

test "with too few samples, the report says that no hash can fail the recommended limit" {
  few = avalanche(16, chance_bias(16, 30), samples: 30, always_zero)
  expect few.flagged == [] and few.output_bits.all(bit => bit.bias == 1.0)
  expect "{few}" == "0 of 128 output bits have a bias above 1, a limit that no hash can fail"

  enough = avalanche(16, chance_bias(16, 37), samples: 37, always_zero)
  expect enough.flagged.size == 128 and not "{enough}".contains("no hash can fail")
}

test "so it does of a limit of 1 that the caller chose, and not of a lower one" {
  expect "{avalanche(8, 1.0, samples: 10_000, bits: 64, good)}"
    == "0 of 64 output bits have a bias above 1, a limit that no hash can fail"
  expect "{avalanche(16, 0.99, samples: 30, good)}" == "0 of 128 output bits have a bias above 0.99"
}

type KeySize = Int where 1 <= it <= 4
type Samples = Int where 1 <= it <= 60

// No hash does worse than one that ignores its key, so a limit can be failed just if that one
// fails.
test "a report says that no hash can fail exactly when the worst one passes" (
  key_size: KeySize,
  samples: Samples,
  bits: Width,
  drawn: BiasLimit,
) {
  just_under_one = F64.from_bits(F64(1.0).bits() - 1)
  for limit in [drawn, chance_bias(key_size, samples), just_under_one, 1.0] {
    worst = avalanche(key_size, limit, samples, bits, always_zero)
    for text in ["{worst}", "{avalanche(key_size, limit, samples, bits, good)}"] {
      expect text.ends_with(", a limit that no hash can fail") == worst.flagged.is_empty()
      expect text.count("no hash") == Int(worst.flagged.is_empty())
    }
  }
}

test "the bias that chance explains" {
  expect chance_bias(16, 10_000).to_fixed(3) == "0.060"
  expect chance_bias(1, 1_000_000).to_fixed(2) == "0.53"
  expect chance_bias(1 << 40, 1) == 1.0
  expect chance_bias(1024, 10_000).to_fixed(3) == "0.066"
  expect chance_bias(1, 100) < 1.0 and chance_bias(1 << 32, 100) < 1.0
}

test "it's a usable limit for any sizes, and more samples never raise it" (
  key_size: Count,
  a: Count,
  b: Count,
) {
  expect 0.0 < chance_bias(key_size, max(a, b)) <= chance_bias(key_size, min(a, b))
}

// The chance that a fair coin shows a bias above the limit, from the binomial distribution.
fn chance_of_passing(limit: F64, tosses: Count) -> F64 {
  var chance = 0.0, log_chance = F64(tosses) * F64(0.5).ln()
  for heads in 0..=tosses {
    if F64((heads - (tosses - heads)).abs()) > limit * F64(tosses) { chance += log_chance.exp() }
    log_chance += (F64(tosses - heads) / F64(heads + 1)).ln()
  }

  chance
}

// How many of a report's counts a perfect hash takes past the limit, on average.
fn false_alarms(limit: F64, key_size: Count, samples: Count) -> F64 {
  F64(key_size) * 8.0 * 128.0 * chance_of_passing(limit, samples)
}

type FewSamples = Int where 1 <= it <= 3000
type Doublings = Int where 0 <= it <= 32

test "it flags a perfect hash in fewer than 1 run in 10,000, however long the keys" (
  doublings: Doublings,
  more: u8,
  samples: FewSamples,
) {
  key_size = Count((1 << doublings) + Int(more))
  expect false_alarms(chance_bias(key_size, samples), key_size, samples) < 0.0001
}

test "and it isn't much higher than that takes" {
  key_size = Count(each(4, 32, 33, 1024, 1 << 20, 1 << 32))
  samples = Count(each(200, 10_000))
  limit = chance_bias(key_size, samples)
  expect false_alarms(limit, key_size, samples) < 0.0001
  expect false_alarms(0.85 * limit, key_size, samples) > 0.0001
}
