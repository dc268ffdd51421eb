// Statistical checks of a hash. Each takes the hash as a function, so it can measure this
// package's with any seed, a key of several fields, or another hash for comparison.
//
//     report = quality.avalanche(key_size: 16, bias_limit: 0.06, key => keyhash.hash128(key))
//     if not report.flagged.is_empty() { Console.print("{report}") }
//
//     Console.print("{quality.collisions(names, bits: 16, name => keyhash.hash128(name))}")
//
// The avalanche check judges each output bit alone, so another hash needs both checks. Passing both
// doesn't show that its bits are independent.
//
// Unlike hashing, the checks allocate.

pub module

part proofs/quality

import random
import ./keyhash { Hash128 }
import ./pairs { Hashes }
import ./repeats
import ./tally { Tally, digit }

// How many of a hash's low bits a check looks at. With 64, it measures `hash64`.
pub type Width = Int where 1 <= it <= 128

// A bias runs from 0, for a bit that flips in exactly half of the trials, to 1, for a bit that
// always flips or never does. NaN isn't a limit, since nothing would ever be flagged.
pub type BiasLimit = F64 where 0.0 <= it <= 1.0

pub type Count = Size where it >= 1

// By how much the trials in which a bit flipped outnumber the others, or the other way around, as a
// share of all the trials.
pub spec fn measured_bias(flips: Size, samples: Count) -> F64 {
  stays = samples - flips
  F64(max(flips, stays) - min(flips, stays)) / F64(samples)
}

// An output bit's bias is the worst that it shows for any one input bit.
pub data OutputBit { bias: F64, worst_input_bit: Int }

// How evenly a flipped input bit spreads. Input bit 0 is the lowest bit of a key's first byte.
pub type Avalanche {
  pub readonly samples: Count,
  pub readonly bias_limit: BiasLimit,
  // `flips[i][o]` counts the samples in which flipping input bit i flipped output bit o.
  pub readonly flips: List<[Size; 128]>,
  // One for each output bit that was looked at, lowest first.
  pub readonly output_bits: List<OutputBit>,
  // The output bits whose bias is above the limit, lowest first.
  pub readonly flagged: List<Int>,
}
  claim @output_bits.size <= 128
  // A bit is flagged exactly when the bias that the report gives for it is above the limit.
  claim every number, bit in @output_bits { @flagged.has(number) == (bit.bias > @bias_limit) }
  claim every number in @flagged { 0 <= number < @output_bits.size }
  // The flagged bits are in order, and none is listed twice.
  claim every later in 0..@flagged.size {
    every earlier in 0..later { @flagged[earlier] < @flagged[later] }
  }
  // No count shows a bias above the limit without its output bit being flagged.
  claim every number in 0..@output_bits.size {
    every row in @flips {
      if bias(row[number], @samples) > @bias_limit { @flagged.has(number) }
    }
  }
  // An output bit's bias is the worst over all input bits.
  claim every number, bit in @output_bits {
    every row in @flips { bias(row[number], @samples) <= bit.bias }
  }
  // Every bias in the report was really measured, for the input bit that it names.
  claim every number, bit in @output_bits {
    0 <= bit.worst_input_bit < @flips.size
      and identical(bit.bias, bias(@flips[bit.worst_input_bit][number], @samples))
  }

Avalanche is Shown {
  fn text(self) -> Text {
    claim result.ends_with(", a limit that no hash can fail") == (@bias_limit == 1.0)

    var text = "{@flagged.size} of {@output_bits.size} output bits have a bias above {@bias_limit}"
    for number, bit in @output_bits {
      // So far it ends with a number, and not with those words.
      invariant not text.ends_with("l")

      if not @flagged.has(number) { continue }
      text.add("\n  bit {number}: {bit.bias.to_fixed(4)}, for input bit {bit.worst_input_bit}")
    }

    // No bias is above 1, so without these words the report would pass for a clean one.
    if @bias_limit == 1.0 { text.add(", a limit that no hash can fail") }
    text
  }
}

// Whether a bit of a hash is set. Bit 0 is the lowest of `low`, and bit 64 the lowest of `high`.
pub spec fn is_set(hash: Hash128, bit: Int) -> Bool {
  if bit < 64 { has_bit(hash.low, bit) } else { has_bit(hash.high, bit - 64) }
}

pub spec fn with_bit_flipped(key: [u8], bit: Int) -> [u8] {
  if bit < 0 or bit >= key.size * 8 { return key }
  key.with_item_at(bit / 8, key[bit / 8] ^ (u8(1) << (bit % 8)))
}

// Returns the next key, and the generator that's left. It's optional so that a spec can call it
// without a proof that it returns.
fn draw(rng: random.Rng, key_size: Count) -> (List<u8>, random.Rng)? {
  var next = rng
  key = next.bytes(key_size)
  (key, next)
}

spec fn generator_after(count: Int, key_size: Count, sample_seed: u64) -> random.Rng {
  if count <= 0 { return random.new(sample_seed) }
  rng = generator_after(count - 1, key_size, sample_seed)
  if draw(rng, key_size) is some((_, next)) { next } else { rng }
}

// The key that the avalanche check draws for a sample.
pub spec fn sample_key(sample: Int, key_size: Count, sample_seed: u64) -> [u8] {
  rng = generator_after(sample, key_size, sample_seed)
  if draw(rng, key_size) is some((key, _)) { key } else { [] }
}

// Calls a hash. In code this is never none, but to a proof it is if the hash panics on that key, so
// the claims hold even for a hash that might.
inline fn answer(key: [u8], hash: fn([u8]) -> Hash128) -> Hash128? { hash(key) }

// Whether flipping an input bit of a key flips an output bit of its hash.
pub spec fn does_flip(
  key: [u8],
  input_bit: Int,
  output_bit: Int,
  hash: fn([u8]) -> Hash128,
) -> Bool {
  answer(key, hash) is some(before)
    and answer(with_bit_flipped(key, input_bit), hash) is some(after)
    and is_set(before, output_bit) != is_set(after, output_bit)
}

// In how many of the first samples that happens.
pub spec fn flip_count(
  samples: Int,
  key_size: Count,
  sample_seed: u64,
  input_bit: Int,
  output_bit: Int,
  hash: fn([u8]) -> Hash128,
) -> Int {
  if samples <= 0 { return 0 }
  last = sample_key(samples - 1, key_size, sample_seed)
  flip_count(samples - 1, key_size, sample_seed, input_bit, output_bit, hash)
    + Int(does_flip(last, input_bit, output_bit, hash))
}

// Flips each bit of `samples` random keys in turn, and counts the output bits that flip with it.
// The same `sample_seed` draws the same keys. It calls `hash` about 8 * key_size * samples times,
// and its report takes 8 KB for each byte of a key.
pub fn avalanche(
  key_size: Count,
  bias_limit: BiasLimit,
  samples: Count = 10_000,
  bits: Width = 128,
  sample_seed: u64 = 0,
  hash: fn([u8]) -> Hash128,
) -> Avalanche {
  claim result.bias_limit == bias_limit and result.samples == samples
  claim result.output_bits.size == bits and result.flips.size == key_size * 8

  // No hash can fail a limit of 1.
  claim if bias_limit == 1.0 { result.flagged.is_empty() }

  // Each count is the number of samples in which that flip happened.
  claim every input_bit, row in result.flips {
    every output_bit in 0..128 {
      row[output_bit] == flip_count(samples, key_size, sample_seed, input_bit, output_bit, hash)
    }
  }

  var rng = random.new(sample_seed), tally = Tally(key_size * 16)
  var changes = List.filled(key_size * 16, u64(0))
  var copies = List.filled(8 * stride(key_size), u8(0))
  for done in 0..samples {
    invariant rng == generator_after(done, key_size, sample_seed)
    invariant every input_bit in 0..key_size * 8 {
      every output_bit in 0..128 {
        tally.count(2 * input_bit + output_bit / 64, output_bit % 64)
          == flip_count(done, key_size, sample_seed, input_bit, output_bit, hash)
      }
    }

    (key, next) = draw(rng, key_size) else never
    rng = next
    find_changes(key, edit copies, edit changes, hash)
    prove every input_bit in 0..key_size * 8 {
      every output_bit in 0..128 {
        digit(changes, 2 * input_bit + output_bit / 64, output_bit % 64)
          == Int(does_flip(key, input_bit, output_bit, hash))
      }
    } by {
      change_shows_flips(
        changes,
        input_bit,
        answer(key, hash),
        answer(with_bit_flipped(key, input_bit), hash),
      )
    }

    prove every input_bit in 0..key_size * 8 {
      every output_bit in 0..128 {
        tally.count(2 * input_bit + output_bit / 64, output_bit % 64)
            + digit(changes, 2 * input_bit + output_bit / 64, output_bit % 64)
          == flip_count(done + 1, key_size, sample_seed, input_bit, output_bit, hash)
      }
    }

    tally.add(edit changes)
  }

  judge(tally.counts(), samples, bits, bias_limit)
}

// A copy of a key has at least one spare byte after it, and starts a new cache line.
inline fn stride(key_size: Size) -> Int { (key_size | 63) + 1 }

// For each bit of a key, finds the output bits that flip with it, as a low word and a high word.
//
// A processor stalls if it loads a word just after one of its bytes was stored. So each bit of a
// byte has its own copy of the key, which is edited seven hashes before it's needed.
fn find_changes(key: [u8], edit copies: [u8], edit changes: [u64], hash: fn([u8]) -> Hash128) {
  require key.size > 0, copies.size == 8 * stride(key.size), changes.size == key.size * 16
  claim every input_bit in 0..key.size * 8 {
    holds_change(
      changes,
      input_bit,
      answer(key, hash),
      answer(with_bit_flipped(key, input_bit), hash),
    )
  }

  for bit in 0..8 {
    edit flipped = copies.chunk(bit, stride(key.size))
    flipped[..key.size].copy_from(key)
    flipped[0] ^= u8(1) << bit
  }

  before = answer(key, hash) else never
  for at, byte in key {
    // Each copy is the key with just its own bit of this byte flipped.
    invariant every bit in 0..8 {
      copy_of(copies, key, bit) == with_bit_flipped(key, 8 * at + bit)
    }

    edit found = changes.chunk(at, 16)
    two_bytes = key.le16(at) else u16(byte)
    for bit in 0..8 {
      invariant every input_bit in 0..8 * at + bit {
        holds_change(
          changes,
          input_bit,
          answer(key, hash),
          answer(with_bit_flipped(key, input_bit), hash),
        )
      }

      invariant every other in 0..8 {
        copy_of(copies, key, other) == with_bit_flipped(key, 8 * (at + Int(other < bit)) + other)
      }

      edit flipped = copies.chunk(bit, stride(key.size))
      after = answer(flipped[..key.size], hash) else never
      found[2 * bit] = before.low ^ after.low
      found[2 * bit + 1] = before.high ^ after.high
      move_flip(edit flipped, key, at, bit, two_bytes)
    }
  }
}

// One store puts this byte back, and flips the next one.
inline fn move_flip(edit flipped: [u8], key: [u8], at: Int, bit: Int, two_bytes: u16) {
  require 0 <= at < key.size < flipped.size, 0 <= bit < 8
  proved require two_bytes == (key.le16(at) else u16(key[at]))
  proved require flipped[..key.size] == with_bit_flipped(key, 8 * at + bit)
  claim flipped[..key.size] == with_bit_flipped(key, 8 * (at + 1) + bit)

  flipped.store_le16(at, two_bytes ^ (u16(0x100) << bit))
  proof high_byte_is_flipped(two_bytes, bit)
}

// Returns a bias that a perfect hash goes above in fewer than 1 run in 10,000, which makes it a
// sensible limit. More samples lower it, but one or two bytes have so few values that even a
// perfect hash is uneven over all of them.
//
// Careful: with fewer than 100 samples it may be 1, and that limit flags nothing. The report's text
// then says so.
pub fn chance_bias(key_size: Count, samples: Count = 10_000) -> BiasLimit {
  pairs_of_keys = F64(2.0).pow(8.0 * F64(key_size) - 1.0)
  deviation = (1.0 / F64(samples) + 1.0 / pairs_of_keys).sqrt()

  // Six deviations are enough for 32 bytes. A longer key has more counts that could be unlucky, so
  // each has to be that much less likely to, and the odds of z deviations fall as e^(-z^2 / 2).
  deviations = (36.0 + 2.0 * max(F64(key_size) / 32.0, 1.0).ln()).sqrt()
  BiasLimit.of(min(deviations * deviation, 1.0)) else panic("a square root isn't negative")
}

fn judge(
  take flips: List<[Size; 128]>,
  samples: Count,
  bits: Width,
  limit: BiasLimit,
) -> Avalanche {
  require flips.size > 0
  claim result.bias_limit == limit and result.samples == samples
  claim result.output_bits.size == bits and result.flips == old flips

  var output_bits = List<OutputBit>(), flagged = List<Int>()
  for number in 0..bits {
    invariant output_bits.size == number
    invariant every done in flagged { 0 <= done < number }

    bit = worst_case(flips, number, samples)
    if bit.bias > limit { flagged.push(number) }
    output_bits.push(bit)
  }

  Avalanche { samples, bias_limit: limit, flips, output_bits, flagged }
}

fn worst_case(flips: [[Size; 128]], output_bit: Int, samples: Count) -> OutputBit {
  require flips.size > 0, 0 <= output_bit < 128
  claim every row in flips { bias(row[output_bit], samples) <= result.bias }
  claim 0 <= result.worst_input_bit < flips.size
  claim identical(result.bias, bias(flips[result.worst_input_bit][output_bit], samples))

  var worst = OutputBit { bias: bias(flips[0][output_bit], samples), worst_input_bit: 0 }
  for input_bit in 1..flips.size {
    found = bias(flips[input_bit][output_bit], samples)
    if found > worst.bias {
      worst = OutputBit { bias: found, worst_input_bit: input_bit }
    }
  }

  worst
}

// Only the division rounds, so 55 flips in 100 give the very same float as a limit written 0.1.
fn bias(flips: Size, samples: Count) -> F64 {
  claim identical(result, measured_bias(flips, samples))
  claim result >= 0.0
  claim if flips <= samples { result <= 1.0 }
  claim (result == 0.0) == (2 * flips == samples)
  claim if flips == 0 or flips == samples { result == 1.0 }

  F64((2 * flips - samples).abs()) / F64(samples)
}

// How often some keys collide. Three keys that share a hash make three pairs.
pub data Collisions {
  bits: Width,
  distinct_keys: Int,
  // Keys that equal an earlier one. They are left out of the other figures.
  repeated_keys: Int,
  colliding_pairs: Int,
  // The mean of `colliding_pairs` for a perfect hash.
  expected_pairs: F64,
  // The positions of the first two keys that were found to collide.
  example: (Int, Int)?,
}

Collisions is Shown {
  fn text(self) -> Text {
    pairs = @colliding_pairs.with_noun("colliding pair", "colliding pairs")
    keys = @distinct_keys.with_noun("distinct key", "distinct keys")
    "{pairs} among {keys} at {@bits} bits, where chance gives {@expected_pairs.to_fixed(1)}"
  }
}

// Like `answer`, for a key of any type.
inline fn answer_for<K: Key>(key: K, hash: fn(K) -> Hash128) -> Hash128? { hash(key) }

// Each key's hash. Only the distinct keys are really hashed.
pub spec fn hashes_of<K: Key>(keys: [K], hash: fn(K) -> Hash128) -> [Hash128?] {
  keys.map(key => answer_for(key, hash))
}

// Whether each key differs from all those before it.
pub spec fn firsts_of<K: Key>(keys: [K]) -> [Bool] {
  claim result.size == keys.size
  claim every at in 0..keys.size { result[at] == repeats.is_first_at(keys, at) }

  range_list(0, keys.size).map(at => repeats.is_first_at(keys, at))
}

// Whether two hashes have the same low `bits` bits.
pub spec fn agree(a: Hash128, b: Hash128, bits: Width) -> Bool {
  every bit in 0..128 { bit >= bits or is_set(a, bit) == is_set(b, bit) }
}

// Whether neither of the keys at two positions is a repeat, and their hashes agree.
pub spec fn collide(is_first: [Bool], hashes: [Hash128?], bits: Width, a: Int, b: Int) -> Bool {
  0 <= a < b < min(is_first.size, hashes.size)
    and is_first[a]
    and is_first[b]
    and hashes[a] is some(first)
    and hashes[b] is some(second)
    and agree(first, second, bits)
}

// How many pairs collide among the first `size` keys.
pub spec fn collision_count(is_first: [Bool], hashes: [Hash128?], bits: Width, size: Int) -> Int {
  range_list(0, size).sum(b => range_list(0, b).count(a => collide(is_first, hashes, bits, a, b)))
}

// Whether a report counts every collision and nothing else, and its example is the first of them.
pub spec fn Collisions.is_right(self, is_first: [Bool], hashes: [Hash128?]) -> Bool {
  @colliding_pairs == collision_count(is_first, hashes, @bits, is_first.size)
    and if @example is some((a, b)) {
      collide(is_first, hashes, @bits, a, b) and collision_count(is_first, hashes, @bits, b) == 0
    } else {
      @colliding_pairs == 0
    }
}

// Counts the pairs of different keys whose hashes agree in their low `bits` bits. A few million
// keys should have none at 64 bits, so to learn more, pass the width of your table's index.
pub fn collisions<K: Key + Copy>(
  keys: [K],
  bits: Width = 64,
  hash: fn(K) -> Hash128,
) -> Collisions {
  claim result.bits == bits and result.distinct_keys == firsts_of(keys).count(flag => flag)
  claim result.repeated_keys == keys.size - result.distinct_keys
  claim if result.example is some((a, b)) { 0 <= a < b < keys.size and keys[a] != keys[b] }
  claim result.is_right(firsts_of(keys), hashes_of(keys, hash))

  collisions_in_groups(keys, bits, group_size: 16_384, hash)
}

// The report is the same for any group size. Tests pass a small one.
fn collisions_in_groups<K: Key + Copy>(
  keys: [K],
  bits: Width,
  group_size: Count,
  hash: fn(K) -> Hash128,
) -> Collisions {
  claim result.bits == bits and result.distinct_keys == firsts_of(keys).count(flag => flag)
  claim result.repeated_keys == keys.size - result.distinct_keys
  claim if result.example is some((a, b)) { 0 <= a < b < keys.size and keys[a] != keys[b] }
  claim result.is_right(firsts_of(keys), hashes_of(keys, hash))

  // Repeats are found by the keys themselves, since the hash that's on trial can't be relied on.
  is_first = repeats.find_firsts(keys, part_count: if keys.size / 4 > group_size { 3 } else { 1 })
  distinct_keys = is_first.count(flag => flag)

  prove is_first == firsts_of(keys)
  hashes = hash_firsts(keys, is_first, distinct_keys, bits, hash)
  found = hashes.pairs(group_size)
  proof hashes.first_pair_is_first(distinct_keys)
  all_pairs = if distinct_keys < 2 {
    0.0
  } else {
    F64(distinct_keys) * F64(distinct_keys - 1) / 2.0
  }

  report = Collisions {
    bits,
    distinct_keys,
    repeated_keys: keys.size - distinct_keys,
    colliding_pairs: Int.of(found.count) else too_many_pairs(),
    expected_pairs: all_pairs / F64(2.0).powi(bits),
    example: found.first.map(((a, b)) => (position_of(is_first, a), position_of(is_first, b))),
  }

  proof if report.example is some((a, b)) and b <= a { ranks_rise(is_first, b, a) }
  proof pairs_are_collisions(report, is_first, hashes_of(keys, hash), hashes)
  report
}

// That takes more than 2^32 distinct keys.
fn too_many_pairs() -> never { panic("the number of colliding pairs doesn't fit in an Int") }

// `hash` may have effects, so it's called once for each distinct key, in order, on this core.
fn hash_firsts<K: Key>(
  keys: [K],
  is_first: [Bool],
  distinct_keys: Size,
  bits: Width,
  hash: fn(K) -> Hash128,
) -> Hashes {
  require is_first.size == keys.size
  claim result.lows.size == rank(is_first, keys.size)
  claim holds_hashes(result.lows, result.highs, is_first, hashes_of(keys, hash), bits, keys.size)

  var lows = List<u64>(), highs = List<u64>()
  lows.reserve_exact(distinct_keys)
  if bits > 64 { highs.reserve_exact(distinct_keys) }
  for position, key in keys {
    invariant lows.size == rank(is_first, position)
    invariant highs.size == if bits > 64 { lows.size } else { 0 }
    invariant holds_hashes(lows, highs, is_first, hashes_of(keys, hash), bits, position)

    if not is_first[position] { continue }
    (high, low) = low_bits(answer_for(key, hash) else never, bits)
    lows.push(low)
    if bits > 64 { highs.push(high) }
  }

  Hashes { lows, highs }
}

// Where the distinct key with this index is among all the keys.
fn position_of(is_first: [Bool], index: Int) -> Int {
  proved require 0 <= index < rank(is_first, is_first.size)
  claim 0 <= result < is_first.size and is_first[result] and rank(is_first, result) == index

  var passed = 0
  for position, flag in is_first {
    invariant passed == rank(is_first, position) and passed <= index

    passed += Int(flag)
    if passed > index { return position }
  }

  panic("every hash came from a distinct key")
}

// Returns the high and low words, with all but the lowest `bits` bits cleared.
fn low_bits(hash: Hash128, bits: Width) -> (u64, u64) {
  if bits <= 64 { return (0, hash.low & (u64.max_value() >> (64 - bits))) }
  (hash.high & (u64.max_value() >> (128 - bits)), hash.low)
}
