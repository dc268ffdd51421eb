// The terms of the avalanche check's claims, and then the lemmas that prove them.

part of quality

// By how much the trials in which a bit flipped outnumber the others, or the other way around, as a
// share of all the trials.
pub spec fn measured_bias(flips: Size, samples: Count) -> F64 {
  stays = samples - flips
  F64(max(flips, stays) - min(flips, stays)) / F64(samples)
}

pub spec fn with_bit_flipped(key: [u8], bit: Int) -> [u8] {
  if bit < 0 or bit >= key.size * 8 { return key }
  key.with_item_at(bit / 8, key[bit / 8] ^ (u8(1) << (bit % 8)))
}

spec fn generator_after(count: Int, key_size: Count, sample_seed: u64) -> random.Rng {
  if count <= 0 { return random.new(sample_seed) }
  rng = generator_after(count - 1, key_size, sample_seed)
  if draw(rng, key_size) is some((_, next)) { next } else { rng }
}

// The key that the avalanche check draws for a sample.
pub spec fn sample_key(sample: Int, key_size: Count, sample_seed: u64) -> [u8] {
  rng = generator_after(sample, key_size, sample_seed)
  if draw(rng, key_size) is some((key, _)) { key } else { [] }
}

// Whether flipping an input bit of a key flips an output bit of its hash.
pub spec fn does_flip(
  key: [u8],
  input_bit: Int,
  output_bit: Int,
  hash: fn([u8]) -> Hash128,
) -> Bool {
  answer(key, hash) is some(before)
    and answer(with_bit_flipped(key, input_bit), hash) is some(after)
    and is_set(before, output_bit) != is_set(after, output_bit)
}

// In how many of the first samples that happens.
pub spec fn flip_count(
  samples: Int,
  key_size: Count,
  sample_seed: u64,
  input_bit: Int,
  output_bit: Int,
  hash: fn([u8]) -> Hash128,
) -> Int {
  if samples <= 0 { return 0 }
  last = sample_key(samples - 1, key_size, sample_seed)
  flip_count(samples - 1, key_size, sample_seed, input_bit, output_bit, hash)
    + Int(does_flip(last, input_bit, output_bit, hash))
}

// The part of `copies` that holds the key for one bit of each byte. A proof's key may be of any
// size, but `stride` only takes a Size.
spec fn copy_of(copies: [u8], key: [u8], bit: Int) -> [u8] {
  require 0 <= bit < 8, key.size <= Size.largest(), copies.size == 8 * stride(key.size)

  copies[bit * stride(key.size)..bit * stride(key.size) + key.size]
}

// Whether `changes` has the output bits that differ between two hashes, under this input bit.
spec fn holds_change(changes: [u64], input_bit: Int, first: Hash128?, second: Hash128?) -> Bool {
  first is some(before)
    and second is some(after)
    and 0 <= 2 * input_bit
    and 2 * input_bit + 1 < changes.size
    and changes[2 * input_bit] == before.low ^ after.low
    and changes[2 * input_bit + 1] == before.high ^ after.high
}

proof fn change_shows_flips(changes: [u64], input_bit: Int, first: Hash128?, second: Hash128?) {
  claim if holds_change(changes, input_bit, first, second)
      and first is some(before)
      and second is some(after) {
    every output_bit in 0..128 {
      digit(changes, 2 * input_bit + output_bit / 64, output_bit % 64)
        == Int(is_set(before, output_bit) != is_set(after, output_bit))
    }
  }
}

proof fn high_byte_is_flipped(word: u16, bit: Int) {
  require 0 <= bit < 8
  claim (word ^ (u16(0x100) << bit)) % 256 == word % 256 by bits
  claim (word ^ (u16(0x100) << bit)) / 256 == u8(word / 256) ^ (u8(1) << bit) by bits
}
