// Lemmas for the quality checks.

part of quality

// The part of `copies` that holds the key for one bit of each byte.
spec fn copy_of(copies: [u8], key: [u8], bit: Int) -> [u8] {
  require 0 <= bit < 8, key.size <= 1 << 56, copies.size == 8 * stride(key.size)

  copies[bit * stride(key.size)..bit * stride(key.size) + key.size]
}

// Whether `changes` has the output bits that differ between two hashes, under this input bit.
spec fn holds_change(changes: [u64], input_bit: Int, first: Hash128?, second: Hash128?) -> Bool {
  first is some(before)
    and second is some(after)
    and 0 <= 2 * input_bit
    and 2 * input_bit + 1 < changes.size
    and changes[2 * input_bit] == before.low ^ after.low
    and changes[2 * input_bit + 1] == before.high ^ after.high
}

proof fn high_byte_is_flipped(word: u16, bit: Int) {
  require 0 <= bit < 8
  claim (word ^ (u16(0x100) << bit)) % 256 == word % 256 by bits
  claim (word ^ (u16(0x100) << bit)) / 256 == u8(word / 256) ^ (u8(1) << bit) by bits
}

proof fn other_copies_stay(before: [u8], after: [u8], key: [u8], bit: Int) {
  require 0 <= bit < 8, key.size <= 1 << 56
  require before.size == 8 * stride(key.size), after.size == before.size
  require before[..bit * stride(key.size)] == after[..bit * stride(key.size)]
  require before[(bit + 1) * stride(key.size)..] == after[(bit + 1) * stride(key.size)..]
  claim every other in 0..8 {
    other == bit or copy_of(after, key, other) == copy_of(before, key, other)
  }
}
