// A fast 64-bit and 128-bit hash for table keys, fingerprints and checksums.
//
//     id = keyhash.hash64("apple")
//     fingerprint = keyhash.hash128(contents, seed: 7)
//
// Careful: it isn't cryptographic. Don't rely on it against anyone who wants to cause a collision.

pub module

must only panic explicitly

import hint
import ./lanes { block_size }
import ./mixer { Mixer }

// `low` is the 64-bit hash of the same bytes and seed.
pub data Hash128 { high: u64, low: u64 }

Hash128 is Ordered

// It prints as 32 hex digits.
Hash128 is Shown {
  fn text(self) -> Text { @high.hex(16) + @low.hex(16) }
}

// Returns the 64-bit hash of some bytes or text. Each seed gives an unrelated hash function.
pub fn hash64(bytes: [u8], seed: u64 = 0) -> u64 {
  claim never allocates

  mix_all(bytes, seed).low(u64(bytes.size))
}

// Returns the 128-bit hash of some bytes or text. It costs one multiplication more than `hash64`.
pub fn hash128(bytes: [u8], seed: u64 = 0) -> Hash128 {
  claim never allocates

  finish128(mix_all(bytes, seed), u64(bytes.size))
}

inline fn finish128(mixed: Mixer, size: u64) -> Hash128 {
  Hash128 { high: mixed.high(size), low: mixed.low(size) }
}

inline fn mix_all(bytes: [u8], seed: u64) -> Mixer {
  if bytes.size > block_size { return mix_long(bytes, seed) }
  mixer.mix_tail(bytes, u64(bytes.size), seed)
}

fn mix_long(bytes: [u8], seed: u64) -> Mixer {
  require bytes.size > block_size

  hint.no_inline()
  tail_start = body_size(bytes.size)
  body = lanes.mix_blocks(bytes[..tail_start], seed)
  mixer.mix_tail(bytes[tail_start..], u64(bytes.size), seed).mix(body.x, body.y)
}

// How many of an input's bytes go through the lanes: every block that has more input after it.
inline fn body_size(size: Int) -> Int {
  require size > 0

  (size - 1) & ~(block_size - 1)
}
