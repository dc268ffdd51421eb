// The scalar mixer, which hashes short keys, and the last bytes of long input.
//
// Every constant and every step here is part of the hash's definition. Changing one changes the
// hashes that callers have stored.

// 128 bits of state, so that a 128-bit hash is no narrower inside than it looks.
pub data Mixer { x: u64, y: u64 }

// These are the first 64 fractional bits of the square roots of the primes from 2 to 23.
const left_salt = Mixer { x: 0x6a09_e667_f3bc_c908, y: 0xbb67_ae85_84ca_a73b }
const right_salt = Mixer { x: 0x3c6e_f372_fe94_f82b, y: 0xa54f_f53a_5f1d_36f1 }
const low_salt = Mixer { x: 0x510e_527f_ade6_82d1, y: 0x9b05_688c_2b3e_6c1f }
const high_salt = Mixer { x: 0x1f83_d9ab_fb41_bd6b, y: 0x5be0_cd19_137e_2179 }
const offset: u64 = 0xcbbb_9d5d_c105_9ed8

// Mixes in two words with one multiplication.
//
// Both factors are carried into the new state, so a factor of zero can't erase the other one. They
// change sides because the low half of a product only ever gains trailing zeros. The offset keeps
// the state from staying at zero through a run of zero bytes.
pub inline fn Mixer.mix(self, first: u64, second: u64) -> Mixer {
  p = @x ^ first
  q = @y ^ second
  Mixer { x: q ^ p.mul_high(q), y: (p +% offset) +% (p *% q) }
}

inline fn Mixer.mix_16_bytes(self, bytes: [u8], at: Int) -> Mixer {
  require 0 <= at, at + 16 <= bytes.size

  @mix(bytes.load_le64(at), bytes.load_le64(at + 8))
}

// Most callers leave the seed at 0, so the first mix of their short keys is done at build time.
const table_size = 257
const left_starts = unseeded_starts(left_salt)
const right_starts = unseeded_starts(right_salt)

fn unseeded_starts(salt: Mixer) -> [Mixer; table_size] {
  var starts = [salt; table_size]
  for size in 0..table_size { starts[size] = salt.mix(0, u64(size)) }
  starts
}

inline fn Mixer.start(self, unseeded: [Mixer; table_size], seed: u64, total_size: u64) -> Mixer {
  if seed == 0 and total_size < table_size { return unseeded[Int(total_size)] }
  @mix(seed, total_size)
}

// Mixes the end of an input that has `total_size` bytes in all. A short key is all tail.
//
// Loads overlap instead of padding the input. That's safe because the size is mixed in first.
pub inline fn mix_tail(tail: [u8], total_size: u64, seed: u64) -> Mixer {
  start = left_salt.start(left_starts, seed, total_size)
  size = tail.size
  if size > 32 {
    return mix_in_two_chains(tail, start, right_salt.start(right_starts, seed, total_size))
  }

  if size >= 8 { return mix_in_one_chain(tail, start) }

  if size >= 4 {
    return start.mix(tail.load_le32(0), tail.load_le32(size - 4))
  }

  if size == 0 { return start.mix(0, 0) }
  start.mix(u64(tail[0]) | (u64(tail[size / 2]) << 8), tail[size - 1])
}

// Up to 16 bytes take one mix, and more take two. Keys often fall on either side in no set order,
// and a branch that's guessed wrong costs far more than a mix that's thrown away. So every `if`
// here only chooses between numbers.
inline fn mix_in_one_chain(bytes: [u8], start: Mixer) -> Mixer {
  require 8 <= bytes.size <= 32
  claim result
    == if bytes.size <= 16 {
      start.mix(bytes.load_le64(0), bytes.load_le64(bytes.size - 8))
    } else {
      start.mix_16_bytes(bytes, 0).mix_16_bytes(bytes, bytes.size - 16)
    }

  needs_two = bytes.size > 16
  first = start.mix(bytes.load_le64(0), bytes.load_le64(if needs_two { 8 } else { 0 }))
  before_last = Mixer {
    x: if needs_two { first.x } else { start.x },
    y: if needs_two { first.y } else { start.y },
  }

  last = if needs_two { bytes.size - 16 } else { 0 }
  before_last.mix(bytes.load_le64(last), bytes.load_le64(bytes.size - 8))
}

// Neither chain waits for the other's multiplications, so the processor runs them side by side.
inline fn mix_in_two_chains(bytes: [u8], left_start: Mixer, right_start: Mixer) -> Mixer {
  require bytes.size > 32

  var left = left_start, right = right_start
  last = bytes.size - 32
  for at in 0..last by 32 {
    left = left.mix_16_bytes(bytes, at)
    right = right.mix_16_bytes(bytes, at + 16)
  }

  left = left.mix_16_bytes(bytes, last)
  right = right.mix_16_bytes(bytes, last + 16)
  left.mix(right.x, right.y)
}

// The low 64 bits of the finished hash.
pub inline fn Mixer.low(self, total_size: u64) -> u64 { @fold(low_salt, total_size) }

// The high 64 bits of the finished hash.
pub inline fn Mixer.high(self, total_size: u64) -> u64 { @fold(high_salt, total_size) }

// The size goes in a second time for the sake of the seed that cancels the first salt. With that
// seed, a change of size could otherwise be undone by a small change to the key.
inline fn Mixer.fold(self, salt: Mixer, total_size: u64) -> u64 {
  p = @x ^ salt.x
  q = @y ^ (salt.y ^ total_size)
  p.mul_high(q) ^ (p *% q)
}
