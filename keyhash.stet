// A fast 64-bit and 128-bit hash for table keys, fingerprints and checksums.
//
//     id = keyhash.hash64("apple")
//     fingerprint = keyhash.hash128(contents, seed: 7)
//
//     var hasher = keyhash.Hasher()
//     for piece in pieces { hasher.add(piece) }
//     fingerprint = hasher.hash128()
//
// Careful: it isn't cryptographic. Don't rely on it against anyone who wants to cause a collision.

pub module

must not panic

import ./copying { short_room }
import ./lanes { Lanes, block_size, body_size }
import ./layout { field_bytes, header_size }
import ./mixer { Mixer }
import ./stream { Stream }

// `low` is the 64-bit hash of the same bytes and seed.
pub data Hash128 { high: u64, low: u64 }

Hash128 is Ordered

// It prints as 32 hex digits.
Hash128 is Shown {
  fn text(self) -> Text { @high.hex(16) + @low.hex(16) }
}

// Returns the 64-bit hash of some bytes or text. Each seed gives a key an unrelated hash.
pub inline fn hash64(bytes: [u8], seed: u64 = 0) -> u64 {
  claim never allocates

  mix_all(bytes, seed).low(u64(bytes.size))
}

// Returns the 128-bit hash of some bytes or text. It costs one multiplication more than `hash64`.
pub inline fn hash128(bytes: [u8], seed: u64 = 0) -> Hash128 {
  claim never allocates

  finish128(mix_all(bytes, seed), u64(bytes.size))
}

// Hashes input that arrives in pieces, and gives the hash that the whole input would have had. A
// copy carries on by itself, so keys that share a prefix can share the work of hashing it.
pub type Hasher {
  // The input, for as long as it fits in one block. After that the block just counts as full. It's
  // the first field so that it starts a cache line, which makes it quicker to clear.
  short: [u8; block_size + short_room] = [0; block_size + short_room],
  short_size: Int = 0,
  pub readonly seed: u64,
  // All the input so far. Only proofs have it.
  pub readonly fed: ProofOnly<List<u8>> = proof_only([]),
  // There's none until the input outgrows a block, so a short key doesn't pay to set it up.
  long: Stream? = none,
} where 0 <= short_size <= block_size
  claim if @long is some(long) {
    long.fed == @fed and long.seed == @seed and @fed.size > block_size and @short_size == block_size
  } else {
    @short[..@short_size] == @fed
  }

pub inline fn Hasher.new(seed: u64 = 0) -> Hasher {
  claim result.fed == [] and result.seed == seed
  claim never allocates

  Hasher { seed }
}

// Adds the next piece of the input, which may be of any size.
pub inline fn Hasher.add(edit self, piece: [u8]) {
  claim @fed == old @fed + piece and @seed == old @seed
  claim never allocates

  at = @short_size
  if edit @long is some(long) {
    long.add(piece)
  } else if piece.size <= block_size - at {
    @short[at..at + piece.size].copy_from(piece)
    @short_size = at + piece.size
  } else {
    start_stream(edit @long, @seed, @short[..at], piece)
    @short_size = block_size
  }

  @fed = proof_only(@fed + piece)
}

// Adds a field. Writing it straight into the block is quicker than adding its parts as pieces.
internal inline fn Hasher.add_field(edit self, tag: u8, word: u64, contents: [u8]) {
  claim @fed == old @fed + field_bytes(tag, word, contents) and @seed == old @seed

  at = @short_size
  if contents.size <= block_size - header_size - at {
    layout.write_header(edit @short, at, tag, word)
    copying.copy_short(edit @short[at + header_size..], contents)
    @short_size = at + header_size + contents.size
  } else {
    if @long is none { start_stream(edit @long, @seed, @short[..at], []) }
    edit long = @long else never
    long.add_field(tag, word, contents)
    @short_size = block_size
  }

  @fed = proof_only(@fed + field_bytes(tag, word, contents))
}

// This isn't a method, so that a caller can keep the hasher's other fields in registers.
simd fn start_stream(edit long: Stream?, seed: u64, short: [u8], piece: [u8]) {
  claim long is not none

  long = Stream(seed)
  edit started = long else never
  started.add(short)
  started.add(piece)
}

// Returns the 64-bit hash of the input so far. More can be added afterward.
pub inline fn Hasher.hash64(self) -> u64 {
  claim every whole: [u8] {
    if whole == @fed { result == hash64(whole, @seed) }
  }

  claim never allocates

  if @long is some(long) { return long.mixed().low(long.size()) }
  @mixed_short().low(u64(@short_size))
}

// Returns the 128-bit hash of the input so far. More can be added afterward.
pub inline fn Hasher.hash128(self) -> Hash128 {
  claim every whole: [u8] {
    if whole == @fed { result == hash128(whole, @seed) }
  }

  claim never allocates

  if @long is some(long) { return finish128(long.mixed(), long.size()) }
  finish128(@mixed_short(), u64(@short_size))
}

// The two calls give the same answer, and the first is only there for speed.
//
// To save a branch, `mix_tail` gives 8 to 16 bytes a spare mix and throws it away. That costs a
// slice almost nothing, but here the mix would wait for bytes that have just been stored, which are
// slow to load. Behind the test of the size, the compiler makes a copy that leaves it out.
inline fn Hasher.mixed_short(self) -> Mixer {
  key = @short[..@short_size]
  if key.size <= 16 { return mixer.mix_tail(key, u64(key.size), @seed) }
  mixer.mix_tail(key, u64(key.size), @seed)
}

inline fn finish128(mixed: Mixer, size: u64) -> Hash128 {
  Hash128 { high: mixed.high(size), low: mixed.low(size) }
}

inline fn mix_all(bytes: [u8], seed: u64) -> Mixer {
  if bytes.size > block_size { return mix_long(bytes, seed) }
  mixer.mix_tail(bytes, u64(bytes.size), seed)
}

simd fn mix_long(bytes: [u8], seed: u64) -> Mixer {
  require bytes.size > block_size
  claim result == lanes.long_mix(bytes, seed)

  tail_start = body_size(bytes.size)
  proof lanes.later_bytes_are_ignored(
    Lanes.new(seed),
    bytes[..tail_start],
    bytes,
    tail_start / block_size,
  )
  body = lanes.mix_blocks(bytes[..tail_start], seed)
  mixer.mix_tail(bytes[tail_start..], u64(bytes.size), seed).mix(body.x, body.y)
}
