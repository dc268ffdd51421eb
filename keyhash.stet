// A fast 64-bit and 128-bit hash for table keys, fingerprints and checksums.
//
//     id = keyhash.hash64("apple")
//     fingerprint = keyhash.hash128(contents, seed: 7)
//
//     var hasher = keyhash.Hasher()
//     for piece in pieces { hasher.add(piece) }
//     fingerprint = hasher.hash128()
//
// Careful: it isn't cryptographic. Don't rely on it against anyone who wants to cause a collision.

pub module

must not panic

import ./lanes { Lanes, block_size }
import ./mixer { Mixer }

// `low` is the 64-bit hash of the same bytes and seed.
pub data Hash128 { high: u64, low: u64 }

Hash128 is Ordered

// It prints as 32 hex digits.
Hash128 is Shown {
  fn text(self) -> Text { @high.hex(16) + @low.hex(16) }
}

// Returns the 64-bit hash of some bytes or text. Each seed gives an unrelated hash function.
pub inline fn hash64(bytes: [u8], seed: u64 = 0) -> u64 {
  claim never allocates

  mix_all(bytes, seed).low(u64(bytes.size))
}

// Returns the 128-bit hash of some bytes or text. It costs one multiplication more than `hash64`.
pub inline fn hash128(bytes: [u8], seed: u64 = 0) -> Hash128 {
  claim never allocates

  finish128(mix_all(bytes, seed), u64(bytes.size))
}

// Hashes input that arrives in pieces, and gives the hash that the whole input would have had. A
// copy carries on by itself, so keys that share a prefix can share the work of hashing it.
pub type Hasher {
  pub readonly seed: u64,
  // All the input so far. Only proofs have it.
  pub readonly fed: ProofOnly<List<u8>> = proof_only([]),
  // The hash takes the size modulo 2^64, so a stream can go on forever.
  size: u64 = 0,
  // There are none until the input outgrows a block, so a short key doesn't pay to set them up.
  lanes: Lanes? = none,
  // A full block waits here too, since only more input shows that it isn't the tail.
  buffer: [u8; block_size] = [0; block_size],
  buffered: Int = 0,
} where 0 <= buffered <= block_size
  claim @size == @fed.size % (1 << 64)
  claim @buffered == @fed.size - blocks_before_tail(@fed.size) * block_size
  claim @buffer[..@buffered] == @fed[@fed.size - @buffered..]
  claim (@lanes is none) == (@fed.size <= block_size)
  claim if @lanes is some(started) {
    started == Lanes.new(@seed).after(@fed, blocks_before_tail(@fed.size))
  }

spec fn blocks_before_tail(size: Int) -> Int {
  if size <= 0 { 0 } else { (size - 1) / block_size }
}

pub fn Hasher.new(seed: u64 = 0) -> Hasher {
  claim result.fed == [] and result.seed == seed
  claim never allocates

  Hasher { seed }
}

// Adds the next piece of the input, which may be of any size.
pub inline fn Hasher.add(edit self, piece: [u8]) {
  claim @fed == old @fed + piece and @seed == old @seed
  claim never allocates

  if piece.size > block_size - @buffered { return @add_past_buffer(piece) }
  proof lanes.later_bytes_are_ignored(
    Lanes.new(@seed),
    @fed,
    @fed + piece,
    blocks_before_tail(@fed.size),
  )
  @buffer[@buffered..@buffered + piece.size].copy_from(piece)
  @buffered += piece.size
  @size +%= u64(piece.size)
  @fed = proof_only(@fed + piece)
}

// Fills the buffer and mixes it, mixes whole blocks straight from the piece, and keeps its tail.
fn Hasher.add_past_buffer(edit self, piece: [u8]) {
  require piece.size > block_size - @buffered
  claim @fed == old @fed + piece and @seed == old @seed

  spec first = Lanes.new(@seed)
  spec whole = @fed + piece
  spec var done = blocks_before_tail(@fed.size)
  proof lanes.later_bytes_are_ignored(first, @fed, whole, done)
  if @lanes is none { @lanes = Lanes.new(@seed) }
  edit started = @lanes else never

  var rest = piece
  if @buffered > 0 {
    room = block_size - @buffered
    @buffer[@buffered..].copy_from(piece[..room])
    proof lanes.blocks_add_up(first, whole, done, @buffer, 1)
    started.add_blocks(@buffer)
    spec done += 1
    rest = piece[room..]
  }

  // Either way, the lanes have now read all that comes before `rest`.
  prove started == first.after(whole, done)
  prove done * block_size + rest.size == whole.size

  tail_start = body_size(rest.size)
  proof lanes.blocks_add_up(first, whole, done, rest[..tail_start], tail_start / block_size)
  if tail_start > 0 { started.add_blocks(rest[..tail_start]) }
  @buffered = rest.size - tail_start
  @buffer[..@buffered].copy_from(rest[tail_start..])
  @size +%= u64(piece.size)
  @fed = proof_only(@fed + piece)
}

// Returns the 64-bit hash of the input so far. More can be added afterward.
pub fn Hasher.hash64(self) -> u64 {
  claim every whole: [u8] {
    if whole == @fed { result == hash64(whole, @seed) }
  }

  claim never allocates

  @mixed().low(@size)
}

// Returns the 128-bit hash of the input so far. More can be added afterward.
pub fn Hasher.hash128(self) -> Hash128 {
  claim every whole: [u8] {
    if whole == @fed { result == hash128(whole, @seed) }
  }

  claim never allocates

  finish128(@mixed(), @size)
}

inline fn Hasher.mixed(self) -> Mixer {
  claim every whole: [u8] {
    if whole == @fed { result == mix_all(whole, @seed) }
  } by {
    lanes.later_bytes_are_ignored(
      Lanes.new(@seed),
      whole[..whole.size - @buffered],
      whole,
      blocks_before_tail(whole.size),
    )
  }

  tail = mixer.mix_tail(@buffer[..@buffered], @size, @seed)
  started = @lanes else return tail
  body = started.finish()
  tail.mix(body.x, body.y)
}

inline fn finish128(mixed: Mixer, size: u64) -> Hash128 {
  Hash128 { high: mixed.high(size), low: mixed.low(size) }
}

inline fn mix_all(bytes: [u8], seed: u64) -> Mixer {
  if bytes.size > block_size { return mix_long(bytes, seed) }
  mixer.mix_tail(bytes, u64(bytes.size), seed)
}

simd fn mix_long(bytes: [u8], seed: u64) -> Mixer {
  require bytes.size > block_size

  tail_start = body_size(bytes.size)
  body = lanes.mix_blocks(bytes[..tail_start], seed)
  mixer.mix_tail(bytes[tail_start..], u64(bytes.size), seed).mix(body.x, body.y)
}

// How many of an input's bytes go through the lanes: every block that has more input after it.
inline fn body_size(size: Int) -> Int {
  require size > 0
  claim result == blocks_before_tail(size) * block_size

  (size - 1) & ~(block_size - 1)
}
