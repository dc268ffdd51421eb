// Hashes a long input that arrives in pieces.
//
// Whether a short piece completes a block is as good as random, and a processor pays dearly for
// each wrong guess. So short pieces are gathered, and reach the lanes several blocks at a time.

import ./copying
import ./lanes { Lanes, block_size, body_size }
import ./mixer { Mixer }

const batch_size = 4 * block_size

// A field starts with a byte and a word.
pub const header_size = 9

pub type Stream {
  pub readonly seed: u64,
  // All the input so far. Only proofs have it.
  pub readonly fed: ProofOnly<List<u8>> = proof_only([]),
  lanes: Lanes,
  // How many bytes the lanes have read. The hash takes sizes modulo 2^64, so a stream can go on
  // forever.
  mixed_size: u64 = 0,
  // A whole batch waits here too, since only more input shows that it doesn't end in the tail. The
  // extra block is room for the piece that shows it.
  buffer: [u8; batch_size + block_size] = [0; batch_size + block_size],
  buffered: Int = 0,
} where 0 <= buffered <= batch_size

pub simd fn Stream.new(seed: u64) -> Stream { Stream { seed, lanes: Lanes.new(seed) } }

// The size of the input so far, modulo 2^64.
pub inline fn Stream.size(self) -> u64 { @mixed_size +% u64(@buffered) }

pub inline fn Stream.add(edit self, piece: [u8]) {
  if piece.size > block_size { return @add_large(piece) }
  if piece.size >= 32 { return @add_medium(piece) }
  end = @buffered + piece.size
  @buffer[@buffered..end].copy_from(piece)
  @keep(end)
}

pub fn Stream.add_field(edit self, tag: u8, word: u64, contents: [u8]) {
  @buffer[@buffered] = tag
  @buffer.store_le64(@buffered + 1, word)
  @keep(@buffered + header_size)
  if contents.size > 0 { @add(contents) }
}

simd fn Stream.add_medium(edit self, piece: [u8]) {
  require 32 <= piece.size <= block_size

  // Short pieces are often the lines of one large text.
  for line in 0..2 { piece.prefetch(lanes.prefetch_distance + 64 * line) }
  end = @buffered + piece.size
  copying.copy_medium(edit @buffer[@buffered..end], piece)
  @keep(end)
}

// Keeps the bytes that have been put in the buffer up to `end`.
inline fn Stream.keep(edit self, end: Int) {
  require 0 <= end <= batch_size + block_size

  if end > batch_size { return @mix_batch(end) }
  @buffered = end
}

simd fn Stream.mix_batch(edit self, end: Int) {
  require batch_size < end <= batch_size + block_size

  @lanes.add_blocks(@buffer[..batch_size])
  @mixed_size +%= batch_size
  @buffer[..block_size].copy_from(@buffer[batch_size..])
  @buffered = end - batch_size
}

// Completes the buffer's last block and mixes the buffer, mixes whole blocks straight from the
// piece, and keeps its tail.
simd fn Stream.add_large(edit self, piece: [u8]) {
  require piece.size > block_size

  end = (@buffered + block_size - 1) & ~(block_size - 1)
  rest = piece[end - @buffered..]
  @buffer[@buffered..end].copy_from(piece[..end - @buffered])
  if end > 0 { @lanes.add_blocks(@buffer[..end]) }

  tail_start = body_size(rest.size)
  if tail_start > 0 { @lanes.add_blocks(rest[..tail_start]) }
  @mixed_size +%= u64(end + tail_start)
  @buffered = rest.size - tail_start
  @buffer[..@buffered].copy_from(rest[tail_start..])
}

// Mixes the input so far, which has to be more than one block.
pub fn Stream.mixed(self) -> Mixer {
  tail_start = if @buffered > 0 { body_size(@buffered) } else { 0 }
  body = @lanes.finish(@buffer[..tail_start])
  mixer.mix_tail(@buffer[tail_start..@buffered], @size(), @seed).mix(body.x, body.y)
}
