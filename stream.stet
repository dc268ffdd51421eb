// Hashes a long input that arrives in pieces.
//
// Whether a short piece completes a block is as good as random, and a processor pays dearly for
// each wrong guess. So short pieces are gathered, and reach the lanes several blocks at a time.

import ./copying
import ./lanes { Lanes, block_size, body_size }
import ./layout { field_bytes, header_size }
import ./mixer { Mixer }

const batch_size = 4 * block_size

pub type Stream {
  pub readonly seed: u64,
  // All the input so far. Only proofs have it.
  pub readonly fed: ProofOnly<List<u8>> = proof_only([]),
  lanes: Lanes,
  // How many bytes the lanes have read. The hash takes sizes modulo 2^64, so a stream can go on
  // forever.
  mixed_size: u64 = 0,
  // A whole batch waits here too, since only more input shows that it doesn't end in the tail. The
  // extra block is room for the piece that shows it.
  buffer: [u8; batch_size + block_size] = [0; batch_size + block_size],
  buffered: Int = 0,
} where 0 <= buffered <= batch_size
  claim @buffered <= @fed.size and (@buffered > 0 or @fed.size == 0)
  claim (@fed.size - @buffered) % block_size == 0
  claim @mixed_size == (@fed.size - @buffered) % (1 << 64)
  claim @buffer[..@buffered] == @fed[@fed.size - @buffered..]
  claim @lanes == Lanes.new(@seed).after(@fed, (@fed.size - @buffered) / block_size)

spec fn Stream.blocks_read(self) -> Int { (@fed.size - @buffered) / block_size }

pub simd fn Stream.new(seed: u64) -> Stream {
  claim result.fed == [] and result.seed == seed

  Stream { seed, lanes: Lanes.new(seed) }
}

// The size of the input so far, modulo 2^64.
pub inline fn Stream.size(self) -> u64 {
  claim result == @fed.size % (1 << 64)

  @mixed_size +% u64(@buffered)
}

pub inline fn Stream.add(edit self, piece: [u8]) {
  claim @fed == old @fed + piece and @seed == old @seed

  if piece.size > block_size { return @add_large(piece) }
  if piece.size >= 32 { return @add_medium(piece) }
  end = @buffered + piece.size
  @buffer[@buffered..end].copy_from(piece)
  @keep(end)
}

pub fn Stream.add_field(edit self, tag: u8, word: u64, contents: [u8]) {
  claim @fed == old @fed + field_bytes(tag, word, contents) and @seed == old @seed

  layout.write_header(edit @buffer, @buffered, tag, word)
  @keep(@buffered + header_size)
  if contents.size > 0 { @add(contents) }
}

simd fn Stream.add_medium(edit self, piece: [u8]) {
  require 32 <= piece.size <= block_size
  claim @fed == old @fed + piece and @seed == old @seed

  // Short pieces are often the lines of one large text.
  for line in 0..2 { piece.prefetch(lanes.prefetch_distance + 64 * line) }
  end = @buffered + piece.size
  copying.copy_medium(edit @buffer[@buffered..end], piece)
  @keep(end)
}

// Keeps the bytes that have been put in the buffer up to `end`.
inline fn Stream.keep(edit self, end: Int) {
  require @buffered <= end <= batch_size + block_size
  claim @fed == old @fed + (old @buffer)[old @buffered..end] and @seed == old @seed

  if end > batch_size { return @mix_batch(end) }
  spec whole = @fed + @buffer[@buffered..end]
  proof lanes.later_bytes_are_ignored(Lanes.new(@seed), @fed, whole, @blocks_read())
  @fed = proof_only(whole)
  @buffered = end
}

simd fn Stream.mix_batch(edit self, end: Int) {
  require batch_size < end <= batch_size + block_size
  claim @fed == old @fed + (old @buffer)[old @buffered..end] and @seed == old @seed

  spec whole = @fed + @buffer[@buffered..end]
  proof lanes.later_bytes_are_ignored(Lanes.new(@seed), @fed, whole, @blocks_read())
  proof lanes.blocks_add_up(
    Lanes.new(@seed),
    whole,
    @blocks_read(),
    @buffer[..batch_size],
    batch_size / block_size,
  )
  @fed = proof_only(whole)
  @lanes.add_blocks(@buffer[..batch_size])
  @mixed_size +%= batch_size
  @buffer[..block_size].copy_from(@buffer[batch_size..])
  @buffered = end - batch_size
}

// Completes the buffer's last block and mixes the buffer, mixes whole blocks straight from the
// piece, and keeps its tail.
simd fn Stream.add_large(edit self, piece: [u8]) {
  require piece.size > block_size
  claim @fed == old @fed + piece and @seed == old @seed

  spec first = Lanes.new(@seed)
  spec whole = @fed + piece
  spec done = @blocks_read()
  proof lanes.later_bytes_are_ignored(first, @fed, whole, done)

  end = (@buffered + block_size - 1) & ~(block_size - 1)
  rest = piece[end - @buffered..]
  @buffer[@buffered..end].copy_from(piece[..end - @buffered])
  proof lanes.blocks_add_up(first, whole, done, @buffer[..end], end / block_size)
  if end > 0 { @lanes.add_blocks(@buffer[..end]) }

  spec before_rest = done + end / block_size

  // Either way, the lanes have now read all that comes before `rest`.
  prove @lanes == first.after(whole, before_rest)

  tail_start = body_size(rest.size)
  proof lanes.blocks_add_up(first, whole, before_rest, rest[..tail_start], tail_start / block_size)
  if tail_start > 0 { @lanes.add_blocks(rest[..tail_start]) }
  @mixed_size +%= u64(end + tail_start)
  @buffered = rest.size - tail_start
  @buffer[..@buffered].copy_from(rest[tail_start..])
  @fed = proof_only(whole)
}

// Mixes the input so far.
pub fn Stream.mixed(self) -> Mixer {
  proved require @fed.size > block_size
  claim every whole: [u8] {
    if whole == @fed { result == lanes.long_mix(whole, @seed) }
  }

  tail_start = body_size(@buffered)
  proof lanes.blocks_add_up(
    Lanes.new(@seed),
    @fed,
    @blocks_read(),
    @buffer[..tail_start],
    tail_start / block_size,
  )
  body = @lanes.finish(@buffer[..tail_start])
  mixer.mix_tail(@buffer[tail_start..@buffered], @size(), @seed).mix(body.x, body.y)
}
