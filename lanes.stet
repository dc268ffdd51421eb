// The accumulators that long input runs through, 128 bytes at a time.
//
// Each of the 16 lanes is a Feistel network of two words. A round multiplies the halves of one word
// together, which is the widest multiplication that vector units commonly have. Two properties make
// up for its narrowness:
// - A round can be undone if its input is known, so no input erases what came before it.
// - Each input word goes into two lanes. A difference that later input cancels in one of them
//   moves on to another, so a collision takes at least two lucky products, and not just one.
//
// Apart from the two constants about speed, everything here is part of the hash's definition.

import splitmix
import ./mixer { Mixer }

const lane_count = 16
const stripe_size = lane_count * 8

// Input reaches the lanes in whole blocks. Anything up to one block is quicker without them.
pub const block_size = 2 * stripe_size

// A word also goes to the lane this many places before its own, which is one AVX2 vector away. Half
// of lane_count would be too far: two lanes would be each other's partner, and could cancel.
const partner_distance = 4

// The last stripe needs three rounds to be multiplied twice in both of its lanes. One is spare.
const blank_rounds = 4

// AVX-512 starts and finishes sooner than AVX2, but is a tenth slower for each block in between.
const most_for_wide_vectors = 16_384

// How far ahead input is fetched from memory. Near the end of a slice that's whatever follows it,
// which is often the next record or piece.
pub const prefetch_distance = 4096

// The first 64 fractional bits of the square roots of 29 and 31.
const seed_salt = Mixer { x: 0x629a_292a_367c_d507, y: 0x9159_015a_3070_dd17 }
const front_salts = salts(after: 0)
const back_salts = salts(after: lane_count)

fn salts(after: u8) -> [u64; lane_count] {
  var words = [u64(0); lane_count]
  for lane in 0..lane_count { words[lane] = splitmix.mix(u64(after + lane + 1)) }
  words
}

pub spec fn blocks_before_tail(size: Int) -> Int {
  if size <= 0 { 0 } else { (size - 1) / block_size }
}

// How many of an input's bytes go through the lanes: every block that has more input after it.
pub inline fn body_size(size: Int) -> Int {
  require size > 0
  claim result == blocks_before_tail(size) * block_size

  (size - 1) & ~(block_size - 1)
}

// A round multiplies each lane's front word, and then the two change places.
pub type Lanes { front: [u64; lane_count], back: [u64; lane_count] }

pub inline fn Lanes.new(seed: u64) -> Lanes {
  start = seed_salt.mix(seed, 0)
  var lanes = Lanes { front: [0; lane_count], back: [0; lane_count] }
  for lane in 0..lane_count {
    lanes.front[lane] = front_salts[lane] +% start.x
    lanes.back[lane] = back_salts[lane] ^ start.y
  }

  lanes
}

inline fn multiply_halves(word: u64) -> u64 { (word & 0xffff_ffff) *% (word >> 32) }

inline fn Lanes.after_stripe(self, bytes: [u8], at: Int) -> Lanes {
  require 0 <= at, at + stripe_size <= bytes.size

  var next = self
  for lane in 0..lane_count {
    own = bytes.load_le64(at + lane * 8)
    partner = bytes.load_le64(at + (lane + partner_distance) % lane_count * 8)

    // The product is added last, since it's the last to be ready.
    next.front[lane] = (@back[lane] +% own) +% multiply_halves(@front[lane])
    next.back[lane] = @front[lane] ^ partner
  }

  next
}

inline fn Lanes.after_block(self, block: [u8]) -> Lanes {
  require block.size == block_size

  @after_stripe(block, 0).after_stripe(block, stripe_size)
}

// The lanes after the first `count` blocks of some bytes.
pub spec fn Lanes.after(self, bytes: [u8], count: Int) -> Lanes {
  if count <= 0 or count * block_size > bytes.size { return self }
  @after(bytes, count - 1).after_block(bytes[(count - 1) * block_size..count * block_size])
}

// The lanes depend only on the blocks that they have read.
pub proof fn later_bytes_are_ignored(lanes: Lanes, bytes: [u8], longer: [u8], count: Int) {
  require 0 <= count * block_size <= bytes.size <= longer.size, longer[..bytes.size] == bytes
  claim lanes.after(longer, count) == lanes.after(bytes, count)

  if count > 0 { later_bytes_are_ignored(lanes, bytes, longer, count - 1) }
}

// Reading some blocks and then the next ones is the same as reading them all at once.
pub proof fn blocks_add_up(lanes: Lanes, bytes: [u8], done: Int, next: [u8], count: Int) {
  require 0 <= done, 0 <= count * block_size <= next.size
  require done * block_size + next.size <= bytes.size
  require bytes[done * block_size..done * block_size + next.size] == next
  claim lanes.after(bytes, done).after(next, count) == lanes.after(bytes, done + count)

  if count > 0 { blocks_add_up(lanes, bytes, done, next, count - 1) }
}

inline fn Lanes.after_blocks(self, blocks: [u8]) -> Lanes {
  require blocks.size % block_size == 0
  claim result == @after(blocks, blocks.size / block_size)

  var lanes = self
  for at in 0..blocks.size by block_size {
    invariant lanes == @after(blocks, at / block_size)

    for line in 0..4 { blocks.prefetch(at + prefetch_distance + 64 * line) }
    lanes = lanes.after_block(blocks[at..at + block_size])
  }

  lanes
}

// Reduces the lanes to 128 bits.
pub inline fn Lanes.merged(self) -> Mixer {
  var lanes = self
  for _ in 0..blank_rounds {
    for lane in 0..lane_count {
      front = lanes.front[lane]
      lanes.front[lane] = lanes.back[lane] +% multiply_halves(front)
      lanes.back[lane] = front
    }
  }

  var sum = Mixer { x: 0, y: 0 }
  for lane in 0..lane_count {
    sum.x +%= lanes.front[lane]
    sum.y +%= lanes.back[lane]
  }

  sum
}

// What an input of more than one block is mixed to, however it arrives.
pub spec fn long_mix(bytes: [u8], seed: u64) -> Mixer {
  blocks = blocks_before_tail(bytes.size)
  body = Lanes.new(seed).after(bytes, blocks).merged()
  mixer.mix_tail(bytes[blocks * block_size..], u64.wrap(bytes.size), seed).mix(body.x, body.y)
}

// Changes nothing, but working on an array of 64 bytes gives a simd caller a version for AVX-512.
inline fn Lanes.widened(self) -> Lanes {
  claim result == self

  var lanes = self, row = [u64(0); 8]
  for k in 0..8 { row[k] = @front[k] }
  for k in 0..8 { lanes.front[k] = row[k] }
  lanes
}

// Runs a whole input's blocks through new lanes, which never have to leave the vector registers.
pub inline fn mix_blocks(blocks: [u8], seed: u64) -> Mixer {
  require blocks.size % block_size == 0
  claim result == Lanes.new(seed).after(blocks, blocks.size / block_size).merged()

  var lanes = Lanes.new(seed)
  if blocks.size <= most_for_wide_vectors { return lanes.widened().after_blocks(blocks).merged() }
  lanes.add_blocks(blocks)
  lanes.merged()
}

// A stream keeps its lanes in memory between pieces, and uses these two instead.
pub simd fn Lanes.add_blocks(edit self, blocks: [u8]) {
  require blocks.size % block_size == 0
  claim self == (old self).after(blocks, blocks.size / block_size)

  self = @after_blocks(blocks)
}

pub simd fn Lanes.finish(self, blocks: [u8]) -> Mixer {
  require blocks.size % block_size == 0
  claim result == @after(blocks, blocks.size / block_size).merged()

  @after_blocks(blocks).merged()
}
