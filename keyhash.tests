import random
import ./tests/plain

fn expect_plain_hash(bytes: [u8], seed: u64) {
  (high, low) = plain.hash(bytes, seed)
  expect hash128(bytes, seed) == Hash128 { high, low }
  expect hash64(bytes, seed) == low
}

test "every size up to three blocks agrees with the plain version" {
  var rng = random.new(1)
  bytes = rng.bytes(800)
  for size in 0..=bytes.size {
    expect_plain_hash(bytes[..size], rng.next())
    expect_plain_hash(bytes[..size], 0)
  }
}

test "so do the sizes where long input changes to another loop" {
  var rng = random.new(4)
  expect_plain_hash(rng.bytes(each(16_384, 16_640, 16_641)), rng.next())
}

test "any bytes and seed agree with the plain version" (bytes: List<u8>, repeats: u8, seed: u64) {
  expect_plain_hash(bytes, seed)
  expect_plain_hash(bytes.repeat(repeats % 32), seed)
}

// These came from a separate version in C. Callers store hashes, so they must never change.
test "the hashes of known inputs stay the same" {
  bytes = List.filled_by(100_000, i => u8(i % 251))
  all_ones = u64.max_value()
  known: List<(Int, u64, Str)> = [
    (0, 0, "0d3119f845fdce554bb487b134c94ccc"),
    (0, all_ones, "5c605f7dd8139316d06ef2f498394291"),
    (1, all_ones, "1b7b8c42a3e3e8ab560c784d188eb9dd"),
    (3, 0, "440a1dc24b433baa8e9b035e9c04a1c8"),
    (4, all_ones, "ab95a44ce0a5b93723c20295c81a831d"),
    (7, 0, "b1fc1f3987ca7a862438eb5fa802ff30"),
    (8, all_ones, "a5df64fd36ea6a50188e43dbc9c36bd0"),
    (16, 0, "ac2599060b1d85be37e806a04d4776a6"),
    (17, all_ones, "8830b753a3c4d70906d2ab792c4c5394"),
    (32, 0, "0153f870b78bbc374a22177cf27e011a"),
    (33, all_ones, "70beabbb521e3b097259bf3434ab04b7"),
    (64, 0, "67aa38085594ee18df42a2d2b6596ec2"),
    (256, all_ones, "ff1b781b67d0d03075e1a4e28c996e7d"),
    (257, 0, "846d70cbbe36460f9ddaa86b903ffc83"),
    (512, all_ones, "c6834f2353c9a19fff3985dd0ead56e9"),
    (513, 0, "42b61c64b743942687e83b880a6c1064"),
    (513, all_ones, "0fe5d935164f71f92723d91c8951cd45"),
    (100_000, all_ones, "583e87e9bd72f141d4c750e5afe6dcac"),
  ]

  for (size, seed, digits) in known { expect "{hash128(bytes[..size], seed)}" == digits }
}

// Each flipped bit cancels the one before it in the next lane, which leaves two products to be
// lucky in lane 7. In a run of zeros they are for 143 seeds, since the low three bits of a new
// lane's back word don't depend on the seed, and a product's low half is 0 for 17 in 2^32 words.
test "the worst pair that's known collides for some seeds, as README.md warns" {
  zeros = List.filled(513, u8(0))
  var flipped = copy zeros
  for at in [63, 159, 383, 479] { flipped[at] = 0x80 }

  unlucky: List<u64> = [0xe2b7_c604_ea39_0953, 0xa218_d610_ea39_0953, 0x6272_6e69_4a39_0953]
  for seed in unlucky { expect hash128(zeros, seed) == hash128(flipped, seed) }
  expect hash64(zeros) != hash64(flipped)
}

test "a 128-bit hash prints and sorts as one number" {
  expect "{Hash128 { high: 1, low: 0xab }}" == "000000000000000100000000000000ab"
  expect Hash128 { high: 0, low: 9 } < Hash128 { high: 1, low: 0 }
}

fn expect_hash_of(hasher: Hasher, whole: [u8], seed: u64) {
  expect hasher.hash128() == hash128(whole, seed)
  expect hasher.hash64() == hash64(whole, seed)
}

type PieceSize = Int where 0 <= it <= 3 * block_size + 1

test "any pieces give the hash of the whole, after each piece" (sizes: List<PieceSize>, seed: u64) {
  var rng = random.new(seed), hasher = Hasher(seed), whole = List<u8>()
  expect_hash_of(hasher, whole, seed)
  for size in sizes.first_items(12) {
    piece = rng.bytes(size)
    hasher.add(piece)
    whole.extend(piece)
    expect_hash_of(hasher, whole, seed)
  }
}

test "three pieces that end at or beside the edges of blocks" {
  edges = [0, 1, 255, 256, 257, 511, 512, 513, 768, 769]
  var rng = random.new(2)
  bytes = rng.bytes(3 * 769)
  for first in edges {
    for second in edges {
      for third in edges {
        var hasher = Hasher(seed: 5)
        hasher.add(bytes[..first])
        hasher.add(bytes[first..first + second])
        hasher.add(bytes[first + second..first + second + third])
        expect_hash_of(hasher, bytes[..first + second + third], 5)
      }
    }
  }
}

test "lines give the plain hash, however they fall into batches" (sizes: List<u8>, seed: u64) {
  var rng = random.new(seed), hasher = Hasher(seed), whole = List<u8>()
  for size in sizes.repeat(3).first_items(40) {
    piece = rng.bytes(size)
    hasher.add(piece)
    whole.extend(piece)
    expect_hash_of(hasher, whole, seed)
  }

  expect_plain_hash(whole, seed)
}

test "a piece of each kind, when the buffer is at or beside the edge of a batch" {
  var rng = random.new(5), hasher = Hasher(), whole = List<u8>()
  for size in [256, 256, 256, each(0, 1, 255, 256), each(0, 1, 31, 32, 256, 257, 512), 33, 300] {
    piece = rng.bytes(size)
    hasher.add(piece)
    whole.extend(piece)
    expect_hash_of(hasher, whole, 0)
  }
}

test "pieces of every short size" {
  var rng = random.new(6), hasher = Hasher(seed: 1), at = 0
  bytes = rng.bytes(301 * 150)
  for size in 0..=300 {
    hasher.add(bytes[at..at + size])
    at += size
  }

  expect_hash_of(hasher, bytes, 1)
}

test "one byte at a time" {
  var rng = random.new(3), hasher = Hasher()
  bytes = rng.bytes(2100)
  for at, byte in bytes {
    hasher.add([byte])
    expect_hash_of(hasher, bytes[..at + 1], 0)
  }
}

test "a copy of a hasher carries on by itself" {
  prefix = "shared/".repeat(each(1, 100))
  var first = Hasher()
  first.add(prefix)
  var second = copy first
  first.add("a")
  second.add("b")
  expect first.hash64() == hash64(prefix + "a")
  expect second.hash64() == hash64(prefix + "b")
}
