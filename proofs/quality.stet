// Lemmas for the quality checks.

part of quality

// The part of `copies` that holds the key for one bit of each byte.
spec fn copy_of(copies: [u8], key: [u8], bit: Int) -> [u8] {
  require 0 <= bit < 8, key.size <= 1 << 56, copies.size == 8 * stride(key.size)

  copies[bit * stride(key.size)..bit * stride(key.size) + key.size]
}

// Whether `changes` has the output bits that differ between two hashes, under this input bit.
spec fn holds_change(changes: [u64], input_bit: Int, first: Hash128?, second: Hash128?) -> Bool {
  first is some(before)
    and second is some(after)
    and 0 <= 2 * input_bit
    and 2 * input_bit + 1 < changes.size
    and changes[2 * input_bit] == before.low ^ after.low
    and changes[2 * input_bit + 1] == before.high ^ after.high
}

proof fn change_shows_flips(changes: [u64], input_bit: Int, first: Hash128?, second: Hash128?) {
  claim if holds_change(changes, input_bit, first, second)
      and first is some(before)
      and second is some(after) {
    every output_bit in 0..128 {
      digit(changes, 2 * input_bit + output_bit / 64, output_bit % 64)
        == Int(is_set(before, output_bit) != is_set(after, output_bit))
    }
  }
}

proof fn high_byte_is_flipped(word: u16, bit: Int) {
  require 0 <= bit < 8
  claim (word ^ (u16(0x100) << bit)) % 256 == word % 256 by bits
  claim (word ^ (u16(0x100) << bit)) / 256 == u8(word / 256) ^ (u8(1) << bit) by bits
}

// How many distinct keys come before a position, which is the index of that key's hash.
spec fn rank(is_first: [Bool], position: Int) -> Int {
  require 0 <= position <= is_first.size
  claim result == is_first[..position].count(flag => flag)

  if position == 0 { 0 } else { rank(is_first, position - 1) + Int(is_first[position - 1]) }
}

// Whether `lows` and `highs` have the low bits of the hash of each distinct key before `size`.
spec fn holds_hashes(
  lows: [u64],
  highs: [u64],
  is_first: [Bool],
  answers: [Hash128?],
  bits: Width,
  size: Int,
) -> Bool {
  0 <= size <= is_first.size and answers.size == is_first.size and every position in 0..size {
    if is_first[position] {
      index = rank(is_first, position)
      index < lows.size
        and answers[position] is some(hash)
        and low_bits(hash, bits) == (highs.get(index) else 0, lows[index])
    }
  }
}

proof fn low_bits_tell_agreement(a: Hash128, b: Hash128, bits: Width) {
  claim (low_bits(a, bits) == low_bits(b, bits)) == agree(a, b, bits) by bits
}

proof fn ranks_rise(is_first: [Bool], a: Int, b: Int) {
  require 0 <= a <= b <= is_first.size
  claim rank(is_first, a) <= rank(is_first, b)
}

// The hashes that equal a key's are those of the keys that it collides with.
proof fn matches_are_collisions(
  is_first: [Bool],
  answers: [Hash128?],
  hashes: Hashes,
  bits: Width,
  size: Int,
  b: Int,
) {
  require holds_hashes(hashes.lows, hashes.highs, is_first, answers, bits, is_first.size)
  require 0 <= size <= b < is_first.size, is_first[b]
  claim hashes.matches(range_list(0, rank(is_first, size)), hashes.value(rank(is_first, b)))
    == range_list(0, size).count(a => collide(is_first, answers, bits, a, b))

  if size > 0 {
    matches_are_collisions(is_first, answers, hashes, bits, size - 1, b)
    equal_is_collision(is_first, answers, hashes, bits, size - 1, b)
  }
}

proof fn equal_is_collision(
  is_first: [Bool],
  answers: [Hash128?],
  hashes: Hashes,
  bits: Width,
  a: Int,
  b: Int,
) {
  require holds_hashes(hashes.lows, hashes.highs, is_first, answers, bits, is_first.size)
  require 0 <= a < b < is_first.size, is_first[b]
  claim collide(is_first, answers, bits, a, b)
    == (is_first[a] and hashes.value(rank(is_first, a)) == hashes.value(rank(is_first, b)))

  if answers[a] is some(first) and answers[b] is some(second) {
    low_bits_tell_agreement(first, second, bits)
  }
}

proof fn counts_are_equal(
  is_first: [Bool],
  answers: [Hash128?],
  hashes: Hashes,
  bits: Width,
  size: Int,
) {
  require holds_hashes(hashes.lows, hashes.highs, is_first, answers, bits, is_first.size)
  require 0 <= size <= is_first.size
  claim hashes.pair_count(range_list(0, rank(is_first, size)))
    == collision_count(is_first, answers, bits, size)

  if size > 0 {
    last = size - 1
    counts_are_equal(is_first, answers, hashes, bits, last)
    if is_first[last] {
      matches_are_collisions(is_first, answers, hashes, bits, last, last)
    } else {
      count_range(range_list(0, last), a => collide(is_first, answers, bits, a, last))
    }
  }
}

proof fn pairs_are_collisions(
  report: Collisions,
  is_first: [Bool],
  answers: [Hash128?],
  hashes: Hashes,
) {
  spec indexes = range_list(0, rank(is_first, is_first.size))

  require report.colliding_pairs == hashes.pair_count(indexes)
  require if report.example is some((a, b)) {
    0 <= a < b < is_first.size
      and is_first[a]
      and is_first[b]
      and hashes.value(rank(is_first, a)) == hashes.value(rank(is_first, b))
      and hashes.pair_count(range_list(0, rank(is_first, b))) == 0
  } else {
    report.colliding_pairs == 0
  }

  claim if holds_hashes(hashes.lows, hashes.highs, is_first, answers, report.bits, is_first.size) {
    report.is_right(is_first, answers)
  }

  if holds_hashes(hashes.lows, hashes.highs, is_first, answers, report.bits, is_first.size) {
    counts_are_equal(is_first, answers, hashes, report.bits, is_first.size)
  }
}
