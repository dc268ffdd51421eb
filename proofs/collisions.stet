// The terms of the collision check's claims, and then the lemmas that prove them.

part of quality

// Each key's hash. Only the distinct keys are really hashed.
pub spec fn hashes_of<K: Key>(keys: [K], hash: fn(K) -> Hash128) -> [Hash128?] {
  keys.map(key => answer(key, hash))
}

// Whether each key differs from all those before it.
pub spec fn firsts_of<K: Key>(keys: [K]) -> [Bool] {
  claim result.size == keys.size
  claim every at in 0..keys.size { result[at] == repeats.is_first_at(keys, at) }

  range_list(0, keys.size).map(at => repeats.is_first_at(keys, at))
}

// Whether two hashes have the same low `bits` bits.
pub spec fn agree(a: Hash128, b: Hash128, bits: Width) -> Bool {
  every bit in 0..128 { bit >= bits or is_set(a, bit) == is_set(b, bit) }
}

// Whether neither of the keys at two positions is a repeat, and their hashes agree.
pub spec fn collide(is_first: [Bool], hashes: [Hash128?], bits: Width, a: Int, b: Int) -> Bool {
  0 <= a < b < min(is_first.size, hashes.size)
    and is_first[a]
    and is_first[b]
    and hashes[a] is some(first)
    and hashes[b] is some(second)
    and agree(first, second, bits)
}

// How many pairs collide among the first `size` keys.
pub spec fn collision_count(is_first: [Bool], hashes: [Hash128?], bits: Width, size: Int) -> Int {
  range_list(0, size).sum(b => range_list(0, b).count(a => collide(is_first, hashes, bits, a, b)))
}

// Whether a report counts every collision and nothing else, and its example is the first of them.
pub spec fn Collisions.is_right(self, is_first: [Bool], hashes: [Hash128?]) -> Bool {
  @colliding_pairs == collision_count(is_first, hashes, @bits, is_first.size)
    and if @example is some((a, b)) {
      collide(is_first, hashes, @bits, a, b) and collision_count(is_first, hashes, @bits, b) == 0
    } else {
      @colliding_pairs == 0
    }
}

// How many distinct keys come before a position, which is the index of that key's hash.
spec fn rank(is_first: [Bool], position: Int) -> Int {
  require 0 <= position <= is_first.size
  claim result == is_first[..position].count(flag => flag)

  if position == 0 { 0 } else { rank(is_first, position - 1) + Int(is_first[position - 1]) }
}

// Whether `lows` and `highs` have the low bits of the hash of each distinct key before `size`.
spec fn holds_hashes(
  lows: [u64],
  highs: [u64],
  is_first: [Bool],
  answers: [Hash128?],
  bits: Width,
  size: Int,
) -> Bool {
  0 <= size <= is_first.size and answers.size == is_first.size and every position in 0..size {
    if is_first[position] {
      index = rank(is_first, position)
      index < lows.size
        and answers[position] is some(hash)
        and low_bits(hash, bits) == (highs.get(index) else 0, lows[index])
    }
  }
}

proof fn low_bits_tell_agreement(a: Hash128, b: Hash128, bits: Width) {
  claim (low_bits(a, bits) == low_bits(b, bits)) == agree(a, b, bits) by bits
}

proof fn ranks_rise(is_first: [Bool], a: Int, b: Int) {
  require 0 <= a <= b <= is_first.size
  claim rank(is_first, a) <= rank(is_first, b)
}

// The hashes that equal a key's are those of the keys that it collides with.
proof fn matches_are_collisions(
  is_first: [Bool],
  answers: [Hash128?],
  hashes: Hashes,
  bits: Width,
  size: Int,
  b: Int,
) {
  require holds_hashes(hashes.lows, hashes.highs, is_first, answers, bits, is_first.size)
  require 0 <= size <= b < is_first.size, is_first[b]
  claim hashes.matches(range_list(0, rank(is_first, size)), hashes.value(rank(is_first, b)))
    == range_list(0, size).count(a => collide(is_first, answers, bits, a, b))

  if size > 0 {
    matches_are_collisions(is_first, answers, hashes, bits, size - 1, b)
    equal_is_collision(is_first, answers, hashes, bits, size - 1, b)
  }
}

proof fn equal_is_collision(
  is_first: [Bool],
  answers: [Hash128?],
  hashes: Hashes,
  bits: Width,
  a: Int,
  b: Int,
) {
  require holds_hashes(hashes.lows, hashes.highs, is_first, answers, bits, is_first.size)
  require 0 <= a < b < is_first.size, is_first[b]
  claim collide(is_first, answers, bits, a, b)
    == (is_first[a] and hashes.value(rank(is_first, a)) == hashes.value(rank(is_first, b)))

  if answers[a] is some(first) and answers[b] is some(second) {
    low_bits_tell_agreement(first, second, bits)
  }
}

proof fn counts_are_equal(
  is_first: [Bool],
  answers: [Hash128?],
  hashes: Hashes,
  bits: Width,
  size: Int,
) {
  require holds_hashes(hashes.lows, hashes.highs, is_first, answers, bits, is_first.size)
  require 0 <= size <= is_first.size
  claim hashes.pair_count(range_list(0, rank(is_first, size)))
    == collision_count(is_first, answers, bits, size)

  if size > 0 {
    last = size - 1
    counts_are_equal(is_first, answers, hashes, bits, last)
    if is_first[last] {
      matches_are_collisions(is_first, answers, hashes, bits, last, last)
    } else {
      count_range(range_list(0, last), a => collide(is_first, answers, bits, a, last))
    }
  }
}

proof fn pairs_are_collisions(
  report: Collisions,
  is_first: [Bool],
  answers: [Hash128?],
  hashes: Hashes,
) {
  spec indexes = range_list(0, rank(is_first, is_first.size))

  require report.colliding_pairs == hashes.pair_count(indexes)
  require if report.example is some((a, b)) {
    0 <= a < b < is_first.size
      and is_first[a]
      and is_first[b]
      and hashes.value(rank(is_first, a)) == hashes.value(rank(is_first, b))
      and hashes.pair_count(range_list(0, rank(is_first, b))) == 0
  } else {
    report.colliding_pairs == 0
  }

  claim if holds_hashes(hashes.lows, hashes.highs, is_first, answers, report.bits, is_first.size) {
    report.is_right(is_first, answers)
  }

  if holds_hashes(hashes.lows, hashes.highs, is_first, answers, report.bits, is_first.size) {
    counts_are_equal(is_first, answers, hashes, report.bits, is_first.size)
  }
}
