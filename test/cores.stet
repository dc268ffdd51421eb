// Tests run parallel loops in order, and proofs take it that the order doesn't matter. So this runs
// the built collision check on all the cores, at the sizes where it starts to divide its work, and
// compares each report with one plain pass, or with counts that are known.

import keyhash { Hash128 }
import random
import keyhash/quality { Collisions }
import ./wrong { Wrong }

// It keeps 20 bits, at both ends of both words, so that keys collide at any width.
fn poor(key: Str) -> Hash128 {
  hash = keyhash.hash128(key)
  Hash128 { high: hash.high & 0xc000_0000_0000_0003, low: hash.low & 0xc000_0000_0000_3fff }
}

fn low_bits(word: u64, count: Int) -> u64 {
  if count <= 0 { 0 } else if count >= 64 { word } else { word % (u64(1) << count) }
}

// The figures are the distinct keys, the repeated keys, the colliding pairs and the first of those.
type Figures = (Int, Int, Int, (Int, Int))

fn plain_figures(keys: [Text], bits: Int) -> Figures {
  var seen = Set<Text>(), buckets = Map<(u64, u64), (Int, Int)>()
  var pairs = 0, example = (-1, -1)
  for position, key in keys {
    if not seen.add(key) { continue }
    hash = poor(key)
    kept = (low_bits(hash.high, bits - 64), low_bits(hash.low, bits))
    (first, size) = buckets.get(kept) else (position, 0)
    if pairs == 0 and size > 0 { example = (first, position) }
    pairs += size
    buckets[kept] = (first, size + 1)
  }

  (seen.size, keys.size - seen.size, pairs, example)
}

fn figures(report: Collisions) -> Figures {
  (report.distinct_keys, report.repeated_keys, report.colliding_pairs, report.example else (-1, -1))
}

fn check(keys: [Text]) {
  for bits in [1, 12, 64, 65, 128] {
    found = figures(quality.collisions(keys, quality.Width(bits), key => poor(key)))
    expected = plain_figures(keys, bits)
    if found != expected {
      fail Wrong { what: "{keys.size} keys at {bits} bits: {found}, and not {expected}" }
    }
  }
}

// Each of 300,000 hashes is that of three distinct keys.
fn check_known_collisions() {
  keys = List.filled_by(1_000_000, i => i % 900_000)
  for bits in [40, 128] {
    report = quality.collisions(keys, bits, key => Hash128 { high: 1, low: u64(key % 300_000) })
    if (report.colliding_pairs, report.repeated_keys) != (900_000, 100_000)
        or report.example != (0, 300_000) {
      fail Wrong { what: "three keys for each hash: {report}" }
    }
  }
}

fn main() {
  check_known_collisions()

  var rng = random.new(1)

  // Hashes are counted in groups from 16,385 on, and repeats are sought in parts from 65,540 on.
  for count in [16_384, 16_385, 65_539, 65_540, 65_541, 300_001] {
    check(List.filled_by(count, i => "user-{i}"))

    // Repeats are anywhere, always in a later part, next to each other, or nearly every key.
    check(List.filled_by(count, _ => "user-{rng.below(count)}"))
    check(List.filled_by(count, i => "user-{min(i, count - 1 - i)}"))
    check(List.filled_by(count, i => "user-{i / 2}"))
    check(List.filled_by(count, i => if i == count - 1 { "last" } else { "same" }))
  }
}
