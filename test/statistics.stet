// Runs the package's own checks on its hash, at sizes that are too slow for a plain test. All the
// keys are fixed, so the results are the same on every run.

import keyhash { Hash128 }
import random
import keyhash/quality
import ./wrong { Wrong }

fn check_spread(
  name: Str,
  key_size: quality.Count,
  samples: quality.Count,
  hash: fn([u8]) -> Hash128,
) {
  report = quality.avalanche(key_size, quality.chance_bias(key_size, samples), samples, hash)
  if not report.flagged.is_empty() { fail Wrong { what: "{name}: {report}" } }
}

// At 64 bits there should be no collision. At 24, each half should have about as many as chance.
fn check_collisions<K: Key + Copy>(name: Str, keys: [K], hash: fn(K) -> Hash128) {
  for half in ["low", "high"] {
    for bits in [24, 64] {
      report = quality.collisions(keys, bits, key => {
        both = hash(key)
        Hash128 { high: 0, low: if half == "low" { both.low } else { both.high } }
      })

      excess = F64(report.colliding_pairs) - report.expected_pairs
      if excess.abs() > max(5.0 * report.expected_pairs.sqrt(), 0.5) {
        fail Wrong { what: "{name}, {half} half: {report}" }
      }
    }
  }
}

// The positions of two set bits. A long key has too many such pairs, so it gets a spread of them.
fn two_bit_keys(size: Int) -> List<(Int, Int)> {
  var keys = List<(Int, Int)>()
  for first in 0..size * 8 by if size > 64 { 7 } else { 1 } {
    for second in first + 1..size * 8 by if size > 64 { 8 } else { 1 } {
      keys.push((first, second))
    }
  }

  keys
}

fn with_two_bits(size: Size, first: Int, second: Int) -> List<u8> {
  var key = List.filled(size, u8(0))
  for bit in [first, second] { key[bit / 8] |= u8(1) << (bit % 8) }
  key
}

// Random answers are as even as a hash can be. A long key gives them millions of counts in which to
// be unlucky, and with this seed one of those is 6.2 standard deviations out.
fn check_perfect_hash() {
  var rng = random.new(3)
  check_spread("random answers", 32_768, 250, _ => Hash128 { high: rng.next(), low: rng.next() })
}

fn main() {
  check_perfect_hash()

  // These sizes are at the edges of each path.
  for size in [1, 2, 3, 4, 7, 8, 16, 17, 32, 33, 65, 256, 257, 513] {
    samples = if size <= 33 { 10_000 } else { 1000 }
    check_spread("keys of {size} bytes", size, samples, key => keyhash.hash128(key))
  }

  zeros = List.filled(600, u8(0))
  for size in [0, 8, 40, 600] {
    check_spread("seeds, for {size} zeros", 8, 10_000, seed => {
      keyhash.hash128(zeros[..size], seed.load_le64(0))
    })
  }

  numbers = List.filled_by(200_000, i => u64(i))
  check_collisions("counters", numbers, n => keyhash.hash128(n.le_bytes()))
  check_collisions("big-endian counters", numbers, n => keyhash.hash128(n.be_bytes()))
  check_collisions("names", numbers, n => keyhash.hash128("user-{n}@example.com"))
  check_collisions("small seeds and keys", numbers, n => {
    keyhash.hash128((n % 512).le_bytes(), seed: n / 512)
  })

  check_collisions(
    "runs of zeros",
    numbers,
    n => keyhash.hash128(zeros[..Int(n % 600)], seed: n / 600),
  )
  for size in [16, 64, 513] {
    check_collisions("two bits in {size} bytes", two_bit_keys(size), ((first, second)) => {
      keyhash.hash128(with_two_bits(size, first, second))
    })
  }
}
