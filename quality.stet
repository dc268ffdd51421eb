// Statistical checks of a hash. Each takes the hash as a function, so it can measure this
// package's with any seed, a key of several fields, or another hash for comparison.
//
//     report = quality.avalanche(key_size: 16, bias_limit: 0.06, key => keyhash.hash128(key))
//     if not report.flagged.is_empty() { Console.print("{report}") }
//
//     Console.print("{quality.collisions(names, bits: 16, name => keyhash.hash128(name))}")
//
// There are three functions to call:
// - `avalanche`, in avalanche.stet, measures how evenly a flipped input bit spreads.
// - `chance_bias`, beside it, gives a sensible limit for that.
// - `collisions`, in collisions.stet, counts how often your own keys collide.
//
// The avalanche check judges each output bit alone, so another hash needs both checks. Passing both
// doesn't show that its bits are independent.
//
// Unlike hashing, the checks allocate. This file has only what they share.

pub module

part avalanche, collisions, proofs/avalanche, proofs/collisions

import random
import ./keyhash { Hash128 }
import ./pairs { Hashes }
import ./repeats
import ./tally { Tally, digit }

// How many of a hash's low bits a check looks at. With 64, it measures `hash64`.
pub type Width = Int where 1 <= it <= 128

pub type Count = Size where it >= 1

// Calls a hash. In code this is never none, but to a proof it is if the hash panics on that key, so
// the claims hold even for a hash that might.
inline fn answer<K>(key: K, hash: fn(K) -> Hash128) -> Hash128? { hash(key) }

// Whether a bit of a hash is set. Bit 0 is the lowest of `low`, and bit 64 the lowest of `high`.
pub spec fn is_set(hash: Hash128, bit: Int) -> Bool {
  if bit < 64 { has_bit(hash.low, bit) } else { has_bit(hash.high, bit - 64) }
}
