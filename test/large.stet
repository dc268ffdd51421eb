// Checks the compiled code, with its vector instructions, against hashes that came from a separate
// version in C. The stream is longer than 32 bits can count.

import keyhash
import ./wrong { Wrong }

fn check(size: Int, hash: keyhash.Hash128, digits: Str) {
  if "{hash}" != digits { fail Wrong { what: "{size} bytes: {hash}" } }
}

fn main() {
  // The pattern's period divides this size, so repeating the piece carries the pattern on.
  piece = List.filled_by(251 * 4001, i => u8(i % 251))
  check(100_000, keyhash.hash128(piece[..100_000]), "ca73c8199e6bd85d9d1df2bef7c5c856")

  var hasher = keyhash.Hasher(seed: 7)
  for _ in 0..4300 { hasher.add(piece) }
  check(4300 * piece.size, hasher.hash128(), "15ebdadb821e4d82c1336a61e96aa386")
}
