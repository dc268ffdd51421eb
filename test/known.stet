// Checks that the built code gives the known answers in every function that uses vectors, and for
// groups and numbers. versions.py runs it again as other processors would.

import keyhash { Hash128 }
import keyhash/fields { Field }
import keyhash/nested { Value }
import keyhash/numbers { Number }
import keyhash/quality
import ./wrong { Wrong }

// known.tests works this out with the plain version of the hash.
const known_sum = Hash128 { high: 0xc68c_77eb_f563_3d66, low: 0x05b9_288c_a37e_c557 }

const pattern = List.filled_by(40_000, i => u8((i * i / 7 + i) % 256))

// Every size of tail, each number of blocks up to a batch and more, and both sides of the size at
// which long input leaves AVX-512.
fn sizes() -> List<Size> {
  List.filled_by(600, i => Size(i)) + [768, 769, 1024, 1025, 1281, 4096, 16_640, 16_641, 39_000]
}

// The inputs start at every offset in a cache line.
fn input(size: Size) -> [u8] { pattern[size % 64..size % 64 + size] }

fn seed(size: Size) -> u64 {
  if size % 3 == 0 { 0 } else { u64(size) *% 0x9e37_79b9_7f4a_7c15 }
}

fn sum_of_hashes(hash: fn([u8], u64) -> Hash128) -> Hash128 {
  var sum = Hash128 { high: 0, low: 0 }
  for size in sizes() {
    one = hash(input(size), seed(size))
    sum = Hash128 { high: sum.high +% one.high, low: sum.low +% one.low }
  }

  sum
}

fn in_pieces(bytes: [u8], seed: u64, piece_size: Size) -> Hash128 {
  var hasher = keyhash.Hasher(seed)
  for piece in bytes.chunks(piece_size) { hasher.add(piece) }
  hasher.hash128()
}

fn check_hashes() {
  if sum_of_hashes(keyhash.hash128) != known_sum { fail Wrong { what: "slices" } }
  for piece_size in [Size(1), 31, 32, 100, 256, 257, 1000, 20_000] {
    if sum_of_hashes((bytes, seed) => in_pieces(bytes, seed, piece_size)) != known_sum {
      fail Wrong { what: "pieces of {piece_size} bytes" }
    }
  }

  for size in sizes() {
    encoded = concat([[6], u64(size).le_bytes(), input(size)])
    if fields.hash128([:bytes(input(size))]) != keyhash.hash128(encoded) {
      fail Wrong { what: "a field of {size} bytes" }
    }
  }
}

fn inside_sets(value: Value, depth: u8) -> Hash128 fails nested.Refusal {
  decreases depth

  key = [value]
  if depth > 0 { return inside_sets(:set(key), depth - 1) }
  var room = List.filled(nested.room_for(key), u8(0))
  nested.hash128(key, edit room)
}

// Every target has to sort bytes as unsigned, agree on NaN, and have the stack for the deepest key.
fn check_groups() {
  members: List<Value> = [:float(F64.from_bits(u64.max_value())), :int(0x80), :int(1), :int(0x80)]
  nan = [u8(4), 0, 0, 0, 0, 0, 0, 0xf8, 0x7f]
  encoded = concat([[8; 128], [2], u64(1).le_bytes(), [2], u64(0x80).le_bytes(), nan, [10; 128]])
  if inside_sets(:set(members), 127) != keyhash.hash128(encoded) {
    fail Wrong { what: "sets that are 128 deep" }
  }
}

// Every target has to keep all 64 bits of a number, though JavaScript's own numbers are floats.
fn check_numbers() {
  known: List<(Number, u8, u64)> = [
    (:int(0), 4, 0),
    (:int(-3), 4, 0xc008_0000_0000_0000),
    (:unsigned(20), 4, 0x4034_0000_0000_0000),
    (:float(20.5), 4, 0x4034_8000_0000_0000),
    (:int(Int.min_value()), 4, 0xc3e0_0000_0000_0000),
    (:unsigned(0xffff_ffff_ffff_f800), 4, 0x43ef_ffff_ffff_ffff),
    (:int(0x20_0000_0000_0001), 11, 0x20_0000_0000_0001),
    (:unsigned(u64.max_value()), 11, u64.max_value()),
    (:int(-Int.max_value()), 12, 0x7fff_ffff_ffff_ffff),
  ]

  for (number, tag, word) in known {
    if fields.hash128([:number(number)]) != keyhash.hash128(concat([[tag], word.le_bytes()])) {
      fail Wrong { what: "the number {number}" }
    }
  }
}

// Every target has to compare keys as it feeds them, whatever it does with NaNs and large numbers.
fn check_comparisons() {
  id = (1 << 53) + 1
  other_nan = F64.from_bits(u64.max_value())
  key: List<Field> = [:float(F64.nan()), :float(0.0), :number(:int(id))]
  same: List<Field> = [:float(other_nan), :float(-0.0), :number(:unsigned(u64(id)))]
  rounded: List<Field> = [:float(F64.nan()), :float(0.0), :number(:float(F64(id)))]
  if not fields.is_same_key(key, same) or fields.is_same_key(key, rounded) {
    fail Wrong { what: "comparing keys" }
  }
}

// This hash is a key's first 16 bytes, so each of their bits always flips one bit, and no other.
fn check_counters() {
  report = quality.avalanche(17, 0.5, samples: 1001, key => {
    Hash128 { high: key.load_le64(8), low: key.load_le64(0) }
  })

  for input_bit, row in report.flips {
    for output_bit, count in row {
      if count != if input_bit == output_bit { 1001 } else { 0 } {
        fail Wrong { what: "the flips of bit {output_bit} with bit {input_bit}" }
      }
    }
  }
}

fn main() {
  check_hashes()
  check_groups()
  check_numbers()
  check_comparisons()
  check_counters()
}
