// What's proved of the quality checks, for any hash that a caller could pass.
//
// The claims of a function that takes a closure are only proved where it's called. So each function
// here makes one call of a check, and exists to get that check's claims proved. Nothing runs them.

part of proved

// A proof knows nothing about this port's answers, so it stands for any hash that a caller could
// pass, even one that keeps state.
pub port AnyHash {
  hash(key: [u8]) -> Hash128
}

// The rule about flags, for any hash, at any width. Their order is a claim of the report's type.
pub fn check_any_hash(
  key_size: quality.Count,
  limit: quality.BiasLimit,
  samples: quality.Count,
  bits: quality.Width,
  sample_seed: u64,
) -> quality.Avalanche {
  claim result.output_bits.size == bits and result.flips.size == key_size * 8
  claim every number in result.flagged { 0 <= number < bits }
  claim every number, bit in result.output_bits { result.flagged.has(number) == (bit.bias > limit) }
  claim every number in 0..bits {
    result.flagged.has(number)
      == any row in result.flips { quality.measured_bias(row[number], samples) > limit }
  }

  // No hash can fail a limit of 1.
  claim if limit == 1.0 { result.flagged.is_empty() }

  quality.avalanche(key_size, limit, samples, bits, sample_seed, key => AnyHash.hash(key))
}

// Any lower limit can be failed, by a hash that always answers 0.
pub fn check_constant_hash(
  key_size: quality.Count,
  limit: quality.BiasLimit,
  samples: quality.Count,
  bits: quality.Width,
  sample_seed: u64,
) -> quality.Avalanche {
  claim if limit < 1.0 {
    every number in 0..bits { result.flagged.has(number) }
  }

  quality.avalanche(key_size, limit, samples, bits, sample_seed, always_zero)
}

fn always_zero(_key: [u8]) -> Hash128 { Hash128 { high: 0, low: 0 } }

// This one stands for any hash that always gives a key the same answer.
pub port AnyPureHash {
  hash(key: [u8]) pure -> Hash128
  hash_documents(key: [Document]) pure -> Hash128
}

// The report counts the flips that happened.
pub fn count_flips_of_any_hash(
  key_size: quality.Count,
  samples: quality.Count,
  sample_seed: u64,
) -> quality.Avalanche {
  claim every input_bit, row in result.flips {
    every output_bit in 0..128 {
      row[output_bit] == quality.flip_count(
        samples,
        key_size,
        sample_seed,
        input_bit,
        output_bit,
        key => AnyPureHash.hash(key),
      )
    }
  }

  quality.avalanche(key_size, 0.0, samples, sample_seed: sample_seed, key => AnyPureHash.hash(key))
}

// The collision report, for any hash of text, at any width.
pub fn count_collisions_of_any_hash(keys: [Text], bits: quality.Width) -> quality.Collisions {
  spec hashes = quality.hashes_of(keys, key => AnyPureHash.hash(key))
  claim result.bits == bits and result.is_right(quality.firsts_of(keys), hashes)

  quality.collisions(keys, bits, key => AnyPureHash.hash(key))
}

// The same for keys of fields and groups.
pub fn count_collisions_of_documents(
  keys: [List<Document>],
  bits: quality.Width,
) -> quality.Collisions {
  spec hashes = quality.hashes_of(keys, key => AnyPureHash.hash_documents(key))
  claim result.bits == bits and result.is_right(quality.firsts_of(keys), hashes)
  claim result.distinct_keys == quality.firsts_of(keys).count(flag => flag)

  quality.collisions(keys, bits, key => AnyPureHash.hash_documents(key))
}

// Even a hash that keeps state can't make a repeated key pass for a distinct one.
pub fn count_keys_with_any_hash(keys: [Text], bits: quality.Width) -> quality.Collisions {
  claim result.distinct_keys == quality.firsts_of(keys).count(flag => flag)
  claim result.distinct_keys + result.repeated_keys == keys.size
  claim if result.example is some((a, b)) { 0 <= a < b < keys.size and keys[a] != keys[b] }

  quality.collisions(keys, bits, key => AnyHash.hash(key))
}

// No index, sum or conversion in the avalanche check can fail, whatever the hash answers. The limit
// is far more than memory allows, since a report takes 8 KB for each byte of a key.
pub fn avalanche_is_safe(
  key_size: quality.Count,
  limit: quality.BiasLimit,
  samples: quality.Count,
  bits: quality.Width,
  sample_seed: u64,
) -> quality.Avalanche {
  require key_size <= 1 << 32
  claim never panics

  quality.avalanche(key_size, limit, samples, bits, sample_seed, key => AnyHash.hash(key))
}

// Nor can one in the collision check, unless there are 2^63 colliding pairs to report.
pub fn collisions_are_safe(keys: [Text], bits: quality.Width) -> quality.Collisions {
  claim never panics except [quality.too_many_pairs]

  quality.collisions(keys, bits, key => AnyHash.hash(key))
}
