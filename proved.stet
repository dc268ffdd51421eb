// Laws about several calls. This file has no "pub module" line, so users can't import it.

import ./documents { Document }
import ./fields { Field }
import ./keyhash { Hash128 }
import ./nested { Refusal, Value }
import ./numbers { Number }
import ./quality

// The same bytes and seed give the same hash, however the input is divided. Each size is that of
// the next piece, for as long as the input lasts.
pub fn division_is_ignored(whole: [u8], sizes: [Size], seed: u64) -> Bool {
  claim result

  var hasher = keyhash.Hasher(seed), at: Size = 0
  for size in sizes {
    invariant at <= whole.size and hasher.fed == whole[..at] and hasher.seed == seed

    end = min(at + size, whole.size)
    hasher.add(whole[at..end])
    at = end
  }

  hasher.add(whole[at..])
  hasher.hash64() == keyhash.hash64(whole, seed)
    and hasher.hash128() == keyhash.hash128(whole, seed)
}

pub proof fn low_half_is_hash64(bytes: [u8], seed: u64) {
  claim keyhash.hash128(bytes, seed).low == keyhash.hash64(bytes, seed)
}

// A row that's stored under one key is found under any key that equals it.
pub proof fn same_fields_have_same_hash(a: [Field], b: [Field], seed: u64) {
  require a.size == b.size, every i in 0..a.size { a[i].is_same_as(b[i]) }
  require fields.encoded(a).size <= Size.max_items()
  claim fields.hash64(a, seed) == fields.hash64(b, seed)
  claim fields.hash128(a, seed) == fields.hash128(b, seed)

  fields.same_fields_share_bytes(a, b)
}

// So is one whose sets and maps came in another order, or with other repeats, at any depth.
pub fn same_keys_have_same_hash(a: [Value], b: [Value], edit room: [u8], seed: u64) -> Bool
    fails Refusal {
  proved require nested.is_same_key(a, b) and nested.encoded(a).size <= Size.max_items()
  claim succeeds == (nested.is_accepted(a, room.size) and nested.is_accepted(b, room.size))
  claim if succeeds { result }

  proof nested.bytes_show_sameness(a, b)
  nested.hash64(a, edit room, seed) == nested.hash64(b, edit room, seed)
    and nested.hash128(a, edit room, seed) == nested.hash128(b, edit room, seed)
}

// A number's hash doesn't depend on the type that it was made from.
pub fn same_numbers_have_same_hash(a: Number, b: Number, seed: u64) -> Bool {
  proved require a.is_same_as(b)
  claim result
  claim never allocates

  proof fields.same_fields_share_bytes([:number(a)], [:number(b)])
  fields.hash64([:number(a)], seed) == fields.hash64([:number(b)], seed)
    and fields.hash128([:number(a)], seed) == fields.hash128([:number(b)], seed)
}

// A caller who made floats by hand can make numbers of them, and keep their hashes.
pub proof fn number_is_fed_as_its_float(value: F64) {
  claim Field.number(:float(value)).encoded() == Field.float(value).encoded()
}

// Two ids are never taken for one, however large they are, and a number is never a plain integer.
pub proof fn different_ids_never_share_bytes(a: Int, b: Int, c: u64, d: u64) {
  claim (Field.number(:int(a)).encoded() == Field.number(:int(b)).encoded()) == (a == b)
  claim (Field.number(:int(a)).encoded() == Field.number(:unsigned(c)).encoded()) == (a == c)
  claim (Field.number(:unsigned(c)).encoded() == Field.number(:unsigned(d)).encoded()) == (c == d)
  claim every number: Number {
    Field.number(number).encoded() != Field.int(a).encoded()
      and Field.number(number).encoded() != Field.unsigned(c).encoded()
  }

  numbers.header_shows_value(:int(a), :int(b))
  numbers.header_shows_value(:int(a), :unsigned(c))
  numbers.header_shows_value(:unsigned(c), :unsigned(d))
}

// Documents are equal exactly when the values that they were made of are the same.
pub fn documents_are_equal(a: Value, b: Value) -> Bool fails Refusal {
  claim if succeeds { result == a.is_same_as(b) }

  proof nested.bytes_show_sameness([a], [b])
  Document.of(a) == Document.of(b)
}

// A list that comes item by item is fed as it would be whole, even inside other open lists.
pub fn add_item_by_item(edit key: nested.Hasher, items: [Value], edit room: [u8]) fails Refusal {
  claim if succeeds {
    key.fed() == (old key).fed() + Value.list(items).encoded()
      and key.open_lists == (old key).open_lists
  }

  key.begin_list()
  spec start = key.fed()
  for at, item in items {
    invariant key.fed() + nested.encoded(items[at..]) == start + nested.encoded(items)

    proof nested.first_value_comes_first(items[at..])
    key.add_value(item, edit room)
  }

  key.end_list()
}

// A small key of fixed shape is put together and hashed with no allocation at all.
pub fn metric_id(job: Str, code: Int) -> u64 fails Refusal {
  claim never allocates

  var room = [u8(0); 256]
  nested.hash64(
    [:map([(:text("job"), :text(job)), (:text("codes"), :set([:int(code)]))])],
    edit room,
  )
}

// The rule about flags, as a caller sees it. It's stated for a call, since the claims of a function
// that takes a closure are only proved where it's called.
pub fn check_own_hash(
  key_size: quality.Count,
  limit: quality.BiasLimit,
  samples: quality.Count,
  seed: u64,
) -> quality.Avalanche {
  claim result.output_bits.size == 128
  claim every number, bit in result.output_bits { result.flagged.has(number) == (bit.bias > limit) }

  quality.avalanche(key_size, limit, samples, key => keyhash.hash128(key, seed))
}

// A proof knows nothing about this port's answers, so it stands for any hash that a caller could
// pass, even one that keeps state.
pub port AnyHash {
  hash(key: [u8]) -> Hash128
}

// The rule about flags, for any hash, at any width. Their order is a claim of the report's type.
pub fn check_any_hash(
  key_size: quality.Count,
  limit: quality.BiasLimit,
  samples: quality.Count,
  bits: quality.Width,
  sample_seed: u64,
) -> quality.Avalanche {
  claim result.output_bits.size == bits and result.flips.size == key_size * 8
  claim every number in result.flagged { 0 <= number < bits }
  claim every number in 0..bits {
    result.flagged.has(number)
      == any row in result.flips { quality.measured_bias(row[number], samples) > limit }
  }

  // No hash can fail a limit of 1.
  claim if limit == 1.0 { result.flagged.is_empty() }

  quality.avalanche(key_size, limit, samples, bits, sample_seed, key => AnyHash.hash(key))
}

// Any lower limit can be failed, by a hash that always answers 0.
pub fn check_constant_hash(
  key_size: quality.Count,
  limit: quality.BiasLimit,
  samples: quality.Count,
  bits: quality.Width,
  sample_seed: u64,
) -> quality.Avalanche {
  claim if limit < 1.0 {
    every number in 0..bits { result.flagged.has(number) }
  }

  quality.avalanche(key_size, limit, samples, bits, sample_seed, always_zero)
}

fn always_zero(_key: [u8]) -> Hash128 { Hash128 { high: 0, low: 0 } }

// This one stands for any hash that always gives a key the same answer.
pub port AnyPureHash {
  hash(key: [u8]) pure -> Hash128
  hash_documents(key: [Document]) pure -> Hash128
}

// The report counts the flips that happened.
pub fn count_flips_of_any_hash(
  key_size: quality.Count,
  samples: quality.Count,
  sample_seed: u64,
) -> quality.Avalanche {
  claim every input_bit, row in result.flips {
    every output_bit in 0..128 {
      row[output_bit] == quality.flip_count(
        samples,
        key_size,
        sample_seed,
        input_bit,
        output_bit,
        key => AnyPureHash.hash(key),
      )
    }
  }

  quality.avalanche(key_size, 0.0, samples, sample_seed: sample_seed, key => AnyPureHash.hash(key))
}

// The collision report, for any hash of text, at any width.
pub fn count_collisions_of_any_hash(keys: [Text], bits: quality.Width) -> quality.Collisions {
  spec hashes = quality.hashes_of(keys, key => AnyPureHash.hash(key))
  claim result.bits == bits and result.is_right(quality.firsts_of(keys), hashes)

  quality.collisions(keys, bits, key => AnyPureHash.hash(key))
}

// The same for keys of fields and groups.
pub fn count_collisions_of_documents(
  keys: [List<Document>],
  bits: quality.Width,
) -> quality.Collisions {
  spec hashes = quality.hashes_of(keys, key => AnyPureHash.hash_documents(key))
  claim result.bits == bits and result.is_right(quality.firsts_of(keys), hashes)
  claim result.distinct_keys == quality.firsts_of(keys).count(flag => flag)

  quality.collisions(keys, bits, key => AnyPureHash.hash_documents(key))
}

// Even a hash that keeps state can't make a repeated key pass for a distinct one.
pub fn count_keys_with_any_hash(keys: [Text], bits: quality.Width) -> quality.Collisions {
  claim result.distinct_keys == quality.firsts_of(keys).count(flag => flag)
  claim result.distinct_keys + result.repeated_keys == keys.size
  claim if result.example is some((a, b)) { 0 <= a < b < keys.size and keys[a] != keys[b] }

  quality.collisions(keys, bits, key => AnyHash.hash(key))
}

// No index, sum or conversion in the avalanche check can fail, whatever the hash answers. The limit
// is far more than memory allows, since a report takes 8 KB for each byte of a key.
pub fn avalanche_is_safe(
  key_size: quality.Count,
  limit: quality.BiasLimit,
  samples: quality.Count,
  bits: quality.Width,
  sample_seed: u64,
) -> quality.Avalanche {
  require key_size <= 1 << 32
  claim never panics

  quality.avalanche(key_size, limit, samples, bits, sample_seed, key => AnyHash.hash(key))
}

// Nor can one in the collision check, unless there are 2^63 colliding pairs to report.
pub fn collisions_are_safe(keys: [Text], bits: quality.Width) -> quality.Collisions {
  claim never panics except [quality.too_many_pairs]

  quality.collisions(keys, bits, key => AnyHash.hash(key))
}
