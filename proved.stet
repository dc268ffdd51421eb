// Laws about hashing as a caller sees it, most of which take several calls to state. Those about
// the quality checks are in any_hash.stet.
//
// This file has no "pub module" line, so users can't import it.

part any_hash

import ./documents { Document }
import ./fields { Field }
import ./keyhash { Hash128 }
import ./nested { Refusal, Value }
import ./numbers { Number }
import ./quality

// The same bytes and seed give the same hash, however the input is divided. Each size is that of
// the next piece, for as long as the input lasts.
pub fn division_is_ignored(whole: [u8], sizes: [Size], seed: u64) -> Bool {
  claim result

  var hasher = keyhash.Hasher(seed), at: Size = 0
  for size in sizes {
    invariant at <= whole.size and hasher.fed == whole[..at] and hasher.seed == seed

    end = min(at + size, whole.size)
    hasher.add(whole[at..end])
    at = end
  }

  hasher.add(whole[at..])
  hasher.hash64() == keyhash.hash64(whole, seed)
    and hasher.hash128() == keyhash.hash128(whole, seed)
}

pub proof fn low_half_is_hash64(bytes: [u8], seed: u64) {
  claim keyhash.hash128(bytes, seed).low == keyhash.hash64(bytes, seed)
}

// A row that's stored under one key is found under any key that equals it.
pub proof fn same_fields_have_same_hash(a: [Field], b: [Field], seed: u64) {
  require a.size == b.size, every i in 0..a.size { a[i].is_same_as(b[i]) }
  require fields.encoded(a).size <= Size.max_items()
  claim fields.hash64(a, seed) == fields.hash64(b, seed)
  claim fields.hash128(a, seed) == fields.hash128(b, seed)

  fields.same_fields_share_bytes(a, b)
}

// So is one whose sets and maps came in another order, or with other repeats, at any depth.
pub fn same_keys_have_same_hash(a: [Value], b: [Value], edit room: [u8], seed: u64) -> Bool
    fails Refusal {
  proved require nested.is_same_key(a, b) and nested.encoded(a).size <= Size.max_items()
  claim succeeds == (nested.is_accepted(a, room.size) and nested.is_accepted(b, room.size))
  claim if succeeds { result }

  proof nested.bytes_show_sameness(a, b)
  nested.hash64(a, edit room, seed) == nested.hash64(b, edit room, seed)
    and nested.hash128(a, edit room, seed) == nested.hash128(b, edit room, seed)
}

// A number's hash doesn't depend on the type that it was made from.
pub fn same_numbers_have_same_hash(a: Number, b: Number, seed: u64) -> Bool {
  proved require a.is_same_as(b)
  claim result
  claim never allocates

  proof fields.same_fields_share_bytes([:number(a)], [:number(b)])
  fields.hash64([:number(a)], seed) == fields.hash64([:number(b)], seed)
    and fields.hash128([:number(a)], seed) == fields.hash128([:number(b)], seed)
}

// A caller who made floats by hand can make numbers of them, and keep their hashes.
pub proof fn number_is_fed_as_its_float(value: F64) {
  claim Field.number(:float(value)).encoded() == Field.float(value).encoded()
}

// Two ids are never taken for one, however large they are, and a number is never a plain integer.
pub proof fn different_ids_never_share_bytes(a: Int, b: Int, c: u64, d: u64) {
  claim (Field.number(:int(a)).encoded() == Field.number(:int(b)).encoded()) == (a == b)
  claim (Field.number(:int(a)).encoded() == Field.number(:unsigned(c)).encoded()) == (a == c)
  claim (Field.number(:unsigned(c)).encoded() == Field.number(:unsigned(d)).encoded()) == (c == d)
  claim every number: Number {
    Field.number(number).encoded() != Field.int(a).encoded()
      and Field.number(number).encoded() != Field.unsigned(c).encoded()
  }

  numbers.header_shows_value(:int(a), :int(b))
  numbers.header_shows_value(:int(a), :unsigned(c))
  numbers.header_shows_value(:unsigned(c), :unsigned(d))
}

// Documents are equal exactly when the values that they were made of are the same.
pub fn documents_are_equal(a: Value, b: Value) -> Bool fails Refusal {
  claim if succeeds { result == a.is_same_as(b) }

  proof nested.bytes_show_sameness([a], [b])
  Document.of(a) == Document.of(b)
}

// A list that comes item by item is fed as it would be whole, even inside other open lists.
pub fn add_item_by_item(edit key: nested.Hasher, items: [Value], edit room: [u8]) fails Refusal {
  claim if succeeds {
    key.fed() == (old key).fed() + Value.list(items).encoded()
      and key.open_lists == (old key).open_lists
  }

  key.begin_list()
  spec start = key.fed()
  for at, item in items {
    invariant key.fed() + nested.encoded(items[at..]) == start + nested.encoded(items)

    proof nested.first_value_comes_first(items[at..])
    key.add_value(item, edit room)
  }

  key.end_list()
}

// A small key of fixed shape is put together and hashed with no allocation at all.
pub fn metric_id(job: Str, code: Int) -> u64 fails Refusal {
  claim never allocates

  var room = [u8(0); 256]
  nested.hash64(
    [:map([(:text("job"), :text(job)), (:text("codes"), :set([:int(code)]))])],
    edit room,
  )
}
