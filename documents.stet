// Hashes a key whose shape isn't known until run time, such as a parsed request.
//
//     tags = Document.set(names.map(name => Document.of(:text(name))))
//     id = documents.hash64([Document.of(:text("article")), tags])
//
// A document is put together from the inside out, which allocates. Its sets and maps are sorted
// then, so hashing it needs no room and is never refused, however deep it is.
//
// Careful with strangers' requests. Confirm each hit with `==`, since two can be given one hash.
// And limit their depth as you parse, since each level copies all that's inside it.

pub module

must not panic

import ./frames { in_order, joined }
import ./keyhash { Hash128 }
import ./layout { end_tag, list_tag, map_tag, set_tag }
import ./nested { Refusal, Value }

// A field or a group that owns what it holds. Two are equal exactly when they're the same as keys,
// even if they hold floats. So a key for the collision check may be one, or a List of them.
pub type Document {
  // What it's fed to the mixer as.
  pub readonly bytes: List<u8>,
}
  claim nested.is_one_value(@bytes)

Document is Equal

pub spec fn each_encoded(documents: [Document]) -> [[u8]] {
  documents.map(document => document.bytes)
}

// The bytes that a key is fed to the mixer as.
pub spec fn encoded(key: [Document]) -> [u8] { joined(each_encoded(key)) }

// So the keys that the collision check tells apart are those that the mixer can.
pub proof fn only_equal_keys_share_bytes(a: [Document], b: [Document]) {
  claim (encoded(a) == encoded(b)) == (a == b)

  if encoded(a) == encoded(b) { nested.one_way_to_split(each_encoded(a), each_encoded(b), 1) }
}

// Copies a value, which may itself hold documents.
pub fn Document.of(value: Value) -> Document fails Refusal {
  claim succeeds
    == (value.is_within(nested.depth_limit) and 2 * value.unsorted_size() <= Size.max_items())
  claim if succeeds { result.bytes == value.encoded() }

  proof nested.encoding_is_one_value(value)
  Document { bytes: value.to_bytes() }
}

pub fn Document.list(items: [Document]) -> Document fails Refusal {
  claim if succeeds {
    result.bytes == [list_tag] + joined(each_encoded(items)) + [end_tag]
  }

  Document.of(:list(as_values(items)))
}

pub fn Document.set(members: [Document]) -> Document fails Refusal {
  claim if succeeds {
    result.bytes == [set_tag] + joined(in_order(each_encoded(members))) + [end_tag]
  }

  Document.of(:set(as_values(members)))
}

pub fn Document.map(entries: [(Document, Document)]) -> Document fails Refusal {
  // This is `nested.entry_bytes` again, in terms of the documents that the caller has.
  spec pairs = entries.map(entry => entry.0.bytes + entry.1.bytes)
  claim if succeeds {
    result.bytes == [map_tag] + joined(in_order(pairs)) + [end_tag]
  }

  var borrowed = List<(Value, Value)>()
  for at, (name, value) in entries {
    invariant nested.each_entry_encoded(borrowed) == pairs[..at]

    borrowed.push((:document(name), :document(value)))
  }

  Document.of(:map(borrowed))
}

fn as_values(documents: [Document]) -> List<Value> {
  claim nested.each_encoded(result) == each_encoded(documents)

  var values = List<Value>()
  for document in documents { values.push(:document(document)) }
  values
}

// Returns the 64-bit hash of a key, which is that of the values that its documents were made of.
pub fn hash64(key: [Document], seed: u64 = 0) -> u64 {
  claim every bytes: [u8] {
    if bytes == encoded(key) { result == keyhash.hash64(bytes, seed) }
  }

  claim never allocates

  hash128(key, seed).low
}

// Returns the 128-bit hash of a key.
pub fn hash128(key: [Document], seed: u64 = 0) -> Hash128 {
  claim every bytes: [u8] {
    if bytes == encoded(key) { result == keyhash.hash128(bytes, seed) }
  }

  claim never allocates

  var hasher = keyhash.Hasher(seed)
  for at, document in key {
    invariant hasher.fed + joined(each_encoded(key)[at..]) == encoded(key) and hasher.seed == seed

    hasher.add(document.bytes)
  }

  hasher.hash128()
}
