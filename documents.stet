// Hashes a key whose shape isn't known until run time, such as a parsed request.
//
//     tags = Document.set(names.map(name => Document.of(:text(name))))
//     id = documents.hash64([Document.of(:text("article")), tags])
//
// A document is put together from the inside out, which allocates. Its sets and maps are sorted
// then, so hashing it needs no room and is never refused, however deep it is.

pub module

must not panic

import ./keyhash { Hash128 }
import ./nested { Refusal, Value }

// A field or a group that owns what it holds. Two are equal exactly when they're the same as keys,
// even if they hold floats. So a key for the collision check may be one, or a List of them.
pub type Document {
  // What it's fed to the mixer as.
  pub readonly bytes: List<u8>,
}

Document is Equal

// Copies a value, which may itself hold documents.
pub fn Document.of(value: Value) -> Document fails Refusal { Document { bytes: value.to_bytes() } }

pub fn Document.list(items: [Document]) -> Document fails Refusal {
  Document.of(:list(as_values(items)))
}

pub fn Document.set(members: [Document]) -> Document fails Refusal {
  Document.of(:set(as_values(members)))
}

pub fn Document.map(entries: [(Document, Document)]) -> Document fails Refusal {
  var borrowed = List<(Value, Value)>()
  for (name, value) in entries { borrowed.push((:document(name), :document(value))) }
  Document.of(:map(borrowed))
}

fn as_values(documents: [Document]) -> List<Value> {
  var values = List<Value>()
  for document in documents { values.push(:document(document)) }
  values
}

// Returns the 64-bit hash of a key, which is that of the values that its documents were made of.
pub fn hash64(key: [Document], seed: u64 = 0) -> u64 {
  claim never allocates

  hash128(key, seed).low
}

// Returns the 128-bit hash of a key.
pub fn hash128(key: [Document], seed: u64 = 0) -> Hash128 {
  claim never allocates

  var hasher = keyhash.Hasher(seed)
  for document in key { hasher.add(document.bytes) }
  hasher.hash128()
}
