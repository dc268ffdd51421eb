// Hashes a key that has several fields, without joining them first.
//
//     id = fields.hash64([:text("orders"), :int(42)])
//
//     var key = fields.Hasher()
//     key.add(:text("orders"))
//     key.add(:int(42))
//     id = key.hash64()
//
// Each field reaches the mixer as a byte for its type, a little-endian word for its value or its
// size, and then any contents. So ("ab", "c") isn't ("a", "bc"), and 1 isn't true.

pub module

must not panic

import ./keyhash { Hash128 }

// For a list inside a key, add its size as an `int`, and then its items. `absent` is for an
// optional that has no value. As floats, 0.0 and -0.0 are the same field, and so are all NaNs.
pub type Field =
  | absent
  | bool(Bool)
  | int(Int)
  | unsigned(u64)
  | float(F64)
  | text(Str)
  | bytes([u8])

// Returns the 64-bit hash of a list of fields.
pub inline fn hash64(fields: [Field], seed: u64 = 0) -> u64 {
  claim never allocates

  var hasher = Hasher(seed)
  hasher.add_all(fields)
  hasher.hash64()
}

// Returns the 128-bit hash of a list of fields.
pub inline fn hash128(fields: [Field], seed: u64 = 0) -> Hash128 {
  claim never allocates

  var hasher = Hasher(seed)
  hasher.add_all(fields)
  hasher.hash128()
}

// Takes fields one at a time. It has no way to add bare bytes, which could pass for other fields.
pub type Hasher { stream: keyhash.Hasher }

pub inline fn Hasher.new(seed: u64 = 0) -> Hasher {
  claim never allocates

  Hasher { stream: keyhash.Hasher(seed) }
}

// Adds the key's next field.
pub inline fn Hasher.add(edit self, field: Field) {
  claim never allocates

  @stream.add([field.tag()])
  @stream.add(field.word().le_bytes())
  if field is :text(_) | :bytes(_) { @stream.add(field.contents()) }
}

// Adds each of the fields in turn.
pub inline fn Hasher.add_all(edit self, fields: [Field]) {
  claim never allocates

  for field in fields { @add(field) }
}

// Returns the 64-bit hash of the fields so far. More can be added afterward.
pub fn Hasher.hash64(self) -> u64 {
  claim never allocates

  @stream.hash64()
}

// Returns the 128-bit hash of the fields so far. More can be added afterward.
pub fn Hasher.hash128(self) -> Hash128 {
  claim never allocates

  @stream.hash128()
}

// These numbers are part of the hash's definition.
inline fn Field.tag(self) -> u8 {
  match self {
    :absent => 0
    :bool(_) => 1
    :int(_) => 2
    :unsigned(_) => 3
    :float(_) => 4
    :text(_) => 5
    :bytes(_) => 6
  }
}

inline fn Field.word(self) -> u64 {
  match self {
    :absent => 0
    :bool(value) => if value { 1 } else { 0 }
    :int(value) => u64.wrap(value)
    :unsigned(value) => value
    // Keys that are equal need equal hashes, and -0.0 == 0.0.
    :float(value) => if value == 0.0 { 0 } else { value.bits() }
    :text(text) => u64(text.size)
    :bytes(bytes) => u64(bytes.size)
  }
}

inline fn Field.contents(self) -> [u8] {
  match self {
    :text(text) => text.bytes
    :bytes(bytes) => bytes
    :absent | :bool(_) | :int(_) | :unsigned(_) | :float(_) => []
  }
}
