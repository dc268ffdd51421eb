// Hashes a key that has several fields, without joining them first.
//
//     id = fields.hash64([:text("orders"), :int(42)])
//
//     var key = fields.Hasher()
//     key.add(:text("orders"))
//     key.add(:int(42))
//     id = key.hash64()
//
// Each field reaches the mixer with its type and its size (layout.stet). So ("ab", "c") isn't
// ("a", "bc"), and 1 isn't true.

pub module

must not panic

import ./keyhash { Hash128 }
import ./layout { header_size }
import ./numbers { Number }

// `absent` is for an optional that has no value. As floats, 0.0 and -0.0 are the same field, and so
// are all NaNs. For a key that holds a list, a set or a map, see nested.stet.
//
// Careful: `==` compares fields as they were written. To compare keys, use `is_same_key`.
pub type Field =
  | absent
  | bool(Bool)
  | int(Int)
  | unsigned(u64)
  | float(F64)
  | text(Str)
  | bytes([u8])
  // Counts by its value alone, and is the same field as the float of that value.
  | number(Number)

// Whether two fields have the same type and value, with floats and numbers as one type.
pub spec fn Field.is_same_as(self, other: Field) -> Bool {
  if @as_number() is some(a) and other.as_number() is some(b) { return a.is_same_as(b) }
  self == other
}

spec fn Field.as_number(self) -> Number? {
  match self {
    :float(value) => :float(value)
    :number(number) => number
    else => none
  }
}

// The bytes that a field is fed to the mixer as.
pub spec fn Field.encoded(self) -> [u8] { layout.field_bytes(@tag(), @word(), @contents()) }

// The bytes that a list of fields is fed to the mixer as.
pub spec fn encoded(fields: [Field]) -> [u8] {
  if fields.size == 0 { [] } else { fields[0].encoded() + encoded(fields[1..]) }
}

// Different lists of fields are never fed to the mixer as the same bytes.
pub proof fn only_same_fields_share_bytes(a: [Field], b: [Field]) {
  require encoded(a) == encoded(b)
  claim a.size == b.size
  claim every i in 0..a.size { a[i].is_same_as(b[i]) }

  if a.size > 0 and b.size > 0 {
    first_field_is_fixed(a[0], encoded(a[1..]), b[0], encoded(b[1..]))
    only_same_fields_share_bytes(a[1..], b[1..])
  }
}

// Equal lists of fields are always fed as the same bytes, even if they hold 0.0 and -0.0, or two
// different NaNs.
pub proof fn same_fields_share_bytes(a: [Field], b: [Field]) {
  require a.size == b.size, every i in 0..a.size { a[i].is_same_as(b[i]) }
  claim encoded(a) == encoded(b)

  if a.size > 0 {
    same_field_has_same_bytes(a[0], b[0])
    same_fields_share_bytes(a[1..], b[1..])
  }
}

// Whether two lists of fields are the same key, which is when they're fed as the same bytes. Use it
// to confirm a cache's hit, since different keys can have one hash.
pub fn is_same_key(a: [Field], b: [Field]) -> Bool {
  claim result == (encoded(a) == encoded(b))
  claim result == (a.size == b.size and every i in 0..a.size { a[i].is_same_as(b[i]) })
  claim never allocates

  is_same = a.size == b.size and every i in 0..a.size { a[i].is_fed_like(b[i]) }
  prove every x in a {
    every y in b { x.is_fed_like(y) == x.is_same_as(y) }
  } by {
    if x.is_same_as(y) { same_field_has_same_bytes(x, y) }
    if x.encoded() == y.encoded() { first_field_is_fixed(x, [], y, []) }
  }

  proof if is_same { same_fields_share_bytes(a, b) }
  proof if encoded(a) == encoded(b) { only_same_fields_share_bytes(a, b) }
  is_same
}

inline fn Field.is_fed_like(self, other: Field) -> Bool {
  @tag() == other.tag() and @word() == other.word() and @contents() == other.contents()
}

// Returns the 64-bit hash of a list of fields.
pub inline fn hash64(fields: [Field], seed: u64 = 0) -> u64 {
  claim every bytes: [u8] {
    if bytes == encoded(fields) { result == keyhash.hash64(bytes, seed) }
  }

  claim never allocates

  var hasher = Hasher(seed)
  hasher.add_all(fields)
  hasher.hash64()
}

// Returns the 128-bit hash of a list of fields.
pub inline fn hash128(fields: [Field], seed: u64 = 0) -> Hash128 {
  claim every bytes: [u8] {
    if bytes == encoded(fields) { result == keyhash.hash128(bytes, seed) }
  }

  claim never allocates

  var hasher = Hasher(seed)
  hasher.add_all(fields)
  hasher.hash128()
}

// Takes fields one at a time. A caller can't add bare bytes, which could pass for other fields.
pub type Hasher { stream: keyhash.Hasher }

// All that has been fed to the mixer.
pub spec fn Hasher.fed(self) -> [u8] { @stream.fed }

pub spec fn Hasher.seed(self) -> u64 { @stream.seed }

pub inline fn Hasher.new(seed: u64 = 0) -> Hasher {
  claim result.fed() == [] and result.seed() == seed
  claim never allocates

  Hasher { stream: keyhash.Hasher(seed) }
}

// Adds the key's next field.
pub inline fn Hasher.add(edit self, field: Field) {
  claim @fed() == (old self).fed() + field.encoded() and @seed() == (old self).seed()
  claim never allocates

  // Each arm is compiled for its own case, so a field with no contents is only two stores.
  match field {
    :text(text) => @stream.add_field(field.tag(), field.word(), text)
    :bytes(bytes) => @stream.add_field(field.tag(), field.word(), bytes)
    else => @stream.add_field(field.tag(), field.word(), [])
  }
}

// Adds each of the fields in turn.
pub inline fn Hasher.add_all(edit self, fields: [Field]) {
  claim @fed() == (old self).fed() + encoded(fields) and @seed() == (old self).seed()
  claim never allocates

  for at, field in fields {
    invariant @fed() + encoded(fields[at..]) == (old self).fed() + encoded(fields)

    @add(field)
  }
}

// Adds bytes as they are, which is how a group is fed.
internal inline fn Hasher.add_encoded(edit self, bytes: [u8]) {
  claim @fed() == (old self).fed() + bytes and @seed() == (old self).seed()

  @stream.add(bytes)
}

// Returns the 64-bit hash of the fields so far. More can be added afterward.
pub inline fn Hasher.hash64(self) -> u64 {
  claim every bytes: [u8] {
    if bytes == @fed() { result == keyhash.hash64(bytes, @seed()) }
  }

  claim never allocates

  @stream.hash64()
}

// Returns the 128-bit hash of the fields so far. More can be added afterward.
pub inline fn Hasher.hash128(self) -> Hash128 {
  claim every bytes: [u8] {
    if bytes == @fed() { result == keyhash.hash128(bytes, @seed()) }
  }

  claim never allocates

  @stream.hash128()
}

// Here and in `word`, `absent` is left to the `else`. With all eight cases named, the compiler
// makes one jump table of these and `Hasher.add`, and the rows in bench/load.stet take 13% longer.
internal inline fn Field.tag(self) -> u8 {
  match self {
    :bool(_) => layout.bool_tag
    :int(_) => layout.int_tag
    :unsigned(_) => layout.unsigned_tag
    :float(_) => layout.float_tag
    :text(_) => layout.text_tag
    :bytes(_) => layout.bytes_tag
    :number(number) => number.header().0
    else => layout.absent_tag
  }
}

internal inline fn Field.word(self) -> u64 {
  match self {
    :bool(value) => if value { 1 } else { 0 }
    :int(value) => u64.wrap(value)
    :unsigned(value) => value
    :float(value) => numbers.float_word(value)
    :text(text) => u64(text.size)
    :bytes(bytes) => u64(bytes.size)
    :number(number) => number.header().1
    else => 0  // absent
  }
}

internal inline fn Field.contents(self) -> [u8] {
  match self {
    :text(text) => text.bytes
    :bytes(bytes) => bytes
    :absent | :bool(_) | :int(_) | :unsigned(_) | :float(_) | :number(_) => []
  }
}

internal proof fn same_field_has_same_bytes(a: Field, b: Field) {
  require a.is_same_as(b)
  claim a.encoded() == b.encoded()

  if a.as_number() is some(x) and b.as_number() is some(y) { numbers.header_shows_value(x, y) }
}

// The bytes say what the first field is, and where it ends.
internal proof fn first_field_is_fixed(a: Field, after_a: [u8], b: Field, after_b: [u8]) {
  require a.encoded() + after_a == b.encoded() + after_b
  claim a.is_same_as(b) and after_a == after_b

  spec left = a.encoded() + after_a
  spec right = b.encoded() + after_b

  // The same header gives the same type and the same word, and so contents of the same size.
  prove left[0] == a.tag() and right[0] == b.tag()
  prove left[1..header_size] == a.word().le_bytes()[..]
    and right[1..header_size] == b.word().le_bytes()[..]
  bytes_fix_word(a.word(), b.word())
  if a.as_number() is some(x) and b.as_number() is some(y) { numbers.header_shows_value(x, y) }
}

proof fn bytes_fix_word(a: u64, b: u64) {
  require a.le_bytes()[..] == b.le_bytes()[..]
  claim a == b
}
