// Hashes a key that holds lists, sets and maps as well as fields.
//
//     var room = [u8(0); 1024]
//     id = nested.hash64([:text("article"), :set([:text("news"), :text("art")])], edit room)
//
// Except in JavaScript, hashing never allocates, so the caller lends the room in which sets and
// maps are sorted.
//
// A field reaches the mixer just as in fields.stet, so a flat key has the same hash in both.
// layout.stet says how a group does.

pub module

must not panic

part sameness, writing, proofs/sameness, proofs/writing

import ./documents { Document }
import ./fields { Field }
import ./frames { in_order, joined }
import ./keyhash { Hash128 }
import ./layout { end_tag, header_size, list_tag, map_tag, set_tag }
import ./numbers { Number }

// How many groups a value may have inside one another. Each takes some of the stack.
pub const depth_limit = 128

// A field, or a group of values. It only borrows what it holds, so one that's written out in the
// code needs no allocation. For one whose shape isn't known until run time, see documents.stet.
//
// Careful: `==` compares values as they were written. To compare keys, make documents of them.
pub type Value =
  | absent
  | bool(Bool)
  | int(Int)
  | unsigned(u64)
  | float(F64)
  | text(Str)
  | bytes([u8])
  | number(Number)
  // Order and repeats count.
  | list([Value])
  // Neither order nor repeats count.
  | set([Value])
  // A set of entries, each a name and a value. One name with two values is two entries.
  | map([(Value, Value)])
  // The same as the value that it was made of.
  | document(read Document)

pub fn Value.of(field: Field) -> Value {
  claim result.field() is some(same) and identical(same, field)

  match field {
    :absent => :absent
    :bool(value) => :bool(value)
    :int(value) => :int(value)
    :unsigned(value) => :unsigned(value)
    :float(value) => :float(value)
    :text(text) => :text(text)
    :bytes(bytes) => :bytes(bytes)
    :number(number) => :number(number)
  }
}

// The field that this is, unless it's a group or a document.
pub inline fn Value.field(self) -> Field? {
  match self {
    :absent => :absent
    :bool(value) => :bool(value)
    :int(value) => :int(value)
    :unsigned(value) => :unsigned(value)
    :float(value) => :float(value)
    :text(text) => :text(text)
    :bytes(bytes) => :bytes(bytes)
    :number(number) => :number(number)
    :list(_) | :set(_) | :map(_) | :document(_) => none
  }
}

// The bytes that a value is fed to the mixer as.
pub spec fn Value.encoded(self) -> [u8] {
  match self {
    :list(items) => [list_tag] + joined(each_encoded(items)) + [end_tag]
    :set(members) => [set_tag] + joined(in_order(each_encoded(members))) + [end_tag]
    :map(entries) => [map_tag] + joined(in_order(each_entry_encoded(entries))) + [end_tag]
    :document(document) => document.bytes
    else => (@field() else never).encoded()
  }
}

// The bytes that a key is fed to the mixer as.
pub spec fn encoded(key: [Value]) -> [u8] { joined(each_encoded(key)) }

internal spec fn each_encoded(values: [Value]) -> [[u8]] { values.map(item => item.encoded()) }

// An entry's bytes are its name's and then its value's.
spec fn entry_bytes(entry: (Value, Value)) -> [u8] { entry.0.encoded() + entry.1.encoded() }

internal spec fn each_entry_encoded(entries: [(Value, Value)]) -> [[u8]] {
  entries.map(entry => entry_bytes(entry))
}

// Whether a value has no more than `levels` groups inside one another.
pub spec fn Value.is_within(self, levels: Int) -> Bool {
  match self {
    :list(items) | :set(items) => levels > 0 and every item in items { item.is_within(levels - 1) }
    :map(entries) => levels > 0 and every entry in entries {
      entry.0.is_within(levels - 1) and entry.1.is_within(levels - 1)
    }
    else => true
  }
}

// What a member or an entry takes beyond its own bytes while it's sorted. It's the specs' own copy
// of `frames.prefix_size`, so that a change there can't quietly change the room that callers need.
const member_overhead = 8

// A value's size with all its repeats, and that overhead. The 2 is for a group's two tags.
pub spec fn Value.unsorted_size(self) -> Int {
  claim result >= 0

  match self {
    :list(items) => 2 + items.sum(item => item.unsorted_size())
    :set(members) => 2 + members.sum(member => member_overhead + member.unsorted_size())
    :map(entries) =>
      2 + entries.sum(entry => member_overhead + entry.0.unsorted_size() + entry.1.unsorted_size())
    :document(document) => document.bytes.size
    else => (@field() else never).encoded().size
  }
}

// Whether so many bytes are room enough for a value.
pub spec fn Value.fits_in(self, room: Int) -> Bool {
  match self {
    :list(items) => every item in items { item.fits_in(room) }
    :set(_) | :map(_) => 2 * @unsorted_size() <= room
    else => true
  }
}

// Whether a key is hashed, given so many bytes of room. Any other is refused.
pub spec fn is_accepted(key: [Value], room: Int) -> Bool {
  every value in key { value.is_within(depth_limit) and value.fits_in(room) }
}

// Why a key wasn't hashed. A call that's refused leaves its hasher as it was.
pub type Refusal =
  | too_deep
  | too_little_room(needed: Size)
  // It needs more room than a slice can have.
  | too_large
  | unfinished_list
  | no_list_to_end

Refusal is Shown {
  fn text(self) -> Text {
    match self {
      :too_deep => "the key's groups are nested more than {depth_limit} deep"
      :too_little_room(needed) => "the key's sets and maps need {needed} bytes of room"
      :too_large => "the key has a set or a map that's too large to sort"
      :unfinished_list => "a list was begun and not ended"
      :no_list_to_end => "a list was ended that wasn't begun"
    }
  }
}

// Returns the 64-bit hash of a key. It overwrites `room`, which needs `room_for(key)` bytes.
pub fn hash64(key: [Value], edit room: [u8], seed: u64 = 0) -> u64 fails Refusal {
  claim succeeds == is_accepted(key, room.size)
  claim if succeeds {
    every bytes: [u8] {
      if bytes == encoded(key) { result == keyhash.hash64(bytes, seed) }
    }
  }

  claim never allocates

  var hasher = Hasher(seed)
  hasher.add_values(key, edit room)
  hasher.hash64()
}

// Returns the 128-bit hash of a key. It overwrites `room`, which needs `room_for(key)` bytes.
pub fn hash128(key: [Value], edit room: [u8], seed: u64 = 0) -> Hash128 fails Refusal {
  claim succeeds == is_accepted(key, room.size)
  claim if succeeds {
    every bytes: [u8] {
      if bytes == encoded(key) { result == keyhash.hash128(bytes, seed) }
    }
  }

  claim never allocates

  var hasher = Hasher(seed)
  hasher.add_values(key, edit room)
  hasher.hash128()
}

// How many bytes of room it takes to hash a key, which is 0 if it has no set or map.
pub fn room_for(key: [Value]) -> Size fails Refusal {
  claim every room in 0..=Size.max_items() {
    is_accepted(key, room) == (succeeds and result <= room)
  }

  claim never allocates

  prove every value in key {
    every room in 0..=Size.max_items() {
      if value.fits_in(room) { value.fits_in(Size.max_items()) }
    }
  } by {
    more_room_is_enough(value, room, Size.max_items())
  }

  room_to_feed(key, depth_limit)
}

// The bytes that a value is fed as. Unlike hashing, this allocates.
internal fn Value.to_bytes(self) -> List<u8> fails Refusal {
  claim succeeds == (@is_within(depth_limit) and 2 * @unsorted_size() <= Size.max_items())
  claim if succeeds { result == @encoded() }

  var room = List.filled(2 * measure(self, depth_limit), u8(0))
  size = write(self, depth_limit, edit room)
  copy room[..size]
}

// Takes a key one part at a time. A list can come item by item, without being counted or held:
//
//     var key = nested.Hasher()
//     key.add(:text("orders"))
//     key.begin_list()
//     for id in ids { key.add(:int(id)) }
//     key.end_list()
//     id = key.hash64()
pub type Hasher {
  flat: fields.Hasher,
  // How many lists have been begun and not ended.
  pub readonly open_lists: Size = 0,
}

// All that has been fed to the mixer.
pub spec fn Hasher.fed(self) -> [u8] { @flat.fed() }

pub spec fn Hasher.seed(self) -> u64 { @flat.seed() }

pub inline fn Hasher.new(seed: u64 = 0) -> Hasher {
  claim result.fed() == [] and result.seed() == seed and result.open_lists == 0
  claim never allocates

  Hasher { flat: fields.Hasher(seed) }
}

// Carries on a key that was begun with flat fields.
pub inline fn Hasher.after(flat: fields.Hasher) -> Hasher {
  claim result.fed() == flat.fed() and result.seed() == flat.seed() and result.open_lists == 0
  claim never allocates

  Hasher { flat }
}

// Adds a field to the innermost open list, or to the key itself if there's none.
pub inline fn Hasher.add(edit self, field: Field) {
  claim @fed() == (old self).fed() + field.encoded() and @seed() == (old self).seed()
  claim @open_lists == old @open_lists
  claim never allocates

  @flat.add(field)
}

// Adds a field or a whole group. It overwrites `room`, which needs `room_for([value])` bytes.
pub fn Hasher.add_value(edit self, value: Value, edit room: [u8]) fails Refusal {
  claim succeeds == is_accepted([value], room.size)
  claim @fed() == (old self).fed() + if succeeds { value.encoded() } else { [] }
  claim @seed() == (old self).seed() and @open_lists == old @open_lists
  claim never allocates

  @add_values([value], edit room)
}

// Adds each of the values in turn, or none of them if one is refused.
pub fn Hasher.add_values(edit self, values: [Value], edit room: [u8]) fails Refusal {
  claim succeeds == is_accepted(values, room.size)
  claim @fed() == (old self).fed() + if succeeds { encoded(values) } else { [] }
  claim @seed() == (old self).seed() and @open_lists == old @open_lists
  claim never allocates

  needed = room_for(values)
  if needed > room.size { fail :too_little_room(needed) }
  feed(edit @flat, values, depth_limit, edit room)
}

// Begins a list, whose items are all that's added until its `end_list`. It's only refused if
// `open_lists`, which is a Size, can't count any higher.
pub fn Hasher.begin_list(edit self) fails Refusal {
  claim fails == (old @open_lists == Size.largest())
  claim if fails {
    identical(self, old self)
  } else {
    @fed() == (old self).fed() + [list_tag] and @open_lists == old @open_lists + 1
  }

  claim @seed() == (old self).seed()
  claim never allocates

  @open_lists = Size.of(@open_lists + 1) else fail :too_deep
  @flat.add_encoded([list_tag])
}

// Ends the innermost open list.
pub fn Hasher.end_list(edit self) fails Refusal {
  claim fails == (old @open_lists == 0)
  claim if fails {
    identical(self, old self)
  } else {
    @fed() == (old self).fed() + [end_tag] and @open_lists == old @open_lists - 1
  }

  claim @seed() == (old self).seed()
  claim never allocates

  @open_lists = Size.of(@open_lists - 1) else fail :no_list_to_end
  @flat.add_encoded([end_tag])
}

// Returns the 64-bit hash of the key so far, unless a list is open. More can be added afterward.
pub inline fn Hasher.hash64(self) -> u64 fails Refusal {
  claim fails == (@open_lists > 0)
  claim if succeeds {
    every bytes: [u8] {
      if bytes == @fed() { result == keyhash.hash64(bytes, @seed()) }
    }
  }

  claim never allocates

  if @open_lists > 0 { fail :unfinished_list }
  @flat.hash64()
}

// Returns the 128-bit hash of the key so far, unless a list is open. More can be added afterward.
pub inline fn Hasher.hash128(self) -> Hash128 fails Refusal {
  claim fails == (@open_lists > 0)
  claim if succeeds {
    every bytes: [u8] {
      if bytes == @fed() { result == keyhash.hash128(bytes, @seed()) }
    }
  }

  claim never allocates

  if @open_lists > 0 { fail :unfinished_list }
  @flat.hash128()
}
