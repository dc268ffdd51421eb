// The bytes that a key is fed to the mixer as. README.md has the same layout as tables.
//
// A field is a header and then any contents. A group is the tag for its kind, then what it holds,
// and then `end_tag`.
//
// Everything here is part of the hash's definition, so changing it changes stored hashes.

pub const absent_tag: u8 = 0
pub const bool_tag: u8 = 1
pub const int_tag: u8 = 2
pub const unsigned_tag: u8 = 3
pub const float_tag: u8 = 4  // It's also for a number that a float holds.
pub const text_tag: u8 = 5
pub const bytes_tag: u8 = 6
pub const list_tag: u8 = 7
pub const set_tag: u8 = 8
pub const map_tag: u8 = 9
pub const end_tag: u8 = 10
pub const positive_tag: u8 = 11  // This and the next are for a number that no float holds.
pub const negative_tag: u8 = 12

// The specs use those names just as the code does, so a slip above would change both. This second
// copy of the numbers is the check on that.
pub proof fn tags_are_as_documented() {
  claim [absent_tag, bool_tag, int_tag, unsigned_tag, float_tag] == [0, 1, 2, 3, 4]
  claim [text_tag, bytes_tag] == [5, 6]
  claim [list_tag, set_tag, map_tag, end_tag] == [7, 8, 9, 10]
  claim [positive_tag, negative_tag] == [11, 12]
}

// A field's header is its tag, and then a little-endian word for its value or its contents' size.
pub const header_size = 9

// This spells out the header again, as the check on `write_header` and `header_size`.
pub spec fn field_bytes(tag: u8, word: u64, contents: [u8]) -> [u8] {
  [tag] + word.le_bytes()[..] + contents
}

// The contents are left to the caller, since each has its own quickest way to copy them.
pub inline fn write_header(edit bytes: [u8], at: Int, tag: u8, word: u64) {
  require 0 <= at, at + header_size <= bytes.size

  bytes[at] = tag
  bytes.store_le64(at + 1, word)
}
