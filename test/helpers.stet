// Helpers that several tests share. It isn't a .tests file, since large_groups.stet is a program.

import codec
import keyhash/fields
import keyhash/nested { Value }

pub const seeds = [u64(0), 7]

// Reads hex digits, which may have spaces among them.
pub fn from_hex(digits: Str) -> List<u8> {
  codec.from_hex(digits.replace(" ", "")) else panic("the digits are hex")
}

// A key's hashes at both widths and with both seeds, in the least room that it may have. A flat key
// also goes through `fields`, which has to give the same.
pub fn hashes(key: [Value]) -> List<u64> {
  var room = List.filled(nested.room_for(key), u8(0xff)), found = List<u64>()
  flat = key.filter_map(value => value.field())
  for seed in seeds {
    narrow = nested.hash64(key, edit room, seed)
    wide = nested.hash128(key, edit room, seed)
    if flat.size == key.size
        and (fields.hash64(flat, seed) != narrow or fields.hash128(flat, seed) != wide) {
      panic("a flat key has the same hashes in `fields` and `nested`")
    }

    found += [narrow, wide.low, wide.high]
  }

  found
}

pub fn agree(keys: [List<Value>]) -> Bool { keys.all(key => hashes(key) == hashes(keys[0])) }

// Each seed gives a key two words, and no two of all those words may be equal.
pub fn differ(keys: [List<Value>]) -> Bool {
  Set.of(keys.flat_map(key => hashes(key))).size == 2 * seeds.size * keys.size
}
