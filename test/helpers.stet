// Helpers that tests share with large_groups.stet, which is a program and so can't import a .tests
// file. Those that only tests use are in helpers.tests.

import keyhash/fields
import keyhash/nested { Value }

pub const seeds = [u64(0), 7]

// A key's hashes at both widths and with both seeds, in the least room that it may have. A flat key
// also goes through `fields`, which has to give the same.
pub fn hashes(key: [Value]) -> List<u64> {
  var room = List.filled(nested.room_for(key), u8(0xff)), found = List<u64>()
  flat = key.filter_map(value => value.field())
  for seed in seeds {
    narrow = nested.hash64(key, edit room, seed)
    wide = nested.hash128(key, edit room, seed)
    if flat.size == key.size
        and (fields.hash64(flat, seed) != narrow or fields.hash128(flat, seed) != wide) {
      panic("a flat key has the same hashes in `fields` and `nested`")
    }

    found += [narrow, wide.low, wide.high]
  }

  found
}
