// Finds the keys of a list that equal an earlier one.

import parallel

// One part of the list. `is_first` says which of its keys haven't come before in that part.
type Part<K: Key> { seen: Set<read K>, is_first: List<Bool> }

// How many keys a core looks up at a time.
const batch_size = 1 << 14

// Returns whether each key is the first of its value.
//
// Each part of the list fills a Set of its own, side by side, and its keys are then looked up in
// the Sets before it. So each extra part adds half a lookup for each key.
pub fn find_firsts<K: Key>(keys: [K], part_count: Int) -> List<Bool> {
  require part_count > 0

  part_size = max(keys.size.ceil_div(part_count), 1)
  parts = parallel.filled_by(keys.size.ceil_div(part_size), number => {
    Part.of(keys.chunk_up_to(number, part_size))
  })

  var is_first = List<Bool>()
  is_first.reserve_exact(keys.size)
  for part in parts { is_first.extend(part.is_first) }
  is_first.parallel_chunks(batch_size, (start, edit flags) => {
    for number, part in parts {
      for at in max(start, (number + 1) * part_size)..start + flags.size {
        is_new = not part.seen.has(keys[at])
        flags[at - start] &= is_new
      }
    }
  })

  is_first
}

fn Part.of<K: Key>(keys: [K]) -> Part<K> {
  var seen = Set<read K>(), is_first = List.filled(keys.size, false)
  seen.reserve(keys.size)
  for at, key in keys { is_first[at] = seen.put(key) }
  Part { seen, is_first }
}
