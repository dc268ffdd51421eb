// Finds the keys of a list that equal an earlier one.

import parallel

// How many keys a core looks up at a time, and how many show whether a list is mostly repeats.
const batch_size = 1 << 14

// Returns whether each key is the first of its value.
//
// Each part of the list fills a Set of its own, side by side, and its keys are then looked up in
// the Sets before it. So each extra part adds half a lookup for each key.
pub fn find_firsts<K: Key>(keys: [K], part_count: Int) -> List<Bool> {
  require part_count > 0

  part_size: Size = max(keys.size.ceil_div(part_count), 1)
  var is_first = List.filled(keys.size, false)
  var sets = List.filled_by(keys.size.ceil_div(part_size), _ => Set<read K>())
  parallel.each_index(sets.size, part => {
    sets[part] =
      mark_firsts(keys.chunk_up_to(part, part_size), edit is_first.chunk_up_to(part, part_size))
  })

  is_first.parallel_chunks(batch_size, (start, edit flags) => {
    for part, seen in sets {
      for at in max(start, (part + 1) * part_size)..start + flags.size {
        // Skipping the known repeats would take a branch that costs more than their lookups.
        is_new = not seen.has(keys[at])
        flags[at - start] &= is_new
      }
    }
  })

  is_first
}

// Marks the keys that are the first of their value in this part, and returns them.
fn mark_firsts<K: Key>(keys: [K], edit is_first: [Bool]) -> Set<read K> {
  require is_first.size == keys.size

  var seen = Set<read K>()
  seen.reserve(min(keys.size, batch_size))
  for at, key in keys {
    // Growing step by step is slow, but a list of a few keys repeated has no use for the room.
    if at == batch_size and seen.size > at / 2 { seen.reserve(keys.size - at) }
    is_first[at] = seen.put(key)
  }

  seen
}
