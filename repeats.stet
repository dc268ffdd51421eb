// Finds the keys of a list that equal an earlier one.

import parallel

// How many keys a core looks up at a time, and how many show whether a list is mostly repeats.
const batch_size = 1 << 14

// Whether the key at `at` differs from all those before it.
pub spec fn is_first_at<K: Key>(keys: [K], at: Int) -> Bool {
  0 <= at < keys.size and every earlier in 0..at { keys[earlier] != keys[at] }
}

// Returns whether each key is the first of its value.
//
// Each part of the list fills a Set of its own, side by side, and its keys are then looked up in
// the Sets before it. So each extra part adds half a lookup for each key.
pub fn find_firsts<K: Key>(keys: [K], part_count: Int) -> List<Bool> {
  require part_count > 0
  claim result.size == keys.size
  claim every at in 0..keys.size { result[at] == is_first_at(keys, at) }

  part_size: Size = max(keys.size.ceil_div(part_count), 1)
  var is_first = List.filled(keys.size, false)
  var sets = List.filled_by(keys.size.ceil_div(part_size), _ => Set<read K>())
  parallel.each_index(sets.size, part => {
    // Each Set has its part's keys, and so far each flag only looks back within its own part.
    invariant every done in 0..part { holds_part(sets[done], keys, done * part_size, part_size) }
    invariant every at in 0..min(part * part_size, keys.size) {
      is_first[at] == is_new_in(keys, at, at / part_size * part_size, at)
    }

    sets[part] =
      mark_firsts(keys.chunk_up_to(part, part_size), edit is_first.chunk_up_to(part, part_size))
  })

  is_first.parallel_chunks(batch_size, (start, edit flags) => {
    // The flags before this batch are final, and the rest still only look within their own part.
    invariant every at in 0..keys.size {
      is_first[at]
        == if at < start {
          is_first_at(keys, at)
        } else {
          is_new_in(keys, at, at / part_size * part_size, at)
        }
    }

    unmark_earlier(keys, sets, part_size, start, edit flags)
  })

  is_first
}

// Clears the flags of the keys from `start` on that are in an earlier part.
inline fn unmark_earlier<K: Key>(
  keys: [K],
  sets: [Set<read K>],
  part_size: Size,
  start: Size,
  edit flags: [Bool],
) {
  proved require start + flags.size <= keys.size <= sets.size * part_size and part_size > 0
  proved require every part, seen in sets { holds_part(seen, keys, part * part_size, part_size) }
  claim every i in 0..flags.size {
    flags[i]
      == ((old flags)[i] and is_new_in(keys, start + i, 0, (start + i) / part_size * part_size))
  }

  for part, seen in sets {
    invariant every i in 0..flags.size {
      flags[i]
        == ((old flags)[i]
          and is_new_in(keys, start + i, 0, min(part, (start + i) / part_size) * part_size))
    }

    spec before = flags
    for at in max(start, (part + 1) * part_size)..start + flags.size {
      invariant every i in 0..flags.size {
        flags[i]
          == (before[i]
            and not ((part + 1) * part_size <= start + i < at and seen.has(keys[start + i])))
      }

      // Skipping the known repeats would take a branch that costs more than their lookups.
      is_new = not seen.has(keys[at])
      flags[at - start] &= is_new
    }
  }
}

// Whether the key at `at` differs from all those in `from..to`.
spec fn is_new_in<K: Key>(keys: [K], at: Int, from: Int, to: Int) -> Bool {
  0 <= at < keys.size
    and every other in max(from, 0)..min(to, keys.size) { keys[other] != keys[at] }
}

// Whether, of all the keys, a Set has just those of the part that starts at `from`.
spec fn holds_part<K: Key>(seen: Set<read K>, keys: [K], from: Int, size: Int) -> Bool {
  every at in 0..keys.size {
    seen.has(keys[at]) == not is_new_in(keys, at, from, from + size)
  }
}

// Marks the keys that are the first of their value in this part, and returns them.
fn mark_firsts<K: Key>(keys: [K], edit is_first: [Bool]) -> Set<read K> {
  require is_first.size == keys.size
  claim every at in 0..keys.size { is_first[at] == is_first_at(keys, at) }
  claim every key: K { result.has(key) == keys.has(key) }

  var seen = Set<read K>()
  seen.reserve(min(keys.size, batch_size))
  for at, key in keys {
    invariant every other: K { seen.has(other) == keys[..at].has(other) }

    // Growing step by step is slow, but a list of a few keys repeated has no use for the room.
    if at == batch_size and seen.size > at / 2 { seen.reserve(keys.size - at) }
    is_first[at] = seen.put(key)
  }

  seen
}
