// Sorts byte strings and drops their repeats, in room that the caller lends. It's how a set's
// members and a map's entries are put in order without allocating.
//
// The strings lie one after another, each in a frame: a word for its size, and then its bytes. They
// differ in size, so they can't be swapped in place as std's sorts would, and are merged instead.

pub const header_size = 8

// How many times a run of frames may still be halved. No slice has more than 2^48 items.
type Halvings = Int where 0 <= it <= 48

// Makes a frame of the `size` bytes that have been put after its header, and returns its size.
pub fn close(edit frame: [u8], size: Size) -> Size {
  require header_size + size <= frame.size

  frame.store_le64(0, u64(size))
  header_size + size
}

// The first `size` bytes of `room` are `count` frames. This replaces them with their strings, in
// rising order with no repeats or headers, and returns how many bytes those take.
pub fn sort(edit room: [u8], size: Size, count: Size) -> Size {
  require 2 * size <= room.size

  kept = merge_sort(edit room[..size], count, halvings: 48, edit room[size..])
  drop_headers(edit room[..kept])
}

// Returns the size of the frames that are kept, which end up at the start.
fn merge_sort(edit frames: [u8], count: Size, halvings: Halvings, edit spare: [u8]) -> Size {
  require frames.size <= spare.size
  decreases halvings

  if count < 2 { return frames.size }
  middle = size_of_first(frames, count / 2)
  left = merge_sort(edit frames[..middle], count / 2, halvings - 1, edit spare)
  right = merge_sort(edit frames[middle..], count - count / 2, halvings - 1, edit spare)
  kept = merge(frames[..left], frames[middle..middle + right], edit spare)
  frames[..kept].copy_from(spare[..kept])
  kept
}

// Merges two sorted runs of frames into `out`, and returns its size. A string that's in both is
// kept once.
fn merge(left_run: [u8], right_run: [u8], edit out: [u8]) -> Size {
  require left_run.size + right_run.size <= out.size

  var left = left_run, right = right_run, size: Size = 0
  while left.size > 0 or right.size > 0 {
    is_left_next = not goes_before(right, left)
    is_right_next = not goes_before(left, right)
    next = first_frame(if is_left_next { left } else { right })
    out[size..size + next.size].copy_from(next)
    size += next.size
    if is_left_next { left = left[next.size..] }
    if is_right_next { right = right[next.size..] }
  }

  size
}

// Whether one run's first string is less than another's. A run that's used up goes last.
inline fn goes_before(run: [u8], other: [u8]) -> Bool {
  if run.size == 0 or other.size == 0 { return run.size > 0 }
  first_frame(run)[header_size..].less(first_frame(other)[header_size..])
}

inline fn first_frame(frames: [u8]) -> [u8] { frames[..header_size + Int(frames.load_le64(0))] }

fn size_of_first(frames: [u8], count: Size) -> Size {
  var size: Size = 0
  for _ in 0..count { size += first_frame(frames[size..]).size }
  size
}

// Moves the strings together, and returns their size.
fn drop_headers(edit frames: [u8]) -> Size {
  var at: Size = 0, kept: Size = 0
  while at < frames.size {
    size = first_frame(frames[at..]).size - header_size
    frames.copy_items(from: at + header_size, to: kept, size)
    at += header_size + size
    kept += size
  }

  kept
}
