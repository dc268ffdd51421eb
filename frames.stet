// Sorts byte strings and drops their repeats, in room that the caller lends. It's how a set's
// members and a map's entries are put in order without allocating.
//
// The strings lie one after another, each in a frame: a prefix that gives its size, and then its
// bytes. They differ in size, so they can't be swapped in place as std's sorts would, and are
// merged instead.

part proofs/frames

// A prefix is one word. It's only there for the sorting, and never reaches the mixer.
pub const prefix_size = 8

// This many halvings take `Size.max_items()` frames down to one.
const most_halvings = 48

// How many times a run of frames may still be halved.
type Halvings = Int where 0 <= it <= most_halvings

pub spec fn joined(strings: [[u8]]) -> [u8] {
  if strings.size == 0 { [] } else { strings[0] + joined(strings[1..]) }
}

pub spec fn has_all(strings: [[u8]], others: [[u8]]) -> Bool {
  every other in others { strings.has(other) }
}

pub spec fn is_rising(strings: [[u8]]) -> Bool {
  every later in 0..strings.size {
    every earlier in 0..later { strings[earlier].less(strings[later]) }
  }
}

// The same strings in rising order, once each.
pub spec fn in_order(strings: [[u8]]) -> [[u8]] {
  claim is_rising(result) and has_all(result, strings) and has_all(strings, result)

  if strings.size == 0 { [] } else { merged([strings[0]], in_order(strings[1..])) }
}

spec fn frame_size(bytes: [u8]) -> Int {
  if bytes.size < prefix_size {
    prefix_size
  } else {
    prefix_size + bytes[..prefix_size].load_le64(0)
  }
}

// Whether some bytes are whole frames, and nothing else.
pub spec fn is_framed(bytes: [u8]) -> Bool {
  if frame_size(bytes) > bytes.size {
    bytes.size == 0
  } else {
    is_framed(bytes[frame_size(bytes)..])
  }
}

pub spec fn strings_in(frames: [u8]) -> [[u8]] {
  size = frame_size(frames)
  if size > frames.size { [] } else { [frames[prefix_size..size]] + strings_in(frames[size..]) }
}

// Makes a frame of the `size` bytes that have been put after its prefix, and returns its size.
pub fn close(edit frame: [u8], size: Size) -> Size {
  require prefix_size + size <= frame.size
  claim result == prefix_size + size and is_framed(frame[..result])
  claim strings_in(frame[..result]) == [(old frame)[prefix_size..result]]

  frame.store_le64(0, u64(size))
  prefix_size + size
}

// The first `size` bytes of `room` are `count` frames. This replaces them with their strings, in
// rising order with no repeats or prefixes, and returns how many bytes those take.
pub fn sort(edit room: [u8], size: Size, count: Size) -> Size {
  require 2 * size <= room.size, count <= Size.max_items()
  proved require is_framed(room[..size]) and strings_in(room[..size]).size == count
  claim result <= size and room[..result] == joined(in_order(strings_in((old room)[..size])))

  kept = merge_sort(edit room[..size], count, most_halvings, edit room[size..])
  drop_prefixes(edit room[..kept])
}

// Returns the size of the frames that are kept, which end up at the start.
fn merge_sort(edit frames: [u8], count: Size, halvings: Halvings, edit spare: [u8]) -> Size {
  require frames.size <= spare.size
  proved require is_framed(frames) and strings_in(frames).size == count and count <= 1 << halvings
  decreases halvings
  claim result <= frames.size and is_framed(frames[..result])
  claim strings_in(frames[..result]) == in_order(strings_in(old frames))

  if count < 2 { return frames.size }
  middle = size_of_first(frames, count / 2)
  proof runs_join(frames[..middle], frames[middle..], frames)
  proof halves_merge(strings_in(frames[..middle]), strings_in(frames[middle..]))
  left = merge_sort(edit frames[..middle], count / 2, halvings - 1, edit spare)
  right = merge_sort(edit frames[middle..], count - count / 2, halvings - 1, edit spare)
  kept = merge(frames[..left], frames[middle..middle + right], edit spare)
  frames[..kept].copy_from(spare[..kept])
  kept
}

// Merges two sorted runs of frames into `out`, and returns its size. A string that's in both is
// kept once.
fn merge(left_run: [u8], right_run: [u8], edit out: [u8]) -> Size {
  require left_run.size + right_run.size <= out.size
  proved require is_framed(left_run) and is_framed(right_run)
  claim result <= left_run.size + right_run.size and is_framed(out[..result])
  claim strings_in(out[..result]) == merged(strings_in(left_run), strings_in(right_run))
  claim terminates

  var left = left_run, right = right_run, size: Size = 0
  while left.size > 0 or right.size > 0 {
    invariant size + left.size + right.size <= left_run.size + right_run.size
    invariant is_framed(left) and is_framed(right) and is_framed(out[..size])
    invariant strings_in(out[..size]) + merged(strings_in(left), strings_in(right))
      == merged(strings_in(left_run), strings_in(right_run))
    decreases left.size + right.size

    spec done = out[..size]
    is_left_next = not goes_before(right, left)
    is_right_next = not goes_before(left, right)
    next = first_frame(if is_left_next { left } else { right })
    out[size..size + next.size].copy_from(next)
    size += next.size
    proof runs_join(done, next, out[..size])
    if is_left_next { left = left[next.size..] }
    if is_right_next { right = right[next.size..] }
  }

  size
}

// Whether one run's first string is less than another's. A run that's used up goes last.
inline fn goes_before(run: [u8], other: [u8]) -> Bool {
  proved require is_framed(run) and is_framed(other)

  if run.size == 0 or other.size == 0 { return run.size > 0 }
  first_frame(run)[prefix_size..].less(first_frame(other)[prefix_size..])
}

inline fn first_frame(frames: [u8]) -> [u8] {
  proved require frames.size > 0 and is_framed(frames)
  claim prefix_size <= result.size <= frames.size and result == frames[..result.size]
  claim is_framed(result) and is_framed(frames[result.size..])
  claim strings_in(result) == [result[prefix_size..]]
  claim strings_in(frames) == strings_in(result) + strings_in(frames[result.size..])

  frames[..prefix_size + Int(frames.load_le64(0))]
}

fn size_of_first(frames: [u8], count: Size) -> Size {
  proved require is_framed(frames) and count <= strings_in(frames).size
  claim result <= frames.size and is_framed(frames[..result])
  claim strings_in(frames[..result]).size == count

  var size: Size = 0
  for done in 0..count {
    invariant strings_in(frames[..size]).size == done

    next = first_frame(frames[size..])
    proof runs_join(frames[..size], next, frames[..size + next.size])
    size += next.size
  }

  size
}

// Moves the strings together, and returns their size.
fn drop_prefixes(edit frames: [u8]) -> Size {
  proved require is_framed(frames)
  claim result <= frames.size and frames[..result] == joined(strings_in(old frames))

  var at: Size = 0, kept: Size = 0
  while at < frames.size {
    invariant kept <= at <= frames.size and is_framed(frames[at..])
    invariant frames[..kept] + joined(strings_in(frames[at..])) == joined(strings_in(old frames))

    size = first_frame(frames[at..]).size - prefix_size
    frames.copy_items(from: at + prefix_size, to: kept, size)
    at += prefix_size + size
    kept += size
  }

  kept
}
