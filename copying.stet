// Copies of a few bytes that don't branch on their size. Where sizes come in no set order, making
// some moves twice is quicker than a branch that's often guessed wrong.

const sixteen_zeros = [u8(0); 16]

// How many bytes `copy_short` may write, however few it copies.
pub const short_room = 16

// Copies bytes to the start of `to`, and is quickest for 4 to 32 of them. What follows them in `to`
// is left as junk.
pub inline fn copy_short(edit to: [u8], from: [u8]) {
  require to.size >= from.size, to.size >= short_room
  claim to[..from.size] == from

  if from.size < 4 or from.size > 32 { return to[..from.size].copy_from(from) }

  // The last 16 bytes, or junk if there aren't so many.
  wide = if from.size >= 16 { from } else { sixteen_zeros[..] }
  to[wide.size - 16..wide.size].copy_from(wide[wide.size - 16..])

  // Four overlapping moves cover the first 4 to 16.
  last = min(from.size, 16) - 4
  step = if from.size >= 8 { 4 } else { 0 }
  move_4(edit to, from, 0)
  move_4(edit to, from, step)
  move_4(edit to, from, last - step)
  move_4(edit to, from, last)
}

inline fn move_4(edit to: [u8], from: [u8], at: Int) {
  require 0 <= at, at + 4 <= from.size <= to.size

  to[at..at + 4].copy_from(from[at..at + 4])
}

pub inline fn copy_medium(edit to: [u8], from: [u8]) {
  require 32 <= from.size <= 256, to.size == from.size
  claim to == from

  for chunk in 0..8 {
    at = min(32 * chunk, from.size - 32)
    to[at..at + 32].copy_from(from[at..at + 32])
  }
}
