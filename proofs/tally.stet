// What a Tally's levels stand for, and the lemmas about them.

part of tally

spec fn Level.count(self, word: Int, bit: Int) -> Int {
  digit(@digits, word, bit) + if @is_waiting { digit(@first, word, bit) } else { 0 }
}

// Each level is worth twice as much as the one before it.
spec fn total(levels: [Level], word: Int, bit: Int) -> Int {
  claim result >= 0

  if levels.size == 0 { return 0 }
  top = levels.size - 1
  total(levels[..top], word, bit) + (levels[top].count(word, bit) << top)
}

// The levels that are waiting are the binary digits of the number of rows.
spec fn row_count(levels: [Level]) -> Int {
  claim 0 <= result < 1 << levels.size

  if levels.size == 0 { return 0 }
  top = levels.size - 1
  row_count(levels[..top]) + if levels[top].is_waiting { 1 << top } else { 0 }
}

// What a binary number's digits add up to, with the lowest first.
spec fn number(digits: [List<u64>], word: Int, bit: Int) -> Int {
  claim result >= 0

  if digits.size == 0 { return 0 }
  digit(digits[0], word, bit) + 2 * number(digits[1..], word, bit)
}

proof fn higher_digits_are_less(digits: [List<u64>], at: Int, word: Int, bit: Int) {
  require 0 <= at <= digits.size
  claim number(digits[at..], word, bit) <= number(digits, word, bit)

  if at > 0 { higher_digits_are_less(digits, at - 1, word, bit) }
}

proof fn one_level_changes(before: [Level], after: [Level], at: Int, width: Int) {
  require 0 <= at < before.size, after.size == before.size
  require every other in 0..before.size { other == at or after[other] == before[other] }
  claim row_count(after) + (Int(before[at].is_waiting) << at)
    == row_count(before) + (Int(after[at].is_waiting) << at)
  claim every word in 0..width {
    every bit in 0..64 {
      total(after, word, bit) + (before[at].count(word, bit) << at)
        == total(before, word, bit) + (after[at].count(word, bit) << at)
    }
  }

  top = before.size - 1
  if at < top { one_level_changes(before[..top], after[..top], at, width) }
}

proof fn one_more_digit(digits: [List<u64>], top: List<u64>, width: Int) {
  claim every word in 0..width {
    every bit in 0..64 {
      number(digits + [top], word, bit)
        == number(digits, word, bit) + (digit(top, word, bit) << digits.size)
    }
  }

  if digits.size > 0 { one_more_digit(digits[1..], top, width) }
}
