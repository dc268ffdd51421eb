// Each word has only four values, so that hashes are often equal, or equal in just one word.
type Word = u64 where it < 4

test "any groups agree with comparing every pair" (words: List<(Word, Word)>, is_wide: Bool) {
  lows: List<u64> = words.map(word => u64(word.1))
  highs: List<u64> = if is_wide { words.map(word => u64(word.0)) } else { [] }
  var equal = List<(Int, Int)>()
  for later, low in lows {
    for earlier in 0..later {
      if lows[earlier] == low and highs.get(earlier) == highs.get(later) {
        equal.push((earlier, later))
      }
    }
  }

  for group_size in [1, 3, 1000] {
    found = Hashes { lows, highs }.pairs(group_size)
    expect found == Pairs { count: equal.size, first: equal.first() }
  }
}
