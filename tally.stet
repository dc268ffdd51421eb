// Counts how often each bit is set, over many rows of words.
//
// The counters are bit-sliced: a level holds one binary digit of every counter, so one vector
// instruction works on hundreds of them. Rows are added in pairs, with a full adder whose carries
// make a row for the next level. So on average a row costs one pass, however high the counts go.

part proofs/tally

pub type Tally { pub readonly width: Size, levels: List<Level> = [] }
  claim every level in @levels { level.digits.size == @width and level.first.size == @width }
  // No bit has been set in more rows than there are.
  claim every word in 0..@width {
    every bit in 0..64 { total(@levels, word, bit) <= row_count(@levels) }
  }

// `first` is the first row of a pair. It only counts while the level is waiting for the second.
type Level { digits: List<u64>, first: List<u64>, is_waiting: Bool }

// How many rows have been added.
pub spec fn Tally.rows(self) -> Int { row_count(@levels) }

// How many of them had this bit set in this word.
pub spec fn Tally.count(self, word: Int, bit: Int) -> Int { total(@levels, word, bit) }

// 1 if this bit is set in this word of a row, and otherwise 0.
pub spec fn digit(row: [u64], word: Int, bit: Int) -> Int {
  if 0 <= word < row.size and has_bit(row[word], bit) { 1 } else { 0 }
}

pub fn Tally.new(width: Size) -> Tally {
  claim result.width == width and result.rows() == 0
  claim every word in 0..width {
    every bit in 0..64 { result.count(word, bit) == 0 }
  }

  Tally { width }
}

// Adds a row, and uses it as scratch space.
pub fn Tally.add(edit self, edit row: List<u64>) {
  require row.size == @width
  claim @width == old @width and row.size == @width and @rows() == (old self).rows() + 1
  claim every word in 0..@width {
    every bit in 0..64 {
      @count(word, bit) == (old self).count(word, bit) + digit(old row, word, bit)
    }
  }

  for at, edit level in @levels {
    invariant every each in @levels { each.digits.size == @width and each.first.size == @width }
    invariant row_count(@levels) + (1 << at) == row_count(old @levels) + 1
    invariant every word in 0..@width {
      every bit in 0..64 {
        total(@levels, word, bit) + (digit(row, word, bit) << at)
          == total(old @levels, word, bit) + digit(old row, word, bit)
      }
    }

    spec before = @levels
    level.is_waiting = not level.is_waiting
    if level.is_waiting {
      swap(edit level.first, edit row)
      proof one_level_changes(before, @levels, at, @width)
      return
    }

    add_digits(edit level.digits, level.first, edit row)
    proof one_level_changes(before, @levels, at, @width)
  }

  @levels.push(Level { digits: List.filled(@width, 0), first: row, is_waiting: true })
}

// Returns the counts for each two words of a row, with the first word's lowest bit first. Each
// count is a Size, so there mustn't be more rows than that can hold.
pub fn Tally.counts(take self) -> List<[Size; 128]> {
  proved require @rows() <= Size.largest()
  claim result.size == @width / 2
  claim every pair, counts in result {
    every bit in 0..128 { counts[bit] == @count(2 * pair + bit / 64, bit % 64) }
  }

  spec levels = @levels
  spec width = @width

  // No carry is left over, since there's a level for each digit of the number of rows.
  var digits = List<List<u64>>(), carries = List.filled(@width, u64(0))
  for at, level in take @levels {
    invariant digits.size == at and carries.size == width
    invariant every row in digits { row.size == width }
    invariant every word in 0..width {
      every bit in 0..64 {
        number(digits, word, bit) + (digit(carries, word, bit) << at)
          == total(levels[..at], word, bit)
      }
    }

    var sums = take level.digits, first = take level.first
    if not level.is_waiting { first.fill(0) }
    add_digits(edit sums, first, edit carries)
    proof one_more_digit(digits, sums, width)
    digits.push(sums)
  }

  var counts = List.filled(@width / 2, [Size(0); 128])
  for pair, edit count in counts {
    read_counts(digits, 2 * pair, edit count[..64])
    read_counts(digits, 2 * pair + 1, edit count[64..])
  }

  counts
}

// A full adder for every bit of three rows.
simd fn add_digits(edit sums: [u64], others: [u64], edit carries: [u64]) {
  require others.size == sums.size, carries.size == sums.size
  claim every word in 0..sums.size {
    every bit in 0..64 {
      digit(sums, word, bit) + 2 * digit(carries, word, bit)
        == digit(old sums, word, bit) + digit(others, word, bit) + digit(old carries, word, bit)
    }
  }

  for at in 0..sums.size {
    (sum, other, carry) = (sums[at], others[at], carries[at])
    sums[at] = sum ^ other ^ carry
    carries[at] = (sum & other) | ((sum ^ other) & carry)
  }
}

// Reads the counts of one word's bits, each of which has to fit in a Size.
simd fn read_counts(digits: [List<u64>], word: Int, edit counts: [Size]) {
  require counts.size == 64
  proved require every level in digits { 0 <= word < level.size }
  proved require every bit in 0..64 { number(digits, word, bit) <= Size.largest() }
  claim every bit in 0..64 { counts[bit] == number(digits, word, bit) }

  var totals = [u64(0); 64]
  for at, level in reverse digits {
    invariant every bit in 0..64 { totals[bit] == number(digits[at..], word, bit) }

    bits = level[word]
    for bit in 0..64 {
      proof higher_digits_are_less(digits, at, word, bit)
      totals[bit] = with_digit(totals[bit], bits, bit)
    }
  }

  for bit in 0..64 { counts[bit] = Size(totals[bit]) }
}

// Appends one of a word's bits to a binary number. The shift loses nothing if that fits in a Size.
inline fn with_digit(higher: u64, bits: u64, bit: Int) -> u64 {
  require 0 <= bit < 64
  claim if higher <= Size.largest() { result == 2 * higher + Int(has_bit(bits, bit)) }

  (higher <<% 1) | ((bits >> bit) & 1)
}
