// Counts how often each bit is set, over many rows of words.
//
// The counters are bit-sliced: a level holds one binary digit of every counter, so one vector
// instruction works on hundreds of them. Rows are added in pairs, with a full adder whose carries
// make a row for the next level. So on average a row costs one pass, however high the counts go.

pub type Tally { width: Size, levels: List<Level> = [] }

// `first` is the first row of a pair. It only counts while the level is waiting for the second.
type Level { digits: List<u64>, first: List<u64>, is_waiting: Bool }

pub fn Tally.new(width: Size) -> Tally { Tally { width } }

// Adds a row, and uses it as scratch space.
pub fn Tally.add(edit self, edit row: List<u64>) {
  require row.size == @width

  for edit level in @levels {
    level.is_waiting = not level.is_waiting
    if level.is_waiting { return swap(edit level.first, edit row) }
    add_digits(edit level.digits, level.first, edit row)
  }

  @levels.push(Level { digits: List.filled(@width, 0), first: row, is_waiting: true })
}

// Returns the counts for each two words of a row, with the first word's lowest bit first.
pub fn Tally.counts(take self) -> List<[Size; 128]> {
  // No carry is left over, since there's a level for each digit of the number of rows.
  var digits = List<List<u64>>(), carries = List.filled(@width, u64(0))
  for level in take @levels {
    var sums = take level.digits, first = take level.first
    if not level.is_waiting { first.fill(0) }
    add_digits(edit sums, first, edit carries)
    digits.push(sums)
  }

  var counts = List.filled(@width / 2, [Size(0); 128])
  for pair, edit count in counts {
    read_counts(digits, 2 * pair, edit count[..64])
    read_counts(digits, 2 * pair + 1, edit count[64..])
  }

  counts
}

// A full adder for every bit of three rows.
simd fn add_digits(edit sums: [u64], others: [u64], edit carries: [u64]) {
  require others.size == sums.size, carries.size == sums.size

  for at in 0..sums.size {
    (sum, other, carry) = (sums[at], others[at], carries[at])
    sums[at] = sum ^ other ^ carry
    carries[at] = (sum & other) | ((sum ^ other) & carry)
  }
}

simd fn read_counts(digits: [List<u64>], word: Int, edit counts: [Size]) {
  require counts.size == 64

  var totals = [u64(0); 64]
  for level in reverse digits {
    bits = level[word]
    for bit in 0..64 { totals[bit] = (totals[bit] <<% 1) | ((bits >> bit) & 1) }
  }

  for bit in 0..64 { counts[bit] = Size(totals[bit]) }
}
