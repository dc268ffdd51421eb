import random

test "the counts agree with adding up each bit" (rows: u8, pairs: u8, seed: u64) {
  width = 2 * (Int(pairs) % 7)
  var rng = random.new(seed)
  var tally = Tally(width)
  var expected = List.filled(width / 2, [Size(0); 128])
  var row = List.filled(width, u64(0))
  for _ in 0..rows {
    for at, edit word in row {
      word = rng.next()
      for bit in 0..64 {
        expected[at / 2][at % 2 * 64 + bit] += Int((word >> bit) & 1)
      }
    }

    tally.add(edit row)
  }

  expect tally.counts() == expected
}

test "a bit that's always set carries through every level" {
  rows = each(0, 1, 2, 3, 255, 256, 257, 65_535, 65_536)
  var tally = Tally(2), row: List<u64> = [0, 0]
  for _ in 0..rows {
    row.copy_from([u64.max_value(), 0])
    tally.add(edit row)
  }

  for bit, count in tally.counts()[0] {
    expect count == if bit < 64 { rows } else { 0 }
  }
}
