// Sorts some strings in the least room that's allowed, and compares that with std's sort.
fn expect_plain_order(strings: [List<u8>]) {
  var room = List.filled(2 * strings.sum(string => prefix_size + string.size), u8(0xff))
  var size: Size = 0
  for string in strings {
    room[size + prefix_size..][..string.size].copy_from(string)
    size += close(edit room[size..], string.size)
  }

  kept = sort(edit room, size, strings.size)
  expect room[..kept] == Set.of(strings).keys().sorted().flatten()
}

test "any strings come out in order, once each" (strings: List<List<u8>>) {
  expect_plain_order(strings)
  expect_plain_order(strings + strings.reversed())
}

test "so does every list of up to five strings that start alike" {
  choices: List<List<u8>> = [[], [1], [1, 0], [1, 0xff]]
  for count in 0..=5 {
    for picks in 0..1 << (2 * count) {
      expect_plain_order(List.filled_by(count, at => choices[(picks >> (2 * at)) % 4]))
    }
  }
}
