test "any number of parts finds the same keys" (keys: List<u8>) {
  expected = List.filled_by(keys.size, at => not keys[..at].has(keys[at]))
  for part_count in 1..=5 { expect find_firsts(keys, part_count) == expected }
}

test "parts that end inside a batch" {
  period = each(1, 5000, batch_size + 1)
  keys = List.filled_by(2 * batch_size + 7, at => at % period)
  expect find_firsts(keys, 3) == List.filled_by(keys.size, at => at < period)
}

test "a part of more than a batch, whether or not its first keys make it reserve more room" {
  period = each(batch_size / 2, batch_size / 2 + 1)
  keys = List.filled_by(batch_size + 7, at => at % period)
  expect find_firsts(keys, 1) == List.filled_by(keys.size, at => at < period)
}
