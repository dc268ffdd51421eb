import /tests/plain

test "the known sum is that of the plain version's hashes" {
  expect known_sum == sum_of_hashes((bytes, seed) => {
    (high, low) = plain.hash(bytes, seed)
    Hash128 { high, low }
  })
}
