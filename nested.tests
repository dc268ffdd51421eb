test "a flat key keeps its hash" {
  var key = Hasher()
  key.add(:text("orders"))
  key.add(:int(42))
  expect key.hash64() == 0x1840_ca11_fcfb_55be
  expect key.hash128() == fields.hash128([:text("orders"), :int(42)])
}

test "a key that was begun with flat fields can go on with a list" (seed: u64) {
  var flat = fields.Hasher(seed)
  flat.add(:int(1))
  var key = Hasher.after(flat)
  key.begin_list()
  key.add(:int(3))
  key.end_list()
  bytes = concat([[2], u64(1).le_bytes(), [7, 2], u64(3).le_bytes(), [10]])
  expect key.hash128() == keyhash.hash128(bytes, seed)
}

test "an unfinished list is refused until it's ended" {
  var key = Hasher()
  for _ in 0..2 { key.begin_list() }
  for _ in 0..2 {
    expect key.hash64() fails :unfinished_list
    expect key.hash128() fails :unfinished_list
    key.end_list()
  }

  expect key.hash64() == keyhash.hash64([7, 7, 10, 10])
}

test "an end with no beginning is refused, and changes nothing" {
  var key = Hasher()
  expect key.end_list() fails :no_list_to_end
  key.begin_list()
  key.end_list()
  expect key.end_list() fails :no_list_to_end
  expect key.hash64() == keyhash.hash64([7, 10])
}
