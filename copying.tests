test "a short copy is right at every size, in the least room that it may have" {
  from = List.filled_by(each(0..=70), i => u8(i + 1))
  var to = List.filled(max(from.size, short_room), u8(0xff))
  copy_short(edit to, from)
  expect to[..from.size] == from
}

test "a medium copy is right at every size" {
  for size in 32..=256 {
    from = List.filled_by(size, i => u8(i % 255 + 1))
    var to = List.filled(size, u8(0))
    copy_medium(edit to, from)
    expect to == from
  }
}
