// The bytes of a value show where it ends, so values that are joined can only be split in one way.
// The rest is an induction on the values.

part of nested

// A token is a field, or the byte that begins or ends a group.
spec fn token_size(bytes: [u8]) -> Int {
  claim result >= 1

  if bytes.size == 0 or list_tag <= bytes[0] <= end_tag { return 1 }
  has_contents = bytes[0] == layout.text_tag or bytes[0] == layout.bytes_tag
  if bytes.size < header_size or not has_contents { return header_size }
  header_size + bytes[1..header_size].load_le64(0)
}

spec fn depth_change(tag: u8) -> Int {
  if list_tag <= tag < end_tag { 1 } else if tag == end_tag { -1 } else { 0 }
}

// Whether some bytes are tokens that end `open` groups, and stop there.
spec fn closes(bytes: [u8], open: Int) -> Bool {
  decreases bytes.size

  if open <= 0 { return open == 0 and bytes.size == 0 }
  size = token_size(bytes)
  size <= bytes.size and closes(bytes[size..], open + depth_change(bytes[0]))
}

// Whether some bytes are one field, or one group from its beginning to its end.
internal spec fn is_one_value(bytes: [u8]) -> Bool {
  size = token_size(bytes)
  size <= bytes.size and closes(bytes[size..], depth_change(bytes[0]))
}

// An item or a member is one value, and an entry is two.
internal spec fn is_values(bytes: [u8], count: Int) -> Bool {
  if count == 1 { return is_one_value(bytes) }
  any cut in 0..=bytes.size { is_cut(bytes, cut) }
}

spec fn is_cut(bytes: [u8], cut: Int) -> Bool {
  0 <= cut <= bytes.size and is_one_value(bytes[..cut]) and is_one_value(bytes[cut..])
}

proof fn closings_add_up(a: [u8], inner: Int, b: [u8], outer: Int) {
  require closes(a, inner), closes(b, outer)
  decreases a.size
  claim closes(a + b, inner + outer)

  if inner > 0 {
    closings_add_up(a[token_size(a)..], inner + depth_change(a[0]), b, outer)
  }
}

proof fn one_way_to_close(a: [u8], after_a: [u8], b: [u8], after_b: [u8], open: Int) {
  require closes(a, open), closes(b, open), a + after_a == b + after_b
  decreases a.size
  claim a.size == b.size

  if open > 0 {
    size = token_size(a)
    one_way_to_close(a[size..], after_a, b[size..], after_b, open + depth_change(a[0]))
  }
}

proof fn first_value_is_fixed(a: [u8], after_a: [u8], b: [u8], after_b: [u8]) {
  require is_one_value(a), is_one_value(b), a + after_a == b + after_b
  claim a == b and after_a == after_b

  size = token_size(a)
  one_way_to_close(a[size..], after_a, b[size..], after_b, depth_change(a[0]))
}

proof fn first_values_are_fixed(a: [u8], after_a: [u8], b: [u8], after_b: [u8], count: Int) {
  require is_values(a, count), is_values(b, count), a + after_a == b + after_b
  claim a == b and after_a == after_b

  if count == 1 {
    first_value_is_fixed(a, after_a, b, after_b)
  } else {
    prove every i in 0..=a.size {
      every j in 0..=b.size {
        if is_cut(a, i) and is_cut(b, j) { a.size == b.size }
      }
    } by {
      first_value_is_fixed(a[..i], a[i..] + after_a, b[..j], b[j..] + after_b)
      first_value_is_fixed(a[i..], after_a, b[j..], after_b)
    }
  }
}

internal proof fn one_way_to_split(a: [[u8]], b: [[u8]], count: Int) {
  require every x in a { is_values(x, count) }, every y in b { is_values(y, count) }
  require joined(a) == joined(b)
  claim a == b

  if a.size > 0 and b.size > 0 {
    first_values_are_fixed(a[0], joined(a[1..]), b[0], joined(b[1..]), count)
    one_way_to_split(a[1..], b[1..], count)
  }
}

proof fn value_leaves_group_open(value: [u8], rest: [u8]) {
  require is_one_value(value), closes(rest, 1)
  claim closes(value + rest, 1)

  closings_add_up(value[token_size(value)..], depth_change(value[0]), rest, 1)
}

proof fn last_byte_ends_group(held: [[u8]], count: Int) {
  require every x in held { is_values(x, count) }
  claim closes(joined(held) + [end_tag], 1)

  if held.size > 0 {
    first = held[0]
    rest = joined(held[1..]) + [end_tag]
    last_byte_ends_group(held[1..], count)
    if count == 1 {
      value_leaves_group_open(first, rest)
    } else {
      prove every cut in 0..=first.size {
        if is_cut(first, cut) { closes(first + rest, 1) }
      } by {
        value_leaves_group_open(first[cut..], rest)
        value_leaves_group_open(first[..cut], first[cut..] + rest)
      }
    }
  }
}

proof fn group_is_one_value(tag: u8, held: [[u8]], count: Int) {
  require list_tag <= tag < end_tag, every x in held { is_values(x, count) }
  claim is_one_value([tag] + joined(held) + [end_tag])

  last_byte_ends_group(held, count)
}

internal proof fn encoding_is_one_value(value: Value) {
  claim is_one_value(value.encoded())

  if value is :list(items) {
    prove every item in items { is_one_value(item.encoded()) } by { encoding_is_one_value(item) }
    group_is_one_value(list_tag, each_encoded(items), 1)
  }

  if value is :set(items) {
    prove every item in items { is_one_value(item.encoded()) } by { encoding_is_one_value(item) }
    group_is_one_value(set_tag, in_order(each_encoded(items)), 1)
  }

  if value is :map(entries) {
    prove every entry in entries { is_values(entry_bytes(entry), 2) } by {
      encoding_is_one_value(entry.0)
      encoding_is_one_value(entry.1)
    }

    group_is_one_value(map_tag, in_order(each_entry_encoded(entries)), 2)
  }
}

spec fn is_shown_by_bytes(a: Value, b: Value) -> Bool {
  (a.encoded() == b.encoded()) == a.is_same_as(b)
}

proof fn each_is_one_value(values: [Value]) {
  claim every bytes in each_encoded(values) { is_values(bytes, 1) }

  prove every value in values { is_one_value(value.encoded()) } by { encoding_is_one_value(value) }
}

proof fn each_is_two_values(entries: [(Value, Value)]) {
  claim every bytes in each_entry_encoded(entries) { is_values(bytes, 2) }

  prove every entry in entries { is_values(entry_bytes(entry), 2) } by {
    encoding_is_one_value(entry.0)
  }
}

proof fn items_agree(a: [Value], b: [Value]) {
  require every x in a {
    every y in b { is_shown_by_bytes(x, y) }
  }

  claim (encoded(a) == encoded(b)) == is_same_key(a, b)

  each_is_one_value(a)
  if encoded(a) == encoded(b) { one_way_to_split(each_encoded(a), each_encoded(b), 1) }
}

proof fn sorted_bytes_agree(tag: u8, a: [[u8]], b: [[u8]], count: Int) {
  require every x in a { is_values(x, count) }, every y in b { is_values(y, count) }
  claim ([tag] + joined(in_order(a)) + [end_tag] == [tag] + joined(in_order(b)) + [end_tag])
    == (frames.has_all(a, b) and frames.has_all(b, a))

  frames.order_is_forgotten(a, b)
  if joined(in_order(a)) == joined(in_order(b)) {
    one_way_to_split(in_order(a), in_order(b), count)
  }
}

proof fn sets_agree(a: [Value], b: [Value]) {
  require every x in a {
    every y in b { is_shown_by_bytes(x, y) }
  }

  claim is_shown_by_bytes(:set(a), :set(b))

  each_is_one_value(a)
  sorted_bytes_agree(set_tag, each_encoded(a), each_encoded(b), 1)
  prove every x in a {
    each_encoded(b).has(x.encoded()) == any y in b { x.is_same_as(y) }
  }

  prove every y in b {
    each_encoded(a).has(y.encoded()) == any x in a { x.is_same_as(y) }
  }
}

spec fn is_same_entry(a: (Value, Value), b: (Value, Value)) -> Bool {
  a.0.is_same_as(b.0) and a.1.is_same_as(b.1)
}

proof fn entries_agree(a: (Value, Value), b: (Value, Value)) {
  require is_shown_by_bytes(a.0, b.0), is_shown_by_bytes(a.1, b.1)
  claim (entry_bytes(a) == entry_bytes(b)) == is_same_entry(a, b)

  encoding_is_one_value(a.0)
  if entry_bytes(a) == entry_bytes(b) {
    first_value_is_fixed(a.0.encoded(), a.1.encoded(), b.0.encoded(), b.1.encoded())
  }
}

proof fn maps_agree(a: [(Value, Value)], b: [(Value, Value)]) {
  require every x in a {
    every y in b { (entry_bytes(x) == entry_bytes(y)) == is_same_entry(x, y) }
  }

  claim is_shown_by_bytes(:map(a), :map(b))

  each_is_two_values(a)
  sorted_bytes_agree(map_tag, each_entry_encoded(a), each_entry_encoded(b), 2)
  prove every x in a {
    each_entry_encoded(b).has(entry_bytes(x)) == any y in b { is_same_entry(x, y) }
  }

  prove every y in b {
    each_entry_encoded(a).has(entry_bytes(y)) == any x in a { is_same_entry(x, y) }
  }
}

proof fn fields_agree(a: Value, b: Value) {
  require a.field() is not none, b.field() is not none
  claim is_shown_by_bytes(a, b)

  if a.field() is some(x) and b.field() is some(y) {
    if x.is_same_as(y) { fields.same_field_has_same_bytes(x, y) }
    if x.encoded() == y.encoded() { fields.first_field_is_fixed(x, [], y, []) }
  }
}

proof fn values_agree(a: Value, b: Value) {
  claim is_shown_by_bytes(a, b)

  if a is :document(_) or b is :document(_) { return }
  if a.field() is not none and b.field() is not none { fields_agree(a, b) }

  if a is :list(xs) and b is :list(ys) {
    prove every x in xs {
      every y in ys { is_shown_by_bytes(x, y) }
    } by {
      values_agree(x, y)
    }

    items_agree(xs, ys)
  }

  if a is :set(xs) and b is :set(ys) {
    prove every x in xs {
      every y in ys { is_shown_by_bytes(x, y) }
    } by {
      values_agree(x, y)
    }

    sets_agree(xs, ys)
  }

  if a is :map(xs) and b is :map(ys) {
    prove every x in xs {
      every y in ys { (entry_bytes(x) == entry_bytes(y)) == is_same_entry(x, y) }
    } by {
      values_agree(x.0, y.0)
      values_agree(x.1, y.1)
      entries_agree(x, y)
    }

    maps_agree(xs, ys)
  }
}
