part of frames

spec fn merged(left: [[u8]], right: [[u8]]) -> [[u8]] {
  decreases left.size + right.size
  claim has_all(result, left) and has_all(result, right)
  claim every string in result { left.has(string) or right.has(string) }
  claim if is_rising(left) and is_rising(right) { is_rising(result) }

  if left.size == 0 or right.size == 0 { return left + right }
  if left[0].less(right[0]) { return [left[0]] + merged(left[1..], right) }
  if right[0].less(left[0]) { return [right[0]] + merged(left, right[1..]) }
  [left[0]] + merged(left[1..], right[1..])
}

// The order in which strings come, and how often, leaves no trace.
pub proof fn order_is_forgotten(a: [[u8]], b: [[u8]]) {
  claim (in_order(a) == in_order(b)) == (has_all(a, b) and has_all(b, a))

  if has_all(a, b) and has_all(b, a) { one_rising_order(in_order(a), in_order(b)) }
}

proof fn one_rising_order(a: [[u8]], b: [[u8]]) {
  require is_rising(a), is_rising(b), has_all(a, b), has_all(b, a)
  claim a == b
}

proof fn halves_merge(left: [[u8]], right: [[u8]]) {
  claim merged(in_order(left), in_order(right)) == in_order(left + right)

  one_rising_order(merged(in_order(left), in_order(right)), in_order(left + right))
}

pub proof fn runs_join(first: [u8], second: [u8], both: [u8]) {
  require is_framed(first), both == first + second
  claim is_framed(both) == is_framed(second)
  claim strings_in(both) == strings_in(first) + strings_in(second)

  if first.size > 0 {
    size = frame_size(first)
    runs_join(first[size..], second, both[size..])
  }
}
