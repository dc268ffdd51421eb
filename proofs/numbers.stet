// A whole number is fed as a float's bits exactly when those bits stand for it.

part of numbers

proof fn bits_are_right(is_negative: Bool, magnitude: u64) {
  require magnitude > 0, whole_header(is_negative, magnitude).0 == float_tag
  claim stands_for(whole_header(is_negative, magnitude).1, is_negative, magnitude) by {
    cases magnitude.leading_zeros()
  }
}

proof fn bits_are_found(bits: u64, is_negative: Bool, magnitude: u64) {
  require stands_for(bits, is_negative, magnitude)
  claim whole_header(is_negative, magnitude) == (float_tag, bits)

  place = Int(bits >> 52) % 2048 - 1023
  prove magnitude.leading_zeros() == 63 - place
  bits_are_right(is_negative, magnitude)
  only_one_float(bits, whole_header(is_negative, magnitude).1, is_negative, magnitude)
}

proof fn only_one_float(a: u64, b: u64, is_negative: Bool, magnitude: u64) {
  require stands_for(a, is_negative, magnitude), stands_for(b, is_negative, magnitude)
  claim a == b

  place = Int(a >> 52) % 2048 - 1023
  other_place = Int(b >> 52) % 2048 - 1023
  prove magnitude.leading_zeros() == 63 - place
  prove magnitude.leading_zeros() == 63 - other_place
  prove a % (1 << 52) == b % (1 << 52)
}

proof fn float_is_found(number: Number, float: F64) {
  require number is not :float(_)
  claim (number.header() == (float_tag, float_word(float))) == has_value(float, number.whole())

  is_negative = number.whole() < 0
  magnitude = u64(number.whole().abs())
  prove number.header() == whole_header(is_negative, magnitude)
  if magnitude > 0 and number.header().0 == float_tag { bits_are_right(is_negative, magnitude) }
  if stands_for(float.bits(), is_negative, magnitude) {
    bits_are_found(float.bits(), is_negative, magnitude)
  }
}

proof fn wholes_stay_apart(a: Number, b: Number) {
  require a is not :float(_), b is not :float(_)
  claim (a.header() == b.header()) == (a.whole() == b.whole())

  prove a.header() == whole_header(a.whole() < 0, u64(a.whole().abs()))
  prove b.header() == whole_header(b.whole() < 0, u64(b.whole().abs()))

  if a.whole() != 0 and a.header().0 == float_tag {
    bits_are_right(a.whole() < 0, u64(a.whole().abs()))
  }

  if b.whole() != 0 and b.header().0 == float_tag {
    bits_are_right(b.whole() < 0, u64(b.whole().abs()))
  }
}
