// A number that counts by its value, and not by the type that it was made from.
//
//     fields.hash64([:number(:int(20))]) == fields.hash64([:number(:float(20.0))])
//
// It's fed to the mixer as the float of that value. Past 2^53 there may be none, and rounding would
// make one key of several ids, so such a number is fed whole, under a tag that no other field has.

pub module

must not panic

part proofs/numbers

import ./layout { float_tag, negative_tag, positive_tag }

// `==` compares these as they were written. To compare them as keys, use `fields.is_same_key`.
pub type Number = int(Int) | unsigned(u64) | float(F64)

// Whether two numbers have exactly the same value, or are both NaN.
pub spec fn Number.is_same_as(self, other: Number) -> Bool {
  match (self, other) {
    (:float(a), :float(b)) => a == b or (a.is_nan() and b.is_nan())
    (:float(a), _) => has_value(a, other.whole())
    (_, :float(b)) => has_value(b, @whole())
    else => @whole() == other.whole()
  }
}

spec fn Number.whole(self) -> Int {
  require self is not :float(_)

  match self {
    :int(value) => value
    :unsigned(value) => value
    :float(_) => never
  }
}

// Whether a float is exactly some int or unsigned.
spec fn has_value(float: F64, whole: Int) -> Bool {
  if whole == 0 { float == 0.0 } else { stands_for(float.bits(), whole < 0, whole.abs()) }
}

// By IEEE 754, a float's bits stand for a sign and the magnitude digits * 2^place / 2^52.
spec fn stands_for(bits: u64, is_negative: Bool, magnitude: Int) -> Bool {
  place = Int(bits >> 52) % 2048 - 1023
  digits = (1 << 52) + Int(bits % (1 << 52))
  (bits >> 63 == 1) == is_negative and 0 <= place < 64 and digits << place == magnitude << 52
}

// Two numbers are fed as the same bytes exactly when they have the same value.
internal proof fn header_shows_value(a: Number, b: Number) {
  claim (a.header() == b.header()) == a.is_same_as(b)

  if a is :float(x) and b is not :float(_) { float_is_found(b, x) }

  // The other way round is the same.
  if b is :float(x) and a is not :float(_) { float_is_found(a, x) }
  if a is not :float(_) and b is not :float(_) { wholes_stay_apart(a, b) }
}

// The tag and the word that a number is fed as.
internal inline fn Number.header(self) -> (u8, u64) {
  match self {
    :int(value) if value < 0 => whole_header(true, 0 -% u64.wrap(value))
    :int(value) => whole_header(false, u64(value))
    :unsigned(value) => whole_header(false, value)
    :float(value) => (float_tag, float_word(value))
  }
}

// Keys that are equal need equal hashes, and -0.0 == 0.0.
internal inline fn float_word(value: F64) -> u64 {
  if value == 0.0 { 0 } else { value.bits() }
}

inline fn whole_header(is_negative: Bool, magnitude: u64) -> (u8, u64) {
  if magnitude == 0 { return (float_tag, 0) }

  // A float holds 53 binary digits, starting from the first 1, so the other 11 have to be zeros.
  zeros = magnitude.leading_zeros()
  digits = magnitude <<% zeros
  if (digits & 0x7ff) != 0 {
    return (if is_negative { negative_tag } else { positive_tag }, magnitude)
  }

  // IEEE 754 has a sign, then the place of that first 1 plus 1023, and then the 52 digits after it.
  exponent = u64(63 - zeros + 1023)
  (float_tag, (u64(is_negative) << 63) | (exponent << 52) | ((digits <<% 1) >> 12))
}
