import sim
import ./fields
import ./keyhash
import ./nested { Value }
import ./test/helpers { agree, differ, from_hex }

fn is_fed_as(number: Number, hex: Str) -> Bool {
  fields.hash128([:number(number)]) == keyhash.hash128(from_hex(hex))
}

test "the number 20 is the float 20.0, however it was made" {
  expect agree([
    [:number(:int(20))],
    [:number(:unsigned(20))],
    [:number(:float(20.0))],
    [:float(20.0)],
  ])
  expect fields.hash64([:number(:int(20))]) == 0xbb02_bed5_a5d3_bafc
  expect fields.hash64([:int(20)]) == 0xaeb7_133a_ee34_b4af
  expect fields.hash64([:unsigned(20)]) == 0x3ddc_058a_06d8_cd6f
}

test "a number's sign counts, unless it's zero or NaN" {
  expect agree([[:number(:int(-3))], [:number(:float(-3.0))]])
  expect differ([[:number(:int(-3))], [:number(:int(3))]])
  zeros: List<Number> = [:int(0), :unsigned(0), :float(0.0), :float(-0.0)]
  expect agree(zeros.map(zero => [Value.number(zero)]))

  other_nan = F64.from_bits(0xfff8_0000_0000_0001)
  expect agree([[:number(:float(F64.nan()))], [:number(:float(other_nan))], [:float(F64.nan())]])
}

test "different floats make different numbers" {
  floats = [0.0, 1.0, -1.0, 20.0, 20.5, F64.infinity(), -F64.infinity(), F64.nan()]
  expect differ(floats.map(value => [Value.number(:float(value))]))
}

test "any float makes the same field as a number" (bits: u64) {
  expect agree([[:number(:float(F64.from_bits(bits)))], [:float(F64.from_bits(bits))]])
}

test "a number is fed as the documented bytes" {
  expect is_fed_as(:int(20), "04 0000000000003440")
  expect is_fed_as(:int(-3), "04 00000000000008c0")
  expect is_fed_as(:float(20.5), "04 0000000000803440")
  expect is_fed_as(:int(1 << 53), "04 0000000000004043")
  expect is_fed_as(:int((1 << 53) + 1), "0b 0100000000002000")
  expect is_fed_as(:int(-(1 << 53) - 1), "0c 0100000000002000")
  expect is_fed_as(:int((1 << 53) + 2), "04 0100000000004043")
  expect is_fed_as(:int(Int.min_value()), "04 000000000000e0c3")
  expect is_fed_as(:unsigned(u64.max_value()), "0b ffffffffffffffff")
}

test "large ids that would round to one float stay apart" {
  first = each(1 << 53, 1 << 62, Int.max_value() - 2999, Int.min_value())
  expect differ(List.filled_by(3000, i => [Value.number(:int(first + i))]))
}

test "a number that no float holds isn't any other field" {
  id = (1 << 53) + 1
  expect agree([[:number(:int(id))], [:number(:unsigned(u64(id)))]])
  expect differ([
    [:number(:int(id))],
    [:number(:int(-id))],
    [:number(:unsigned(u64.wrap(-id)))],
    [:number(:float(F64(id)))],
    [:int(id)],
    [:int(-id)],
    [:unsigned(u64(id))],
    [:float(F64.from_bits(u64(id)))],
  ])

  // These two round up, to floats that their own types can't hold.
  expect differ([[:number(:int(Int.max_value()))], [:number(:float(F64(Int.max_value())))]])
  expect differ([[:number(:unsigned(u64.max_value()))], [:number(:float(F64(u64.max_value())))]])
}

// The language's own conversions say whether a float holds a value, and which.
fn expect_plain_bytes(whole: i128) {
  nearest = F64(whole)
  bytes = if i128(nearest) == whole {
    concat([[4], nearest.bits().le_bytes()])
  } else if whole > 0 {
    concat([[11], u64(whole).le_bytes()])
  } else {
    concat([[12], u64(-whole).le_bytes()])
  }

  expected = keyhash.hash128(bytes)
  if Int.of(whole) is some(value) { expect fields.hash128([:number(:int(value))]) == expected }
  if u64.of(whole) is some(value) {
    expect fields.hash128([:number(:unsigned(value))]) == expected
  }
}

test "a whole number is a float exactly when converting it loses nothing" (digits: u64) {
  for dropped in 0..64 {
    for zeros in 0..=dropped {
      magnitude = i128((digits >> dropped) <<% zeros)
      expect_plain_bytes(magnitude)
      expect_plain_bytes(-magnitude)
    }
  }
}

test "so is one beside each sum or difference of two powers of two" {
  for high in 0..64 {
    for low in 0..=high {
      for near in [(i128(1) << high) + (i128(1) << low), (i128(2) << high) - (i128(1) << low)] {
        for magnitude in [near - 1, near, near + 1].filter(it => it <= u64.max_value()) {
          expect_plain_bytes(magnitude)
          expect_plain_bytes(-magnitude)
        }
      }
    }
  }
}

test "making and hashing a number doesn't allocate" {
  number: Number = each(Number.int(20), Number.unsigned(u64.max_value()), Number.float(20.5))
  expect sim.bytes_allocated(() => { _ = fields.hash64([:text("price"), :number(number)]) }) == 0
}
