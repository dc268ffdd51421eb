// The avalanche check. What a user calls comes first, then its report, and then its helpers.

part of quality

// A bias runs from 0, for a bit that flips in exactly half of the trials, to 1, for a bit that
// always flips or never does. NaN isn't a limit, since nothing would ever be flagged.
pub type BiasLimit = F64 where 0.0 <= it <= 1.0

// Flips each bit of `samples` random keys in turn, and counts the output bits that flip with it.
// The same `sample_seed` draws the same keys. It calls `hash` about 8 * key_size * samples times,
// and its report takes 8 KB for each byte of a key.
pub fn avalanche(
  key_size: Count,
  bias_limit: BiasLimit,
  samples: Count = 10_000,
  bits: Width = 128,
  sample_seed: u64 = 0,
  hash: fn([u8]) -> Hash128,
) -> Avalanche {
  claim result.bias_limit == bias_limit and result.samples == samples
  claim result.output_bits.size == bits and result.flips.size == key_size * 8

  // No hash can fail a limit of 1.
  claim if bias_limit == 1.0 { result.flagged.is_empty() }

  // Each count is the number of samples in which that flip happened.
  claim every input_bit, row in result.flips {
    every output_bit in 0..128 {
      row[output_bit] == flip_count(samples, key_size, sample_seed, input_bit, output_bit, hash)
    }
  }

  var rng = random.new(sample_seed), tally = Tally(key_size * 16)
  var changes = List.filled(key_size * 16, u64(0))
  var copies = List.filled(8 * stride(key_size), u8(0))
  for done in 0..samples {
    invariant rng == generator_after(done, key_size, sample_seed)
    invariant every input_bit in 0..key_size * 8 {
      every output_bit in 0..128 {
        tally.count(2 * input_bit + output_bit / 64, output_bit % 64)
          == flip_count(done, key_size, sample_seed, input_bit, output_bit, hash)
      }
    }

    (key, next) = draw(rng, key_size) else never
    rng = next
    find_changes(key, edit copies, edit changes, hash)
    prove every input_bit in 0..key_size * 8 {
      every output_bit in 0..128 {
        digit(changes, 2 * input_bit + output_bit / 64, output_bit % 64)
          == Int(does_flip(key, input_bit, output_bit, hash))
      }
    } by {
      change_shows_flips(
        changes,
        input_bit,
        answer(key, hash),
        answer(with_bit_flipped(key, input_bit), hash),
      )
    }

    prove every input_bit in 0..key_size * 8 {
      every output_bit in 0..128 {
        tally.count(2 * input_bit + output_bit / 64, output_bit % 64)
            + digit(changes, 2 * input_bit + output_bit / 64, output_bit % 64)
          == flip_count(done + 1, key_size, sample_seed, input_bit, output_bit, hash)
      }
    }

    tally.add(edit changes)
  }

  judge(tally.counts(), samples, bits, bias_limit)
}

// Returns a bias that a perfect hash goes above in fewer than 1 run in 10,000, which makes it a
// sensible limit. More samples lower it, but one or two bytes have so few values that even a
// perfect hash is uneven over all of them.
//
// Careful: with fewer than 100 samples it may be 1, and that limit flags nothing. The report's text
// then says so.
pub fn chance_bias(key_size: Count, samples: Count = 10_000) -> BiasLimit {
  pairs_of_keys = F64(2.0).pow(8.0 * F64(key_size) - 1.0)
  deviation = (1.0 / F64(samples) + 1.0 / pairs_of_keys).sqrt()

  // Six deviations are enough for 32 bytes. A longer key has more counts that could be unlucky, so
  // each has to be that much less likely to, and the odds of z deviations fall as e^(-z^2 / 2).
  deviations = (36.0 + 2.0 * max(F64(key_size) / 32.0, 1.0).ln()).sqrt()
  BiasLimit.of(min(deviations * deviation, 1.0)) else panic("a square root isn't negative")
}

// An output bit's bias is the worst that it shows for any one input bit.
pub data OutputBit { bias: F64, worst_input_bit: Int }

// How evenly a flipped input bit spreads. Input bit 0 is the lowest bit of a key's first byte.
pub type Avalanche {
  pub readonly samples: Count,
  pub readonly bias_limit: BiasLimit,
  // `flips[i][o]` counts the samples in which flipping input bit i flipped output bit o.
  pub readonly flips: List<[Size; 128]>,
  // One for each output bit that was looked at, lowest first.
  pub readonly output_bits: List<OutputBit>,
  // The output bits whose bias is above the limit, lowest first.
  pub readonly flagged: List<Int>,
}
  claim @output_bits.size <= 128
  // A bit is flagged exactly when the bias that the report gives for it is above the limit.
  claim every number, bit in @output_bits { @flagged.has(number) == (bit.bias > @bias_limit) }
  claim every number in @flagged { 0 <= number < @output_bits.size }
  // The flagged bits are in order, and none is listed twice.
  claim every later in 0..@flagged.size {
    every earlier in 0..later { @flagged[earlier] < @flagged[later] }
  }
  // No count shows a bias above the limit without its output bit being flagged.
  claim every number in 0..@output_bits.size {
    every row in @flips {
      if bias(row[number], @samples) > @bias_limit { @flagged.has(number) }
    }
  }
  // An output bit's bias is the worst over all input bits.
  claim every number, bit in @output_bits {
    every row in @flips { bias(row[number], @samples) <= bit.bias }
  }
  // Every bias in the report was really measured, for the input bit that it names.
  claim every number, bit in @output_bits {
    0 <= bit.worst_input_bit < @flips.size
      and identical(bit.bias, bias(@flips[bit.worst_input_bit][number], @samples))
  }

Avalanche is Shown {
  fn text(self) -> Text {
    claim result.ends_with(", a limit that no hash can fail") == (@bias_limit == 1.0)

    var text = "{@flagged.size} of {@output_bits.size} output bits have a bias above {@bias_limit}"
    for number, bit in @output_bits {
      // So far it ends with a number, and so not with the "l" of "fail", the claim's last word. The
      // prover can show that of one letter, but gives up on the whole phrase.
      invariant not text.ends_with("l")

      if not @flagged.has(number) { continue }
      text.add("\n  bit {number}: {bit.bias.to_fixed(4)}, for input bit {bit.worst_input_bit}")
    }

    // No bias is above 1, so without these words the report would pass for a clean one.
    if @bias_limit == 1.0 { text.add(", a limit that no hash can fail") }
    text
  }
}

// Returns the next key, and the generator that's left. It's optional so that a spec can call it
// without a proof that it returns.
fn draw(rng: random.Rng, key_size: Count) -> (List<u8>, random.Rng)? {
  var next = rng
  key = next.bytes(key_size)
  (key, next)
}

// A copy of a key has at least one spare byte after it, and starts a new cache line.
inline fn stride(key_size: Size) -> Int { (key_size | 63) + 1 }

// For each bit of a key, finds the output bits that flip with it, as a low word and a high word.
//
// A processor stalls if it loads a word just after one of its bytes was stored. So each bit of a
// byte has its own copy of the key, which is edited seven hashes before it's needed.
fn find_changes(key: [u8], edit copies: [u8], edit changes: [u64], hash: fn([u8]) -> Hash128) {
  require key.size > 0, copies.size == 8 * stride(key.size), changes.size == key.size * 16
  claim every input_bit in 0..key.size * 8 {
    holds_change(
      changes,
      input_bit,
      answer(key, hash),
      answer(with_bit_flipped(key, input_bit), hash),
    )
  }

  for bit in 0..8 {
    edit flipped = copies.chunk(bit, stride(key.size))
    flipped[..key.size].copy_from(key)
    flipped[0] ^= u8(1) << bit
  }

  before = answer(key, hash) else never
  for at, byte in key {
    // Each copy is the key with just its own bit of this byte flipped.
    invariant every bit in 0..8 {
      copy_of(copies, key, bit) == with_bit_flipped(key, 8 * at + bit)
    }

    edit found = changes.chunk(at, 16)
    two_bytes = key.le16(at) else u16(byte)
    for bit in 0..8 {
      invariant every input_bit in 0..8 * at + bit {
        holds_change(
          changes,
          input_bit,
          answer(key, hash),
          answer(with_bit_flipped(key, input_bit), hash),
        )
      }

      invariant every other in 0..8 {
        copy_of(copies, key, other) == with_bit_flipped(key, 8 * (at + Int(other < bit)) + other)
      }

      edit flipped = copies.chunk(bit, stride(key.size))
      after = answer(flipped[..key.size], hash) else never
      found[2 * bit] = before.low ^ after.low
      found[2 * bit + 1] = before.high ^ after.high
      move_flip(edit flipped, key, at, bit, two_bytes)
    }
  }
}

// One store puts this byte back, and flips the next one.
inline fn move_flip(edit flipped: [u8], key: [u8], at: Int, bit: Int, two_bytes: u16) {
  require 0 <= at < key.size < flipped.size, 0 <= bit < 8
  proved require two_bytes == (key.le16(at) else u16(key[at]))
  proved require flipped[..key.size] == with_bit_flipped(key, 8 * at + bit)
  claim flipped[..key.size] == with_bit_flipped(key, 8 * (at + 1) + bit)

  flipped.store_le16(at, two_bytes ^ (u16(0x100) << bit))
  proof high_byte_is_flipped(two_bytes, bit)
}

fn judge(
  take flips: List<[Size; 128]>,
  samples: Count,
  bits: Width,
  limit: BiasLimit,
) -> Avalanche {
  require flips.size > 0
  claim result.bias_limit == limit and result.samples == samples
  claim result.output_bits.size == bits and result.flips == old flips

  var output_bits = List<OutputBit>(), flagged = List<Int>()
  for number in 0..bits {
    invariant output_bits.size == number
    invariant every done in flagged { 0 <= done < number }

    bit = worst_case(flips, number, samples)
    if bit.bias > limit { flagged.push(number) }
    output_bits.push(bit)
  }

  Avalanche { samples, bias_limit: limit, flips, output_bits, flagged }
}

fn worst_case(flips: [[Size; 128]], output_bit: Int, samples: Count) -> OutputBit {
  require flips.size > 0, 0 <= output_bit < 128
  claim every row in flips { bias(row[output_bit], samples) <= result.bias }
  claim 0 <= result.worst_input_bit < flips.size
  claim identical(result.bias, bias(flips[result.worst_input_bit][output_bit], samples))

  var worst = OutputBit { bias: bias(flips[0][output_bit], samples), worst_input_bit: 0 }
  for input_bit in 1..flips.size {
    found = bias(flips[input_bit][output_bit], samples)
    if found > worst.bias {
      worst = OutputBit { bias: found, worst_input_bit: input_bit }
    }
  }

  worst
}

// Only the division rounds, so 55 flips in 100 give the very same float as a limit written 0.1.
fn bias(flips: Size, samples: Count) -> F64 {
  claim identical(result, measured_bias(flips, samples))
  claim result >= 0.0
  claim if flips <= samples { result <= 1.0 }
  claim (result == 0.0) == (2 * flips == samples)
  claim if flips == 0 or flips == samples { result == 1.0 }

  F64((2 * flips - samples).abs()) / F64(samples)
}
