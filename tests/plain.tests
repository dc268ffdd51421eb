// The hash's definition, written as plainly as possible. It shares no code or constants with the
// package, and works on lists of words with the longhand multiplication that's taught in school.

type Pair = (u64, u64)

// The little-endian number in some bytes.
fn number(bytes: [u8]) -> u64 {
  var total: u64 = 0
  for byte in reverse bytes { total = total * 256 + byte }
  total
}

fn words(bytes: [u8]) -> List<u64> { bytes.chunks(8).map(chunk => number(chunk)) }

// The high and low words of a product.
fn product(a: u64, b: u64) -> Pair {
  base: u64 = 1 << 32
  low = (a % base) * (b % base)
  middle = (a / base) * (b % base) + low / base
  other_middle = (a % base) * (b / base) + middle % base
  ((a / base) * (b / base) + middle / base + other_middle / base, a *% b)
}

fn mix(state: Pair, input: Pair) -> Pair {
  p = state.0 ^ input.0
  q = state.1 ^ input.1
  (high, low) = product(p, q)
  (q ^ high, p +% low +% 0xcbbb_9d5d_c105_9ed8)
}

// The pairs of words that a tail is read as.
fn pairs(tail: [u8]) -> List<Pair> {
  size = tail.size
  if size == 0 { return [(0, 0)] }
  if size < 4 {
    return [(number([tail[0], tail[size / 2]]), number(tail.last_items(1)))]
  }

  if size < 8 { return [(number(tail[..4]), number(tail.last_items(4)))] }
  if size <= 16 { return [(number(tail[..8]), number(tail.last_items(8)))] }

  // A last piece that isn't whole is replaced by the tail's last bytes.
  piece = if size <= 32 { 16 } else { 32 }
  all = words(tail[..(size.ceil_div(piece) - 1) * piece]) + words(tail.last_items(piece))
  all.chunks(2).map(two => (two[0], two[1]))
}

fn mix_tail(tail: [u8], size: u64, seed: u64) -> Pair {
  var left = mix((0x6a09_e667_f3bc_c908, 0xbb67_ae85_84ca_a73b), (seed, size))
  var right = mix((0x3c6e_f372_fe94_f82b, 0xa54f_f53a_5f1d_36f1), (seed, size))
  has_two_chains = tail.size > 32
  for index, pair in pairs(tail) {
    if has_two_chains and index % 2 == 1 {
      right = mix(right, pair)
    } else {
      left = mix(left, pair)
    }
  }

  if has_two_chains { mix(left, right) } else { left }
}

// SplitMix64's finalizer.
fn salt(index: Int) -> u64 {
  var n = u64(index)
  n = (n ^ (n >> 30)) *% 0xbf58_476d_1ce4_e5b9
  n = (n ^ (n >> 27)) *% 0x94d0_49bb_1331_11eb
  n ^ (n >> 31)
}

// The lanes are independent, so this runs one after another.
fn mix_body(body: [u8], seed: u64) -> Pair {
  start = mix((0x629a_292a_367c_d507, 0x9159_015a_3070_dd17), (seed, 0))
  padded = words(body) + List.filled(4 * 16, u64(0))
  var sum: Pair = (0, 0)
  for lane in 0..16 {
    var front = salt(lane + 1) +% start.0, back = salt(lane + 17) ^ start.1
    for stripe in padded.chunks(16) {
      halves = (front % (1 << 32)) * (front / (1 << 32))
      (front, back) = (back +% stripe[lane] +% halves, front ^ stripe[(lane + 4) % 16])
    }

    sum = (sum.0 +% front, sum.1 +% back)
  }

  sum
}

fn fold(a: u64, b: u64) -> u64 {
  (high, low) = product(a, b)
  high ^ low
}

// The high and low words of the hash.
pub fn hash(bytes: [u8], seed: u64) -> (u64, u64) {
  var tail_start = 0
  while bytes.size - tail_start > 256 { tail_start += 256 }

  size = u64(bytes.size)
  var state = mix_tail(bytes[tail_start..], size, seed)
  if tail_start > 0 { state = mix(state, mix_body(bytes[..tail_start], seed)) }

  high = fold(state.0 ^ 0x1f83_d9ab_fb41_bd6b, state.1 ^ 0x5be0_cd19_137e_2179 ^ size)
  low = fold(state.0 ^ 0x510e_527f_ade6_82d1, state.1 ^ 0x9b05_688c_2b3e_6c1f ^ size)
  (high, low)
}
