// Times the hash at several sizes, beside the standard library's XXH64.

import keyhash
import random
import xxh
import extra/timing
import keyhash/fields

fn hash_in_pieces(bytes: [u8], piece_size: Int) -> u64 {
  require piece_size > 0

  var hasher = keyhash.Hasher()
  for piece in bytes.chunks(piece_size) { hasher.add(piece) }
  hasher.hash64()
}

fn main() {
  var rng = random.new(1)
  for size in [3, 8, 16, 32, 64, 128, 256, 257, 512, 1024, 16_384, 1 << 20] {
    // Many short keys, so that the processor can't learn one by heart, but few enough to be cached.
    keys = List.filled_by((16_384 / size).clamp(1, 64), _ => rng.bytes(size))
    inputs = timing.inputs_with_size(keys, "B", key => key.size)
    report = timing.run(timing.Options { time_per_case: 200ms }, (edit bench) => {
      bench.time("xxh64", inputs, key => xxh.xxh64(key))
      bench.time("hash64", inputs, key => keyhash.hash64(key))
      bench.time("hash128", inputs, key => keyhash.hash128(key))
      bench.time("pieces of 20", inputs, key => hash_in_pieces(key, 20))
      bench.time("pieces of 4000", inputs, key => hash_in_pieces(key, 4000))
      bench.time("with an int", inputs, key => fields.hash64([:int(key.size), :bytes(key)]))
    })

    Console.print("{size} bytes\n{report.text()}\n")
  }
}
