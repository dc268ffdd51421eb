// A tour of the package: a key, a stream, keys of fields, numbers and sets, and the quality checks.

import keyhash { Hash128 }
import keyhash/fields
import keyhash/nested
import keyhash/quality

// A familiar weak hash, to show what the checks catch.
fn times_31(key: [u8]) -> Hash128 {
  var hash: u64 = 0
  for byte in key { hash = hash *% 31 +% u64(byte) }
  Hash128 { high: 0, low: hash }
}

fn main() {
  Console.print("64 bits:   {keyhash.hash64("hello, world").hex(16)}")
  Console.print("128 bits:  {keyhash.hash128("hello, world")}")

  var hasher = keyhash.Hasher()
  for piece in ["hel", "lo, w", "orld"] { hasher.add(piece) }
  Console.print("In pieces: {hasher.hash128()}")

  Console.print("\n(ab, c):   {fields.hash64([:text("ab"), :text("c")]).hex(16)}")
  Console.print("(a, bc):   {fields.hash64([:text("a"), :text("bc")]).hex(16)}")

  Console.print("\nnumber(20):   {fields.hash64([:number(:int(20))]).hex(16)}")
  Console.print("number(20.0): {fields.hash64([:number(:float(20.0))]).hex(16)}")

  var room = [u8(0); 256]
  tidy = nested.hash64([:set([:int(1), :int(2)])], edit room)
  jumbled = nested.hash64([:set([:int(2), :int(1), :int(2)])], edit room)
  Console.print("\nset(1, 2):    {tidy.hex(16)}")
  Console.print("set(2, 1, 2): {jumbled.hex(16)}")

  names = List.filled_by(50_000, i => "user-{i}")
  Console.print("\nkeyhash")
  Console.print("{quality.avalanche(8, bias_limit: 0.06, key => keyhash.hash128(key))}")
  Console.print("{quality.collisions(names, bits: 16, name => keyhash.hash128(name))}")

  Console.print("\nhash * 31 + byte")
  Console.print("{quality.avalanche(8, bias_limit: 0.06, bits: 4, key => times_31(key))}")
  Console.print("{quality.collisions(names, bits: 16, name => times_31(name))}")
}
