import codec

// Reads hex digits, which may have spaces among them.
pub fn from_hex(digits: Str) -> List<u8> {
  codec.from_hex(digits.replace(" ", "")) else panic("the digits are hex")
}

pub fn agree(keys: [List<Value>]) -> Bool { keys.all(key => hashes(key) == hashes(keys[0])) }

// Each seed gives a key two words, and no two of all those words may be equal.
pub fn differ(keys: [List<Value>]) -> Bool {
  Set.of(keys.flat_map(key => hashes(key))).size == 2 * seeds.size * keys.size
}
