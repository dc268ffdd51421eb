// Hashes a key that holds lists as well as fields.
//
// A field reaches the mixer just as in fields.stet, so a flat key has the same hash in both. A
// group is a byte for its kind, then what it holds, and then a byte that ends it.

pub module

must not panic

import ./fields { Field }
import ./keyhash { Hash128 }

// These numbers are part of the hash's definition. Those below them are for fields.
const list_tag: u8 = 7
const end_tag: u8 = 10

// Why a key wasn't hashed. A call that's refused leaves its hasher as it was.
pub type Refusal = too_deep | unfinished_list | no_list_to_end

Refusal is Shown {
  fn text(self) -> Text {
    match self {
      :too_deep => "the key's groups are nested too deeply"
      :unfinished_list => "a list was begun and not ended"
      :no_list_to_end => "a list was ended that wasn't begun"
    }
  }
}

// Takes a key one part at a time. A list can come item by item, without being counted or held:
//
//     var key = nested.Hasher()
//     key.add(:text("orders"))
//     key.begin_list()
//     for id in ids { key.add(:int(id)) }
//     key.end_list()
//     id = key.hash64()
pub type Hasher {
  flat: fields.Hasher,
  // How many lists have been begun and not ended.
  pub readonly open_lists: Size = 0,
}

// All that has been fed to the mixer.
pub spec fn Hasher.fed(self) -> [u8] { @flat.fed() }

pub spec fn Hasher.seed(self) -> u64 { @flat.seed() }

pub inline fn Hasher.new(seed: u64 = 0) -> Hasher {
  claim result.fed() == [] and result.seed() == seed and result.open_lists == 0
  claim never allocates

  Hasher { flat: fields.Hasher(seed) }
}

// Carries on a key that was begun with flat fields.
pub inline fn Hasher.after(flat: fields.Hasher) -> Hasher {
  claim result.fed() == flat.fed() and result.seed() == flat.seed() and result.open_lists == 0
  claim never allocates

  Hasher { flat }
}

// Adds a field to the innermost open list, or to the key itself if there's none.
pub inline fn Hasher.add(edit self, field: Field) {
  claim @fed() == (old self).fed() + field.encoded() and @seed() == (old self).seed()
  claim @open_lists == old @open_lists
  claim never allocates

  @flat.add(field)
}

// Begins a list, whose items are all that's added until its `end_list`.
pub fn Hasher.begin_list(edit self) fails Refusal {
  claim fails == (old @open_lists == 1 << 56)
  claim if fails {
    identical(self, old self)
  } else {
    @fed() == (old self).fed() + [list_tag] and @open_lists == old @open_lists + 1
  }

  claim @seed() == (old self).seed()
  claim never allocates

  @open_lists = Size.of(@open_lists + 1) else fail :too_deep
  @flat.add_encoded([list_tag])
}

// Ends the innermost open list.
pub fn Hasher.end_list(edit self) fails Refusal {
  claim fails == (old @open_lists == 0)
  claim if fails {
    identical(self, old self)
  } else {
    @fed() == (old self).fed() + [end_tag] and @open_lists == old @open_lists - 1
  }

  claim @seed() == (old self).seed()
  claim never allocates

  @open_lists = Size.of(@open_lists - 1) else fail :no_list_to_end
  @flat.add_encoded([end_tag])
}

// Returns the 64-bit hash of the key so far, unless a list is open. More can be added afterward.
pub inline fn Hasher.hash64(self) -> u64 fails Refusal {
  claim fails == (@open_lists > 0)
  claim if succeeds {
    every bytes: [u8] {
      if bytes == @fed() { result == keyhash.hash64(bytes, @seed()) }
    }
  }

  claim never allocates

  if @open_lists > 0 { fail :unfinished_list }
  @flat.hash64()
}

// Returns the 128-bit hash of the key so far, unless a list is open. More can be added afterward.
pub inline fn Hasher.hash128(self) -> Hash128 fails Refusal {
  claim fails == (@open_lists > 0)
  claim if succeeds {
    every bytes: [u8] {
      if bytes == @fed() { result == keyhash.hash128(bytes, @seed()) }
    }
  }

  claim never allocates

  if @open_lists > 0 { fail :unfinished_list }
  @flat.hash128()
}
