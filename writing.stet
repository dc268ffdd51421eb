// Turns values into bytes. Fields and lists go straight to the mixer. A set or a map is first
// written out in the caller's room, with all that it holds, and sorted there.
//
// Values are measured before any of that, so a key is never refused when it's half fed.

part of nested

// How many more groups may be entered. Counting it down is what limits the stack.
type Levels = Int where 0 <= it <= depth_limit

// A value is written in one half of its room, and the other half is for sorting.
type HalfRoom = Int where 0 <= it <= 1 << 47

inline fn one_deeper(levels: Levels) -> Levels fails Refusal {
  Levels.of(levels - 1) else fail :too_deep
}

inline fn half_room(size: Int) -> HalfRoom fails Refusal { HalfRoom.of(size) else fail :too_large }

// Each outermost set or map has all the room to itself, so the largest decides how much is needed.
fn room_to_feed(values: [Value], levels: Levels) -> Size fails Refusal {
  decreases levels

  var most: Size = 0
  for value in values {
    match value {
      :list(items) => most = max(most, room_to_feed(items, one_deeper(levels)))
      :set(_) | :map(_) => most = max(most, 2 * measure(value, levels))
      else => {}
    }
  }

  most
}

// How many bytes a value would take with all its repeats, and each member or entry in a frame.
fn measure(value: Value, levels: Levels) -> HalfRoom fails Refusal {
  decreases levels

  if value.field() is some(field) { return half_room(stream.header_size + field.contents().size) }
  if value is :document(document) { return half_room(document.bytes.size) }
  inner = one_deeper(levels)
  var size: HalfRoom = 2
  match value {
    :list(items) => for item in items { size = half_room(size + measure(item, inner)) }
    :set(members) => for member in members {
      size = half_room(size + frames.header_size + measure(member, inner))
    }
    :map(entries) => for (name, held) in entries {
      size = half_room(size + frames.header_size + measure(name, inner) + measure(held, inner))
    }
    else => never
  }

  size
}

fn feed(edit flat: fields.Hasher, values: [Value], levels: Levels, edit room: [u8]) {
  decreases levels

  for value in values {
    match value {
      :list(items) => {
        flat.add_encoded([list_tag])
        feed(edit flat, items, levels - 1, edit room)
        flat.add_encoded([end_tag])
      }
      :set(_) | :map(_) => {
        size = write(value, levels, edit room)
        flat.add_encoded(room[..size])
      }
      :document(document) => flat.add_encoded(document.bytes)
      else => flat.add(value.field() else never)
    }
  }
}

// Writes a value's bytes at the start of `room`, and returns how many there are.
fn write(value: Value, levels: Levels, edit room: [u8]) -> Size {
  decreases 2 * levels

  match value {
    :list(items) => enclose(list_tag, write_items(items, levels - 1, edit room[1..]), edit room)
    :set(members) => enclose(set_tag, write_members(members, levels - 1, edit room[1..]), edit room)
    :map(entries) => enclose(map_tag, write_entries(entries, levels - 1, edit room[1..]), edit room)
    :document(document) => {
      room[..document.bytes.size].copy_from(document.bytes)
      document.bytes.size
    }
    else => write_field(value.field() else never, edit room)
  }
}

fn write_field(field: Field, edit room: [u8]) -> Size {
  size = stream.header_size + field.contents().size
  room[0] = field.tag()
  room.store_le64(1, field.word())
  room[stream.header_size..size].copy_from(field.contents())
  size
}

// Puts a group's first and last bytes around the `size` bytes that it holds.
fn enclose(tag: u8, size: Size, edit room: [u8]) -> Size {
  room[0] = tag
  room[size + 1] = end_tag
  size + 2
}

fn write_items(items: [Value], levels: Levels, edit room: [u8]) -> Size {
  decreases 2 * levels + 1

  var size: Size = 0
  for item in items { size += write(item, levels, edit room[size..]) }
  size
}

fn write_members(members: [Value], levels: Levels, edit room: [u8]) -> Size {
  decreases 2 * levels + 1

  var size: Size = 0
  for member in members {
    written = write(member, levels, edit room[size + frames.header_size..])
    size += frames.close(edit room[size..], written)
  }

  frames.sort(edit room, size, members.size)
}

fn write_entries(entries: [(Value, Value)], levels: Levels, edit room: [u8]) -> Size {
  decreases 2 * levels + 1

  var size: Size = 0
  for (name, value) in entries {
    name_size = write(name, levels, edit room[size + frames.header_size..])
    value_size = write(value, levels, edit room[size + frames.header_size + name_size..])
    size += frames.close(edit room[size..], name_size + value_size)
  }

  frames.sort(edit room, size, entries.size)
}
