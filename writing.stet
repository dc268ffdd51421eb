// Turns values into bytes. Fields and lists go straight to the mixer. A set or a map is first
// written out in the caller's room, with all that it holds, and sorted there.
//
// Values are measured before any of that, so a key is never refused when it's half fed.

part of nested

// How many more groups may be entered. Counting it down is what limits the stack.
type Levels = Int where 0 <= it <= depth_limit

// Room is a slice, so the most that there can be is `Size.max_items()`. A value is written in one
// half of its room, and the other half is for sorting.
type HalfRoom = Int where 0 <= it <= Size.max_items() / 2

inline fn one_deeper(levels: Levels) -> Levels fails Refusal {
  Levels.of(levels - 1) else fail :too_deep
}

inline fn half_room(size: Int) -> HalfRoom fails Refusal { HalfRoom.of(size) else fail :too_large }

// Each outermost set or map has all the room to itself, so the largest decides how much is needed.
fn room_to_feed(values: [Value], levels: Levels) -> Size fails Refusal {
  decreases levels
  claim succeeds
    == every value in values { value.is_within(levels) and value.fits_in(Size.max_items()) }
  claim if succeeds { result <= Size.max_items() and is_least_room(values, result) }

  var most: Size = 0
  for at, value in values {
    // That's enough for the values so far, and a byte less isn't.
    invariant is_least_room(values[..at], most)

    match value {
      :list(items) => most = max(most, room_to_feed(items, one_deeper(levels)))
      :set(_) | :map(_) => most = max(most, 2 * measure(value, levels))
      else => {}
    }
  }

  most
}

// How many bytes a value would take with all its repeats, and each member or entry in a frame.
fn measure(value: Value, levels: Levels) -> HalfRoom fails Refusal {
  decreases levels
  claim succeeds == (value.is_within(levels) and 2 * value.unsorted_size() <= Size.max_items())
  claim if succeeds { result == value.unsorted_size() }

  if value.field() is some(field) { return half_room(header_size + field.contents().size) }
  if value is :document(document) { return half_room(document.bytes.size) }
  inner = one_deeper(levels)
  var size: HalfRoom = 2  // A group begins and ends with a tag.
  match value {
    :list(items) => for at, item in items {
      invariant size == 2 + items_size(items[..at])
      invariant every done in items[..at] { done.is_within(inner) }

      size = half_room(size + measure(item, inner))
    }
    :set(members) => for at, member in members {
      invariant size == 2 + members_size(members[..at])
      invariant every done in members[..at] { done.is_within(inner) }

      size = half_room(size + frames.prefix_size + measure(member, inner))
    }
    :map(entries) => for at, (name, held) in entries {
      invariant size == 2 + entries_size(entries[..at])

      size = half_room(size + frames.prefix_size + measure(name, inner) + measure(held, inner))
    }
    else => never
  }

  size
}

fn feed(edit flat: fields.Hasher, values: [Value], levels: Levels, edit room: [u8]) {
  proved require every value in values { value.is_within(levels) and value.fits_in(room.size) }
  decreases levels
  claim flat.fed() == (old flat).fed() + encoded(values) and flat.seed() == (old flat).seed()

  for at, value in values {
    invariant flat.fed() + encoded(values[at..]) == (old flat).fed() + encoded(values)

    proof first_value_comes_first(values[at..])
    match value {
      :list(items) => {
        flat.add_encoded([list_tag])
        feed(edit flat, items, levels - 1, edit room)
        flat.add_encoded([end_tag])
      }
      :set(_) | :map(_) => {
        size = write(value, levels, edit room)
        flat.add_encoded(room[..size])
      }
      :document(document) => flat.add_encoded(document.bytes)
      else => flat.add(value.field() else never)
    }
  }
}

// Writes a value's bytes at the start of `room`, and returns how many there are.
fn write(value: Value, levels: Levels, edit room: [u8]) -> Size {
  proved require value.is_within(levels) and 2 * value.unsorted_size() <= room.size
  decreases 2 * levels
  claim result <= value.unsorted_size() and room[..result] == value.encoded()

  match value {
    :list(items) => enclose(list_tag, write_items(items, levels - 1, edit room[1..]), edit room)
    :set(members) => enclose(set_tag, write_members(members, levels - 1, edit room[1..]), edit room)
    :map(entries) => enclose(map_tag, write_entries(entries, levels - 1, edit room[1..]), edit room)
    :document(document) => {
      room[..document.bytes.size].copy_from(document.bytes)
      document.bytes.size
    }
    else => write_field(value.field() else never, edit room)
  }
}

fn write_field(field: Field, edit room: [u8]) -> Size {
  require header_size + field.contents().size <= room.size
  claim result <= room.size and room[..result] == field.encoded()

  size = header_size + field.contents().size
  layout.write_header(edit room, 0, field.tag(), field.word())
  room[header_size..size].copy_from(field.contents())
  size
}

// Puts a group's first and last bytes around the `size` bytes that it holds.
fn enclose(tag: u8, size: Size, edit room: [u8]) -> Size {
  require size + 2 <= room.size
  claim result == size + 2 and room[..result] == [tag] + (old room)[1..size + 1] + [end_tag]

  room[0] = tag
  room[size + 1] = end_tag
  size + 2
}

fn write_items(items: [Value], levels: Levels, edit room: [u8]) -> Size {
  proved require every item in items { item.is_within(levels) }
  proved require 2 * items_size(items) <= room.size
  decreases 2 * levels + 1
  claim result <= items_size(items) and room[..result] == encoded(items)

  var size: Size = 0
  for at, item in items {
    invariant size + items_size(items[at..]) <= items_size(items)
    invariant room[..size] + encoded(items[at..]) == encoded(items)

    proof first_value_comes_first(items[at..])
    size += write(item, levels, edit room[size..])
  }

  size
}

fn write_members(members: [Value], levels: Levels, edit room: [u8]) -> Size {
  proved require every member in members { member.is_within(levels) }
  proved require 2 * members_size(members) <= room.size
  decreases 2 * levels + 1
  claim result <= members_size(members)
  claim room[..result] == joined(in_order(each_encoded(members)))

  var size: Size = 0
  for at, member in members {
    invariant size + members_size(members[at..]) <= members_size(members)
    invariant frames.strings_in(room[..size]) == each_encoded(members)[..at]

    spec done = room[..size]
    written = write(member, levels, edit room[size + frames.prefix_size..])
    size += frames.close(edit room[size..], written)
    proof frames.runs_join(done, room[done.size..size], room[..size])
  }

  frames.sort(edit room, size, members.size)
}

fn write_entries(entries: [(Value, Value)], levels: Levels, edit room: [u8]) -> Size {
  proved require every entry in entries { entry.0.is_within(levels) and entry.1.is_within(levels) }
  proved require 2 * entries_size(entries) <= room.size
  decreases 2 * levels + 1
  claim result <= entries_size(entries)
  claim room[..result] == joined(in_order(each_entry_encoded(entries)))

  var size: Size = 0
  for at, (name, value) in entries {
    invariant size + entries_size(entries[at..]) <= entries_size(entries)
    invariant frames.is_framed(room[..size])
    invariant frames.strings_in(room[..size]) == each_entry_encoded(entries)[..at]

    spec done = room[..size]
    name_size = write(name, levels, edit room[size + frames.prefix_size..])
    value_size = write(value, levels, edit room[size + frames.prefix_size + name_size..])
    size += frames.close(edit room[size..], name_size + value_size)
    proof frames.runs_join(done, room[done.size..size], room[..size])
  }

  frames.sort(edit room, size, entries.size)
}
