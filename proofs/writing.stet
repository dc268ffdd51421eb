part of nested

spec fn items_size(items: [Value]) -> Int {
  claim result >= 0

  items.sum(item => item.unsorted_size())
}

spec fn members_size(members: [Value]) -> Int {
  claim result >= 0

  members.sum(member => member_overhead + member.unsorted_size())
}

spec fn entries_size(entries: [(Value, Value)]) -> Int {
  claim result >= 0

  entries.sum(entry => member_overhead + entry.0.unsorted_size() + entry.1.unsorted_size())
}

spec fn is_least_room(values: [Value], least: Int) -> Bool {
  every room in 0..=Size.max_items() {
    (least <= room) == every value in values { value.fits_in(room) }
  }
}

proof fn more_room_is_enough(value: Value, room: Int, more: Int) {
  require room <= more
  claim if value.fits_in(room) { value.fits_in(more) }

  if value is :list(items) {
    prove every item in items {
      if item.fits_in(room) { item.fits_in(more) }
    } by {
      more_room_is_enough(item, room, more)
    }
  }
}

internal proof fn first_value_comes_first(values: [Value]) {
  require values.size > 0
  claim encoded(values) == values[0].encoded() + encoded(values[1..])
}
