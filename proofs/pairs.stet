// Why counting pairs a group at a time gives the answer for the whole list.

part of pairs

// The indexes in `from..to` whose hashes belong to a group.
spec fn Hashes.members(self, group: Int, group_count: GroupCount, from: Int, to: Int) -> [Int] {
  decreases to - from
  claim result.size <= max(to - from, 0)
  claim every index in result { from <= index < to }

  if to <= from { return [] }
  earlier = @members(group, group_count, from, to - 1)
  if group_of(@value(to - 1), group_count) == group { earlier + [to - 1] } else { earlier }
}

spec fn joined(stretches: [[Int]]) -> [Int] {
  last = stretches.last() else return []
  joined(stretches[..stretches.size - 1]) + last
}

proof fn sizes_add_up(stretches: [[Int]]) {
  claim joined(stretches).size == stretches.sum(indexes => indexes.size)
}

proof fn joined_only_grows(stretches: [[Int]], count: Int) {
  require 0 <= count <= stretches.size
  claim joined(stretches[..count]).size <= joined(stretches).size

  if count < stretches.size { joined_only_grows(stretches[..stretches.size - 1], count) }
}

// What `pairs_among` knows once it has read these indexes.
spec fn Hashes.has_read(
  self,
  indexes: [Int],
  pairs: Pairs,
  buckets: Map<(u64, u64), Bucket>,
) -> Bool {
  pairs.count == @pair_count(indexes)
    and pairs.first == @first_pair(indexes)
    and every value: (u64, u64) {
      if buckets.get(value) is some(bucket) {
        bucket.size == @matches(indexes, value)
          and @first_match(indexes, value) == bucket.first_index
      } else {
        @matches(indexes, value) == 0
      }
    }
}

proof fn Hashes.one_more(self, indexes: [Int], index: Int) {
  claim @pair_count(indexes + [index]) == @pair_count(indexes) + @matches(indexes, @value(index))
  claim if @first_pair(indexes) is some(pair) {
    @first_pair(indexes + [index]) == pair
  } else if @first_match(indexes, @value(index)) is some(earlier) {
    @first_pair(indexes + [index]) is some((a, b)) and a == earlier and b == index
  } else {
    @first_pair(indexes + [index]) is none
  }

  claim every value: (u64, u64) {
    @matches(indexes + [index], value) == @matches(indexes, value) + Int(@value(index) == value)
  }

  claim every value: (u64, u64) {
    if @first_match(indexes, value) is none and @value(index) == value {
      @first_match(indexes + [index], value) == index
    } else {
      @first_match(indexes + [index], value) == @first_match(indexes, value)
    }
  }
}

proof fn Hashes.members_join(self, group: Int, group_count: GroupCount, middle: Int, to: Int) {
  require 0 <= middle <= to
  decreases to
  claim @members(group, group_count, 0, middle) + @members(group, group_count, middle, to)
    == @members(group, group_count, 0, to)

  if middle < to { @members_join(group, group_count, middle, to - 1) }
}

proof fn Hashes.stretches_join(self, stretches: [[Int]], group: Int, group_count: GroupCount) {
  require stretches.size <= stretch_count
  require every stretch, indexes in stretches {
    indexes == @members(group, group_count, @stretch_start(stretch), @stretch_start(stretch + 1))
  }

  claim joined(stretches) == @members(group, group_count, 0, @stretch_start(stretches.size))

  if stretches.size > 0 {
    last = stretches.size - 1
    @stretches_join(stretches[..last], group, group_count)
    @members_join(group, group_count, @stretch_start(last), @stretch_start(last + 1))
  }
}

// Equal hashes are always in one group.
proof fn Hashes.group_has_all_matches(self, value: (u64, u64), group_count: GroupCount, size: Int) {
  require size >= 0

  spec members = @members(group_of(value, group_count), group_count, 0, size)
  claim @matches(members, value) == @matches(range_list(0, size), value)
  claim @first_match(members, value) == @first_match(range_list(0, size), value)

  if size > 0 { @group_has_all_matches(value, group_count, size - 1) }
}

proof fn Hashes.groups_add_up(self, group_count: GroupCount, size: Int) {
  require size >= 0
  claim range_list(0, group_count).sum(group => @pair_count(@members(group, group_count, 0, size)))
    == @pair_count(range_list(0, size))

  if size > 0 {
    last = size - 1
    own = group_of(@value(last), group_count)
    @groups_add_up(group_count, last)
    @group_has_all_matches(@value(last), group_count, last)
    sum_differs_at(
      range_list(0, group_count),
      own,
      group => @pair_count(@members(group, group_count, 0, size)),
      group => @pair_count(@members(group, group_count, 0, last)),
    )
  }
}

// The list's first pair is its own group's, and any other group's is complete later.
proof fn Hashes.first_pairs_of_groups(self, group_count: GroupCount, size: Int) {
  require size >= 0

  spec first = @first_pair(range_list(0, size))
  claim if first is some((_, later)) {
    later < size
      and @first_pair(@members(group_of(@value(later), group_count), group_count, 0, size)) == first
  }

  claim every group in 0..group_count {
    if @first_pair(@members(group, group_count, 0, size)) is some(own) {
      first is some(pair) and (own == pair or own.1 > pair.1)
    }
  }

  if size > 0 {
    last = size - 1
    @first_pairs_of_groups(group_count, last)
    @group_has_all_matches(@value(last), group_count, last)
  }
}

proof fn Hashes.first_match_matches(self, value: (u64, u64), size: Int) {
  require size >= 0
  claim if @first_match(range_list(0, size), value) is some(index) {
    0 <= index < size and @value(index) == value
  }

  if size > 0 { @first_match_matches(value, size - 1) }
}
