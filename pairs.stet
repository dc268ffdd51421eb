// Counts the pairs of equal hashes in a list.
//
// One table of millions of hashes would miss the cache on every lookup. So the hashes are divided
// into groups by their value, and each group gets a small table, on whichever core is free.

part proofs/pairs

import parallel
import splitmix

// `highs` is empty if the hashes have no more than 64 bits.
pub data Hashes { lows: List<u64>, highs: List<u64> }
  where highs.size == 0 or highs.size == lows.size

// `first` has the indexes of the first pair that's complete as the list is read in order. `count`
// is wide enough for any list.
pub data Pairs { count: i128 = 0, first: (Int, Int)? = none }

// No list has more pairs than this, which is how the proofs know that `count` can't overflow.
const most_pairs = i128(Size.largest()) * Size.largest()

// The hashes so far that have one value.
data Bucket { first_index: Int, size: Int }

// More groups than this would miss the cache as they're filled.
const most_groups = 1024

type GroupCount = Int where 1 <= it <= most_groups

// The list is divided into groups in this many stretches, side by side.
const stretch_count = 16

const prefetch_distance = 16

// The high and low words at an index.
pub spec fn Hashes.value(self, index: Int) -> (u64, u64) {
  (@highs.get(index) else 0, @lows.get(index) else 0)
}

// How many of these indexes have a hash with this value.
pub spec fn Hashes.matches(self, indexes: [Int], value: (u64, u64)) -> Int {
  indexes.count(index => @value(index) == value)
}

// Each hash makes a pair with every equal one before it.
pub spec fn Hashes.pair_count(self, indexes: [Int]) -> Int {
  claim 0 <= result

  // A proof's list may be of any size, but a real one's is a Size, and that limits each hash's
  // pairs.
  claim if indexes.size <= Size.largest() { result <= indexes.size * Size.largest() }

  last = indexes.last() else return 0
  earlier = indexes[..indexes.size - 1]
  @pair_count(earlier) + @matches(earlier, @value(last))
}

// The first pair that's complete as these indexes are read in order.
pub spec fn Hashes.first_pair(self, indexes: [Int]) -> (Int, Int)? {
  last = indexes.last() else return none
  earlier = indexes[..indexes.size - 1]
  if @first_pair(earlier) is some(pair) { return pair }
  if @first_match(earlier, @value(last)) is some(index) { (index, last) } else { none }
}

// The first of these indexes whose hash has this value.
pub spec fn Hashes.first_match(self, indexes: [Int], value: (u64, u64)) -> Int? {
  claim (result is none) == (@matches(indexes, value) == 0)

  last = indexes.last() else return none
  if @first_match(indexes[..indexes.size - 1], value) is some(index) { return index }
  if @value(last) == value { last } else { none }
}

// The first pair really is a pair, and there's none before it.
pub proof fn Hashes.first_pair_is_first(self, size: Int) {
  require size >= 0

  spec first = @first_pair(range_list(0, size))
  claim (first is none) == (@pair_count(range_list(0, size)) == 0)
  claim if first is some((earlier, later)) {
    0 <= earlier < later < size
      and @value(earlier) == @value(later)
      and @pair_count(range_list(0, later)) == 0
  }

  if size > 0 {
    @first_pair_is_first(size - 1)
    @first_match_matches(@value(size - 1), size - 1)
  }
}

pub fn Hashes.pairs(self, group_size: Int) -> Pairs {
  require group_size > 0
  claim result.count == @pair_count(range_list(0, @lows.size))
  claim result.first == @first_pair(range_list(0, @lows.size))

  if @lows.size <= group_size {
    all = List.filled_by(@lows.size, index => index)
    prove all == range_list(0, @lows.size)
    return @pairs_among([all])
  }

  group_count = min(@lows.size.ceil_div(group_size), most_groups)
  stretches = parallel.filled_by(stretch_count, number => @divide(number, group_count))
  by_group = parallel.filled_by(group_count, group => @pairs_in(stretches, group, group_count))
  proof @groups_add_up(group_count, @lows.size)
  proof @first_pairs_of_groups(group_count, @lows.size)
  prove by_group.sum(pairs => pairs.count) == range_list(0, group_count)
    .sum(group => @pair_count(@members(group, group_count, 0, @lows.size)))
  prove every pairs in by_group { 0 <= pairs.count <= most_pairs }

  Pairs {
    count: by_group.sum(pairs => pairs.count),
    first: by_group.filter_map(pairs => pairs.first).min_by(((_, later)) => later),
  }
}

// Counts the pairs in one group.
fn Hashes.pairs_in(
  self,
  stretches: [List<List<Int>>],
  group: Int,
  group_count: GroupCount,
) -> Pairs {
  proved require 0 <= group < group_count and stretches.size == stretch_count
  proved require every stretch, groups in stretches {
    groups.size == group_count
      and groups[group]
        == @members(group, group_count, @stretch_start(stretch), @stretch_start(stretch + 1))
  }

  claim result.count == @pair_count(@members(group, group_count, 0, @lows.size))
  claim result.first == @first_pair(@members(group, group_count, 0, @lows.size))

  own = stretches.map(groups => groups[group][..])
  proof @stretches_join(own, group, group_count)
  @pairs_among(own)
}

inline fn Hashes.at(self, index: Int) -> (u64, u64) {
  claim result == @value(index)

  (if @highs.is_empty() { 0 } else { @highs[index] }, @lows[index])
}

// The hash that's being measured may be a poor one, so it's mixed again.
inline fn group_of(value: (u64, u64), group_count: GroupCount) -> Int {
  claim 0 <= result < group_count

  (high, low) = value
  Int(splitmix.mix(high.rotate_left(32) ^ low).mul_high(u64(group_count)))
}

// Returns the indexes in one stretch of the list, for each group.
fn Hashes.divide(self, stretch: Int, group_count: GroupCount) -> List<List<Int>> {
  require 0 <= stretch < stretch_count
  claim result.size == group_count
  claim every group, indexes in result {
    indexes == @members(group, group_count, @stretch_start(stretch), @stretch_start(stretch + 1))
  }

  start = @stretch_start(stretch)
  end = @stretch_start(stretch + 1)
  var groups = List.filled(group_count, List<Int>())
  for edit group in groups { group.reserve_exact((end - start) / group_count * 9 / 8) }
  for index in start..end {
    invariant groups.size == group_count

    groups[group_of(@at(index), group_count)].push(index)
  }

  groups
}

inline fn Hashes.stretch_start(self, stretch: Int) -> Int {
  require 0 <= stretch <= stretch_count

  @lows.size * stretch / stretch_count
}

// The indexes have to be in order.
fn Hashes.pairs_among(self, stretches: [[Int]]) -> Pairs {
  proved require joined(stretches).size <= @lows.size
  proved require every indexes in stretches {
    every index in indexes { 0 <= index < @lows.size }
  }

  claim result.count == @pair_count(joined(stretches))
  claim result.first == @first_pair(joined(stretches))

  var pairs = Pairs {}, buckets = Map<(u64, u64), Bucket>()
  proof sizes_add_up(stretches)
  buckets.reserve(stretches.sum(indexes => indexes.size))
  for number, indexes in stretches {
    invariant @has_read(joined(stretches[..number]), pairs, buckets)

    for at, index in indexes {
      invariant @has_read(joined(stretches[..number]) + indexes[..at], pairs, buckets)

      if indexes.get(at + prefetch_distance) is some(later) { @lows.prefetch(later) }
      proof @one_more(joined(stretches[..number]) + indexes[..at], index)
      prove joined(stretches[..number]) + indexes[..at + 1]
        == joined(stretches[..number]) + indexes[..at] + [index]
      proof joined_only_grows(stretches, number + 1)
      prove @matches(joined(stretches[..number]) + indexes[..at], @value(index)) <= @lows.size
      edit bucket = buckets.get_or_insert(@at(index), Bucket { first_index: index, size: 0 })
      if pairs.first is none and bucket.size > 0 { pairs.first = (bucket.first_index, index) }
      prove 0 <= bucket.size <= @lows.size and 0 <= pairs.count <= most_pairs
      pairs.count += bucket.size
      bucket.size += 1
    }
  }

  pairs
}
