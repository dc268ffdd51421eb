// Counts the pairs of equal hashes in a list.
//
// One table of millions of hashes would miss the cache on every lookup. So the hashes are divided
// into groups by their value, and each group gets a small table, on whichever core is free.

import parallel
import splitmix

// `highs` is empty if the hashes have no more than 64 bits.
pub data Hashes { lows: List<u64>, highs: List<u64> }

// `first` has the indexes of the first pair that's complete as the list is read in order.
pub data Pairs { count: Int = 0, first: (Int, Int)? = none }

// The hashes so far that have one value.
data Bucket { first_index: Int, size: Int }

// More groups than this would miss the cache as they're filled.
const most_groups = 1024

// The list is divided into groups in this many stretches, side by side.
const stretch_count = 16

const prefetch_distance = 16

pub fn Hashes.pairs(self, group_size: Int) -> Pairs {
  require group_size > 0

  if @lows.size <= group_size {
    return @pairs_among([List.filled_by(@lows.size, index => index)])
  }

  group_count = min(@lows.size.ceil_div(group_size), most_groups)
  stretches = parallel.filled_by(stretch_count, number => @divide(number, group_count))
  by_group = parallel.filled_by(group_count, group => {
    @pairs_among(stretches.map(groups => groups[group][..]))
  })

  Pairs {
    count: by_group.sum(pairs => pairs.count),
    first: by_group.filter_map(pairs => pairs.first).min_by(((_, later)) => later),
  }
}

inline fn Hashes.at(self, index: Int) -> (u64, u64) {
  (if @highs.is_empty() { 0 } else { @highs[index] }, @lows[index])
}

// Returns the indexes in one stretch of the list, for each group.
fn Hashes.divide(self, stretch: Int, group_count: Int) -> List<List<Int>> {
  start = @lows.size * stretch / stretch_count
  end = @lows.size * (stretch + 1) / stretch_count
  var groups = List.filled(group_count, List<Int>())
  for edit group in groups { group.reserve_exact((end - start) / group_count * 9 / 8) }
  for index in start..end {
    // The hash that's being measured may be a poor one, so it's mixed again.
    (high, low) = @at(index)
    groups[Int(splitmix.mix(high.rotate_left(32) ^ low).mul_high(u64(group_count)))].push(index)
  }

  groups
}

// The indexes have to be in order.
fn Hashes.pairs_among(self, stretches: [[Int]]) -> Pairs {
  var pairs = Pairs {}, buckets = Map<(u64, u64), Bucket>()
  buckets.reserve(stretches.sum(indexes => indexes.size))
  for indexes in stretches {
    for at, index in indexes {
      if indexes.get(at + prefetch_distance) is some(later) { @lows.prefetch(later) }
      edit bucket = buckets.get_or_insert(@at(index), Bucket { first_index: index, size: 0 })
      if pairs.first is none and bucket.size > 0 { pairs.first = (bucket.first_index, index) }
      pairs.count += bucket.size
      bucket.size += 1
    }
  }

  pairs
}
