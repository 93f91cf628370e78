// How the planes of a tally add up to its counts.

part of tally

// What bit k adds to a count.
spec fn worth(is_set: Bool, k: Int) -> Int {
  decreases k
  claim is_set or result == 0

  if k <= 0 { Int(is_set) } else { 2 * worth(is_set, k - 1) }
}

proof fn empty_planes_count_nothing(planes: [Plane], k: Int) {
  require 0 <= k, every j in k..planes.size { set_of(planes[j]).is_empty() }
  decreases planes.size - k
  claim every core in 0..max_cores { count_from(planes, k, core) == 0 }

  if k < planes.size { empty_planes_count_nothing(planes, k + 1) }
}

proof fn plane_changes(planes: [Plane], k: Int, plane: Plane, from: Int) {
  require 0 <= k < planes.size, 0 <= from
  decreases planes.size - from
  claim every core in 0..max_cores {
    count_from(planes.with_item_at(k, plane), from, core) - count_from(planes, from, core)
      == if from > k {
        0
      } else {
        worth(set_of(plane).has(core), k - from) - worth(set_of(planes[k]).has(core), k - from)
      }
  }

  if from < planes.size { plane_changes(planes, k, plane, from + 1) }
}

// Going by the bits from k up, the lowest cores are tied, and the rest of the cores are above them.
spec fn are_lowest(planes: [Plane], k: Int, lowest: CoreSet, cores: CoreSet) -> Bool {
  every low in 0..max_cores {
    every core in 0..max_cores {
      if lowest.has(low) and cores.has(core) {
        count_from(planes, k, low) + Int(not lowest.has(core)) <= count_from(planes, k, core)
      }
    }
  }
}

// The same for the 64 counts in word i.
spec fn are_lowest_in_word(planes: [Plane], k: Int, i: Int, lowest: u64, cores: u64) -> Bool {
  require 0 <= i < 4

  every low in 0..64 {
    every core in 0..64 {
      if has_bit(lowest, low) and has_bit(cores, core) {
        count_from(planes, k, 64 * i + low) + Int(not has_bit(lowest, core))
          <= count_from(planes, k, 64 * i + core)
      }
    }
  }
}

// How much higher b's count is than a's, in the first of these words where they differ.
pub spec fn Tally.lead(self, words: Int, a: Int, b: Int) -> Int {
  require 0 <= a < 64, 0 <= b < 64

  if words > 0 and @count(a) != @count(b) { return @count(b) - @count(a) }
  if words > 1 and @count(64 + a) != @count(64 + b) { return @count(64 + b) - @count(64 + a) }
  if words > 2 and @count(128 + a) != @count(128 + b) { return @count(128 + b) - @count(128 + a) }
  if words > 3 { @count(192 + b) - @count(192 + a) } else { 0 }
}

pub spec fn Tally.are_lowest_by_words(self, words: Int, lowest: u64, cores: u64) -> Bool {
  every low in 0..64 {
    every core in 0..64 {
      if has_bit(lowest, low) and has_bit(cores, core) {
        @lead(words, low, core) >= Int(not has_bit(lowest, core))
      }
    }
  }
}

proof fn counts_fit_in_depth(planes: [Plane], k: Int, depth: Int) {
  require 0 <= k <= depth, every j in depth..planes.size { set_of(planes[j]).is_empty() }
  decreases depth - k
  claim every core in 0..max_cores { count_from(planes, k, core) < worth(true, depth - k) }

  if k < depth {
    counts_fit_in_depth(planes, k + 1, depth)
  } else {
    empty_planes_count_nothing(planes, k)
  }
}
