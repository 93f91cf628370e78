// How the planes of a tally add up to its counts.

part of tally

// What bit k adds to a count.
spec fn worth(is_set: Bool, k: Int) -> Int {
  decreases k
  claim is_set or result == 0

  if k <= 0 { Int(is_set) } else { 2 * worth(is_set, k - 1) }
}

proof fn empty_planes_count_nothing(planes: [Plane], k: Int) {
  require 0 <= k, every j in k..planes.size { set_of(planes[j]).is_empty() }
  decreases planes.size - k
  claim every core in 0..max_cores { count_from(planes, k, core) == 0 }

  if k < planes.size { empty_planes_count_nothing(planes, k + 1) }
}

proof fn plane_changes(planes: [Plane], k: Int, plane: Plane, from: Int) {
  require 0 <= k < planes.size, 0 <= from
  decreases planes.size - from
  claim every core in 0..max_cores {
    count_from(planes.with_item_at(k, plane), from, core) - count_from(planes, from, core)
      == if from > k {
        0
      } else {
        worth(set_of(plane).has(core), k - from) - worth(set_of(planes[k]).has(core), k - from)
      }
  }

  if from < planes.size { plane_changes(planes, k, plane, from + 1) }
}

// Going by the bits from k up, the lowest cores are tied, and the rest of the cores are above them.
spec fn are_lowest(planes: [Plane], k: Int, lowest: CoreSet, cores: CoreSet) -> Bool {
  every low in 0..max_cores {
    every core in 0..max_cores {
      if lowest.has(low) and cores.has(core) {
        count_from(planes, k, low) + Int(not lowest.has(core)) <= count_from(planes, k, core)
      }
    }
  }
}
