// A count for every core, stored sideways: plane k is the set of cores whose count has bit k. So
// finding the lowest counts, or changing those of a whole set, takes a step for each bit of the
// highest count, however many cores there are.

part proofs/planes

import ./core_set { Core, CoreSet, max_cores }

const max_planes = 63  // A count has the range of an Int.

pub type Tally { planes: List<CoreSet>, depth: Int }
  where planes.size == max_planes and 0 <= depth <= max_planes
  claim every k in @depth..max_planes { @planes[k].is_empty() }

// What the planes mean.
pub spec fn Tally.count(self, core: Core) -> Int { count_from(@planes, 0, core) }

// The count without its lowest k bits.
spec fn count_from(planes: [CoreSet], k: Int, core: Core) -> Int {
  decreases planes.size - k
  claim result >= 0

  if 0 <= k < planes.size {
    Int(planes[k].has(core)) + 2 * count_from(planes, k + 1, core)
  } else {
    0
  }
}

pub fn Tally.new() -> Tally {
  claim every core in 0..max_cores { result.count(core) == 0 }

  planes = List.filled(max_planes, CoreSet.empty())
  Tally { planes, depth: 0 }
}

pub fn Tally.get(self, core: Core) -> Int {
  claim result == @count(core)

  var count = 0
  proof empty_planes_count_nothing(@planes, @depth)
  for k in reverse 0..@depth { count = 2 * count + Int(@planes[k].has(core)) }

  count
}

// Those of the cores that have the lowest count among them.
pub fn Tally.lowest(self, cores: CoreSet) -> CoreSet {
  claim cores.has_all(result) and result.is_empty() == cores.is_empty()
  claim every low in 0..max_cores {
    every core in 0..max_cores {
      if result.has(low) and cores.has(core) { @count(low) <= @count(core) }
    }
  }

  var lowest = cores
  proof empty_planes_count_nothing(@planes, @depth)
  for k in reverse 0..@depth {
    invariant are_lowest(@planes, k, lowest, cores)

    lowest = lowest.prefer(@planes[k].complement())
  }

  lowest
}

pub fn Tally.increment(edit self, cores: CoreSet) {
  claim every core in 0..max_cores {
    @count(core) == (old self).count(core) + Int(cores.has(core))
  }

  var carry = cores, k = 0
  while not carry.is_empty() {
    invariant every core in 0..max_cores {
      count_from(@planes, 0, core) + worth(carry.has(core), k)
        == count_from(old @planes, 0, core) + Int(cores.has(core))
    }

    if k == max_planes { panic("a count fits in an Int") }
    proof plane_changes(@planes, k, @planes[k].toggled(carry), 0)
    @planes[k] = @planes[k].toggled(carry)
    carry = carry.without(@planes[k])
    k += 1
  }

  @depth = max(@depth, k)
}

pub fn Tally.decrement(edit self, cores: CoreSet) {
  claim every core in 0..max_cores {
    @count(core) == (old self).count(core) - Int(cores.has(core))
  }

  var borrow = cores, k = 0
  while not borrow.is_empty() {
    invariant every core in 0..max_cores {
      count_from(@planes, 0, core) - worth(borrow.has(core), k)
        == count_from(old @planes, 0, core) - Int(cores.has(core))
    }

    if k == @depth { panic("a count of 0 is never decremented") }
    proof plane_changes(@planes, k, @planes[k].toggled(borrow), 0)
    @planes[k] = @planes[k].toggled(borrow)
    borrow = borrow.intersection(@planes[k])
    k += 1
  }

  if @depth > 0 and @planes[@depth - 1].is_empty() { @depth -= 1 }
}
