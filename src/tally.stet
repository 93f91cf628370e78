// A count for every core, stored sideways: plane k is the set of cores whose count has bit k. So
// finding the lowest counts, or changing those of a whole set, takes a step for each bit of the
// highest count, however many cores there are.

part proofs/planes

import ./core_set { Core, CoreSet, max_cores, prefer_bits }

const max_planes = 63  // A count has the range of an Int.

// A set's words, as an array, which a simd function changes with one instruction.
type Plane = [u64; 4]

inline fn plane_of(set: CoreSet) -> Plane { [set.word0, set.word1, set.word2, set.word3] }

inline fn set_of(plane: Plane) -> CoreSet {
  CoreSet { word0: plane[0], word1: plane[1], word2: plane[2], word3: plane[3] }
}

inline fn toggled(a: Plane, b: Plane) -> Plane {
  claim set_of(result) == set_of(a).toggled(set_of(b))

  var plane = a
  for i in 0..4 { plane[i] ^= b[i] }
  plane
}

inline fn without(a: Plane, b: Plane) -> Plane {
  claim set_of(result) == set_of(a).without(set_of(b))

  var plane = a
  for i in 0..4 { plane[i] &= ~b[i] }
  plane
}

pub type Tally { planes: List<Plane>, depth: Int }
  where planes.size == max_planes and 0 <= depth <= max_planes
  claim every k in @depth..max_planes { set_of(@planes[k]).is_empty() }

// What the planes mean.
pub spec fn Tally.count(self, core: Core) -> Int { count_from(@planes, 0, core) }

// The count without its lowest k bits.
spec fn count_from(planes: [Plane], k: Int, core: Core) -> Int {
  decreases planes.size - k
  claim result >= 0

  if 0 <= k < planes.size {
    Int(set_of(planes[k]).has(core)) + 2 * count_from(planes, k + 1, core)
  } else {
    0
  }
}

pub fn Tally.new() -> Tally {
  claim every core in 0..max_cores { result.count(core) == 0 }

  planes = List.filled(max_planes, plane_of(CoreSet.empty()))
  Tally { planes, depth: 0 }
}

pub inline fn Tally.get(self, core: Core) -> Int {
  claim result == @count(core)

  var count = 0
  proof empty_planes_count_nothing(@planes, @depth)
  for k in reverse 0..@depth { count = 2 * count + Int(set_of(@planes[k]).has(core)) }

  count
}

// Those of the cores that have the lowest count among them.
pub inline fn Tally.lowest(self, cores: CoreSet) -> CoreSet {
  claim cores.has_all(result) and result.is_empty() == cores.is_empty()
  claim every low in 0..max_cores {
    every core in 0..max_cores {
      if result.has(low) and cores.has(core) {
        @count(low) + Int(not result.has(core)) <= @count(core)
      }
    }
  }

  var lowest = cores
  proof empty_planes_count_nothing(@planes, @depth)
  for k in reverse 0..@depth {
    invariant are_lowest(@planes, k, lowest, cores)

    lowest = lowest.prefer(set_of(@planes[k]).complement())
  }

  lowest
}

// Takes the tally as four counts for each of 64 cores, with one count in each word. Of the cores
// in this word, it keeps those with the lowest first count, then the lowest second, and so on.
pub inline fn Tally.lowest_by_words(self, cores: u64) -> u64 {
  claim result & ~cores == 0 and (result == 0) == (cores == 0)
  claim @are_lowest_by_words(4, result, cores)

  var lowest = cores
  for i in 0..4 {
    invariant @are_lowest_by_words(i, lowest, cores)

    lowest = @lowest_in_word(i, lowest)
  }

  lowest
}

inline fn Tally.lowest_in_word(self, i: Int, cores: u64) -> u64 {
  require 0 <= i < 4
  claim result & ~cores == 0 and (result == 0) == (cores == 0)
  claim are_lowest_in_word(@planes, 0, i, result, cores)

  var lowest = cores
  proof empty_planes_count_nothing(@planes, @depth)
  for k in reverse 0..@depth {
    invariant are_lowest_in_word(@planes, k, i, lowest, cores)

    lowest = prefer_bits(lowest, ~@planes[k][i])
  }

  lowest
}

// This and decrement go through every plane, since where a carry stops is hard to predict.
pub inline fn Tally.increment(edit self, cores: CoreSet) {
  claim every core in 0..max_cores {
    @count(core) == (old self).count(core) + Int(cores.has(core))
  }

  var carry = plane_of(cores)
  for k in 0..@depth {
    invariant every core in 0..max_cores {
      count_from(@planes, 0, core) + worth(set_of(carry).has(core), k)
        == count_from(old @planes, 0, core) + Int(cores.has(core))
    }

    proof plane_changes(@planes, k, toggled(@planes[k], carry), 0)
    @planes[k] = toggled(@planes[k], carry)
    carry = without(carry, @planes[k])
  }

  if set_of(carry).is_empty() { return }
  if @depth == max_planes { panic("a count fits in an Int") }
  proof plane_changes(@planes, @depth, carry, 0)
  @planes[@depth] = carry
  @depth += 1
}

pub inline fn Tally.decrement(edit self, cores: CoreSet) {
  proved require every core in 0..max_cores { not cores.has(core) or @count(core) > 0 }
  claim never panics
  claim every core in 0..max_cores {
    @count(core) == (old self).count(core) - Int(cores.has(core))
  }

  var borrow = plane_of(cores)
  for k in 0..@depth {
    invariant every core in 0..max_cores {
      count_from(@planes, 0, core) - worth(set_of(borrow).has(core), k)
        == count_from(old @planes, 0, core) - Int(cores.has(core))
    }

    proof plane_changes(@planes, k, toggled(@planes[k], borrow), 0)
    before = @planes[k]
    @planes[k] = toggled(before, borrow)
    borrow = without(borrow, before)
  }

  proof counts_fit_in_depth(@planes, 0, @depth)
  if not set_of(borrow).is_empty() { panic("a count of 0 is never decremented") }
  if @depth > 0 and set_of(@planes[@depth - 1]).is_empty() { @depth -= 1 }
}
