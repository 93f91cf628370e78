// Which of a machine's cores are siblings, share a cache, or share a memory group. It's worked out
// once, so that choosing a core only has to look up a mask.

import ./core_set { Core, CoreSet, max_cores, steps_up }

// How far one core is from another, nearest first.
pub table Distance | rank: Int {
  same_core        | 0
  sibling          | 1
  cache            | 2
  memory_group     | 3
  remote           | 4
}

pub type LayoutError =
  | no_cores
  | too_many_cores
  | listed_twice(Core)
  | no_cache(Core)
  | no_memory_group(Core)
  | split_siblings(Core)

pub LayoutError is Shown {
  fn text(self) -> Text {
    match self {
      :no_cores => "the layout has no cores"
      :too_many_cores => "the layout has more than {max_cores} cores"
      :listed_twice(core) => "core {core} is in two sets of the same list"
      :no_cache(core) => "core {core} isn't in any cache"
      :no_memory_group(core) => "core {core} isn't in any memory group"
      :split_siblings(core) => "core {core}'s siblings don't all share its cache and memory group"
    }
  }
}

pub type Layout {
  pub readonly cores: CoreSet,
  internal readonly are_caches_nested: Bool,  // Whether each cache is inside one memory group.
  siblings: Partition,
  caches: Partition,
  memory_groups: Partition,
}
  claim every core in 0..max_cores {
    @siblings.set_of(core).has(core)
      and @caches.set_of(core).has_all(@siblings.set_of(core))
      and @memory_groups.set_of(core).has_all(@siblings.set_of(core))
  }
  claim @siblings.is_mutual() and @caches.is_mutual() and @memory_groups.is_mutual()
  claim if @are_caches_nested {
    every core in 0..max_cores { @memory_groups.set_of(core).has_all(@caches.set_of(core)) }
  }

// Sets that have no core in common. Each is stored once, and each core number has the position of
// its own, if it's in one.
type Partition { sets: List<CoreSet>, positions: [u16; max_cores] }

const alone: u16 = max_cores  // No partition has a set at this position.

inline fn Partition.set_of(self, core: Core) -> CoreSet {
  @sets.get(@positions[core]) else CoreSet.only(core)
}

// Whether every core of a set has that same set as its own.
spec fn Partition.is_mutual(self) -> Bool {
  opaque

  every a in 0..max_cores {
    every b in 0..max_cores { not @set_of(a).has(b) or @set_of(a) == @set_of(b) }
  }
}

// Whether each of its sets is inside one of the other's.
fn Partition.is_inside(self, other: Partition) -> Bool {
  claim result == every core in 0..max_cores { other.set_of(core).has_all(@set_of(core)) }

  for core in 0..max_cores {
    if not other.set_of(core).has_all(@set_of(core)) { return false }
  }

  true
}

// Each core has to be in one cache and one memory group. A core with no sibling can be left out of
// siblings. A cache may span memory groups, as it does on some real chips.
pub fn Layout.new(siblings: [CoreSet], caches: [CoreSet], memory_groups: [CoreSet]) -> Layout
    fails LayoutError {
  claim succeeds == describe_a_machine(siblings, caches, memory_groups)
  claim if succeeds {
    every core in 0..max_cores {
      result.cores.has(core) == (any set in caches { set.has(core) })
        and is_listed_as(core, siblings, result.siblings_of(core))
        and is_listed_as(core, caches, result.cache_of(core))
        and is_listed_as(core, memory_groups, result.memory_group_of(core))
    }
  }

  (paired, siblings_of) = index_by_core(siblings)
  (cached, cache_of) = index_by_core(caches)
  (grouped, memory_group_of) = index_by_core(memory_groups)

  // So a sibling that's in no cache or memory group is a fault in the lists too.
  prove every core in 0..max_cores { paired.has(core) == are_together(core, core, siblings) }

  cores = paired.union(cached).union(grouped)
  if cores.is_empty() { fail :no_cores }
  if cores.without(cached).first() is some(core) { fail :no_cache(core) }
  if cores.without(grouped).first() is some(core) { fail :no_memory_group(core) }

  // Siblings are tried first, so one in another cache would be chosen over a core in this one.
  for core in 0..max_cores {
    shared_by_both = cache_of.set_of(core).intersection(memory_group_of.set_of(core))
    proof {
      found_is_together(core, siblings, siblings_of.set_of(core))
      found_is_together(core, caches, cache_of.set_of(core))
      found_is_together(core, memory_groups, memory_group_of.set_of(core))
    }

    if not shared_by_both.has_all(siblings_of.set_of(core)) { fail :split_siblings(core) }
  }

  Layout {
    cores,
    are_caches_nested: cache_of.is_inside(memory_group_of),
    siblings: siblings_of,
    caches: cache_of,
    memory_groups: memory_group_of,
  }
}

// There's a core, each is in one cache and one memory group, and siblings share both.
spec fn describe_a_machine(siblings: [CoreSet], caches: [CoreSet], groups: [CoreSet]) -> Bool {
  are_disjoint(siblings)
    and are_disjoint(caches)
    and are_disjoint(groups)
    and (any core in 0..max_cores { is_listed(core, caches) })
    and (every core in 0..max_cores { is_listed(core, caches) == is_listed(core, groups) })
    and every a in 0..max_cores {
      every b in 0..max_cores {
        if are_together(a, b, siblings) {
          are_together(a, b, caches) and are_together(a, b, groups)
        }
      }
    }
}

spec fn is_listed(core: Core, sets: [CoreSet]) -> Bool {
  any set in sets { set.has(core) }
}

spec fn are_together(a: Core, b: Core, sets: [CoreSet]) -> Bool {
  any set in sets { set.has(a) and set.has(b) }
}

spec fn are_disjoint(sets: [CoreSet]) -> Bool {
  every core in 0..max_cores {
    every i in 0..sets.size {
      every j in 0..sets.size { i == j or not (sets[i].has(core) and sets[j].has(core)) }
    }
  }
}

// Returns all the cores of the sets, and for each core number, the set that it's in.
fn index_by_core(sets: [CoreSet]) -> (CoreSet, Partition) fails LayoutError {
  claim succeeds == are_disjoint(sets)
  claim if succeeds {
    every core in 0..max_cores {
      result.0.has(core) == (any set in sets { set.has(core) })
        and is_listed_as(core, sets, result.1.set_of(core))
    }
  }

  claim if succeeds { result.1.is_mutual() }

  var seen = CoreSet.empty()
  for at, set in sets {
    invariant every core in 0..max_cores {
      seen.has(core) == any i in 0..at { sets[i].has(core) }
    }

    invariant every core in 0..max_cores {
      every i in 0..at {
        every j in 0..at { i == j or not (sets[i].has(core) and sets[j].has(core)) }
      }
    }

    if seen.intersection(set).first() is some(core) { fail :listed_twice(core) }
    seen = seen.union(set)
  }

  var partition = Partition { sets: [], positions: [alone; max_cores] }
  for core in 0..max_cores {
    // So no set's position is mistaken for alone.
    invariant partition.sets.size <= core
    invariant every other in 0..max_cores {
      partition.positions[other] == alone
        or other < core and partition.positions[other] < partition.sets.size
    }

    // Each core so far has the set that it was listed in.
    invariant every done in 0..core { is_listed_as(done, sets, partition.set_of(done)) }

    set = sets.first_where(set => set.has(core)) else continue
    position = partition.sets.find(set) else partition.sets.size
    if position == partition.sets.size { partition.sets.push(set) }
    partition.positions[core] = u16(position)
  }

  (seen, partition)
}

// Whether found is the one of the sets that has this core, or else the core alone.
spec fn is_listed_as(core: Core, sets: [CoreSet], found: CoreSet) -> Bool {
  if any set in sets { set.has(core) } {
    found.has(core) and every set in sets { not set.has(core) or set == found }
  } else {
    every other in 0..max_cores { found.has(other) == (other == core) }
  }
}

proof fn found_is_together(core: Core, sets: [CoreSet], found: CoreSet) {
  require is_listed_as(core, sets, found)
  claim every other in 0..max_cores {
    are_together(core, other, sets) == (is_listed(core, sets) and found.has(other))
  }
}

// A machine whose parts are all alike. Its cores are numbered in order, so siblings are adjacent.
pub fn Layout.regular(
  memory_groups: Int,
  caches_per_group: Int,
  physical_cores_per_cache: Int,
  siblings_per_physical_core: Int,
) -> Layout fails LayoutError {
  counts = [memory_groups, caches_per_group, physical_cores_per_cache, siblings_per_physical_core]
  if counts.any(count => count < 1) { fail :no_cores }

  cache_size = cores_in(physical_cores_per_cache, siblings_per_physical_core)
  group_size = cores_in(caches_per_group, cache_size)
  total = cores_in(memory_groups, group_size)
  Layout.new(
    blocks(total, siblings_per_physical_core),
    blocks(total, cache_size),
    blocks(total, group_size),
  )
}

type CoreCount = Int where 1 <= it <= max_cores

fn cores_in(parts: Int, cores_per_part: Int) -> CoreCount {
  require parts >= 1, cores_per_part >= 1

  product = parts.checked_mul(cores_per_part) else fail LayoutError.too_many_cores
  CoreCount.of(product) else fail LayoutError.too_many_cores
}

fn blocks(total: CoreCount, size: Int) -> List<CoreSet> {
  require size >= 1

  var sets = List<CoreSet>(), first = 0
  while size <= total - first {
    sets.push(CoreSet.range(first, first + size - 1))
    first += size
  }

  sets
}

// These three claims only repeat the code, but the proof of Layout.new needs them.
pub fn Layout.siblings_of(self, core: Core) -> CoreSet {
  claim result == @siblings.set_of(core)

  @siblings.set_of(core)
}

pub fn Layout.cache_of(self, core: Core) -> CoreSet {
  claim result == @caches.set_of(core)

  @caches.set_of(core)
}

pub fn Layout.memory_group_of(self, core: Core) -> CoreSet {
  claim result == @memory_groups.set_of(core)

  @memory_groups.set_of(core)
}

pub proof fn sharing_is_mutual(layout: Layout, a: Core, b: Core) {
  claim layout.siblings_of(a).has(b) == (layout.siblings_of(a) == layout.siblings_of(b))
  claim layout.cache_of(a).has(b) == (layout.cache_of(a) == layout.cache_of(b))
  claim layout.memory_group_of(a).has(b) == (layout.memory_group_of(a) == layout.memory_group_of(b))
}

// The nearest thing that two cores share.
pub fn Layout.distance(self, from: Core, to: Core) -> Distance {
  if from == to { return :same_core }
  if @siblings_of(from).has(to) { return :sibling }
  if @cache_of(from).has(to) { return :cache }
  if @memory_group_of(from).has(to) { return :memory_group }
  :remote
}

// The cores lie in five rings around each one. These are the distances, except that a cache which
// spans memory groups is two rings, and a core is in the same ring as its siblings.
pub spec fn Layout.ring(self, from: Core, to: Core) -> Int {
  if @siblings_of(from).has(to) { return 0 }
  if @cache_of(from).has(to) {
    return if @memory_group_of(from).has(to) { 1 } else { 2 }
  }

  if @memory_group_of(from).has(to) { 3 } else { 4 }
}

// A task tries the cores in this order: ring by ring, and in each, going up from its last core.
pub spec fn Layout.turn(self, from: Core, to: Core) -> Int {
  max_cores * @ring(from, to) + steps_up(from, to)
}

// Whether the choice is the first of these cores in that order, or none if there aren't any.
pub spec fn Layout.is_nearest(self, from: Core, cores: CoreSet, choice: Core?) -> Bool {
  if choice is some(chosen) {
    cores.has(chosen) and every core in 0..max_cores {
      if cores.has(core) { @turn(from, chosen) <= @turn(from, core) }
    }
  } else {
    every core in 0..max_cores { not cores.has(core) }
  }
}
