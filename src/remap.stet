// Mends a set whose cores have gone offline.

part of machine

// Keeps the set's cores that are allowed and online, and replaces each of its others with a near
// one that is, for as long as there are any to spare. Numbers that the machine doesn't have are
// dropped. It returns none if that leaves no cores.
pub inline fn Machine.remap(self, set: CoreSet, allowed: CoreSet = CoreSet.all()) -> CoreSet? {
  spec wanted = set.intersection(@layout.cores)
  spec available = allowed.intersection(@online)

  claim never allocates
  claim never panics
  claim terminates
  claim (result is none) == (wanted.is_empty() or available.is_empty())
  claim if result is some(remapped) {
    every core in 0..max_cores {
      if allowed.has(core) and @online.has(core) {
        remapped.has(core) or not set.has(core)
      } else {
        not remapped.has(core)
      }
    }
  }

  claim if result is some(remapped) { remapped.count() == min(wanted.count(), available.count()) }

  // The replacements are those that the lost cores would choose one at a time.
  claim if result is some(remapped) {
    remapped == available.without(@left_over(wanted.without(available), available.without(set)))
  }

  usable = allowed.intersection(@online)
  (lost, spare) = (set.intersection(@layout.cores).without(usable), usable.without(set))

  // Most sets have lost nothing, or have every core already. One branch tests for both.
  remapped = if lost.is_empty() | spare.is_empty() {
    set.intersection(usable)
  } else {
    usable.without(@spare_after_replacing(lost, spare))
  }

  proof {
    left = @left_over(lost, spare)
    left_over_is_counted(self, lost, spare)
    core_set.same_cores_are_equal(remapped, usable.without(left))
    remapped_is_counted(set.intersection(@layout.cores), usable, spare, left)
  }

  if remapped.is_empty() { none } else { remapped }
}

// Each lost core, lowest first, takes the nearest spare one. These are the ones that aren't taken.
pub spec fn Machine.left_over(self, lost: CoreSet, spare: CoreSet) -> CoreSet {
  opaque

  decreases max_cores - (lost.first() else max_cores)

  from = lost.first() else return spare
  to = @nearest(from, spare) else return spare
  @left_over(lost.without(CoreSet.only(from)), spare.without(CoreSet.only(to)))
}

// The same, a run of cores at a time.
fn Machine.spare_after_replacing(self, all_lost: CoreSet, all_spare: CoreSet) -> CoreSet {
  proved require @can_replace(all_lost, all_spare)
  claim result == @left_over(all_lost, all_spare)

  proof left_over_is_counted(self, all_lost, all_spare)
  proof core_set.only_empty_counts_zero(@left_over(all_lost, all_spare))
  if all_lost.count() >= all_spare.count() { return CoreSet.empty() }

  var lost = copy all_lost, spare = copy all_spare
  while lost.first() is some(from) {
    decreases max_cores - (lost.first() else max_cores)
    invariant @can_replace(lost, spare)
    invariant @left_over(lost, spare) == @left_over(all_lost, all_spare)

    to = @nearest(from, spare) else break
    length = @replaced_together(from, to, lost, spare)
    proof run_is_replaced(self, lost, spare, from, to, length)
    lost = lost.without(core_set.run_of(from, length))
    spare = spare.without(core_set.run_of(to, length))
  }

  spare
}

// Given that from takes to, how many lost cores in a row would take spare cores in a row. If from
// had to leave its cache, the next core there will have to as well, and the next spare core is its
// nearest. So a whole cache or memory group is replaced in a few steps.
inline fn Machine.replaced_together(
  self,
  from: Core,
  to: Core,
  lost: CoreSet,
  spare: CoreSet,
) -> core_set.RunLength {
  proved require @layout.is_nearest(from, spare, to)
  claim go_together(@layout, lost, spare, from, to, result)

  (cache, group) = (@layout.cache_of(from), @layout.memory_group_of(from))
  if cache.has(to) { return 1 }

  is_remote = not group.has(to)
  alike = if is_remote and @layout.are_caches_nested { group } else { cache.intersection(group) }
  as_near = if is_remote { spare } else { spare.intersection(group) }
  prove every other in 0..max_cores {
    if alike.has(other) { see_alike(@layout, from, other, spare) }
  } by {
    neighbors_see_alike(@layout, from, to, other, spare)
  }

  prove every other in 0..max_cores {
    if as_near.has(other) { @layout.ring(from, other) <= @layout.ring(from, to) }
  }

  min(lost.intersection(alike).run_length(from), as_near.run_length(to))
}
