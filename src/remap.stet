// Mends a set whose cores have gone offline.

part of machine

// Keeps the set's cores that are allowed and online, and replaces each of its others with a near
// one that is, for as long as there are any to spare. Numbers that the machine doesn't have are
// dropped. It returns none if that leaves no cores.
pub inline fn Machine.remap(self, set: CoreSet, allowed: CoreSet = CoreSet.all()) -> CoreSet? {
  spec wanted = set.intersection(@layout.cores)
  spec available = allowed.intersection(@online)

  claim never allocates
  claim terminates
  tested claim (result is none) == (wanted.is_empty() or available.is_empty())
  tested claim if result is some(remapped) {
    every core in 0..max_cores {
      if allowed.has(core) and @online.has(core) {
        remapped.has(core) or not set.has(core)
      } else {
        not remapped.has(core)
      }
    }
  }

  tested claim if result is some(remapped) {
    remapped.count() == min(wanted.count(), available.count())
  }

  usable = allowed.intersection(@online)
  (lost, spare) = (set.intersection(@layout.cores).without(usable), usable.without(set))

  // Most sets have lost nothing, or have every core already. One branch tests for both.
  remapped = if lost.is_empty() | spare.is_empty() {
    set.intersection(usable)
  } else {
    usable.without(@spare_after_replacing(lost, spare))
  }

  if remapped.is_empty() { none } else { remapped }
}

// Each lost core, lowest first, takes the nearest spare one. Returns those that weren't taken.
fn Machine.spare_after_replacing(self, all_lost: CoreSet, all_spare: CoreSet) -> CoreSet {
  if all_lost.count() >= all_spare.count() { return CoreSet.empty() }

  var lost = copy all_lost, spare = copy all_spare
  while lost.first() is some(from) {
    decreases max_cores - (lost.first() else max_cores)

    to = @nearest(from, spare) else break
    length = @replaced_together(from, to, lost, spare)
    lost = lost.without(core_set.run_of(from, length))
    spare = spare.without(core_set.run_of(to, length))
  }

  spare
}

// Given that from takes to, how many lost cores in a row would take spare cores in a row. If from
// had to leave its cache, the next core there will have to as well, and the next spare core is its
// nearest. So a whole cache or memory group is replaced in a few steps.
inline fn Machine.replaced_together(
  self,
  from: Core,
  to: Core,
  lost: CoreSet,
  spare: CoreSet,
) -> core_set.RunLength {
  (cache, group) = (@layout.cache_of(from), @layout.memory_group_of(from))
  if cache.has(to) { return 1 }

  is_remote = not group.has(to)
  alike = if is_remote and @layout.are_caches_nested { group } else { cache.intersection(group) }
  as_near = if is_remote { spare } else { spare.intersection(group) }
  min(lost.intersection(alike).run_length(from), as_near.run_length(to))
}
