// Why the interrupt counts for siblings, memory groups and caches agree with those for cores.

part of machine

// The four counts that are kept for each core, in the order that they're compared and stacked.
type Level = core | siblings | memory_group | cache

// The cores whose interrupts are in this count.
spec fn Level.around(self, layout: Layout, core: Core) -> CoreSet {
  match self {
    :core => CoreSet.only(core)
    :siblings => layout.siblings_of(core)
    :memory_group => layout.memory_group_of(core)
    :cache => layout.cache_of(core)
  }
}

// Counts are kept for the numbers below this.
spec fn InterruptCounts.end(self) -> Int {
  if self is :stacked(_) { 64 } else { max_cores }
}

spec fn InterruptCounts.at(self, level: Level, core: Core) -> Int {
  claim result >= 0

  match self {
    :stacked(tally) => if core < 64 { tally.count(64 * Int(level) + core) } else { 0 }
    :separate(counts) => match level {
      :core => counts.by_core.count(core)
      :siblings => counts.by_siblings.count(core)
      :memory_group => counts.by_memory_group.count(core)
      :cache => counts.by_cache.count(core)
    }
  }
}

// What one core adds to a set's total.
spec fn InterruptCounts.share(self, cores: CoreSet, core: Int) -> Int {
  if 0 <= core < max_cores and cores.has(core) { @at(:core, core) } else { 0 }
}

spec fn InterruptCounts.total(self, cores: CoreSet) -> Int {
  opaque

  range_list(0, max_cores).sum(core => @share(cores, core))
}

// Whether each count is the total of its cores' own.
spec fn InterruptCounts.add_up(self, layout: Layout) -> Bool {
  opaque

  (every core in @end()..max_cores { not layout.cores.has(core) }) and every level: Level {
    every core in 0..@end() { @at(level, core) == @total(level.around(layout, core)) }
  }
}

proof fn zeros_add_up(counts: InterruptCounts, layout: Layout) {
  require every core in counts.end()..max_cores { not layout.cores.has(core) }
  require every level: Level {
    every core in 0..max_cores { counts.at(level, core) == 0 }
  }

  claim counts.add_up(layout)

  prove every cores: CoreSet { counts.total(cores) == 0 } by { unfold counts.total(cores) }
}

proof fn total_has_share(counts: InterruptCounts, cores: CoreSet, core: Core) {
  claim counts.total(cores) >= counts.share(cores, core)

  prove range_list(0, max_cores)[core] == core
}

proof fn total_changes(
  before: InterruptCounts,
  after: InterruptCounts,
  cores: CoreSet,
  core: Core,
) {
  require every other in 0..max_cores {
    other == core or after.at(:core, other) == before.at(:core, other)
  }

  claim after.total(cores) - before.total(cores)
    == after.share(cores, core) - before.share(cores, core)

  sum_differs_at(
    range_list(0, max_cores),
    core,
    other => before.share(cores, other),
    other => after.share(cores, other),
  )
}

spec fn InterruptCounts.has_one_more(self, off: InterruptCounts, core: Core) -> Bool {
  every other in 0..max_cores {
    @at(:core, other) == off.at(:core, other) + Int(other == core)
  }
}

proof fn totals_gain_one(off: InterruptCounts, on: InterruptCounts, core: Core) {
  require on.has_one_more(off, core)
  claim every cores: CoreSet { on.total(cores) == off.total(cores) + Int(cores.has(core)) } by {
    total_changes(off, on, cores, core)
  }
}

// The counts still add up after the same change to all those that one core is part of.
proof fn change_adds_up(
  before: InterruptCounts,
  after: InterruptCounts,
  layout: Layout,
  core: Core,
  change: Int,
) {
  require before.add_up(layout), after.end() == before.end(), core < before.end()
  require every level: Level {
    every other in 0..before.end() {
      after.at(level, other) - before.at(level, other)
        == if level.around(layout, core).has(other) { change } else { 0 }
    }
  }

  claim after.add_up(layout)

  prove every level: Level {
    every other in 0..after.end() {
      after.at(level, other) == after.total(level.around(layout, other))
    }
  } by {
    level_is_mutual(layout, level, core, other)
    total_changes(before, after, level.around(layout, other), core)
  }
}

// One core is in another's set exactly when they have the same set, so it goes both ways.
proof fn level_is_mutual(layout: Layout, level: Level, a: Core, b: Core) {
  claim level.around(layout, a).has(b) == (level.around(layout, a) == level.around(layout, b))
  claim level.around(layout, a).has(b) == level.around(layout, b).has(a)
}

// So a release never takes a count below 0.
proof fn interrupt_is_counted(counts: InterruptCounts, layout: Layout, core: Core) {
  require counts.add_up(layout), counts.at(:core, core) > 0
  claim every level: Level {
    every other in 0..counts.end() {
      if level.around(layout, core).has(other) { counts.at(level, other) > 0 }
    }
  } by {
    level_is_mutual(layout, level, core, other)
    total_has_share(counts, level.around(layout, other), core)
  }
}

spec fn InterruptCounts.is_quietest(self, cores: CoreSet, on_a_tie: CoreSet, chosen: Int) -> Bool {
  0 <= chosen < max_cores and cores.has(chosen) and every core in 0..max_cores {
    if cores.has(core) {
      @stored_load(chosen) < @stored_load(core)
        or @stored_load(chosen) == @stored_load(core)
          and (not on_a_tie.has(chosen), chosen) <= (not on_a_tie.has(core), core)
    }
  }
}

// These counts are the machine's own, or else its own with one interrupt taken off a core.
proof fn stored_load_is_summed(machine: Machine, counts: InterruptCounts, less_one_on: Core?) {
  require counts.add_up(machine.layout)
  require if less_one_on is some(own) {
    machine.interrupts.has_one_more(counts, own)
  } else {
    identical(counts, machine.interrupts)
  }

  claim every core in 0..max_cores {
    if machine.online.has(core) {
      core < counts.end()
        and counts.stored_load(core) == machine.summed_load(core, less_one_on)
        and counts.total(CoreSet.only(core)) == counts.at(:core, core)
    }
  }

  unfold counts.add_up(machine.layout)
  if less_one_on is some(own) { totals_gain_one(counts, machine.interrupts, own) }
}
