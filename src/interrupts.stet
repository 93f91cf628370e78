// Spreads interrupts over a machine's cores.

part of machine

// How many interrupts a core has, and how many its whole set of siblings, its memory group and its
// cache have. An interrupt goes to the core for which this is lowest.
pub type Load = (Int, Int, Int, Int)

// Each core's load. If the machine's cores fit in one word, the four counts are stacked in the four
// words of one tally, in that order, so that they all change at once.
type InterruptCounts = stacked(Tally) | separate(Tallies)

type Tallies {
  by_core: Tally = Tally.new(),
  by_siblings: Tally = Tally.new(),
  by_memory_group: Tally = Tally.new(),
  by_cache: Tally = Tally.new(),
}

fn InterruptCounts.new(layout: Layout) -> InterruptCounts {
  claim every core in 0..max_cores { result.at(:core, core) == 0 }
  claim result.add_up(layout)

  is_one_word = CoreSet.range(0, 63).has_all(layout.cores)
  counts: InterruptCounts = if is_one_word { :stacked(Tally.new()) } else { :separate(Tallies {}) }
  proof zeros_add_up(counts, layout)
  counts
}

// A core's load as it's stored, which is what the code compares. The lemma stored_load_is_summed
// shows that it agrees with Machine.summed_load.
spec fn InterruptCounts.stored_load(self, core: Core) -> Load {
  (@at(:core, core), @at(:siblings, core), @at(:memory_group, core), @at(:cache, core))
}

// The stacked counts that an interrupt on this core is part of.
inline fn stacked_counts(layout: Layout, core: Core) -> CoreSet {
  claim every level: Level {
    every other in 0..64 {
      result.has(64 * Int(level) + other) == level.around(layout, core).has(other)
    }
  }

  CoreSet {
    word0: CoreSet.only(core).word0,
    word1: layout.siblings_of(core).word0,
    word2: layout.memory_group_of(core).word0,
    word3: layout.cache_of(core).word0,
  }
}

// Counts one more on the quietest of the usable cores, and returns it. If several are equally
// quiet, those of on_a_tie come first, and then the lowest number.
inline fn InterruptCounts.assign(
  edit self,
  layout: Layout,
  usable: CoreSet,
  on_a_tie: CoreSet = CoreSet.empty(),
) -> Core? {
  proved require @add_up(layout), layout.cores.has_all(usable)
  claim @add_up(layout)
  claim if result is some(chosen) {
    (old self).is_quietest(usable, on_a_tie, chosen)
  } else {
    usable.is_empty()
  }

  claim every core in 0..max_cores {
    @at(:core, core) == (old self).at(:core, core) + Int(result == some(core))
  }

  spec before = self
  match edit self {
    :stacked(tally) => {
      if usable.word0 == 0 { return none }
      quietest = core_set.prefer_bits(tally.lowest_by_words(usable.word0), on_a_tie.word0)
      chosen = quietest.trailing_zeros()
      proof core_set.lowest_bit_is_first(quietest)
      tally.increment(stacked_counts(layout, chosen))
      proof change_adds_up(before, :stacked(tally), layout, chosen, 1)
      chosen
    }
    :separate(counts) => {
      var quietest = counts.by_core.lowest(usable)
      quietest = counts.by_siblings.lowest(quietest)
      quietest = counts.by_memory_group.lowest(quietest)
      chosen = try counts.by_cache.lowest(quietest).prefer(on_a_tie).first()
      prove before.is_quietest(usable, on_a_tie, chosen)

      counts.by_core.increment(CoreSet.only(chosen))
      counts.by_siblings.increment(layout.siblings_of(chosen))
      counts.by_memory_group.increment(layout.memory_group_of(chosen))
      counts.by_cache.increment(layout.cache_of(chosen))
      proof change_adds_up(before, :separate(counts), layout, chosen, 1)
      chosen
    }
  }
}

inline fn InterruptCounts.release(edit self, layout: Layout, core: Core) {
  proved require @add_up(layout), @at(:core, core) > 0
  claim @add_up(layout)
  claim every other in 0..max_cores {
    @at(:core, other) == (old self).at(:core, other) - Int(other == core)
  }

  spec before = self
  proof interrupt_is_counted(before, layout, core)
  match edit self {
    :stacked(tally) => tally.decrement(stacked_counts(layout, core))
    :separate(counts) => {
      counts.by_core.decrement(CoreSet.only(core))
      counts.by_siblings.decrement(layout.siblings_of(core))
      counts.by_memory_group.decrement(layout.memory_group_of(core))
      counts.by_cache.decrement(layout.cache_of(core))
    }
  }

  proof change_adds_up(before, self, layout, core, -1)
}

pub data NoInterrupt { core: Core }

pub NoInterrupt is Shown {
  fn text(self) -> Text { "core {@core} has no interrupt to release" }
}

// This counts both its routes and its unnamed interrupts.
pub inline fn Machine.interrupts_on(self, core: Core) -> Int {
  claim never panics
  claim result == @interrupts.at(:core, core)

  match @interrupts {
    :stacked(tally) => if core < 64 { tally.get(core) } else { 0 }
    :separate(counts) => counts.by_core.get(core)
  }
}

// How many of the routes have this core as their place.
pub spec fn Machine.routes_on(self, core: Core) -> Int { @routes.count_on(core) }

pub spec fn Machine.unnamed_on(self, core: Core) -> Int { @interrupts_on(core) - @routes_on(core) }

// How many interrupts these cores have between them.
pub spec fn Machine.interrupts_in(self, cores: CoreSet) -> Int { @interrupts.total(cores) }

// A core's load, summed from the cores' own counts. The rules are stated in these terms, so they
// don't rely on what's stored for the other levels. If less_one_on is a core, one interrupt there
// is left out.
pub spec fn Machine.summed_load(self, core: Core, less_one_on: Core?) -> Load {
  (siblings, group, cache) =
    (@layout.siblings_of(core), @layout.memory_group_of(core), @layout.cache_of(core))
  (
    @interrupts_on(core) - Int(less_one_on == core),
    @interrupts_in(siblings) - Int(less_one_on is some(own) and siblings.has(own)),
    @interrupts_in(group) - Int(less_one_on is some(own) and group.has(own)),
    @interrupts_in(cache) - Int(less_one_on is some(own) and cache.has(own)),
  )
}

// Gives an interrupt to the allowed, online core that has the fewest, and returns that core. A tie
// goes to the quietest siblings, then memory group, then cache, and then the lowest number. It
// returns none, and counts nothing, if no allowed core is online.
pub simd fn Machine.assign_interrupt(edit self, allowed: CoreSet = CoreSet.all()) -> Core? {
  claim never allocates
  claim never panics except [Tally.increment]  // That's only if a count outgrows an Int.
  claim @online == old @online
  claim identical(@routes, old @routes)
  claim if result is some(chosen) {
    allowed.has(chosen) and @online.has(chosen) and every core in 0..max_cores {
      if allowed.has(core) and @online.has(core) {
        (old self).interrupts_on(chosen) <= (old self).interrupts_on(core)
      }
    }
  } else {
    every core in 0..max_cores { not (allowed.has(core) and @online.has(core)) }
  }

  // Interrupts spread over siblings, memory groups and caches too.
  claim if result is some(chosen) {
    every core in 0..max_cores {
      if allowed.has(core) and @online.has(core) {
        ((old self).summed_load(chosen, none), chosen) <= ((old self).summed_load(core, none), core)
      }
    }
  }

  claim every core in 0..max_cores {
    @interrupts_on(core) == (old self).interrupts_on(core) + Int(result == some(core))
  }

  proof stored_load_is_summed(self, @interrupts, none)
  @interrupts.assign(@layout, allowed.intersection(@online))
}

// Takes one unnamed interrupt off a core, which may be offline. To move one, release it and assign
// it again.
pub simd fn Machine.release_interrupt(edit self, core: Core) fails NoInterrupt {
  claim never allocates
  claim never panics
  claim @online == old @online
  claim identical(@routes, old @routes)
  claim fails == ((old self).unnamed_on(core) == 0)
  claim every other in 0..max_cores {
    @interrupts_on(other) == (old self).interrupts_on(other) - Int(succeeds and other == core)
  }

  if @interrupts_on(core) == @routes.count_on(core) { fail NoInterrupt { core } }
  @interrupts.release(@layout, core)
}
