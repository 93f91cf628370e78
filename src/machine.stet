// A running machine: its layout, which of its cores are online, and the choices among those.

import ./core_set { Core, CoreSet, max_cores }
import ./layout { Layout }

pub type Machine { pub readonly layout: Layout, pub readonly online: CoreSet }
  claim @layout.cores.has_all(@online)

pub data NoSuchCore { core: Core }

pub NoSuchCore is Shown {
  fn text(self) -> Text { "the machine has no core {@core}" }
}

// Every core starts online.
pub fn Machine.new(take layout: Layout) -> Machine {
  claim result.online == result.layout.cores

  online = layout.cores
  Machine { layout, online }
}

pub fn Machine.take_offline(edit self, cores: CoreSet) {
  claim never allocates
  claim @online == (old @online).without(cores)

  @online = @online.without(cores)
}

// If any of the cores isn't in the layout, it fails and changes nothing.
pub fn Machine.bring_online(edit self, cores: CoreSet) fails NoSuchCore {
  claim never allocates
  claim succeeds == @layout.cores.has_all(cores)
  claim @online == if succeeds { (old @online).union(cores) } else { old @online }

  if cores.without(@layout.cores).first() is some(core) { fail NoSuchCore { core } }
  @online = @online.union(cores)
}

// The allowed, online core that's nearest to from, which may itself be offline. It returns none if
// no allowed core is online. A tie goes to from's memory group, and then to the next core after
// from, so that tasks from different cores tend to go to different cores.
pub fn Machine.nearest(self, from: Core, allowed: CoreSet) -> Core? {
  claim never allocates
  claim never panics
  claim if result is some(chosen) {
    allowed.has(chosen) and @online.has(chosen) and every core in 0..max_cores {
      if allowed.has(core) and @online.has(core) {
        @layout.distance(from, chosen).rank <= @layout.distance(from, core).rank
      }
    }
  } else {
    every core in 0..max_cores { not (allowed.has(core) and @online.has(core)) }
  }

  usable = allowed.intersection(@online)
  if usable.has(from) { return from }
  usable
    .prefer(@layout.siblings_of(from))
    .prefer(@layout.cache_of(from))
    .prefer(@layout.memory_group_of(from))
    .first_around(from)
}

// Like nearest, among the idle cores. It returns none if no allowed, online core is idle.
pub fn Machine.nearest_idle(self, from: Core, allowed: CoreSet, idle: CoreSet) -> Core? {
  claim never allocates
  claim never panics
  claim if result is some(chosen) {
    allowed.has(chosen)
      and @online.has(chosen)
      and idle.has(chosen)
      and every core in 0..max_cores {
        if allowed.has(core) and @online.has(core) and idle.has(core) {
          @layout.distance(from, chosen).rank <= @layout.distance(from, core).rank
        }
      }
  } else {
    every core in 0..max_cores {
      not (allowed.has(core) and @online.has(core) and idle.has(core))
    }
  }

  // A task never loses its cache while a core there could run it. This doesn't rely on the ranks.
  claim every core in 0..max_cores {
    if @layout.cache_of(from).has(core)
        and allowed.has(core)
        and @online.has(core)
        and idle.has(core) {
      result is some(chosen) and @layout.cache_of(from).has(chosen)
    }
  }

  @nearest(from, allowed.intersection(idle))
}
