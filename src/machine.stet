// A running machine: its layout, which of its cores are online, and the choices among those.

part balance, interrupts, remap, routes, proofs/balancing, proofs/replacing, proofs/totals

import ./core_set { Core, CoreSet, max_cores }
import ./lanes { SearchOrder }
import ./layout { Layout, sharing_is_mutual }
import ./route_table { Route, RouteChange, RouteTable, is_on }
import ./tally { Tally }
import ./window { Window, window_finds_nearest }

pub type Machine {
  pub readonly layout: Layout,
  pub readonly online: CoreSet,
  // A machine has one of these two, for each number up to its highest core.
  orders: List<SearchOrder>,
  windows: List<Window>,
  are_groups_in_reach: Bool,    // Whether every core beyond a window is remote.
  interrupts: InterruptCounts,  // These count both routes and unnamed interrupts.
  routes: RouteTable,
  balance_start: Size,  // The number that balancing will look at first.
}
  claim @layout.cores.has_all(@online)
  claim every method { identical(@layout, old @layout) }
  // The counts for siblings, caches and memory groups are the totals of their cores' counts.
  claim @interrupts.add_up(@layout)
  // The shortcuts for choosing a core are those of this layout.
  claim every from, order in @orders { order.is_from(@layout, from) }
  claim every from, window in @windows { window.is_around(@layout, from) }
  claim if @are_groups_in_reach {
    every from, window in @windows { window.leaves_only_remote(@layout, from) }
  }
  // A route is on an allowed, online core, or is waiting because there's none.
  claim every number in 0..@routes.room() { is_placed_among(@routes.get(number), @online) }
  // A core's count is its routes plus its unnamed interrupts, which only two calls change.
  claim @interrupts.include(@routes)
  claim every method except [assign_interrupt, release_interrupt] {
    every core in 0..max_cores { @unnamed_on(core) == (old self).unnamed_on(core) }
  }
  // Only adding and fetching count as telling the caller a route's place.
  claim every method except [add_route, fetch_route_change] {
    every number: Int { @told(number) == (old self).told(number) }
  }
  claim every method { @route_room() == (old self).route_room() }
  // Only balancing changes where balancing starts.
  claim @balance_start <= @routes.room()
  claim every method except [balance_routes] { @balance_start == old @balance_start }

pub data NoSuchCore { core: Core }

pub NoSuchCore is Shown {
  fn text(self) -> Text { "the machine has no core {@core}" }
}

// Every core starts online. Routes can be numbered from 0 to route_room - 1.
pub fn Machine.new(take layout: Layout, route_room: Size = 0) -> Machine {
  claim identical(result.layout, old layout) and result.online == result.layout.cores
  claim every core in 0..max_cores { result.interrupts_on(core) == 0 }
  claim result.route_room() == route_room and every number: Int { result.route(number) is none }
  claim result.balance_start == 0

  online = layout.cores
  orders = lanes.search_orders(layout)
  var windows = List<Window>(), are_groups_in_reach = true
  if orders.is_empty() {
    windows = List.filled_by(end_of(online), core => Window.around(layout, core))
  }

  for core, window in windows {
    near = layout.cache_of(core).union(layout.memory_group_of(core))
    if window.reach != near { are_groups_in_reach = false }
  }

  interrupts = InterruptCounts.new(layout)
  routes = RouteTable.new(route_room)
  Machine {
    layout,
    online,
    orders,
    windows,
    are_groups_in_reach,
    interrupts,
    routes,
    balance_start: 0,
  }
}

// The number after the highest core.
fn end_of(cores: CoreSet) -> Int {
  claim 0 <= result <= max_cores

  for core in reverse 0..max_cores {
    if cores.has(core) { return core + 1 }
  }

  0
}

// Their routes are all taken off, and then placed again, lowest number first. Their unnamed
// interrupts are still counted until they're released.
pub fn Machine.take_offline(edit self, cores: CoreSet) {
  claim never allocates
  claim never panics except [Tally.increment]
  claim @online == (old @online).without(cores)
  claim every number: Int { @route(number)?.allowed == (old self).route(number)?.allowed }
  claim every number: Int {
    if (old self).route(number)?.place is some(core) and not cores.has(core) {
      @route(number)?.place == core
    }
  }

  @online = @online.without(cores)
  if @routes.is_empty() { return }
  take_routes_off(edit @routes, edit @interrupts, @layout, cores)
  place_waiting_routes(edit @routes, edit @interrupts, @layout, @online)
}

// The waiting routes are placed, lowest number first. If any of the cores isn't in the layout, it
// fails and changes nothing.
pub fn Machine.bring_online(edit self, cores: CoreSet) fails NoSuchCore {
  claim never allocates
  claim never panics except [Tally.increment]
  claim succeeds == @layout.cores.has_all(cores)
  claim @online == if succeeds { (old @online).union(cores) } else { old @online }
  claim if fails { identical(self, old self) }
  claim every number: Int { @route(number)?.allowed == (old self).route(number)?.allowed }
  claim every number: Int {
    if (old self).route(number)?.place is some(core) { @route(number)?.place == core }
  }

  if cores.without(@layout.cores).first() is some(core) { fail NoSuchCore { core } }
  @online = @online.union(cores)
  if @routes.is_empty() { return }
  place_waiting_routes(edit @routes, edit @interrupts, @layout, @online)
}

// The allowed, online core that's nearest to from, which may itself be offline. It returns none if
// no allowed core is online. A tie goes to from's memory group, and then to the next core after
// from, so that tasks from different cores tend to go to different cores.
pub inline fn Machine.nearest(self, from: Core, allowed: CoreSet) -> Core? {
  claim never allocates
  claim never panics
  claim same as Machine.nearest_by_rings
  claim @layout.is_nearest(from, allowed.intersection(@online), result)
  claim if result is some(chosen) {
    allowed.has(chosen) and @online.has(chosen) and every core in 0..max_cores {
      if allowed.has(core) and @online.has(core) {
        @layout.distance(from, chosen).rank <= @layout.distance(from, core).rank
      }
    }
  } else {
    every core in 0..max_cores { not (allowed.has(core) and @online.has(core)) }
  }

  prove allowed.intersection(CoreSet.all()) == allowed
  @nearest_in_both(from, allowed, CoreSet.all())
}

// The sets are intersected as late as possible, since a small machine only reads one word of each.
inline fn Machine.nearest_in_both(self, from: Core, allowed: CoreSet, idle: CoreSet) -> Core? {
  claim @layout.is_nearest(from, allowed.intersection(idle).intersection(@online), result)

  if @orders.get(from) is some(order) {
    proof lanes.order_finds_nearest(
      order,
      @layout,
      from,
      @online.intersection(idle).intersection(allowed),
    )
    return order.nearest(@online.intersection(idle).intersection(allowed))
  }

  usable = allowed.intersection(idle).intersection(@online)
  if @windows.get(from) is some(window) {
    proof window_finds_nearest(window, @layout, from, usable)
    if window.nearest(usable) is some(core) { return core }
    if @are_groups_in_reach { return usable.first_around(from) }
  }

  @nearest_by_rings(from, usable)
}

// The plain way to choose, which works for any layout.
fn Machine.nearest_by_rings(self, from: Core, allowed: CoreSet) -> Core? {
  claim @layout.is_nearest(from, allowed.intersection(@online), result)
  claim if result is some(chosen) {
    allowed.has(chosen) and @online.has(chosen) and every core in 0..max_cores {
      if allowed.has(core) and @online.has(core) {
        @layout.distance(from, chosen).rank <= @layout.distance(from, core).rank
      }
    }
  } else {
    every core in 0..max_cores { not (allowed.has(core) and @online.has(core)) }
  }

  usable = allowed.intersection(@online)
  if usable.has(from) { return from }
  usable
    .prefer(@layout.siblings_of(from))
    .prefer(@layout.cache_of(from))
    .prefer(@layout.memory_group_of(from))
    .first_around(from)
}

// Like nearest, among the idle cores. It returns none if no allowed, online core is idle. A task
// that has to move prefers a favored core, but won't leave its cache for one while a core there
// could run it.
pub inline fn Machine.nearest_idle(
  self,
  from: Core,
  allowed: CoreSet,
  idle: CoreSet,
  favored: CoreSet = CoreSet.empty(),
) -> Core? {
  spec usable = allowed.intersection(idle).intersection(@online)
  spec wanted = favored_choices(usable, @layout.cache_of(from), favored)

  claim never allocates
  claim never panics
  claim if usable.has(from) {
    result == from
  } else {
    @layout.is_nearest(from, if wanted.is_empty() { usable } else { wanted }, result)
  }

  // Whatever is favored, the core can run the task, and there's none only if no core can.
  claim if result is some(chosen) {
    allowed.has(chosen) and @online.has(chosen) and idle.has(chosen)
  } else {
    every core in 0..max_cores {
      not (allowed.has(core) and @online.has(core) and idle.has(core))
    }
  }

  // A nearer core is only passed over for a favored one, and never if it's favored itself.
  claim if result is some(chosen) {
    every core in 0..max_cores {
      if allowed.has(core) and @online.has(core) and idle.has(core) {
        @layout.distance(from, chosen).rank <= @layout.distance(from, core).rank
          or favored.has(chosen) and not favored.has(core)
      }
    }
  }

  // Favoring only cores that can't run the task is the same as favoring none.
  claim if usable.intersection(favored).is_empty() { @layout.is_nearest(from, usable, result) }

  // A task never loses its cache while a core there could run it. This doesn't rely on the ranks.
  claim every core in 0..max_cores {
    if @layout.cache_of(from).has(core)
        and allowed.has(core)
        and @online.has(core)
        and idle.has(core) {
      result is some(chosen) and @layout.cache_of(from).has(chosen)
    }
  }

  // This test is compiled away in a call that leaves favored out.
  candidates = if favored.is_empty() { idle } else { @narrow_idle(from, allowed, idle, favored) }
  choice = @nearest_in_both(from, allowed, candidates)
  prove if choice is none { usable.is_empty() }
  prove if choice is none { wanted.is_empty() }
  prove if usable.has(from) { choice == from }
  prove if wanted.is_empty() { @layout.is_nearest(from, usable, choice) }
  prove if not wanted.is_empty() and not usable.has(from) {
    @layout.is_nearest(from, wanted, choice)
  }

  prove if choice is some(chosen) {
    every core in 0..max_cores {
      if usable.has(core) and (favored.has(core) or not favored.has(chosen)) {
        @layout.turn(from, chosen) <= @layout.turn(from, core)
      }
    }
  }

  choice
}

// The idle cores to choose among. The cache comes before what's favored, and the task's own core
// counts as favored, so that it's never passed over.
inline fn Machine.narrow_idle(
  self,
  from: Core,
  allowed: CoreSet,
  idle: CoreSet,
  favored: CoreSet,
) -> CoreSet {
  spec usable = allowed.intersection(idle).intersection(@online)
  spec cache = @layout.cache_of(from)
  spec wanted = favored_choices(usable, cache, favored)
  claim every core in 0..max_cores { not result.has(core) or usable.has(core) }
  claim result.is_empty() == usable.is_empty()
  claim if usable.has(from) {
    result.has(from)
  } else if wanted.is_empty() {
    every core in 0..max_cores { result.has(core) == usable.prefer(cache).has(core) }
  } else {
    every core in 0..max_cores { result.has(core) == wanted.has(core) }
  }

  near = allowed.intersection(idle).intersection(@online).prefer(@layout.cache_of(from))
  prove every core in 0..max_cores { wanted.has(core) == (near.has(core) and favored.has(core)) }
  near.prefer(favored.union(CoreSet.only(from)))
}

// The favored cores that a task may move to: those in its cache, unless no core there is usable.
spec fn favored_choices(usable: CoreSet, cache: CoreSet, favored: CoreSet) -> CoreSet {
  choices = usable.intersection(favored)
  if usable.intersection(cache).is_empty() { choices } else { choices.intersection(cache) }
}
