import random
import ./core_set { Core, CoreSet, max_cores }
import ./helpers { four_cores, set }
import ./layout { Layout }
import ./machine { Machine, NoInterrupt, RouteError }
import ./plain { Plain }
import ./plain_routes { PlainRoute, PlainRoutes }
import ./route_table { Route }

fn counts(machine: Machine) -> List<Int> {
  machine.layout.cores.cores().map(core => machine.interrupts_on(core))
}

// Adds routes 0 to count - 1, and returns their places.
fn add_routes(edit machine: Machine, count: Int) -> List<Core?> {
  List.filled_by(count, number => machine.add_route(number))
}

fn places(machine: Machine, count: Int) -> List<Core?> {
  List.filled_by(count, number => machine.route(number)?.place)
}

const waiting: Core? = none

fn fetch(edit machine: Machine) -> (Int, Core?, Core?)? {
  machine.fetch_route_change().map(change => (change.number, change.told, change.place))
}

fn fetch_all(edit machine: Machine) -> List<(Int, Core?, Core?)> {
  var changes = List<(Int, Core?, Core?)>()
  while fetch(edit machine) is some(change) { changes.push(change) }
  changes
}

test "routes count beside unnamed interrupts, and can't be released as those are" {
  var machine = four_cores()
  expect machine.assign_interrupt(set("0")) == 0
  expect machine.add_route(0) == 1
  expect machine.add_route(1, set("0")) == 0
  expect counts(machine) == [2, 1, 0, 0]

  machine.release_interrupt(0)
  expect machine.release_interrupt(0) fails NoInterrupt { core: 0 }
  expect machine.release_interrupt(1) fails NoInterrupt { core: 1 }
  machine.remove_route(1)
  expect counts(machine) == [0, 1, 0, 0]
}

test "removing a route frees its number" {
  var machine = four_cores()
  expect add_routes(edit machine, 2) == [0, 1]
  machine.remove_route(0)
  expect machine.route(0) is none
  expect machine.add_route(0, set("1")) == 1
}

test "a call that's refused says why, and changes nothing" {
  var machine = four_cores()
  expect machine.add_route(3) == 0

  expect machine.add_route(16) fails :outside_room(16)
  expect machine.add_route(-1) fails :outside_room(-1)
  expect machine.add_route(3) fails :in_use(3)
  expect machine.add_route(3, set("")) fails :in_use(3)
  expect machine.add_route(4, set("")) fails :no_allowed_core
  expect machine.add_route(4, set("9")) fails :no_allowed_core
  expect machine.change_route(3, set("9")) fails :no_allowed_core
  expect machine.change_route(4, set("9")) fails :no_such_route(4)
  expect machine.change_route(16, set("0")) fails :outside_room(16)
  expect machine.remove_route(4) fails :no_such_route(4)
  expect machine.remove_route(16) fails :outside_room(16)

  expect counts(machine) == [1, 0, 0, 0]
  expect fetch(edit machine) is none
  expect machine.route(3) == Route { allowed: CoreSet.all(), place: 0 }
  for number in [Int.min_value(), -1, 4, 16, Int.max_value()] {
    expect machine.route(number) is none
  }

  expect machine.add_route(15, set("1,9")) == 1
  expect machine.route(15) == Route { allowed: set("1,9"), place: 1 }
}

test "a machine has no room for routes unless it's given some" {
  var machine = Machine.new(Layout.regular(1, 1, 4, 1))
  expect machine.add_route(0) fails :outside_room(0)
  expect machine.balance_routes() == 0
  expect fetch(edit machine) is none
}

test "each refusal has a message" {
  errors: List<RouteError> = [:outside_room(16), :in_use(3), :no_such_route(4), :no_allowed_core]
  expect errors.map(error => "{error}") == [
    "the machine has no room for a route numbered 16",
    "there's already a route 3",
    "there's no route 4",
    "the allowed set has none of the machine's cores",
  ]
}

test "routes leave cores that go offline, and stay away when those come back" {
  var machine = four_cores()
  expect add_routes(edit machine, 8) == [0, 1, 2, 3, 0, 1, 2, 3]
  expect fetch(edit machine) is none
  machine.take_offline(set("2-3"))
  expect places(machine, 8) == [0, 1, 0, 1, 0, 1, 0, 1]
  expect fetch_all(edit machine) == [(2, 2, 0), (3, 3, 1), (6, 2, 0), (7, 3, 1)]
  expect counts(machine) == [4, 4, 0, 0]

  machine.bring_online(set("2-3"))
  expect fetch(edit machine) is none
  expect counts(machine) == [4, 4, 0, 0]
}

test "hotplug passes over cores that are missing or already online, and moves no other route" {
  var machine = four_cores(room: 8)
  expect add_routes(edit machine, 2) == [0, 1]
  machine.take_offline(set("3,200"))
  expect machine.online == set("0-2")
  expect fetch(edit machine) is none

  machine.bring_online(set("0-1"))
  expect machine.online == set("0-2")
  expect fetch(edit machine) is none
}

test "all the routes are taken off before any is placed" {
  var machine = Machine.new(Layout.regular(2, 1, 2, 1), route_room: 2)
  expect machine.add_route(0) == 0
  expect machine.add_route(1, set("0")) == 0

  // If route 1 still counted in its memory group, route 0 would go to core 2.
  machine.take_offline(set("0"))
  expect places(machine, 2) == [1, none]
}

test "an offline core keeps its unnamed interrupts, and loses its routes" {
  var machine = four_cores()
  expect machine.add_route(0) == 0
  expect machine.assign_interrupt(set("0")) == 0
  machine.take_offline(set("0"))
  expect counts(machine) == [1, 1, 0, 0]
  machine.release_interrupt(0)
  expect counts(machine) == [0, 1, 0, 0]
}

test "a route whose set changes stays if it can, and waits if it has to" {
  var machine = four_cores()
  expect machine.add_route(0, set("2")) == 2
  machine.change_route(0, set("0-3"))
  expect machine.route(0) == Route { allowed: set("0-3"), place: 2 }

  machine.take_offline(set("3"))
  machine.change_route(0, set("3"))
  expect machine.route(0) == Route { allowed: set("3"), place: none }
  expect counts(machine) == [0, 0, 0, 0]

  machine.change_route(0, set("1,3"))
  expect machine.route(0) == Route { allowed: set("1,3"), place: 1 }
  expect counts(machine) == [0, 1, 0, 0]
}

test "routes wait for an allowed core, and one that has come back isn't reported" {
  var machine = four_cores()
  expect machine.add_route(5, set("2-3")) == 2
  machine.take_offline(set("2-3"))
  expect fetch_all(edit machine) == [(5, 2, waiting)]
  expect counts(machine) == [0, 0, 0, 0]

  expect machine.add_route(1, set("2-3")) == waiting
  machine.bring_online(set("3"))
  expect fetch_all(edit machine) == [(1, waiting, 3), (5, waiting, 3)]

  machine.take_offline(set("3"))
  machine.bring_online(set("3"))
  expect fetch(edit machine) is none
}

test "several moves are reported as one, and a removed route's not at all" {
  var machine = four_cores()
  expect add_routes(edit machine, 2) == [0, 1]
  machine.change_route(0, set("0-1"))
  expect fetch(edit machine) is none

  machine.change_route(0, set("1-2"))
  expect machine.route(0)?.place == 2
  machine.change_route(0, set("3"))
  machine.change_route(1, set("2"))
  machine.remove_route(1)
  expect fetch_all(edit machine) == [(0, 0, 3)]
  expect counts(machine) == [0, 0, 0, 1]
}

test "a number that's used again doesn't inherit the removed route's change" {
  var machine = four_cores(room: 8)
  expect machine.add_route(0) == 0
  machine.take_offline(set("0"))
  machine.remove_route(0)
  expect machine.add_route(0, set("3")) == 3
  expect fetch(edit machine) is none

  machine.take_offline(set("3"))
  expect fetch_all(edit machine) == [(0, 3, waiting)]
}

test "a full room's changes are fetched in order" {
  room = each(1000, 2000)
  var machine = Machine.new(Layout.regular(1, 1, 2, 1), route_room: room)
  _ = add_routes(edit machine, room)
  machine.take_offline(set("1"))
  for number in 1..room by 2 { expect fetch(edit machine) == (number, 1, 0) }
  expect fetch(edit machine) is none
}

test "a route that moves between fetches is reported before the higher ones" {
  var machine = four_cores()
  _ = add_routes(edit machine, 8)
  machine.take_offline(set("3"))
  expect fetch(edit machine) == (3, 3, 0)
  machine.change_route(1, set("2"))
  expect fetch_all(edit machine) == [(1, 1, 2), (7, 3, 1)]
}

test "balancing evens out the routes, and stops at its limit" {
  var machine = four_cores()
  _ = add_routes(edit machine, 8)
  machine.take_offline(set("2-3"))
  _ = fetch_all(edit machine)
  machine.bring_online(set("2-3"))

  expect machine.balance_routes(limit: 0) == 0
  expect fetch(edit machine) is none
  expect machine.balance_routes(limit: 1) == 1
  expect fetch_all(edit machine) == [(0, 0, 2)]
  expect machine.balance_routes() == 3
  expect fetch_all(edit machine) == [(1, 1, 3), (2, 0, 2), (3, 1, 3)]
  expect counts(machine) == [2, 2, 2, 2]
  expect machine.balance_routes() == 0
}

test "balancing spreads routes over memory groups and caches" {
  var machine = Machine.new(Layout.regular(2, 2, 2, 2), route_room: 16)
  machine.take_offline(set("8-15"))
  expect add_routes(edit machine, 4) == [0, 4, 2, 6]
  machine.bring_online(set("8-15"))
  expect machine.balance_routes() == 2
  expect fetch_all(edit machine) == [(0, 0, 8), (1, 4, 12)]
}

test "a route isn't moved just for a lower core number" {
  var machine = Machine.new(Layout.regular(1, 1, each(4, 256), 1), route_room: 1)
  expect machine.add_route(0, set("3")) == 3
  machine.change_route(0, CoreSet.all())
  expect machine.balance_routes() == 0
}

// Routes 0 and 1 are on core 0, and route 2 is on core 1. They may go to cores 0-1, 0 and 1-2.
fn crowded_first_core() -> Machine {
  var machine = four_cores()
  for number, core in ["0", "0", "1"] { _ = machine.add_route(number, set(core)) }
  machine.change_route(0, set("0-1"))
  machine.change_route(2, set("1-2"))
  machine
}

test "balancing doesn't try a chain of moves" {
  var machine = crowded_first_core()
  expect machine.balance_routes() == 0
  expect counts(machine) == [2, 1, 0, 0]
}

test "balancing goes round again, since a move can leave a lower route misplaced" {
  var machine = crowded_first_core()
  expect machine.assign_interrupt(set("0")) == 0
  expect machine.assign_interrupt(set("1")) == 1
  expect machine.balance_routes() == 2
  expect fetch_all(edit machine) == [(0, 0, 1), (2, 1, 2)]
}

test "a route that balancing moves twice counts as two moves, and is fetched once" {
  var machine = Machine.new(Layout.regular(1, 1, 3, 1), route_room: 8)
  machine.take_offline(set("0-1"))
  for number, cores in ["2", "0-255", "0,2", "2"] { _ = machine.add_route(number, set(cores)) }
  machine.bring_online(set("0-1"))
  expect machine.balance_routes() == 3
  expect fetch_all(edit machine) == [(1, 2, 1), (2, 2, 0)]
  expect counts(machine) == [1, 1, 2]
}

// Routes 0 to 3 are on core 2, and the other two cores are back. Once route 2 has followed route 1
// to core 0, route 1 is misplaced again.
fn crowded_last_core() -> Machine {
  var machine = Machine.new(Layout.regular(1, 1, 3, 1), route_room: 8)
  machine.take_offline(set("0-1"))
  for number, cores in ["2", "0-2", "0,2", "0-2"] { _ = machine.add_route(number, set(cores)) }
  machine.bring_online(set("0-1"))
  machine
}

// Balances with a limit of 1, and fetches the changes.
fn step(edit machine: Machine) -> List<(Int, Core?, Core?)> {
  moves = machine.balance_routes(limit: 1)
  changes = fetch_all(edit machine)
  expect moves == changes.size
  changes
}

test "each step of balancing goes on from the last route that was moved" {
  var machine = crowded_last_core()
  expect step(edit machine) == [(1, 2, 0)]
  expect step(edit machine) == [(2, 2, 0)]
  expect step(edit machine) == [(3, 2, 1)]
  expect step(edit machine).is_empty()
  expect counts(machine) == [2, 1, 1]

  var at_once = crowded_last_core()
  expect at_once.balance_routes() == 3
  expect fetch_all(edit at_once) == [(1, 2, 0), (2, 2, 0), (3, 2, 1)]
}

test "a limit of 0 doesn't change where balancing starts" {
  var machine = crowded_last_core()
  for _ in 0..2 { _ = step(edit machine) }
  expect machine.balance_routes(limit: 0) == 0
  expect fetch(edit machine) is none
  expect step(edit machine) == [(3, 2, 1)]
}

test "balancing wraps round to the routes below where it starts" {
  var machine = crowded_last_core()
  for _ in 0..2 { _ = step(edit machine) }
  machine.remove_route(3)
  expect machine.balance_routes() == 1
  expect fetch_all(edit machine) == [(1, 0, 1)]
  expect counts(machine) == [1, 1, 1]
}

// Sends every route to core 0, and brings core 1 back.
fn crowd_core_0(edit machine: Machine) {
  machine.take_offline(set("1"))
  machine.bring_online(set("1"))
  _ = fetch_all(edit machine)
}

fn two_crowded_cores(room: Size = 8) -> Machine {
  var machine = Machine.new(Layout.regular(1, 1, 2, 1), route_room: room)
  machine.take_offline(set("1"))
  _ = add_routes(edit machine, 4)
  machine.bring_online(set("1"))
  machine
}

test "hotplug doesn't change where balancing starts, and a call without a limit does" {
  var machine = two_crowded_cores()
  expect step(edit machine) == [(0, 0, 1)]
  crowd_core_0(edit machine)
  expect step(edit machine) == [(1, 0, 1)]
  expect machine.balance_routes() == 1
  expect fetch_all(edit machine) == [(2, 0, 1)]
  crowd_core_0(edit machine)
  expect step(edit machine) == [(0, 0, 1)]
}

test "a step that moves the highest number is followed by one from the lowest" {
  var machine = two_crowded_cores(room: 4)
  for number in [0, 1, 2, 3, 0] {
    expect step(edit machine) == [(number, 0, 1)]
    crowd_core_0(edit machine)
  }
}

test "a step starts above the last route moved, even if that was removed" {
  var machine = two_crowded_cores()
  expect machine.balance_routes(limit: 2) == 2
  machine.remove_route(1)
  crowd_core_0(edit machine)
  expect step(edit machine) == [(2, 0, 1)]
}

test "with no routes left, only a call that falls short of its limit starts balancing afresh" {
  limit = each(0, 1)
  var machine = two_crowded_cores()
  expect step(edit machine) == [(0, 0, 1)]
  for number in 0..4 { machine.remove_route(number) }
  expect machine.balance_routes(limit) == 0

  _ = add_routes(edit machine, 4)
  crowd_core_0(edit machine)
  expect step(edit machine) == [(if limit == 0 { 1 } else { 0 }, 0, 1)]
}

test "1,024 routes on 256 cores are even again after a memory group has been away" {
  var machine = Machine.new(Layout.regular(4, 4, 8, 2), route_room: 1024)
  _ = add_routes(edit machine, 1024)
  expect counts(machine).all(count => count == 4)

  machine.take_offline(set("0-63"))
  expect fetch_all(edit machine).size == 256
  expect counts(machine)[..64].all(count => count == 0)
  expect counts(machine)[64..].all(count => count == 5 or count == 6)

  machine.bring_online(set("0-63"))
  _ = machine.balance_routes()
  expect counts(machine).all(count => count == 4)
}

const model_room = 12

// A call's weight is how often it's made.
table Call         | weight: Int {
  add              | 4
  change           | 2
  remove           | 1
  assign           | 1
  release          | 1
  take_offline     | 1
  bring_online     | 2
  fetch            | 3
  balance          | 1
  balance_a_little | 1
}

// Makes one call on both, with cores from the pool, and expects the same answer.
fn call_both(edit machine: Machine, edit model: PlainRoutes, edit rng: random.Rng, pool: [Core]) {
  (number, core) = (rng.below(model_room + 2) - 1, pool[rng.below(pool.size)])
  density = 1 + rng.below(4)
  var cores = List<Core>()
  for member in pool {
    if rng.below(4) < density { cores.push(member) }
  }

  calls = Call.all.flat_map(call => List.filled(call.weight, call))
  match calls[rng.below(calls.size)] {
    :add => if model.add(number, cores) {
      expect machine.add_route(number, CoreSet.of(cores)) == model.get(number)?.place
    } else {
      expect machine.add_route(number, CoreSet.of(cores)) fails _
    }
    :change => if model.change(number, cores) {
      machine.change_route(number, CoreSet.of(cores))
    } else {
      expect machine.change_route(number, CoreSet.of(cores)) fails _
    }
    :remove => if model.remove(number) {
      machine.remove_route(number)
    } else {
      expect machine.remove_route(number) fails _
    }
    :fetch => expect fetch(edit machine) == model.fetch()
    :balance => expect machine.balance_routes() == model.balance(none)
    :balance_a_little => {
      limit = rng.below(3)
      expect machine.balance_routes(limit) == model.balance(limit)
    }
    :assign => expect machine.assign_interrupt(CoreSet.of(cores)) == model.assign(cores)
    :release => if model.release(core) {
      machine.release_interrupt(core)
    } else {
      expect machine.release_interrupt(core) fails _
    }
    :take_offline => {
      machine.take_offline(CoreSet.of(cores))
      model.take_offline(cores)
    }
    :bring_online => if model.bring_online(cores) {
      machine.bring_online(CoreSet.of(cores))
    } else {
      expect machine.bring_online(CoreSet.of(cores)) fails _
    }
  }
}

test "routes go where a plain model sends them, whatever calls are made" (seed: u32) {
  set_time_limit(120s)
  var rng = random.new(seed)
  plain = Plain.generate(edit rng)
  var machine = Machine.new(plain.layout(), route_room: model_room)
  var model = PlainRoutes { machine: plain, routes: List<PlainRoute?>.filled(model_room, none) }

  // A few cores, so that routes compete for them, and one that the machine may not have.
  var pool: List<Core> = [rng.below(max_cores)]
  reach = min([8, max_cores][rng.below(2)], plain.online.size)
  for _ in 0..2 + rng.below(10) { pool.push_unique(plain.online[rng.below(reach)]) }

  for _ in 0..100 {
    call_both(edit machine, edit model, edit rng, pool)
    for number in 0..model_room {
      expect machine.route(number) == model.get(number)
        .map(route => Route { allowed: CoreSet.of(route.allowed), place: route.place })
    }

    assigned = model.assigned()
    for core in pool {
      expect machine.interrupts_on(core) == assigned.count(on => on == core)
    }
  }

  for change in fetch_all(edit machine) { expect model.fetch() == change }
  expect model.fetch() is none
}

const crowded_room = 24

// Its routes have gaps and overlapping sets, and were added while most of its cores were offline.
fn any_crowded_machine(edit rng: random.Rng) -> Machine {
  plain = Plain.generate(edit rng)
  var machine = Machine.new(plain.layout(), route_room: crowded_room)
  pool = plain.online.first_items(2 + rng.below(8))
  machine.take_offline(CoreSet.of(pool[1..]))
  for number in 0..crowded_room {
    if rng.below(4) == 0 { continue }
    var allowed = CoreSet.only(pool[0])
    for _ in 0..rng.below(4) { allowed.add(pool[rng.below(pool.size)]) }
    _ = machine.add_route(number, allowed)
  }

  machine.bring_online(CoreSet.of(pool))
  machine
}

test "steps of any size make the same moves as one call, in the same order" (seed: u32) {
  set_time_limit(120s)
  var rng = random.new(seed)
  start = any_crowded_machine(edit rng)
  var stepped = copy start, moves = 0
  loop {
    limit = rng.below(4)
    made = stepped.balance_routes(limit)
    moves += made

    // This is one call, cut short after as many moves, or run to its end if the steps have ended.
    var at_once = copy start
    expect at_once.balance_routes(if made < limit { Int.max_value() } else { moves }) == moves
    expect places(stepped, crowded_room) == places(at_once, crowded_room)
    if made < limit { break }
  }
}
