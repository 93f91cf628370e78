import random
import ./core_set { Core, CoreSet }
import ./helpers { four_cores, set }
import ./layout { Layout }
import ./machine { Machine }
import ./plain { Plain }
import ./route_helpers { add_routes, counts, fetch, fetch_all, places }

test "balancing evens out the routes, and stops at its limit" {
  var machine = four_cores()
  _ = add_routes(edit machine, 8)
  machine.take_offline(set("2-3"))
  _ = fetch_all(edit machine)
  machine.bring_online(set("2-3"))

  expect machine.balance_routes(limit: 0) == 0
  expect fetch(edit machine) is none
  expect machine.balance_routes(limit: 1) == 1
  expect fetch_all(edit machine) == [(0, 0, 2)]
  expect machine.balance_routes() == 3
  expect fetch_all(edit machine) == [(1, 1, 3), (2, 0, 2), (3, 1, 3)]
  expect counts(machine) == [2, 2, 2, 2]
  expect machine.balance_routes() == 0
}

test "balancing spreads routes over memory groups and caches" {
  var machine = Machine.new(Layout.regular(2, 2, 2, 2), route_room: 16)
  machine.take_offline(set("8-15"))
  expect add_routes(edit machine, 4) == [0, 4, 2, 6]
  machine.bring_online(set("8-15"))
  expect machine.balance_routes() == 2
  expect fetch_all(edit machine) == [(0, 0, 8), (1, 4, 12)]
}

test "a route isn't moved just for a lower core number" {
  var machine = Machine.new(Layout.regular(1, 1, each(4, 256), 1), route_room: 1)
  expect machine.add_route(0, set("3")) == 3
  machine.change_route(0, CoreSet.all())
  expect machine.balance_routes() == 0
}

// Routes 0 and 1 are on core 0, and route 2 is on core 1. They may go to cores 0-1, 0 and 1-2.
fn machine_needing_a_chain() -> Machine {
  var machine = four_cores()
  for number, core in ["0", "0", "1"] { _ = machine.add_route(number, set(core)) }
  machine.change_route(0, set("0-1"))
  machine.change_route(2, set("1-2"))
  machine
}

test "balancing doesn't try a chain of moves" {
  var machine = machine_needing_a_chain()
  expect machine.balance_routes() == 0
  expect counts(machine) == [2, 1, 0, 0]
}

test "balancing goes round again, since a move can leave a lower route misplaced" {
  var machine = machine_needing_a_chain()
  expect machine.assign_interrupt(set("0")) == 0
  expect machine.assign_interrupt(set("1")) == 1
  expect machine.balance_routes() == 2
  expect fetch_all(edit machine) == [(0, 0, 1), (2, 1, 2)]
}

test "a route that balancing moves twice counts as two moves, and is fetched once" {
  var machine = Machine.new(Layout.regular(1, 1, 3, 1), route_room: 8)
  machine.take_offline(set("0-1"))
  for number, cores in ["2", "0-255", "0,2", "2"] { _ = machine.add_route(number, set(cores)) }
  machine.bring_online(set("0-1"))
  expect machine.balance_routes() == 3
  expect fetch_all(edit machine) == [(1, 2, 1), (2, 2, 0)]
  expect counts(machine) == [1, 1, 2]
}

// Routes 0 to 3 are on core 2, and the other two cores are back. Once route 2 has followed route 1
// to core 0, route 1 is misplaced again.
fn machine_misplacing_a_route_twice() -> Machine {
  var machine = Machine.new(Layout.regular(1, 1, 3, 1), route_room: 8)
  machine.take_offline(set("0-1"))
  for number, cores in ["2", "0-2", "0,2", "0-2"] { _ = machine.add_route(number, set(cores)) }
  machine.bring_online(set("0-1"))
  machine
}

// Balances with a limit of 1, and fetches the changes.
fn step(edit machine: Machine) -> List<(Int, Core?, Core?)> {
  moves = machine.balance_routes(limit: 1)
  changes = fetch_all(edit machine)
  expect moves == changes.size
  changes
}

test "each step of balancing goes on from the last route that was moved" {
  var machine = machine_misplacing_a_route_twice()
  expect step(edit machine) == [(1, 2, 0)]
  expect step(edit machine) == [(2, 2, 0)]
  expect step(edit machine) == [(3, 2, 1)]
  expect step(edit machine).is_empty()
  expect counts(machine) == [2, 1, 1]

  var at_once = machine_misplacing_a_route_twice()
  expect at_once.balance_routes() == 3
  expect fetch_all(edit at_once) == [(1, 2, 0), (2, 2, 0), (3, 2, 1)]
}

test "a limit of 0 doesn't change where balancing starts" {
  var machine = machine_misplacing_a_route_twice()
  for _ in 0..2 { _ = step(edit machine) }
  expect machine.balance_routes(limit: 0) == 0
  expect fetch(edit machine) is none
  expect step(edit machine) == [(3, 2, 1)]
}

test "balancing wraps round to the routes below where it starts" {
  var machine = machine_misplacing_a_route_twice()
  for _ in 0..2 { _ = step(edit machine) }
  machine.remove_route(3)
  expect machine.balance_routes() == 1
  expect fetch_all(edit machine) == [(1, 0, 1)]
  expect counts(machine) == [1, 1, 1]
}

// Sends every route to core 0, and brings core 1 back.
fn replug_core_1(edit machine: Machine) {
  machine.take_offline(set("1"))
  machine.bring_online(set("1"))
  _ = fetch_all(edit machine)
}

// It has two cores, and routes 0 to 3 are all on core 0, though they may go anywhere.
fn machine_with_core_1_empty(room: Size = 8) -> Machine {
  var machine = Machine.new(Layout.regular(1, 1, 2, 1), route_room: room)
  machine.take_offline(set("1"))
  _ = add_routes(edit machine, 4)
  machine.bring_online(set("1"))
  machine
}

test "hotplug doesn't change where balancing starts, and a call without a limit does" {
  var machine = machine_with_core_1_empty()
  expect step(edit machine) == [(0, 0, 1)]
  replug_core_1(edit machine)
  expect step(edit machine) == [(1, 0, 1)]
  expect machine.balance_routes() == 1
  expect fetch_all(edit machine) == [(2, 0, 1)]
  replug_core_1(edit machine)
  expect step(edit machine) == [(0, 0, 1)]
}

test "a step that moves the highest number is followed by one from the lowest" {
  var machine = machine_with_core_1_empty(room: 4)
  for number in [0, 1, 2, 3, 0] {
    expect step(edit machine) == [(number, 0, 1)]
    replug_core_1(edit machine)
  }
}

test "a step starts above the last route moved, even if that was removed" {
  var machine = machine_with_core_1_empty()
  expect machine.balance_routes(limit: 2) == 2
  machine.remove_route(1)
  replug_core_1(edit machine)
  expect step(edit machine) == [(2, 0, 1)]
}

test "with no routes left, only a call that falls short of its limit starts balancing afresh" {
  limit = each(0, 1)
  var machine = machine_with_core_1_empty()
  expect step(edit machine) == [(0, 0, 1)]
  for number in 0..4 { machine.remove_route(number) }
  expect machine.balance_routes(limit) == 0

  _ = add_routes(edit machine, 4)
  replug_core_1(edit machine)
  expect step(edit machine) == [(if limit == 0 { 1 } else { 0 }, 0, 1)]
}

test "1,024 routes on 256 cores are even again after a memory group has been away" {
  var machine = Machine.new(Layout.regular(4, 4, 8, 2), route_room: 1024)
  _ = add_routes(edit machine, 1024)
  expect counts(machine).all(count => count == 4)

  machine.take_offline(set("0-63"))
  expect fetch_all(edit machine).size == 256
  expect counts(machine)[..64].all(count => count == 0)
  expect counts(machine)[64..].all(count => count == 5 or count == 6)

  machine.bring_online(set("0-63"))
  _ = machine.balance_routes()
  expect counts(machine).all(count => count == 4)
}

const generated_room = 24

// Its routes have gaps and overlapping sets, and were added while most of its cores were offline.
fn any_unbalanced_machine(edit rng: random.Rng) -> Machine {
  plain = Plain.generate(edit rng)
  var machine = Machine.new(plain.layout(), route_room: generated_room)
  pool = plain.online.first_items(2 + rng.below(8))
  machine.take_offline(CoreSet.of(pool[1..]))
  for number in 0..generated_room {
    if rng.below(4) == 0 { continue }
    var allowed = CoreSet.only(pool[0])
    for _ in 0..rng.below(4) { allowed.add(pool[rng.below(pool.size)]) }
    _ = machine.add_route(number, allowed)
  }

  machine.bring_online(CoreSet.of(pool))
  machine
}

test "steps of any size make the same moves as one call, in the same order" (seed: u32) {
  set_time_limit(120s)
  var rng = random.new(seed)
  start = any_unbalanced_machine(edit rng)
  var stepped = copy start, moves = 0
  loop {
    limit = rng.below(4)
    made = stepped.balance_routes(limit)
    moves += made

    // This is one call, cut short after as many moves, or run to its end if the steps have ended.
    var at_once = copy start
    expect at_once.balance_routes(if made < limit { Int.max_value() } else { moves }) == moves
    expect places(stepped, generated_room) == places(at_once, generated_room)
    if made < limit { break }
  }
}
