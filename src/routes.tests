// Adding, changing and removing routes, hotplug, and fetching the changes.

import ./core_set { Core, CoreSet }
import ./helpers { four_cores, set }
import ./layout { Layout }
import ./machine { Machine, NoInterrupt, RouteError }
import ./route_helpers { add_routes, counts, fetch, fetch_all, places }
import ./route_table { Route }

const waiting: Core? = none

test "routes count beside unnamed interrupts, and can't be released as those are" {
  var machine = four_cores()
  expect machine.assign_interrupt(set("0")) == 0
  expect machine.add_route(0) == 1
  expect machine.add_route(1, set("0")) == 0
  expect counts(machine) == [2, 1, 0, 0]

  machine.release_interrupt(0)
  expect machine.release_interrupt(0) fails NoInterrupt { core: 0 }
  expect machine.release_interrupt(1) fails NoInterrupt { core: 1 }
  machine.remove_route(1)
  expect counts(machine) == [0, 1, 0, 0]
}

test "removing a route frees its number" {
  var machine = four_cores()
  expect add_routes(edit machine, 2) == [0, 1]
  machine.remove_route(0)
  expect machine.route(0) is none
  expect machine.add_route(0, set("1")) == 1
}

test "a call that's refused says why, and changes nothing" {
  var machine = four_cores()
  expect machine.add_route(3) == 0

  expect machine.add_route(16) fails :outside_room(16)
  expect machine.add_route(-1) fails :outside_room(-1)
  expect machine.add_route(3) fails :in_use(3)
  expect machine.add_route(3, set("")) fails :in_use(3)
  expect machine.add_route(4, set("")) fails :no_allowed_core
  expect machine.add_route(4, set("9")) fails :no_allowed_core
  expect machine.change_route(3, set("9")) fails :no_allowed_core
  expect machine.change_route(4, set("9")) fails :no_such_route(4)
  expect machine.change_route(16, set("0")) fails :outside_room(16)
  expect machine.remove_route(4) fails :no_such_route(4)
  expect machine.remove_route(16) fails :outside_room(16)

  expect counts(machine) == [1, 0, 0, 0]
  expect fetch(edit machine) is none
  expect machine.route(3) == Route { allowed: CoreSet.all(), place: 0 }
  for number in [Int.min_value(), -1, 4, 16, Int.max_value()] {
    expect machine.route(number) is none
  }

  expect machine.add_route(15, set("1,9")) == 1
  expect machine.route(15) == Route { allowed: set("1,9"), place: 1 }
}

test "a machine has no room for routes unless it's given some" {
  var machine = Machine.new(Layout.regular(1, 1, 4, 1))
  expect machine.add_route(0) fails :outside_room(0)
  expect machine.balance_routes() == 0
  expect fetch(edit machine) is none
}

test "each refusal has a message" {
  errors: List<RouteError> = [:outside_room(16), :in_use(3), :no_such_route(4), :no_allowed_core]
  expect errors.map(error => "{error}") == [
    "the machine has no room for a route numbered 16",
    "there's already a route 3",
    "there's no route 4",
    "the allowed set has none of the machine's cores",
  ]
}

test "routes leave cores that go offline, and stay away when those come back" {
  var machine = four_cores()
  expect add_routes(edit machine, 8) == [0, 1, 2, 3, 0, 1, 2, 3]
  expect fetch(edit machine) is none
  machine.take_offline(set("2-3"))
  expect places(machine, 8) == [0, 1, 0, 1, 0, 1, 0, 1]
  expect fetch_all(edit machine) == [(2, 2, 0), (3, 3, 1), (6, 2, 0), (7, 3, 1)]
  expect counts(machine) == [4, 4, 0, 0]

  machine.bring_online(set("2-3"))
  expect fetch(edit machine) is none
  expect counts(machine) == [4, 4, 0, 0]
}

test "hotplug passes over cores that are missing or already online, and moves no other route" {
  var machine = four_cores(room: 8)
  expect add_routes(edit machine, 2) == [0, 1]
  machine.take_offline(set("3,200"))
  expect machine.online == set("0-2")
  expect fetch(edit machine) is none

  machine.bring_online(set("0-1"))
  expect machine.online == set("0-2")
  expect fetch(edit machine) is none
}

test "all the routes are taken off before any is placed" {
  var machine = Machine.new(Layout.regular(2, 1, 2, 1), route_room: 2)
  expect machine.add_route(0) == 0
  expect machine.add_route(1, set("0")) == 0

  // If route 1 still counted in its memory group, route 0 would go to core 2.
  machine.take_offline(set("0"))
  expect places(machine, 2) == [1, none]
}

test "an offline core keeps its unnamed interrupts, and loses its routes" {
  var machine = four_cores()
  expect machine.add_route(0) == 0
  expect machine.assign_interrupt(set("0")) == 0
  machine.take_offline(set("0"))
  expect counts(machine) == [1, 1, 0, 0]
  machine.release_interrupt(0)
  expect counts(machine) == [0, 1, 0, 0]
}

test "a route whose set changes stays if it can, and waits if it has to" {
  var machine = four_cores()
  expect machine.add_route(0, set("2")) == 2
  machine.change_route(0, set("0-3"))
  expect machine.route(0) == Route { allowed: set("0-3"), place: 2 }

  machine.take_offline(set("3"))
  machine.change_route(0, set("3"))
  expect machine.route(0) == Route { allowed: set("3"), place: none }
  expect counts(machine) == [0, 0, 0, 0]

  machine.change_route(0, set("1,3"))
  expect machine.route(0) == Route { allowed: set("1,3"), place: 1 }
  expect counts(machine) == [0, 1, 0, 0]
}

test "routes wait for an allowed core, and one that has come back isn't reported" {
  var machine = four_cores()
  expect machine.add_route(5, set("2-3")) == 2
  machine.take_offline(set("2-3"))
  expect fetch_all(edit machine) == [(5, 2, waiting)]
  expect counts(machine) == [0, 0, 0, 0]

  expect machine.add_route(1, set("2-3")) == waiting
  machine.bring_online(set("3"))
  expect fetch_all(edit machine) == [(1, waiting, 3), (5, waiting, 3)]

  machine.take_offline(set("3"))
  machine.bring_online(set("3"))
  expect fetch(edit machine) is none
}

test "several moves are reported as one, and a removed route's not at all" {
  var machine = four_cores()
  expect add_routes(edit machine, 2) == [0, 1]
  machine.change_route(0, set("0-1"))
  expect fetch(edit machine) is none

  machine.change_route(0, set("1-2"))
  expect machine.route(0)?.place == 2
  machine.change_route(0, set("3"))
  machine.change_route(1, set("2"))
  machine.remove_route(1)
  expect fetch_all(edit machine) == [(0, 0, 3)]
  expect counts(machine) == [0, 0, 0, 1]
}

test "a number that's used again doesn't inherit the removed route's change" {
  var machine = four_cores(room: 8)
  expect machine.add_route(0) == 0
  machine.take_offline(set("0"))
  machine.remove_route(0)
  expect machine.add_route(0, set("3")) == 3
  expect fetch(edit machine) is none

  machine.take_offline(set("3"))
  expect fetch_all(edit machine) == [(0, 3, waiting)]
}

test "a full room's changes are fetched in order" {
  room = each(1000, 2000)
  var machine = Machine.new(Layout.regular(1, 1, 2, 1), route_room: room)
  _ = add_routes(edit machine, room)
  machine.take_offline(set("1"))
  for number in 1..room by 2 { expect fetch(edit machine) == (number, 1, 0) }
  expect fetch(edit machine) is none
}

test "a route that moves between fetches is reported before the higher ones" {
  var machine = four_cores()
  _ = add_routes(edit machine, 8)
  machine.take_offline(set("3"))
  expect fetch(edit machine) == (3, 3, 0)
  machine.change_route(1, set("2"))
  expect fetch_all(edit machine) == [(1, 1, 2), (7, 3, 1)]
}
