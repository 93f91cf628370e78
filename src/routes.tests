import ./core_set { Core, CoreSet }
import ./layout { Layout }
import ./machine { Machine, NoInterrupt, RouteError }
import ./route_table { Route }

fn set(list: Str) -> CoreSet { CoreSet.parse(list) }

// Cores 0 to 3 share a cache and a memory group, and have no siblings.
fn four_cores() -> Machine { Machine.new(Layout.regular(1, 1, 4, 1), route_room: 16) }

fn counts(machine: Machine) -> List<Int> {
  machine.layout.cores.cores().map(core => machine.interrupts_on(core))
}

// Adds routes 0 to count - 1, and returns their places.
fn add_routes(edit machine: Machine, count: Int) -> List<Core?> {
  List.filled_by(count, number => machine.add_route(number))
}

test "routes count beside unnamed interrupts, and can't be released as those are" {
  var machine = four_cores()
  expect machine.assign_interrupt(set("0")) == 0
  expect machine.add_route(0) == 1
  expect machine.add_route(1, set("0")) == 0
  expect counts(machine) == [2, 1, 0, 0]

  machine.release_interrupt(0)
  expect machine.release_interrupt(0) fails NoInterrupt { core: 0 }
  expect machine.release_interrupt(1) fails NoInterrupt { core: 1 }
  machine.remove_route(1)
  expect counts(machine) == [0, 1, 0, 0]
}

test "removing a route frees its number" {
  var machine = four_cores()
  expect add_routes(edit machine, 2) == [0, 1]
  machine.remove_route(0)
  expect machine.route(0) is none
  expect machine.add_route(0, set("1")) == 1
}

test "a call that's refused says why, and changes nothing" {
  var machine = four_cores()
  expect machine.add_route(3) == 0

  expect machine.add_route(16) fails :outside_room(16)
  expect machine.add_route(-1) fails :outside_room(-1)
  expect machine.add_route(3) fails :in_use(3)
  expect machine.add_route(3, set("")) fails :in_use(3)
  expect machine.add_route(4, set("")) fails :no_allowed_core
  expect machine.add_route(4, set("9")) fails :no_allowed_core
  expect machine.remove_route(4) fails :no_such_route(4)
  expect machine.remove_route(16) fails :outside_room(16)

  expect counts(machine) == [1, 0, 0, 0]
  expect machine.route(3) == Route { allowed: CoreSet.all(), place: 0 }
  for number in [Int.min_value(), -1, 4, 16, Int.max_value()] {
    expect machine.route(number) is none
  }

  expect machine.add_route(15, set("1,9")) == 1
  expect machine.route(15) == Route { allowed: set("1,9"), place: 1 }
}

test "a machine has no room for routes unless it's given some" {
  var machine = Machine.new(Layout.regular(1, 1, 4, 1))
  expect machine.add_route(0) fails :outside_room(0)
}

test "each refusal has a message" {
  errors: List<RouteError> = [:outside_room(16), :in_use(3), :no_such_route(4), :no_allowed_core]
  expect errors.map(error => "{error}") == [
    "the machine has no room for a route numbered 16",
    "there's already a route 3",
    "there's no route 4",
    "the allowed set has none of the machine's cores",
  ]
}
