// Helpers that the tests of routes and of balancing share.

import ./core_set { Core }
import ./machine { Machine }

// Each core's count of interrupts, lowest core first.
pub fn counts(machine: Machine) -> List<Int> {
  machine.layout.cores.cores().map(core => machine.interrupts_on(core))
}

// Adds routes 0 to count - 1, and returns their places.
pub fn add_routes(edit machine: Machine, count: Int) -> List<Core?> {
  List.filled_by(count, number => machine.add_route(number))
}

pub fn places(machine: Machine, count: Int) -> List<Core?> {
  List.filled_by(count, number => machine.route(number)?.place)
}

// A change, as its route's number, the place that was told, and the place now.
pub fn fetch(edit machine: Machine) -> (Int, Core?, Core?)? {
  machine.fetch_route_change().map(change => (change.number, change.told, change.place))
}

pub fn fetch_all(edit machine: Machine) -> List<(Int, Core?, Core?)> {
  var changes = List<(Int, Core?, Core?)>()
  while fetch(edit machine) is some(change) { changes.push(change) }
  changes
}
