// Makes the same random calls on a machine and on the model in plain_routes.tests.

import random
import ./core_set { Core, CoreSet, max_cores }
import ./machine { Machine }
import ./plain { Plain }
import ./plain_routes { PlainRoute, PlainRoutes }
import ./route_helpers { fetch, fetch_all }
import ./route_table { Route }

const model_room = 12

// A call's weight is how often it's made.
table Call         | weight: Int {
  add              | 4
  change           | 2
  remove           | 1
  assign           | 1
  release          | 1
  take_offline     | 1
  bring_online     | 2
  fetch            | 3
  balance          | 1
  balance_a_little | 1
}

// Makes one call on both, with cores from the pool, and expects the same answer.
fn call_both(edit machine: Machine, edit model: PlainRoutes, edit rng: random.Rng, pool: [Core]) {
  (number, core) = (rng.below(model_room + 2) - 1, pool[rng.below(pool.size)])
  density = 1 + rng.below(4)
  var cores = List<Core>()
  for member in pool {
    if rng.below(4) < density { cores.push(member) }
  }

  calls = Call.all.flat_map(call => List.filled(call.weight, call))
  match calls[rng.below(calls.size)] {
    :add => if model.add(number, cores) {
      expect machine.add_route(number, CoreSet.of(cores)) == model.get(number)?.place
    } else {
      expect machine.add_route(number, CoreSet.of(cores)) fails _
    }
    :change => if model.change(number, cores) {
      machine.change_route(number, CoreSet.of(cores))
    } else {
      expect machine.change_route(number, CoreSet.of(cores)) fails _
    }
    :remove => if model.remove(number) {
      machine.remove_route(number)
    } else {
      expect machine.remove_route(number) fails _
    }
    :fetch => expect fetch(edit machine) == model.fetch()
    :balance => expect machine.balance_routes() == model.balance(none)
    :balance_a_little => {
      limit = rng.below(3)
      expect machine.balance_routes(limit) == model.balance(limit)
    }
    :assign => expect machine.assign_interrupt(CoreSet.of(cores)) == model.assign(cores)
    :release => if model.release(core) {
      machine.release_interrupt(core)
    } else {
      expect machine.release_interrupt(core) fails _
    }
    :take_offline => {
      machine.take_offline(CoreSet.of(cores))
      model.take_offline(cores)
    }
    :bring_online => if model.bring_online(cores) {
      machine.bring_online(CoreSet.of(cores))
    } else {
      expect machine.bring_online(CoreSet.of(cores)) fails _
    }
  }
}

test "routes go where a plain model sends them, whatever calls are made" (seed: u32) {
  set_time_limit(120s)
  var rng = random.new(seed)
  plain = Plain.generate(edit rng)
  var machine = Machine.new(plain.layout(), route_room: model_room)
  var model = PlainRoutes { machine: plain, routes: List<PlainRoute?>.filled(model_room, none) }

  // A few cores, so that routes compete for them, and one that the machine may not have.
  var pool: List<Core> = [rng.below(max_cores)]
  reach = min([8, max_cores][rng.below(2)], plain.online.size)
  for _ in 0..2 + rng.below(10) { pool.push_unique(plain.online[rng.below(reach)]) }

  for _ in 0..100 {
    call_both(edit machine, edit model, edit rng, pool)
    for number in 0..model_room {
      expect machine.route(number) == model.get(number)
        .map(route => Route { allowed: CoreSet.of(route.allowed), place: route.place })
    }

    assigned = model.assigned()
    for core in pool {
      expect machine.interrupts_on(core) == assigned.count(on => on == core)
    }
  }

  for change in fetch_all(edit machine) { expect model.fetch() == change }
  expect model.fetch() is none
}
