// Times each call on routes, with 1,000 of them on a machine of 256 cores.

import coresets { CoreSet, Layout, Machine }

const route_count = 1000
const rounds = 2000

data Best { times: Map<Text, Duration> = Map() }

fn Best.time<E>(edit self, name: Str, work: fn() fails E) fails E {
  start = Clock.monotonic()
  work()
  took = Clock.monotonic() - start
  edit best = @times.get_or_insert(name, took)
  best = min(best, took)
}

fn fetch_all(edit machine: Machine) {
  while machine.fetch_route_change() is not none {}
}

fn main() {
  var machine = Machine.new(Layout.regular(4, 4, 8, 2), route_room: route_count), best = Best {}
  (core, group) = (CoreSet.only(0), machine.layout.memory_group_of(0))
  for _ in 0..rounds {
    best.time("add them all", () => for number in 0..route_count { _ = machine.add_route(number) })
    best.time("balance, with none to move", () => { _ = machine.balance_routes() })

    for (name, cores) in [("one core", core), ("64 cores", group)] {
      best.time("take {name} offline", () => machine.take_offline(cores))
      best.time("  fetch the changes from {name}", () => fetch_all(edit machine))
      best.time("  bring {name} back", () => machine.bring_online(cores))
      best.time("  balance onto {name}", () => { _ = machine.balance_routes() })
      fetch_all(edit machine)
    }

    for (name, limit) in [("at once", Int.max_value()), ("in steps of one", 1)] {
      machine.take_offline(core.complement())
      machine.bring_online(machine.layout.cores)
      best.time("balance from one core, {name}", () => {
        while machine.balance_routes(limit) == limit {}
      })
    }

    best.time("change them all, to one memory group", () => {
      for number in 0..route_count { machine.change_route(number, group) }
    })

    best.time(
      "remove them all",
      () => for number in 0..route_count { machine.remove_route(number) },
    )
  }

  for name, time in best.times { Console.print("{name.pad_end(40)}{time.micros()} us") }
}
