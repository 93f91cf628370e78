// Plays a kernel with many routes on 256 cores. It keeps its own record of what it's told, and
// panics if that or a core's count is ever wrong. It logs the time of its slowest balancing.
//
// test/many_routes.sh runs it. Usage: many_routes ROUTES

import coresets { Core, CoreSet, Layout, Machine, max_cores }
import random

// Neighboring cores are the slowest to balance, since a move there only evens out a pair.
fn any_allowed(layout: Layout, edit rng: random.Rng) -> CoreSet {
  core: Core = rng.below(max_cores)
  match rng.below(4) {
    0 => layout.memory_group_of(core)
    1 => layout.cache_of(core)
    2 => CoreSet.of([core, (core + 1) % max_cores])
    else => layout.cores
  }
}

// Returns each core's count.
fn fetch_and_check(edit machine: Machine, edit told: List<Core?>) -> List<Int> {
  while machine.fetch_route_change() is some(change) {
    if change.told != told[change.number] { panic("a change starts from what was told") }
    told[change.number] = change.place
  }

  var counts = List.filled(max_cores, 0)
  for number, place in told {
    route = machine.route(number) else panic("no route is lost")
    if route.place != place { panic("each route is where the kernel was told") }
    usable = route.allowed.intersection(machine.online)
    match place {
      some(core) if usable.has(core) => counts[core] += 1
      none if usable.is_empty() => {}
      else => panic("a route is on a usable core, or else has none")
    }
  }

  for core, count in counts {
    if machine.interrupts_on(core) != count { panic("a core's count is its routes") }
  }

  counts
}

fn main() {
  room = Env.args().get(0)?.to_int() else 100_000
  var machine = Machine.new(Layout.regular(4, 4, 8, 2), route_room: room), rng = random.new(1)
  var told = List.filled_by(room, number => {
    machine.add_route(number, any_allowed(machine.layout, edit rng))
  })

  var slowest = 0s
  for list in ["0", "0-63", "1-255", "0-255", "7-200"] {
    cores = CoreSet.parse(list)
    machine.take_offline(cores)
    _ = fetch_and_check(edit machine, edit told)
    machine.bring_online(cores)

    start = Clock.monotonic()
    _ = machine.balance_routes()
    slowest = max(slowest, Clock.monotonic() - start)

    counts = fetch_and_check(edit machine, edit told)
    for number, place in told {
      own = place else panic("no route waits while every core is online")
      allowed = machine.route(number)?.allowed else panic("no route is lost")
      if allowed.cores().any(core => counts[core] < counts[own] - 1) {
        panic("balancing leaves no route with a quieter core to go to")
      }
    }
  }

  Log.line("the slowest balancing took {slowest}")
}
