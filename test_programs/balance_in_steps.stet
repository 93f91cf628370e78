// Balances routes that all start on core 0 of 256, once in one call and once at one move a call. It
// panics if they end up in different places. It prints how many calls moved one, and logs the
// times.
//
// test/balance_in_steps.sh runs it. Usage: balance_in_steps ROUTES

import coresets { CoreSet, Layout, Machine }

fn crowded_machine(routes: Size) -> Machine {
  var machine = Machine.new(Layout.regular(4, 4, 8, 2), route_room: routes)
  machine.take_offline(CoreSet.range(1, 255))
  for number in 0..routes { _ = machine.add_route(number) }
  machine.bring_online(CoreSet.all())
  machine
}

fn main() {
  routes = Env.args().get(0)?.to_int() else 10_000
  var at_once = crowded_machine(routes), stepped = crowded_machine(routes), steps = 0

  start = Clock.monotonic()
  moves = at_once.balance_routes()
  middle = Clock.monotonic()
  while stepped.balance_routes(limit: 1) == 1 { steps += 1 }
  Log.line("one call took {middle - start}, and the steps took {Clock.monotonic() - middle}")

  if steps != moves { panic("the steps make as many moves as one call") }
  for number in 0..routes {
    if stepped.route(number) != at_once.route(number) { panic("each route ends in the same place") }
  }

  Console.print("{steps}")
}
